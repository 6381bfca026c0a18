/* Purchase orders and their encumbrances. budget.h lists the habits that the comments refer to. */
#include "internal.h"

/* Returns the link that holds the order's encumbrance on this line, or the empty one at the end. */
static struct bud_encumbrance **find_link(struct bud_order *order, const struct bud_line *line)
{
    struct bud_encumbrance **link = &order->encumbrances;

    while (*link != NULL && (*link)->line != line)
        link = &(*link)->next;
    return link;
}

static void adjust(struct bud_encumbrance *encumbrance, bud_cents change)
{
    encumbrance->balance += change;
    encumbrance->line->encumbered += change;
}

static void post_item(struct bud_order *order, struct bud_item item)
{
    struct bud_encumbrance **link = find_link(order, item.line);

    if (*link == NULL) {
        *link = bud_allocate(sizeof **link);
        (*link)->line = item.line;
    }
    adjust(*link, item.amount);
}

static struct bud_order *add_order(struct budget *budget, const char *number)
{
    struct bud_order *order = bud_allocate(sizeof *order);

    order->number = bud_copy_string(number);
    order->next = budget->orders;
    budget->orders = order;
    bud_index_add(&budget->order_index, order);
    return order;
}

static enum bud_status find_open_order(struct budget *budget, const char *number,
                                       struct bud_order **order)
{
    *order = bud_index_find(&budget->order_index, number);
    if (*order == NULL)
        return BUD_NO_ORDER;
    return (*order)->is_closed ? BUD_CLOSED : BUD_OK;
}

enum bud_status bud_encumber(struct budget *budget, const char *number,
                             const struct bud_item *items, size_t count)
{
    struct bud_order *order = NULL;
    enum bud_status status = BUD_OK;
    size_t i;

    if (bud_index_find(&budget->order_index, number) != NULL)
        return BUD_DUPLICATE;

    for (i = 0; i < count; i++) {
        if (items[i].amount > bud_available(items[i].line)) {
            status = BUD_PARTLY_POSTED; /* habit 1 */
            continue;
        }
        if (order == NULL)
            order = add_order(budget, number);
        post_item(order, items[i]);
    }
    return order == NULL ? BUD_NO_FUNDS : status;
}

enum bud_status bud_change_order(struct budget *budget, const char *number,
                                 const struct bud_item *items, size_t count)
{
    struct bud_order *order;
    enum bud_status status = find_open_order(budget, number, &order);
    size_t i;

    if (status != BUD_OK)
        return status;

    /* Habit 2: only decreases are checked. */
    for (i = 0; i < count; i++) {
        const struct bud_encumbrance *encumbrance = *find_link(order, items[i].line);

        if (-items[i].amount > (encumbrance == NULL ? 0 : encumbrance->balance))
            return BUD_NEGATIVE;
    }
    for (i = 0; i < count; i++)
        post_item(order, items[i]);
    return BUD_OK;
}

/* Habit 3: the whole amount is spent, however little is encumbered. */
static void expend(struct bud_encumbrance *encumbrance, bud_cents amount)
{
    adjust(encumbrance, amount < encumbrance->balance ? -amount : -encumbrance->balance);
    encumbrance->line->expended += amount;
}

static void distribute(struct bud_order *order, bud_cents amount)
{
    struct bud_encumbrance *each, *last = order->encumbrances;
    bud_cents total = 0, unpaid = amount;

    /* The last line is the last that has a balance, or the first if none has. */
    for (each = order->encumbrances; each != NULL; each = each->next) {
        total += each->balance;
        if (each->balance > 0)
            last = each;
    }
    for (each = order->encumbrances; each != last; each = each->next) {
        bud_cents part = (bud_cents)((__int128)amount * each->balance / total);

        expend(each, part);
        unpaid -= part;
    }
    expend(last, unpaid); /* habit 4 */
}

enum bud_status bud_pay(struct budget *budget, const char *number, bud_cents amount, int is_final)
{
    struct bud_order *order;
    struct bud_encumbrance *each;
    enum bud_status status = find_open_order(budget, number, &order);

    if (status != BUD_OK)
        return status;

    distribute(order, amount);
    if (is_final) {
        /* Habit 5: the order's year makes no difference. */
        for (each = order->encumbrances; each != NULL; each = each->next)
            adjust(each, -each->balance);
        order->is_closed = 1;
    }
    return BUD_OK;
}
