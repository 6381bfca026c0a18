/* What the module's own files share. */
#ifndef BUDGET_INTERNAL_H
#define BUDGET_INTERNAL_H

#include "budget.h"

struct bud_encumbrance {
    struct bud_line *line;
    bud_cents balance;
    struct bud_encumbrance *next;
};

struct bud_order {
    char *number;                         /* first, since the index looks an order up by it */
    struct bud_encumbrance *encumbrances; /* never empty */
    int is_closed;
    struct bud_order *next;
};

struct budget {
    struct bud_line *first_line, *last_line;
    void *line_index;
    struct bud_order *orders;
    void *order_index;
};

void *bud_allocate(size_t size);
char *bud_copy_string(const char *string);

/* An index starts as NULL, and holds records whose first member is their name. */
void bud_index_add(void **index, void *record);
void *bud_index_find(void *const *index, const char *name);

#endif
