/* Memory, and the indexes that find a record by its name. */
#include <search.h>
#include <stdlib.h>
#include <string.h>
#include "internal.h"

void *bud_allocate(size_t size)
{
    void *memory = calloc(1, size);

    if (memory == NULL)
        abort();
    return memory;
}

char *bud_copy_string(const char *string)
{
    return strcpy(bud_allocate(strlen(string) + 1), string);
}

static int compare_names(const void *a, const void *b)
{
    return strcmp(*(char *const *)a, *(char *const *)b);
}

void bud_index_add(void **index, void *record)
{
    if (tsearch(record, index, compare_names) == NULL)
        abort();
}

void *bud_index_find(void *const *index, const char *name)
{
    void **node = tfind(&name, index, compare_names);

    return node == NULL ? NULL : *node;
}

struct budget *bud_open(void)
{
    return bud_allocate(sizeof(struct budget));
}

void bud_close(struct budget *budget)
{
    struct bud_order *order;
    struct bud_encumbrance *encumbrance;
    struct bud_line *line;

    while ((order = budget->orders) != NULL) {
        budget->orders = order->next;
        tdelete(order, &budget->order_index, compare_names);
        while ((encumbrance = order->encumbrances) != NULL) {
            order->encumbrances = encumbrance->next;
            free(encumbrance);
        }
        free(order->number);
        free(order);
    }
    while ((line = budget->first_line) != NULL) {
        budget->first_line = line->next;
        tdelete(line, &budget->line_index, compare_names);
        free(line->code);
        free(line->fund);
        free(line->department);
        free(line);
    }
    free(budget);
}
