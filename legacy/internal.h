/* What the module's own files share. */
#ifndef BUDGET_INTERNAL_H
#define BUDGET_INTERNAL_H

#include <stddef.h>
#include "budget.h"

struct budget {
    struct bud_line *first_line, *last_line;
    void *line_index;
};

void *bud_allocate(size_t size);
char *bud_copy_string(const char *string);

/* An index starts as NULL, and holds records whose first member is their name. */
void bud_index_add(void **index, void *record);
void *bud_index_find(void *const *index, const char *name);

#endif
