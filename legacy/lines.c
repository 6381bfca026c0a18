/* Budget lines and their appropriations. */
#include "internal.h"

enum bud_status bud_add_line(struct budget *budget, const char *code, const char *fund,
                             const char *department)
{
    struct bud_line *line;

    if (bud_find_line(budget, code) != NULL)
        return BUD_DUPLICATE;

    line = bud_allocate(sizeof *line);
    line->code = bud_copy_string(code);
    line->fund = bud_copy_string(fund);
    line->department = bud_copy_string(department);
    if (budget->last_line == NULL)
        budget->first_line = line;
    else
        budget->last_line->next = line;
    budget->last_line = line;
    bud_index_add(&budget->line_index, line);
    return BUD_OK;
}

struct bud_line *bud_find_line(const struct budget *budget, const char *code)
{
    return bud_index_find(&budget->line_index, code);
}

const struct bud_line *bud_first_line(const struct budget *budget)
{
    return budget->first_line;
}

enum bud_status bud_appropriate(struct budget *budget, const char *code, bud_cents change)
{
    struct bud_line *line = bud_find_line(budget, code);

    if (line == NULL)
        return BUD_NO_LINE;
    if (line->appropriated + change < 0)
        return BUD_NEGATIVE;
    line->appropriated += change;
    return BUD_OK;
}

bud_cents bud_available(const struct bud_line *line)
{
    return line->appropriated + line->reappropriated - line->expended - line->encumbered;
}

void bud_close_year(struct budget *budget)
{
    struct bud_line *line;

    for (line = budget->first_line; line != NULL; line = line->next) {
        line->appropriated = 0;
        line->reappropriated = line->encumbered;
        line->expended = 0;
    }
}
