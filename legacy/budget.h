/*
 * The budget office's older module.
 *
 * Amounts are in cents, and the caller keeps their total within 64 bits. The module aborts if it
 * runs out of memory. Calls on one budget mustn't overlap, unless they all only read.
 */
#ifndef BUDGET_H
#define BUDGET_H

typedef long long bud_cents;

enum bud_status {
    BUD_OK,
    BUD_NO_LINE,
    BUD_DUPLICATE,
    BUD_NEGATIVE
};

struct bud_line {
    char *code; /* first, since the index looks a line up by it */
    char *fund;
    char *department;
    bud_cents appropriated;   /* this year's budget */
    bud_cents reappropriated; /* added at year end to cover open encumbrances */
    bud_cents expended;
    bud_cents encumbered;
    struct bud_line *next;
};

struct budget;

struct budget *bud_open(void);
void bud_close(struct budget *budget);

/* lines.c */
enum bud_status bud_add_line(struct budget *budget, const char *code, const char *fund,
                             const char *department);
struct bud_line *bud_find_line(const struct budget *budget, const char *code);
const struct bud_line *bud_first_line(const struct budget *budget);
enum bud_status bud_appropriate(struct budget *budget, const char *code, bud_cents change);
bud_cents bud_available(const struct bud_line *line);
void bud_close_year(struct budget *budget);

#endif
