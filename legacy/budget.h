/*
 * The budget office's older module: budget lines, and the encumbrances of purchase orders.
 *
 * It has five habits that the command doesn't share. They're what a comparison finds, so they're
 * kept as they are.
 *   1. An order is posted a line at a time. A line without the money is skipped, and the rest stand.
 *   2. A change order isn't checked against the money that's available.
 *   3. An invoice isn't checked against its order. Any excess is charged to the order's lines.
 *   4. Each line's part of an invoice is rounded down, and the last line pays the odd cents.
 *   5. Year end adds open encumbrances to the new year's money, which keeps whatever they release.
 *
 * Amounts are in cents, and the caller keeps their total within 64 bits. The module aborts if it
 * runs out of memory. Calls on one budget mustn't overlap, unless they all only read.
 */
#ifndef BUDGET_H
#define BUDGET_H

#include <stddef.h>

typedef long long bud_cents;

enum bud_status {
    BUD_OK,
    BUD_NO_LINE,
    BUD_DUPLICATE,
    BUD_NEGATIVE,
    BUD_NO_FUNDS,
    BUD_PARTLY_POSTED,
    BUD_NO_ORDER,
    BUD_CLOSED
};

struct bud_line {
    char *code; /* first, since the index looks a line up by it */
    char *fund;
    char *department;
    bud_cents appropriated;   /* this year's budget */
    bud_cents reappropriated; /* added at year end to cover open encumbrances */
    bud_cents expended;
    bud_cents encumbered;
    struct bud_line *next;
};

struct bud_item {
    struct bud_line *line;
    bud_cents amount;
};

struct budget;

struct budget *bud_open(void);
void bud_close(struct budget *budget);

/* lines.c */
enum bud_status bud_add_line(struct budget *budget, const char *code, const char *fund,
                             const char *department);
struct bud_line *bud_find_line(const struct budget *budget, const char *code);
const struct bud_line *bud_first_line(const struct budget *budget);
enum bud_status bud_appropriate(struct budget *budget, const char *code, bud_cents change);
bud_cents bud_available(const struct bud_line *line);
void bud_close_year(struct budget *budget);

/* orders.c. No two items of one call may have the same line. */
enum bud_status bud_encumber(struct budget *budget, const char *number,
                             const struct bud_item *items, size_t count);
enum bud_status bud_change_order(struct budget *budget, const char *number,
                                 const struct bud_item *items, size_t count);
enum bud_status bud_pay(struct budget *budget, const char *number, bud_cents amount, int is_final);

#endif
