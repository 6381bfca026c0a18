// The C side of old_budget.stet. It only converts arguments and results.
// files: legacy
// cc: -Ilegacy legacy/store.c legacy/lines.c legacy/orders.c
#include <stdlib.h>
#include <string.h>
#include "budget.h"
#include "stet.h"

static struct budget *budget_of(OldBudget *self) { return (struct budget *)self; }

// A zero byte would cut a name short. The journal's parser lets none through.
static const char *c_string(Text text) {
  if (strlen(text.data) != text.size) abort();
  return text.data;
}

static StetOutcome fail_on_line(enum bud_status status) {
  switch (status) {
    case BUD_NO_LINE: return fail_with_LineProblem(LineProblem_no_such_line);
    case BUD_DUPLICATE: return fail_with_LineProblem(LineProblem_line_exists);
    case BUD_NEGATIVE: return fail_with_LineProblem(LineProblem_negative_budget);
    default: abort();
  }
}

static OldBudget *old_budget_OldBudget_open(void) { return (OldBudget *)bud_open(); }

static void old_budget_free_OldBudget(OldBudget *self) { bud_close(budget_of(self)); }

static StetOutcome old_budget_OldBudget_add_line(OldBudget *self, Text code, Text fund,
                                                 Text department, StetOutcome ok(void)) {
  enum bud_status status =
      bud_add_line(budget_of(self), c_string(code), c_string(fund), c_string(department));
  return status == BUD_OK ? ok() : fail_on_line(status);
}

static StetOutcome old_budget_OldBudget_appropriate(OldBudget *self, Text code, Usd change,
                                                    StetOutcome ok(Usd result)) {
  enum bud_status status = bud_appropriate(budget_of(self), c_string(code), change.units);
  if (status != BUD_OK) return fail_on_line(status);
  return ok((Usd){bud_find_line(budget_of(self), code.data)->appropriated});
}

static void old_budget_OldBudget_close_year(OldBudget *self) { bud_close_year(budget_of(self)); }

static struct bud_line *known_line(OldBudget *self, Text code) {
  struct bud_line *line = bud_find_line(budget_of(self), c_string(code));
  if (!line) abort();
  return line;
}

static struct bud_item *items_of(OldBudget *self, TextUsdMap amounts) {
  struct bud_item *items = stet_allocate(amounts.size * sizeof *items);
  for (size_t i = 0; i < amounts.size; i++) {
    items[i].line = known_line(self, amounts.data[i].item0);
    items[i].amount = amounts.data[i].item1.units;
  }
  return items;
}

static enum bud_status post(OldBudget *self, const char *order, Request request) {
  struct budget *budget = budget_of(self);
  switch (request.kind) {
    case Request_place:
      return bud_encumber(budget, order, items_of(self, request.place), request.place.size);
    case Request_amend:
      return bud_change_order(budget, order, items_of(self, request.amend), request.amend.size);
    // The module takes a bill without its invoice number.
    case Request_partial_bill: return bud_pay(budget, order, request.partial_bill.amount.units, 0);
    case Request_final_bill: return bud_pay(budget, order, request.final_bill.amount.units, 1);
    case Request_credit:
    case Request_reopen: break;
  }
  abort();
}

static Posting old_budget_OldBudget_post(OldBudget *self, Text order, Request request) {
  // The module has no call for these two.
  if (request.kind == Request_credit) return Posting_takes_no_credits;
  if (request.kind == Request_reopen) return Posting_never_reopens;
  switch (post(self, c_string(order), request)) {
    case BUD_OK: return Posting_posted;
    case BUD_PARTLY_POSTED: return Posting_posted_in_part;
    case BUD_NO_FUNDS: return Posting_no_funds;
    case BUD_DUPLICATE: return Posting_number_in_use;
    case BUD_NO_ORDER: return Posting_no_such_order;
    case BUD_CLOSED: return Posting_already_closed;
    case BUD_NEGATIVE: return Posting_decrease_too_large;
    default: abort();
  }
}

static OldFiguresList old_budget_OldBudget_figures(OldBudget *self, TextList codes) {
  OldFiguresList figures = {0};
  for (size_t i = 0; i < codes.size; i++) {
    const struct bud_line *line = known_line(self, codes.data[i]);
    stet_push(&figures, (OldFigures){
      .available = {bud_available(line)},
      .spent = {line->expended},
      .committed = {line->encumbered},
    });
  }
  return figures;
}

static OldLineList old_budget_OldBudget_lines(OldBudget *self) {
  OldLineList lines = {0};
  for (const struct bud_line *line = bud_first_line(budget_of(self)); line; line = line->next) {
    stet_push(&lines, (OldLine){
      .code = stet_string(line->code),
      .fund = stet_string(line->fund),
      .department = stet_string(line->department),
      .available = {bud_available(line)},
    });
  }
  return lines;
}
