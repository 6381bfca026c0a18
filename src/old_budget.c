// The C side of old_budget.stet. It only converts arguments and results.
// files: legacy
// cc: -Ilegacy legacy/store.c legacy/lines.c
#include <stdlib.h>
#include <string.h>
#include "budget.h"
#include "stet.h"

static struct budget *budget_of(OldBudget *self) { return (struct budget *)self; }

// A zero byte would cut a name short. The journal's parser lets none through.
static const char *c_string(Text text) {
  if (strlen(text.data) != text.size) abort();
  return text.data;
}

static StetOutcome fail_on_line(enum bud_status status) {
  switch (status) {
    case BUD_NO_LINE: return fail_with_LineProblem(LineProblem_no_such_line);
    case BUD_DUPLICATE: return fail_with_LineProblem(LineProblem_line_exists);
    case BUD_NEGATIVE: return fail_with_LineProblem(LineProblem_negative_budget);
    default: abort();
  }
}

static OldBudget *old_budget_OldBudget_open(void) { return (OldBudget *)bud_open(); }

static void old_budget_free_OldBudget(OldBudget *self) { bud_close(budget_of(self)); }

static StetOutcome old_budget_OldBudget_add_line(OldBudget *self, Text code, Text fund,
                                                 Text department, StetOutcome ok(void)) {
  enum bud_status status =
      bud_add_line(budget_of(self), c_string(code), c_string(fund), c_string(department));
  return status == BUD_OK ? ok() : fail_on_line(status);
}

static StetOutcome old_budget_OldBudget_appropriate(OldBudget *self, Text code, Usd change,
                                                    StetOutcome ok(Usd result)) {
  enum bud_status status = bud_appropriate(budget_of(self), c_string(code), change.units);
  if (status != BUD_OK) return fail_on_line(status);
  return ok((Usd){bud_find_line(budget_of(self), code.data)->appropriated});
}

static void old_budget_OldBudget_close_year(OldBudget *self) { bud_close_year(budget_of(self)); }

static OldLineList old_budget_OldBudget_lines(OldBudget *self) {
  OldLineList lines = {0};
  for (const struct bud_line *line = bud_first_line(budget_of(self)); line; line = line->next) {
    stet_push(&lines, (OldLine){
      .code = stet_string(line->code),
      .fund = stet_string(line->fund),
      .department = stet_string(line->department),
      .available = {bud_available(line)},
    });
  }
  return lines;
}
