// The budget office's older module, which is in legacy/. old_budget.c answers the port.
import ./terms { LineCode, OrderId, Request, Usd }

pub foreign type OldBudget

pub data OldLine { code: LineCode, fund: Text, department: Text, available: Usd }
pub data OldFigures { available: Usd, spent: Usd, committed: Usd }

pub type LineProblem = no_such_line | line_exists | negative_budget

// What the module did with a request. It changed nothing unless this is one of the first two.
pub type Posting =
  | posted
  | posted_in_part
  | no_funds
  | number_in_use
  | no_such_order
  | already_closed
  | decrease_too_large
  | takes_no_credits
  | never_reopens

pub port OldModule {
  OldBudget.open() -> OldBudget
  OldBudget.add_line(edit self, code: LineCode, fund: Str, department: Str) fails LineProblem

  // Changes the line's budget for this year, and returns what it now is.
  OldBudget.appropriate(edit self, code: LineCode, change: Usd) -> Usd fails LineProblem
  OldBudget.close_year(edit self)

  // The lines that these two name have to exist.
  OldBudget.post(edit self, order: OrderId, request: Request) -> Posting
  OldBudget.figures(self, codes: [LineCode]) readonly -> List<OldFigures>

  // Every line, in the order that they were added.
  OldBudget.lines(self) readonly -> List<OldLine>
}
