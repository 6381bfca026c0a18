// The budget office's older module, which is in legacy/. old_budget.c answers the port.
import ./terms { LineCode, Usd }

pub foreign type OldBudget

pub data OldLine { code: LineCode, fund: Text, department: Text, available: Usd }

pub type LineProblem = no_such_line | line_exists | negative_budget

pub port OldModule {
  OldBudget.open() -> OldBudget
  OldBudget.add_line(edit self, code: LineCode, fund: Str, department: Str) fails LineProblem

  // Changes the line's budget for this year, and returns what it now is.
  OldBudget.appropriate(edit self, code: LineCode, change: Usd) -> Usd fails LineProblem
  OldBudget.close_year(edit self)

  // Every line, in the order that they were added.
  OldBudget.lines(self) readonly -> List<OldLine>
}
