// Collects what a year's requests have shown, and checks it against both sides' figures at year
// end.
import ./ledger { Ledger }
import ./old_budget { OldBudget }
import ./outcome { LineEffect, Outcome }
import ./spending { ChargeDifference, OneSidedBill, SpendingComparison }
import ./terms { LineCode }
import ./trace { LineComparison, Trace }
import ./year { Overdrawn, Refused, Year, YearLine }

// The old module's figure for a line has moved in a way that no order accounts for.
pub data Untraced { year: Int, code: LineCode }

// The two sides' total spending differs by something other than the bills that only one side paid,
// over a year or on one bill.
pub data UntracedSpending { year: Int }

pub type Findings {
  refused: List<Refused> = [],
  traces: Map<LineCode, List<Trace>> = Map(),
  one_sided_bills: List<OneSidedBill> = [],
  charge_differences: List<ChargeDifference> = [],
}

pub fn Findings.new() -> Findings { Findings {} }

pub fn Findings.add(edit self, outcome: Outcome, effects: [LineEffect]) {
  row = outcome.row
  order = outcome.order
  if outcome.verdict is :refused(refusal) { @refused.push(Refused { row, order, refusal }) }
  if spending.one_sided_bill(outcome) is some(bill) { @one_sided_bills.push(bill) }

  for effect in effects {
    code = effect.code
    traces = trace.explain(outcome, effect)
    if not traces.is_empty() { @traces.get_or_insert(code, []).append(traces) }
    if effect.extra_charge != 0 and spending.compares_charges(outcome) {
      @charge_differences.push(ChargeDifference { row, order, code, amount: effect.extra_charge })
    }
  }
}

// Fails if the findings don't account for every difference between the two sides.
pub fn Findings.into_year(
  take self,
  number: Int,
  old_budget: OldBudget,
  ledger: Ledger,
  take overdrawn_last_year: List<Overdrawn>,
) -> Year {
  claim if succeeds { result.overdrawn_last_year == old overdrawn_last_year }

  Findings { refused, traces, one_sided_bills, charge_differences } = take self
  Year {
    number,
    lines: checked_lines(number, old_budget, ledger, traces),
    spending: checked_spending(number, old_budget, ledger, one_sided_bills),
    charge_differences: checked_charges(number, ledger, charge_differences),
    refused,
    overdrawn_last_year,
  }
}

// Each line's traces have to add up to its difference.
fn checked_lines(
  year: Int,
  old_budget: OldBudget,
  ledger: Ledger,
  take traces: Map<LineCode, List<Trace>>,
) -> List<YearLine> {
  var lines = List<YearLine>()
  for old_line in old_budget.lines() {
    code = old_line.code
    line = ledger.lines[code]
    own_traces = traces.swap_remove(code) else []  // A line that never differed has no entry.
    comparison = LineComparison.checked(old_line.available, line.available(), own_traces)
      else fail Untraced { year, code }
    lines.push(YearLine { old_line, line, comparison })
  }

  lines
}

// The bills have to add up to the difference in total spending.
fn checked_spending(
  year: Int,
  old_budget: OldBudget,
  ledger: Ledger,
  bills: [OneSidedBill],
) -> SpendingComparison {
  codes = ledger.lines.keys()
  old_spent = old_budget.figures(codes).sum(figures => figures.spent)
  new_spent = codes.sum(code => ledger.lines[code].spent)
  SpendingComparison.checked(old_spent, new_spent, bills) else fail UntracedSpending { year }
}

// Each bill's differences have to cancel out. They're returned by row, and then in the order that
// the lines were added.
fn checked_charges(
  year: Int,
  ledger: Ledger,
  take differences: List<ChargeDifference>,
) -> List<ChargeDifference> {
  differences.sort_by(
    each => (each.row, ledger.lines.position(each.code) else panic("no line is removed"))
  )
  for bill in differences.chunks_by(each => each.row) {
    if bill.sum(each => each.amount) != 0 { fail UntracedSpending { year } }
  }

  differences
}
