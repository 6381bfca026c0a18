// Replays a journal through the old module and the ledger, and keeps the figures from the end of
// each year. The old module holds the budget lines, and the ledger gets each line's budget from it.
import ./journal { Entry }
import ./ledger { Ledger, Refusal }
import ./line { Line, Overdraft }
import ./old_budget { LineProblem, OldBudget, OldLine }
import ./old_share { OldShare }
import ./outcome { Outcome }
import ./spending { ChargeDifference, OneSidedBill, SpendingComparison }
import ./terms { LineCode, OrderId, Request }
import ./trace { LineComparison, Trace }

pub data Year {
  number: Int,
  lines: List<YearLine>,
  spending: SpendingComparison,
  charge_differences: List<ChargeDifference>,
  refused: List<Refused>,
  overdrawn_last_year: List<Overdrawn>,
}

pub data YearLine { old_line: OldLine, line: Line, comparison: LineComparison }
pub data Refused { row: Int, order: OrderId, refusal: Refusal }
pub data Overdrawn { code: LineCode, overdraft: Overdraft }

// This is true even if the differences had canceled out by the end of the year.
pub fn Year.has_differences(self) -> Bool {
  @lines.any(each => not each.comparison.traces.is_empty())
    or not @spending.one_sided_bills.is_empty()
    or not @charge_differences.is_empty()
}

fn Year.overdrawn(self) -> List<Overdrawn> {
  claim are_overdrafts_of(result, self)

  @lines.filter_map(each => Overdrawn {
    code: each.old_line.code,
    overdraft: try each.line.overdraft(),
  })
}

// Every line that ended the year overdrawn is named with its exact overdraft, and no other is.
spec fn are_overdrafts_of(named: [Overdrawn], year: Year) -> Bool {
  (every each in year.lines {
    each.line.balance() >= 0 or any overdrawn in named { is_overdraft_of(overdrawn, each) }
  })
    and every overdrawn in named {
      any each in year.lines { is_overdraft_of(overdrawn, each) }
    }
}

spec fn is_overdraft_of(overdrawn: Overdrawn, each: YearLine) -> Bool {
  each.line.balance() < 0
    and overdrawn.code == each.old_line.code
    and overdrawn.overdraft.amount == -each.line.balance()
}

// Each year is told of the overdrafts of just the one before.
spec fn passes_overdrafts_on(years: [Year]) -> Bool {
  every at in 0..years.size {
    named = years[at].overdrawn_last_year
    if at == 0 { named.is_empty() } else { are_overdrafts_of(named, years[at - 1]) }
  }
}

// An error in the journal itself. Unlike a refused request, it ends the replay.
pub type Mistake =
  | no_year
  | wrong_year(expected: Int)
  | bad_line(LineCode, LineProblem)
  | order_exists(OrderId)

pub fn Mistake.message(self) -> Text {
  match self {
    :no_year => "a row such as year 2026 has to come first"
    :wrong_year(expected) => "the next year is {expected}"
    :bad_line(code, :no_such_line) => "there's no budget line {code}"
    :bad_line(code, :line_exists) => "there's already a budget line {code}"
    :bad_line(code, :negative_budget) => "the budget of {code} would be below zero"
    :order_exists(order) => "there's already an order {order}"
  }
}

pub data EmptyJournal {}

// The old module's figure for a line has moved in a way that no order accounts for.
pub data Untraced { year: Int, code: LineCode }

// The two sides' total spending differs by something other than the bills that only one side paid,
// over a year or on one bill.
pub data UntracedSpending { year: Int }

type OrderHistory {
  // Every line that was named is here, since either side may have used any of them.
  old_shares: Map<LineCode, OldShare> = Map(),
  first_disagreement: Int? = none,
}

pub type Replay {
  old_budget: OldBudget,
  ledger: Ledger = Ledger.new(),
  year: Int? = none,
  refused: List<Refused> = [],                      // in this year
  traces: Map<LineCode, List<Trace>> = Map(),       // in this year
  one_sided_bills: List<OneSidedBill> = [],         // in this year
  charge_differences: List<ChargeDifference> = [],  // in this year
  histories: Map<OrderId, OrderHistory> = Map(),
  past_years: List<Year> = [],
}
  claim passes_overdrafts_on(@past_years)

pub fn Replay.new() -> Replay { Replay { old_budget: OldBudget.open() } }

pub fn Replay.add(edit self, row: Int, entry: Entry) {
  // The replay never goes on with two orders under one number, as either could get the other's
  // bills.
  claim if entry is :request(order, :place(_)) and (old @ledger).has_order(order) { fails }

  if @year is none and entry is not :year(_) { fail Mistake.no_year }
  match entry {
    :year(number) => @start_year(number)
    :line(code, fund, department) => {
      @old_budget.add_line(code, fund, department) catch e { fail Mistake.bad_line(code, e) }
      @ledger.set_budget(code, 0)
    }
    :budget(code, change) => {
      budget = @old_budget.appropriate(code, change) catch e { fail Mistake.bad_line(code, e) }
      @ledger.set_budget(code, budget)
    }
    :request(order, request) => @post(row, order, request)
    :tolerance(tolerance) => @ledger.set_tolerance(tolerance)
  }
}

// The last year is left open, as the journal has it.
pub fn Replay.finish(take self) -> List<Year> {
  claim if succeeds { passes_overdrafts_on(result) }

  @record_year(@year else fail EmptyJournal {})
  take @past_years
}

fn Replay.post(edit self, row: Int, order: OrderId, request: Request) {
  for code in request.lines() {
    if not @ledger.lines.has(code) { fail Mistake.bad_line(code, :no_such_line) }
  }

  edit history = @histories.get_or_insert(order, OrderHistory {})
  for code in request.lines() { _ = history.old_shares.get_or_insert(code, OldShare.new()) }
  codes = history.old_shares.keys()
  old_before = @old_budget.figures(codes)
  new_before = codes.map(code => {
    line = @ledger.lines[code]
    (line.available(), line.lapsed, line.spent)
  })

  verdict = @ledger.apply(order, request)
  if verdict is :refused(:number_in_use) { fail Mistake.order_exists(order) }

  outcome = Outcome {
    row,
    order,
    request,
    verdict,
    posting: @old_budget.post(order, request),
    first_disagreement: history.first_disagreement,
  }

  if verdict is :refused(refusal) { @refused.push(Refused { row, order, refusal }) }
  if spending.one_sided_bill(outcome) is some(bill) { @one_sided_bills.push(bill) }
  if outcome.is_disagreement() {
    history.first_disagreement = history.first_disagreement else row
  }

  old_after = @old_budget.figures(codes)
  for at, code in codes {
    line = @ledger.lines[code]
    (available_before, lapsed_before, spent_before) = new_before[at]
    old_gain = old_after[at].available - old_before[at].available
    traces = trace.explain(
      outcome,
      difference: old_gain - (line.available() - available_before),
      lapsed: line.lapsed - lapsed_before,
      old_released: history.old_shares[code].follow(old_before[at], old_after[at]),
    )

    @traces.get_or_insert(code, []).append(traces)

    amount = (old_after[at].spent - old_before[at].spent) - (line.spent - spent_before)
    if amount != 0 and spending.compares_charges(outcome) {
      @charge_differences.push(ChargeDifference { row, order, code, amount })
    }
  }
}

fn Replay.start_year(edit self, number: Int) {
  if @year is some(ending) {
    if number != ending + 1 { fail Mistake.wrong_year(ending + 1) }
    @record_year(ending)
    @old_budget.close_year()
    @ledger.start_next_year()
    for _, edit history in @histories {
      for _, edit share in history.old_shares { share.start_next_year() }
    }
  }

  @year = number
}

fn Replay.record_year(edit self, number: Int) {
  var lines = List<YearLine>()
  for old_line in @old_budget.lines() {
    code = old_line.code
    line = @ledger.lines[code]
    traces = @traces.swap_remove(code) else []  // A line with no orders this year has no entry.
    comparison = LineComparison.checked(old_line.available, line.available(), traces)
      else fail Untraced { year: number, code }
    lines.push(YearLine { old_line, line, comparison })
  }

  spending = SpendingComparison.checked(
    old_spent: @old_budget.figures(@ledger.lines.keys()).sum(figures => figures.spent),
    new_spent: lines.sum(each => each.line.spent),
    bills: replace(edit @one_sided_bills, []),
  ) else fail UntracedSpending { year: number }

  var charge_differences = replace(edit @charge_differences, [])
  charge_differences.sort_by(
    each => (each.row, @ledger.lines.position(each.code) else panic("no line is removed"))
  )
  for bill in charge_differences.chunks_by(each => each.row) {
    if bill.sum(each => each.amount) != 0 { fail UntracedSpending { year: number } }
  }

  refused = replace(edit @refused, [])
  overdrawn_last_year = @past_years.last()?.overdrawn() else []
  @past_years.push(Year {
    number,
    lines,
    spending,
    charge_differences,
    refused,
    overdrawn_last_year,
  })
}
