// Replays a journal through the old module and the ledger, and keeps the figures from the end of
// each year. The old module holds the budget lines, and the ledger gets each line's budget from it.
import ./findings { Findings }
import ./journal { Entry }
import ./ledger { Ledger }
import ./old_budget { LineProblem, OldBudget }
import ./order_history { OrderHistory, figures_of }
import ./outcome { Outcome }
import ./terms { LineCode, OrderId, Request }
import ./year { Year, passes_overdrafts_on }

// An error in the journal itself. Unlike a refused request, it ends the replay.
pub type Mistake =
  | no_year
  | wrong_year(expected: Int)
  | bad_line(LineCode, LineProblem)
  | order_exists(OrderId)

pub fn Mistake.message(self) -> Text {
  match self {
    :no_year => "a row such as year 2026 has to come first"
    :wrong_year(expected) => "the next year is {expected}"
    :bad_line(code, :no_such_line) => "there's no budget line {code}"
    :bad_line(code, :line_exists) => "there's already a budget line {code}"
    :bad_line(code, :negative_budget) => "the budget of {code} would be below zero"
    :order_exists(order) => "there's already an order {order}"
  }
}

pub data EmptyJournal {}

pub type Replay {
  old_budget: OldBudget,
  ledger: Ledger = Ledger.new(),
  year: Int? = none,
  findings: Findings = Findings.new(),  // of this year
  histories: Map<OrderId, OrderHistory> = Map(),
  past_years: List<Year> = [],
}
  claim passes_overdrafts_on(@past_years)

pub fn Replay.new() -> Replay { Replay { old_budget: OldBudget.open() } }

pub fn Replay.add(edit self, row: Int, entry: Entry) {
  // The replay never goes on with two orders under one number, as either could get the other's
  // bills.
  claim if entry is :request(order, :place(_)) and (old @ledger).has_order(order) { fails }

  if @year is none and entry is not :year(_) { fail Mistake.no_year }
  match entry {
    :year(number) => @start_year(number)
    :line(code, fund, department) => {
      @old_budget.add_line(code, fund, department) catch e { fail Mistake.bad_line(code, e) }
      @ledger.set_budget(code, 0)
    }
    :budget(code, change) => {
      budget = @old_budget.appropriate(code, change) catch e { fail Mistake.bad_line(code, e) }
      @ledger.set_budget(code, budget)
    }
    :request(order, request) => @post(row, order, request)
    :tolerance(tolerance) => @ledger.set_tolerance(tolerance)
  }
}

// The last year is left open, as the journal has it.
pub fn Replay.finish(take self) -> List<Year> {
  claim if succeeds { passes_overdrafts_on(result) }

  @record_year(@year else fail EmptyJournal {})
  take @past_years
}

fn Replay.post(edit self, row: Int, order: OrderId, request: Request) {
  named = request.lines()
  @check_lines(named)
  edit history = @histories.get_or_insert(order, OrderHistory.new())
  history.add_lines(named)
  codes = history.lines()

  before = figures_of(codes, @old_budget, @ledger)
  verdict = @ledger.apply(order, request)
  if verdict is :refused(:number_in_use) { fail Mistake.order_exists(order) }
  posting = @old_budget.post(order, request)
  after = figures_of(codes, @old_budget, @ledger)

  first_disagreement = history.first_disagreement
  outcome = Outcome { row, order, request, verdict, posting, first_disagreement }
  effects = history.follow(outcome, before, after)
  @findings.add(outcome, effects)
}

fn Replay.check_lines(self, codes: [LineCode]) {
  for code in codes {
    if not @ledger.lines.has(code) { fail Mistake.bad_line(code, :no_such_line) }
  }
}

fn Replay.start_year(edit self, number: Int) {
  if @year is some(ending) {
    if number != ending + 1 { fail Mistake.wrong_year(ending + 1) }
    @record_year(ending)
    @old_budget.close_year()
    @ledger.start_next_year()
    for _, edit history in @histories { history.start_next_year() }
  }

  @year = number
}

fn Replay.record_year(edit self, number: Int) {
  findings = replace(edit @findings, Findings.new())
  overdrawn_last_year = @past_years.last()?.overdrawn() else []
  @past_years.push(findings.into_year(number, @old_budget, @ledger, overdrawn_last_year))
}
