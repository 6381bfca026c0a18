// Replays a journal, and keeps the figures from the end of each year. The old module holds the
// budget lines, and the ledger gets each line's budget from it.
import ./journal { Entry }
import ./ledger { Ledger, Refusal }
import ./line { Line }
import ./old_budget { LineProblem, OldBudget, OldLine }
import ./terms { LineCode, OrderId, Request }

pub data Year { number: Int, lines: List<YearLine>, refused: List<Refused> }
pub data YearLine { old_line: OldLine, line: Line }
pub data Refused { row: Int, order: OrderId, refusal: Refusal }

// An error in the journal itself. Unlike a refused request, it ends the replay.
pub type Mistake = no_year | wrong_year(expected: Int) | bad_line(LineCode, LineProblem)

pub fn Mistake.message(self) -> Text {
  match self {
    :no_year => "a row such as year 2026 has to come first"
    :wrong_year(expected) => "the next year is {expected}"
    :bad_line(code, :no_such_line) => "there's no budget line {code}"
    :bad_line(code, :line_exists) => "there's already a budget line {code}"
    :bad_line(code, :negative_budget) => "the budget of {code} would be below zero"
  }
}

pub type Replay {
  old_budget: OldBudget,
  ledger: Ledger = Ledger.new(),
  year: Int? = none,
  refused: List<Refused> = [],  // in this year
  past_years: List<Year> = [],
}

pub fn Replay.new() -> Replay { Replay { old_budget: OldBudget.open() } }

pub fn Replay.add(edit self, row: Int, entry: Entry) {
  if @year is none and entry is not :year(_) { fail Mistake.no_year }
  match entry {
    :year(number) => @start_year(number)
    :line(code, fund, department) => {
      @old_budget.add_line(code, fund, department) catch e { fail Mistake.bad_line(code, e) }
      @ledger.set_budget(code, 0)
    }
    :budget(code, change) => {
      budget = @old_budget.appropriate(code, change) catch e { fail Mistake.bad_line(code, e) }
      @ledger.set_budget(code, budget)
    }
    :request(order, request) => @post(row, order, request)
  }
}

// The last year is left open, as the journal has it.
pub fn Replay.finish(take self) -> List<Year> {
  @record_year(@year else fail Mistake.no_year)
  take @past_years
}

fn Replay.post(edit self, row: Int, order: OrderId, request: Request) {
  for code in request.lines() {
    if not @ledger.lines.has(code) { fail Mistake.bad_line(code, :no_such_line) }
  }

  if @ledger.apply(order, request) is some(refusal) {
    @refused.push(Refused { row, order, refusal })
  }
}

fn Replay.start_year(edit self, number: Int) {
  if @year is some(ending) {
    if number != ending + 1 { fail Mistake.wrong_year(ending + 1) }
    @record_year(ending)
    @old_budget.close_year()
    @ledger.start_next_year()
  }

  @year = number
}

fn Replay.record_year(edit self, number: Int) {
  lines =
    @old_budget.lines().map(old_line => YearLine { old_line, line: @ledger.lines[old_line.code] })
  @past_years.push(Year { number, lines, refused: replace(edit @refused, []) })
}
