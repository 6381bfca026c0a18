import ./both_models { Event, events_of }
import ./findings { Untraced, UntracedSpending }
import ./journal { Parser }
import ./model { without_reused_numbers }
import ./old_budget { OldFigures, OldLine, OldModule }
import ./steps { Step, each_journal }
import ./terms { Usd }
import ./trace { Cause, Trace }

// A replay of five rows: a year, and two lines with budgets of 1,000 and 500.
fn city() -> Replay {
  var replay = Replay.new()
  replay.add(1, :year(2026))
  replay.add(2, :line("ROADS", "General", "Public Works"))
  replay.add(3, :line("WATER", "Water", "Utilities"))
  replay.add(4, :budget("ROADS", 1000))
  replay.add(5, :budget("WATER", 500))
  replay
}

// The last year's traces, after these rows, which are numbered from 6.
fn traces_of(rows: [Str]) -> List<(LineCode, Int, OrderId, Cause, Usd)> {
  var replay = city(), parser = Parser.new()
  for at, row in rows {
    replay.add(6 + at, parser.parse(row) else panic("no row is blank"))
  }

  years = replay.finish()
  years[years.size - 1].lines.flat_map(
    each => each.comparison.traces.map(
      trace => (each.old_line.code, trace.row, trace.order, trace.cause, trace.amount)
    )
  )
}

test "an ordinary order leaves no difference" {
  expect traces_of([
    "order A ROADS 600 WATER 300",
    "bill A 300",
    "amend A ROADS -200",
    "final A 100",
  ]) == []
}

test "a request that both sides refuse leaves no difference" {
  expect traces_of(["order A WATER 501", "bill A 1"]) == []
}

test "an order that's posted in part is traced, and so is the order that it crowds out" {
  expect traces_of(["order A ROADS 600 WATER 501", "order B ROADS 500"]) == [
    ("ROADS", 6, "A", :disagreement(:would_overdraw("WATER"), :posted_in_part), -600),
    ("ROADS", 7, "B", :disagreement(none, :no_funds), 500),
  ]
}

test "an unchecked change order is traced, and so is its release" {
  expect traces_of(["order A WATER 400", "amend A WATER 200", "final A 350"]) == [
    ("WATER", 7, "A", :disagreement(:would_overdraw("WATER"), :posted), -200),
    ("WATER", 8, "A", :earlier_disagreement(7), 200),
  ]
}

test "a bill for more than its order is traced" {
  expect traces_of(["order A WATER 400", "final A 410"])
    == [("WATER", 7, "A", :disagreement(:bill_too_large(400), :posted), -10)]
}

test "a partial bill's odd cent shows when the remainder is released" {
  expect traces_of(["order A ROADS 200 WATER 100", "bill A 100", "cancel A"])
    == [("ROADS", 8, "A", :rounding, 0.01), ("WATER", 8, "A", :rounding, -0.01)]
}

test "a lapse is told apart from rounding" {
  expect traces_of(["order A ROADS 200 WATER 100", "year 2027", "final A 100"]) == [
    ("ROADS", 8, "A", :lapse, 133.33),
    ("ROADS", 8, "A", :rounding, 0.01),
    ("WATER", 8, "A", :lapse, 66.67),
    ("WATER", 8, "A", :rounding, -0.01),
  ]
}

test "an excess is traced to how it's shared, unless the two sides have disagreed" {
  rows = ["tolerance 10% 100", "order A ROADS 300 WATER 100", "bill A 400 7"]
  expect traces_of(rows[..] + ["final A 20"])
    == [("ROADS", 9, "A", :excess, -5), ("WATER", 9, "A", :excess, 5)]
  expect traces_of(rows[..] + ["bill A 1 7", "final A 20"])[1..] == [
    ("ROADS", 10, "A", :earlier_disagreement(9), -5),
    ("WATER", 10, "A", :earlier_disagreement(9), 5),
  ]
}

test "a reopening is traced only where it takes this year's money" {
  rows = ["order A ROADS 200", "year 2027", "budget WATER 50", "amend A WATER 30", "cancel A"]
  expect traces_of(rows[..] + ["reopen A"]) == [
    ("ROADS", 10, "A", :lapse, 200),
    ("WATER", 11, "A", :disagreement(none, :never_reopens), 30),
  ]
}

// A crowds B out of ROADS in the old module, which then holds only the later 10 for it there.
test "the old module isn't said to keep carried money that it never held" {
  expect traces_of([
    "order A ROADS 600 WATER 501",
    "order B ROADS 500 WATER 100",
    "year 2027",
    "budget ROADS 100",
    "amend B ROADS 10",
    "final B 55",
  ]) == [("ROADS", 11, "B", :earlier_disagreement(7), -5), ("WATER", 11, "B", :lapse, 50)]
}

// The old module pays all of A's carried 400 on a bill that the ledger refuses. What it releases at
// the end is the 300 that it added this year.
test "the old module isn't said to keep carried money that it had spent" {
  expect traces_of([
    "order A WATER 400",
    "year 2027",
    "bill A 410",
    "amend A WATER 300",
    "cancel A",
  ])
    == [
      ("WATER", 8, "A", :disagreement(:bill_too_large(400), :posted), -10),
      ("WATER", 9, "A", :disagreement(:would_overdraw("WATER"), :posted), -300),
      ("WATER", 10, "A", :earlier_disagreement(8), 300),
    ]
}

// A crowds B out of the old module, which first hears of B in 2027.
test "a reused number ends the replay, even if the old module would take it" {
  expect traces_of([
    "order A ROADS 600 WATER 501",
    "order B ROADS 500",
    "year 2027",
    "budget ROADS 800",
    "order B ROADS 300",
    "cancel B",
  ]) fails Mistake.order_exists("B")
}

test "a closed order's number ends the replay in any year, with or without the money" {
  expect traces_of([
    "order A ROADS 1",
    "cancel A",
    each("budget WATER 1", "year 2027"),
    "order A WATER 1",
  ]) fails Mistake.order_exists("A")
}

test "a refused order's number may be used again, and so may another case of an accepted one's" {
  expect traces_of(["order A WATER 501", "order A WATER 499", "order a WATER 1"]) == []
}

test "a difference that no order explains is a failure" {
  replay = city()
  stray = OldLine { code: "ROADS", fund: "General", department: "Public Works", available: 1000.01 }
  OldModule.lines.answer_next([stray])
  expect replay.finish() fails Untraced { year: 2026, code: "ROADS" }
}

test "a bill whose differences between lines don't cancel out is a failure" {
  var replay = city()
  replay.add(6, :request("A", :place(Map<LineCode, Usd>.of_pairs([("WATER", 400)]))))
  replay.add(7, :request("A", :amend(Map<LineCode, Usd>.of_pairs([("WATER", 200)]))))
  stray = OldFigures { available: -100, spent: each(-0.01, 0.01), committed: 600 }
  OldModule.figures.answer_next([stray])
  replay.add(8, :request("A", :partial_bill(10, none)))
  expect replay.finish() fails UntracedSpending { year: 2026 }
}

test "every difference is traced to its request, with a true cause" (steps: List<Step>, seed: u32) {
  entries = without_reused_numbers(each_journal(steps, seed))
  events = events_of(entries)
  var replay = Replay.new()
  for at, entry in entries { replay.add(at + 1, entry) }

  for year in replay.finish() {
    for each in year.lines {
      (code, traces) = (each.old_line.code, each.comparison.traces)
      expect traces.sum(trace => trace.amount) == each.old_line.available - each.line.available()

      // The models say how much of the difference each request made.
      this_year = events.filter(event => event.year == year.number)
      for event in this_year {
        traced = traces.filter(trace => trace.row == event.row).sum(trace => trace.amount)
        expect traced.units == event.effects[code].old_gain - event.effects[code].new_gain
      }

      for trace in traces {
        expect this_year.any(event => event.row == trace.row and event.order == trace.order)
        history = events.filter(event => event.order == trace.order and event.row <= trace.row)
        expect_true_cause(trace, code, history)
      }
    }
  }
}

// `history` has the requests for the trace's own order, and ends with the one that's traced.
fn expect_true_cause(trace: Trace, code: LineCode, history: [Event]) {
  event = history[history.size - 1]
  first_disagreement = history.first_where(each => not each.is_agreed())
  accepted = history.filter(each => each.refusal is none)

  // How far apart the two sides' shares of this order's bills have been, on this line.
  drift = accepted.sum(each => (each.effects[code].old_paid - each.effects[code].new_paid).abs())

  match trace.cause {
    :disagreement(refusal, posting) =>
      expect not event.is_agreed() and (refusal, posting) == (event.refusal, event.posting)
    :earlier_disagreement(row) =>
      expect event.is_agreed() and row < event.row and first_disagreement?.row == row
    :lapse => {
      effect = event.effects[code]
      expect accepted[0].year < event.year and 0 < trace.amount.units <= effect.lapsed

      // The old module really did release that much of an earlier year's money, and gain it on the
      // ledger, apart from any odd cents.
      odd_cents = if first_disagreement is none { drift } else { 0 }
      expect trace.amount.units <= effect.old_kept + odd_cents
      expect trace.amount.units <= effect.old_gain - effect.new_gain + odd_cents
    }
    :excess => {
      expect first_disagreement is none and event.has_excess()
      expect trace.amount.units.abs() <= drift
    }
    :rounding => {
      expect not event.has_excess()
      expect first_disagreement is none and trace.amount.units.abs() <= drift

      // One bill moves a line's share by at most a cent for each of the order's other lines.
      lines = Set.of(accepted.flat_map(each => each.request.lines()))
      bills = accepted.count(each => each.request is :partial_bill(_, _) | :final_bill(_, _))
      expect trace.amount.units.abs() <= bills * (lines.size - 1)
    }
  }
}
