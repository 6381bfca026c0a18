import ./journal { Parser }
import ./old_budget { OldModule }
import ./steps { Code, Step, opening_cents }
import ./terms { Usd }
import ./trace { Cause }

// A replay of five rows: a year, and two lines with budgets of 1,000 and 500.
fn city() -> Replay {
  var replay = Replay.new()
  replay.add(1, :year(2026))
  replay.add(2, :line("ROADS", "General", "Public Works"))
  replay.add(3, :line("WATER", "Water", "Utilities"))
  replay.add(4, :budget("ROADS", 1000))
  replay.add(5, :budget("WATER", 500))
  replay
}

// The last year's traces, after these rows, which are numbered from 6.
fn traces_of(rows: [Str]) -> List<(LineCode, Int, OrderId, Cause, Usd)> {
  var replay = city(), parser = Parser.new()
  for at, row in rows {
    replay.add(6 + at, parser.parse(row) else panic("no row is blank"))
  }

  years = replay.finish()
  years[years.size - 1].lines.flat_map(
    each => each.comparison.traces.map(
      trace => (each.old_line.code, trace.row, trace.order, trace.cause, trace.amount)
    )
  )
}

test "an ordinary order leaves no difference" {
  expect traces_of([
    "order A ROADS 600 WATER 300",
    "bill A 300",
    "amend A ROADS -200",
    "final A 100",
  ]) == []
}

test "a request that both sides refuse leaves no difference" {
  expect traces_of(["order A WATER 501", "bill A 1"]) == []
}

test "an order that's posted in part is traced, and so is the order that it crowds out" {
  expect traces_of(["order A ROADS 600 WATER 501", "order B ROADS 500"]) == [
    ("ROADS", 6, "A", :disagreement(:would_overdraw("WATER"), :posted_in_part), -600),
    ("ROADS", 7, "B", :disagreement(none, :no_funds), 500),
  ]
}

test "an unchecked change order is traced, and so is its release" {
  expect traces_of(["order A WATER 400", "amend A WATER 200", "final A 350"]) == [
    ("WATER", 7, "A", :disagreement(:would_overdraw("WATER"), :posted), -200),
    ("WATER", 8, "A", :earlier_disagreement(7), 200),
  ]
}

test "a bill for more than its order is traced" {
  expect traces_of(["order A WATER 400", "final A 410"])
    == [("WATER", 7, "A", :disagreement(:bill_too_large(400), :posted), -10)]
}

test "a partial bill's odd cent shows when the remainder is released" {
  expect traces_of(["order A ROADS 200 WATER 100", "bill A 100", "cancel A"])
    == [("ROADS", 8, "A", :rounding, 0.01), ("WATER", 8, "A", :rounding, -0.01)]
}

test "a lapse is told apart from rounding" {
  expect traces_of(["order A ROADS 200 WATER 100", "year 2027", "final A 100"]) == [
    ("ROADS", 8, "A", :lapse, 133.33),
    ("ROADS", 8, "A", :rounding, 0.01),
    ("WATER", 8, "A", :lapse, 66.67),
    ("WATER", 8, "A", :rounding, -0.01),
  ]
}

test "a difference that no order explains is a failure" {
  replay = city()
  stray = OldLine { code: "ROADS", fund: "General", department: "Public Works", available: 1000.01 }
  OldModule.lines.answer_next([stray])
  expect replay.finish() fails Untraced { year: 2026, code: "ROADS" }
}

test "every difference in any history is traced to a request for an order" (steps: List<Step>) {
  var replay = Replay.new(), year = 2026
  replay.add(0, :year(year))
  for code in Code.all {
    replay.add(0, :line(code.code(), "General", "City"))
    replay.add(0, :budget(code.code(), Usd.units(opening_cents)))
  }

  for row, step in steps {
    if step is :next_year { year += 1 }
    entry: Entry = match step {
      :budget(code, cents) => :budget(code.code(), Usd.units(cents))
      :cut(code, cents) =>
        :budget(code.code(), -min(Usd.units(cents), replay.ledger.lines[code.code()].budget))
      :next_year => :year(year)
      else => {
        (order, request) = step.request() else panic("the other steps are requests")
        :request(order, request)
      }
    }

    replay.add(row, entry)
  }

  for each in replay.finish().flat_map(past => past.lines) {
    traces = each.comparison.traces
    expect traces.sum(trace => trace.amount) == each.old_line.available - each.line.available()
    for trace in traces {
      expect steps[trace.row].request() is some((order, _)) and order == trace.order

      // One bill moves a line's share by less than a cent for each of the three lines.
      if trace.cause is :rounding {
        bills = steps.count(step => step is :partial_bill(_, _) | :final_bill(_, _))
        expect trace.amount.abs() <= Usd.units(3 * bills)
      }
    }
  }
}
