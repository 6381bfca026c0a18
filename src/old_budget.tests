// These tests call the real C module.
import ./journal { Entry }
import ./old_model { OldModel }
import ./steps { Step, each_journal }

// Two lines, with budgets of 1,000 and 500.
fn city() -> OldBudget {
  var budget = OldBudget.open()
  budget.add_line("ROADS", "General", "Public Works")
  budget.add_line("WATER", "Water", "Utilities")
  _ = budget.appropriate("ROADS", 1000)
  _ = budget.appropriate("WATER", 500)
  budget
}

test "lines keep their order and their details" {
  expect city().lines() == [
    OldLine { code: "ROADS", fund: "General", department: "Public Works", available: 1000 },
    OldLine { code: "WATER", fund: "Water", department: "Utilities", available: 500 },
  ]
}

test "changes to a budget add up, and it expires at year end" {
  var budget = city()
  expect budget.appropriate("ROADS", 0.5) == 1000.5
  expect budget.appropriate("WATER", -500) == 0

  budget.close_year()
  expect budget.appropriate("ROADS", 7) == 7
}

test "a mistake about a line changes nothing" {
  var budget = city()
  expect budget.add_line("ROADS", "Other", "Other") fails :line_exists
  expect budget.appropriate("PARKS", 1) fails :no_such_line
  expect budget.appropriate("WATER", -500.01) fails :negative_budget
  expect budget.lines() == city().lines()
}

fn split(roads: Usd, water: Usd) -> Map<LineCode, Usd> {
  Map<LineCode, Usd>.of_pairs([("ROADS", roads), ("WATER", water)])
}

fn OldBudget.both(self) -> List<Usd> { @figures(["ROADS", "WATER"]).map(line => line.available) }

test "an order is encumbered, amended, billed and released" {
  var budget = city()
  expect budget.post("A", :place(split(600, 500))) == :posted
  expect budget.post("A", :amend(split(0, -200))) == :posted
  expect budget.post("A", :partial_bill(300, none)) == :posted
  expect budget.both() == [400, 200]
  expect budget.figures(["WATER"]) == [OldFigures { available: 200, spent: 100, committed: 200 }]

  expect budget.post("A", :final_bill(300, none)) == :posted
  expect budget.both() == [600, 300]
}

test "a request that's rejected changes nothing" {
  var budget = city()
  expect budget.post("A", :place(split(1000.01, 500.01))) == :no_funds
  expect budget.post("A", :partial_bill(1, none)) == :no_such_order
  expect budget.post("A", :place(split(10, 10))) == :posted
  expect budget.post("A", :place(split(10, 10))) == :number_in_use
  expect budget.post("A", :amend(split(5, -10.01))) == :decrease_too_large
  expect budget.both() == [990, 490]

  expect budget.post("A", :final_bill(0, none)) == :posted
  expect budget.post("A", :amend(split(1, 1))) == :already_closed
  expect budget.both() == [1000, 500]
}

test "habit 1: the lines that fit are posted" {
  var budget = city()
  expect budget.post("A", :place(split(1000.01, 100))) == :posted_in_part
  expect budget.both() == [1000, 400]
}

test "habits 2 and 3: a change order or a bill can overdraw a line" {
  var budget = city()
  _ = budget.post("A", :place(split(500, 500)))
  expect budget.post("A", :amend(split(0, 500))) == :posted
  expect budget.both() == [500, -500]

  expect budget.post("A", :partial_bill(1530, none)) == :posted
  expect budget.both() == [490, -520]

  expect budget.post("A", :partial_bill(5, none)) == :posted
  expect budget.both() == [485, -520]
}

test "habit 4: the last line pays the odd cent" {
  var budget = city()
  _ = budget.post("A", :place(split(200, 100)))
  _ = budget.post("A", :final_bill(100, none))
  expect budget.both() == [933.34, 466.66]
}

test "habit 5: the new year keeps what last year's order releases" {
  var budget = city()
  _ = budget.post("A", :place(split(200, 100)))
  budget.close_year()
  expect budget.both() == [0, 0]

  _ = budget.post("A", :final_bill(150, none))
  expect budget.both() == [100, 50]
}

// The entry with each of its amounts multiplied.
fn scaled(entry: Entry, factor: Int) -> Entry {
  match entry {
    :year(_) | :line(_, _, _) | :tolerance(_) | :request(_, :reopen) => entry
    :budget(code, change) => :budget(code, change * factor)
    :request(order, :place(shares)) => :request(order, :place(scaled_split(shares, factor)))
    :request(order, :amend(changes)) => :request(order, :amend(scaled_split(changes, factor)))
    :request(order, :partial_bill(amount, invoice)) =>
      :request(order, :partial_bill(amount * factor, invoice))
    :request(order, :final_bill(amount, invoice)) =>
      :request(order, :final_bill(amount * factor, invoice))
    :request(order, :credit(amount, invoice)) => :request(order, :credit(amount * factor, invoice))
  }
}

fn scaled_split(amounts: Map<LineCode, Usd>, factor: Int) -> Map<LineCode, Usd> {
  Map.of_pairs(amounts.map((code, amount) => (code, amount * factor)))
}

// With the larger factor, a bill times a share doesn't fit in 64 bits.
test "the C agrees with a model of its habits" (steps: List<Step>, seed: u32) {
  entries = each_journal(steps, seed)
  factor = each(1, 1_000_000_000_039)
  var budget = OldBudget.open(), model = OldModel {}
  for entry in entries.map(small => scaled(small, factor)) {
    posting = model.add(entry)
    match entry {
      :year(_) => budget.close_year()
      :line(code, fund, department) => budget.add_line(code, fund, department)
      :budget(code, change) => _ = budget.appropriate(code, change)
      :request(order, request) => expect budget.post(order, request) == posting
      :tolerance(_) => {}
    }

    codes = model.unspent.keys()
    available = codes.map(code => Usd.units(model.available(code)))
    expect budget.figures(codes).map(line => line.available) == available
    expect budget.lines().map(line => line.available) == available
  }
}
