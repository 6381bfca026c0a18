// These tests call the real C module.

// Two lines, with budgets of 1,000 and 500.
fn city() -> OldBudget {
  var budget = OldBudget.open()
  budget.add_line("ROADS", "General", "Public Works")
  budget.add_line("WATER", "Water", "Utilities")
  _ = budget.appropriate("ROADS", 1000)
  _ = budget.appropriate("WATER", 500)
  budget
}

test "lines keep their order and their details" {
  expect city().lines() == [
    OldLine { code: "ROADS", fund: "General", department: "Public Works", available: 1000 },
    OldLine { code: "WATER", fund: "Water", department: "Utilities", available: 500 },
  ]
}

test "changes to a budget add up, and it expires at year end" {
  var budget = city()
  expect budget.appropriate("ROADS", 0.5) == 1000.5
  expect budget.appropriate("WATER", -500) == 0

  budget.close_year()
  expect budget.appropriate("ROADS", 7) == 7
}

test "a mistake about a line changes nothing" {
  var budget = city()
  expect budget.add_line("ROADS", "Other", "Other") fails :line_exists
  expect budget.appropriate("PARKS", 1) fails :no_such_line
  expect budget.appropriate("WATER", -500.01) fails :negative_budget
  expect budget.lines() == city().lines()
}
