// Two lines, with budgets of 1,000 and 500.
fn city() -> Ledger {
  var ledger = Ledger.new()
  ledger.set_budget("ROADS", 1000)
  ledger.set_budget("WATER", 500)
  ledger
}

fn split(roads: Usd, water: Usd) -> Map<LineCode, Usd> {
  Map<LineCode, Usd>.of_pairs([("ROADS", roads), ("WATER", water)]).filter((_, share) => share != 0)
}

fn Ledger.available(self) -> (Usd, Usd) {
  (@lines["ROADS"].available(), @lines["WATER"].available())
}

test "an order may take a line's last cent, and no more" {
  var ledger = city()
  expect ledger.place("A", split(600, 500.01)) fails :would_overdraw("WATER")
  expect ledger.available() == (1000, 500)

  ledger.place("A", split(600, 500))
  expect ledger.available() == (400, 0)
  expect ledger.place("A", split(1, 0)) fails :number_in_use
}

test "an amendment can move an order to another line" {
  var ledger = city()
  ledger.place("A", split(600, 0))
  ledger.amend("A", split(-200, 200))
  expect ledger.available() == (600, 300)
}

test "an amendment is refused whole" {
  var ledger = city()
  ledger.place("A", split(600, 100))
  expect ledger.amend("A", split(-200, 400.01)) fails :would_overdraw("WATER")
  expect ledger.amend("A", split(200, -100.01)) fails :decrease_too_large("WATER")
  expect ledger.amend("B", split(1, 1)) fails :no_such_order
  expect ledger.available() == (400, 400)
}

test "a line that a cut has overdrawn takes decreases, and no increase" {
  var ledger = city()
  ledger.place("A", split(600, 100))
  ledger.set_budget("ROADS", 400)
  expect ledger.amend("A", split(0.01, 0)) fails :would_overdraw("ROADS")

  ledger.amend("A", split(-50, 50))
  expect ledger.available() == (-150, 350)
}
