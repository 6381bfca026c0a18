// Two lines, with budgets of 1,000 and 500.
fn city() -> Ledger {
  var ledger = Ledger.new()
  ledger.set_budget("ROADS", 1000)
  ledger.set_budget("WATER", 500)
  ledger
}

fn split(roads: Usd, water: Usd) -> Map<LineCode, Usd> {
  Map<LineCode, Usd>.of_pairs([("ROADS", roads), ("WATER", water)]).filter((_, share) => share != 0)
}

fn Ledger.available(self) -> (Usd, Usd) {
  (@lines["ROADS"].available(), @lines["WATER"].available())
}

test "an order may take a line's last cent, and no more" {
  var ledger = city()
  expect ledger.place("A", split(600, 500.01)) fails :would_overdraw("WATER")
  expect ledger.available() == (1000, 500)

  ledger.place("A", split(600, 500))
  expect ledger.available() == (400, 0)
  expect ledger.place("A", split(1, 0)) fails :number_in_use
}

test "an amendment can move an order to another line" {
  var ledger = city()
  ledger.place("A", split(600, 0))
  ledger.amend("A", split(-200, 200))
  expect ledger.available() == (600, 300)
}

test "an amendment is refused whole" {
  var ledger = city()
  ledger.place("A", split(600, 100))
  expect ledger.amend("A", split(-200, 400.01)) fails :would_overdraw("WATER")
  expect ledger.amend("A", split(200, -100.01)) fails :decrease_too_large("WATER")
  expect ledger.amend("B", split(1, 1)) fails :no_such_order
  expect ledger.available() == (400, 400)
}

test "a line that a cut has overdrawn takes decreases, and no increase" {
  var ledger = city()
  ledger.place("A", split(600, 100))
  ledger.set_budget("ROADS", 400)
  expect ledger.amend("A", split(0.01, 0)) fails :would_overdraw("ROADS")

  ledger.amend("A", split(-50, 50))
  expect ledger.available() == (-150, 350)
}

fn Ledger.spent(self) -> (Usd, Usd) { (@lines["ROADS"].spent, @lines["WATER"].spent) }

test "a partial bill is split by what's left, and a final one releases the remainder" {
  var ledger = city()
  ledger.place("A", split(600, 300))
  ledger.pay("A", 100)
  expect ledger.spent() == (66.67, 33.33) and ledger.available() == (400, 200)

  ledger.settle("A", 500)
  expect ledger.spent() == (400, 200) and ledger.available() == (600, 300)
}

test "an odd cent goes to the line that was named first" {
  var ledger = city()
  ledger.place("A", split(0.01, 0.01))
  ledger.pay("A", 0.01)
  expect ledger.spent() == (0.01, 0)

  ledger.pay("A", 0.01)
  expect ledger.spent() == (0.01, 0.01)
}

test "a bill for more than is left is refused, and the order stays open" {
  var ledger = city()
  ledger.place("A", split(600, 300))
  expect ledger.settle("A", 900.01) fails :bill_too_large(900)

  ledger.pay("A", 900)
  ledger.amend("A", split(0, 5))
  ledger.settle("A", 5)
  expect ledger.spent() == (600, 305)
}

test "a closed order can't be billed, amended or placed again" {
  var ledger = city()
  ledger.place("A", split(600, 300))
  ledger.settle("A", 0)
  expect ledger.pay("A", 1) fails :already_closed
  expect ledger.amend("A", split(1, 0)) fails :already_closed
  expect ledger.place("A", split(1, 0)) fails :number_in_use
  expect ledger.available() == (1000, 500)
}

test "an order that's carried twice still releases nothing to the budget" {
  var ledger = city()
  ledger.place("A", split(600, 0))
  ledger.start_next_year()
  ledger.set_budget("WATER", 100)
  ledger.amend("A", split(0, 100))
  ledger.start_next_year()
  ledger.set_budget("ROADS", 50)
  ledger.settle("A", 70)
  expect ledger.spent() == (60, 10) and ledger.available() == (50, 0)
  expect (ledger.lines["ROADS"].lapsed, ledger.lines["WATER"].lapsed) == (540, 90)
}

test "carried money can't be moved to another line" {
  var ledger = city()
  ledger.place("A", split(600, 0))
  ledger.start_next_year()
  expect ledger.amend("A", split(-100, 100)) fails :would_overdraw("WATER")
}

test "an order pays an invoice number once, in any year, and another order may use it" {
  var ledger = city()
  ledger.place("A", split(600, 0))
  ledger.place("B", split(100, 0))
  ledger.pay("A", 100, "7")
  expect ledger.pay("A", 5, "7") fails :already_paid("7")
  ledger.pay("B", 100, "7")

  ledger.start_next_year()
  expect ledger.settle("A", each(0, 5, 900), "7") fails :already_paid("7")
  ledger.settle("A", 5, "8")
  expect ledger.pay("A", 5, "7") fails :already_closed
}

test "an invoice that's refused or for 0 is unpaid" {
  var ledger = city()
  ledger.place("A", split(600, 0))
  expect ledger.pay("A", 600.01, "7") fails :bill_too_large(600)
  ledger.pay("A", 600, "7")
  ledger.settle("A", 0, "8")
  expect ledger.has_paid("A", "7") and not ledger.has_paid("A", "8")
}

test "an excess goes by the order as amended, whatever bills have left of it" {
  var ledger = city()
  ledger.set_tolerance(Tolerance { percent: 10, cap: 500 })
  ledger.place("A", split(600, 100))
  ledger.pay("A", 700)
  ledger.amend("A", split(0, 200))
  expect ledger.pay("A", 200.01) fails :bill_too_large(200)
  expect ledger.settle("A", 290.01) fails :bill_too_large(200)

  ledger.settle("A", 290)
  expect ledger.spent() == (660, 330) and ledger.available() == (340, 170)
}

test "an excess names the first line that can't cover its part, and a part of 0 is always covered" {
  var ledger = city()
  ledger.set_tolerance(Tolerance { percent: 100, cap: 500 })
  ledger.place("A", split(0, 100))
  ledger.amend("A", split(100, 0))
  ledger.set_budget("ROADS", 50)
  ledger.set_budget("WATER", 100.01)
  expect ledger.settle("A", 200.04) fails :would_overdraw("WATER")
  expect ledger.settle("A", 200.02) fails :would_overdraw("ROADS")

  ledger.settle("A", 200.01)
  expect ledger.spent() == (100, 100.01) and ledger.available() == (-50, 0)
}

test "a credit goes by what each line paid of its invoice, and an open order holds it again" {
  var ledger = city()
  ledger.place("A", split(600, 300))
  ledger.pay("A", 300, "7")
  ledger.amend("A", split(0, 200))
  ledger.credit("A", 100, "7")
  expect ledger.spent() == (133.33, 66.67) and ledger.available() == (400, 0)
  expect ledger.credit("A", 200.01, "7") fails :credit_too_large(200, "7")
  expect ledger.pay("A", 1, "7") fails :already_paid("7")

  ledger.credit("A", 200, "7")
  expect ledger.spent() == (0, 0) and ledger.open_shares("A").values() == [600, 500]
  expect ledger.credit("A", 1, "7") fails :not_paid("7")
  expect ledger.credit("B", 1, "7") fails :no_such_order
  ledger.pay("A", 1, "7")
}

test "a cent at a time, no line gets back more than it paid" {
  var ledger = city()
  ledger.place("A", split(0.01, 0.01))
  ledger.settle("A", 0.02, "7")
  ledger.credit("A", 0.01, "7")
  expect ledger.spent() == (0, 0.01)

  ledger.credit("A", 0.01, "7")
  expect ledger.spent() == (0, 0) and ledger.available() == (1000, 500)
}

test "a credit on a closed order frees this year's money first, and carried money lapses" {
  var ledger = city()
  ledger.place("A", split(600, 0))
  ledger.start_next_year()
  ledger.set_budget("ROADS", 100)
  ledger.amend("A", split(100, 0))
  ledger.settle("A", 700, "7")
  ledger.credit("A", 130, "7")
  expect ledger.spent() == (570, 0) and ledger.available() == (100, 0)
  expect ledger.lines["ROADS"].lapsed == 30
  expect ledger.pay("A", 1) fails :already_closed
}

test "a credit for an earlier year's invoice only lapses, and in full it frees the number" {
  var ledger = city()
  ledger.place("A", split(600, 300))
  ledger.pay("A", 300, "7")
  ledger.start_next_year()
  ledger.credit("A", 300, "7")
  expect (ledger.lines["ROADS"].lapsed, ledger.lines["WATER"].lapsed) == (200, 100)
  expect ledger.spent() == (0, 0) and ledger.available() == (0, 0)
  expect ledger.open_shares("A").values() == [400, 200]

  ledger.pay("A", 30, "7")
  ledger.credit("A", 30, "7")
  expect ledger.lines["ROADS"].commitment("A").carried == 400
}

test "a closed order remembers its amounts, and which year's money it released" {
  var ledger = city()
  ledger.place("A", split(600, 0))
  ledger.start_next_year()
  ledger.set_budget("ROADS", 100)
  ledger.amend("A", split(100, 0))
  ledger.settle("A", 250)
  closed = ledger.orders["A"]
  expect closed.lines.keys() == ["ROADS"] and closed.status is :closed_this_year
  expect closed.lines["ROADS"]
    == OrderLine { amount: 700, released: Commitment { carried: 350, current: 100 } }

  ledger.start_next_year()
  expect ledger.orders["A"] == Order { ..closed, status: :closed_earlier }
}

test "a reopened order holds what its latest closing released, and its invoices stay paid" {
  var ledger = city()
  expect ledger.reopen("A") fails :no_such_order
  ledger.place("A", split(600, 300))
  expect ledger.reopen("A") fails :not_closed

  ledger.settle("A", 300, "7")
  ledger.reopen("A")
  expect ledger.open_shares("A").values() == [400, 200]
  expect ledger.spent() == (200, 100) and ledger.available() == (400, 200)
  expect ledger.pay("A", 1, "7") fails :already_paid("7")

  ledger.amend("A", split(-150, -200))
  ledger.settle("A", 0)
  ledger.credit("A", 30, "7")
  ledger.reopen("A")
  expect ledger.open_shares("A").values() == [250, 0] and ledger.spent() == (180, 90)
}

test "a reopening that would overdraw a line is refused whole, and names the order's first" {
  var ledger = city()
  ledger.place("A", split(0, 300))
  ledger.amend("A", split(600, 0))
  ledger.settle("A", 0)
  ledger.place("B", split(400.01, 200.01))
  expect ledger.reopen("A") fails :would_overdraw("WATER")

  ledger.amend("B", split(0, -0.01))
  expect ledger.reopen("A") fails :would_overdraw("ROADS")
  expect ledger.available() == (599.99, 300)
  expect ledger.pay("A", 1) fails :already_closed

  ledger.amend("B", split(-0.01, 0))
  ledger.reopen("A")
  expect ledger.available() == (0, 0)
}

test "an overdrawn line doesn't stop a reopening that takes none of this year's money there" {
  var ledger = city()
  ledger.place("A", split(600, 300))
  ledger.amend("A", split(0, -300))
  ledger.start_next_year()
  for code in ledger.lines.keys() { ledger.set_budget(code, 10) }
  ledger.place("B", split(10, 10))
  for code in ledger.lines.keys() { ledger.set_budget(code, 0) }
  ledger.settle("A", 0)
  ledger.reopen("A")
  expect ledger.open_shares("A").values() == [600, 0] and ledger.available() == (-10, -10)
}

test "carried money that lapsed this year is held again as carried, and lapses again" {
  var ledger = city()
  ledger.place("A", split(600, 0))
  ledger.start_next_year()
  ledger.set_budget("ROADS", 100)
  ledger.amend("A", split(40, 0))
  ledger.settle("A", 250)
  ledger.reopen("A")
  expect ledger.lines["ROADS"].commitment("A") == Commitment { carried: 350, current: 40 }
  expect ledger.lines["ROADS"].lapsed == 0 and ledger.available() == (60, 0)

  ledger.settle("A", 0)
  expect ledger.lines["ROADS"].lapsed == 350 and ledger.available() == (100, 0)
}

test "an order that was closed in an earlier year needs this year's money" {
  var ledger = city()
  ledger.place("A", split(600, 0))
  was_carried = each(false, true)
  if was_carried { ledger.start_next_year() }
  ledger.settle("A", 250, "7")
  for _ in 0..each(1, 2) { ledger.start_next_year() }
  ledger.set_budget("ROADS", 349.99)
  expect ledger.reopen("A") fails :would_overdraw("ROADS")

  ledger.set_budget("ROADS", 350)
  ledger.reopen("A")
  roads = ledger.lines["ROADS"]
  expect roads.commitment("A") == Commitment { current: 350 }
  expect (roads.carried, roads.lapsed, roads.available()) == (0, 0, 0)
  expect ledger.pay("A", 1, "7") fails :already_paid("7")
}

test "a reopened order's amount has each line's part of the excess, once" {
  var ledger = city()
  ledger.set_tolerance(Tolerance { percent: 10, cap: 500 })
  ledger.place("A", split(200, 100))
  for bill in [Usd(330), 0] {
    ledger.settle("A", bill)
    ledger.reopen("A")
    expect ledger.orders["A"].lines.map((code, line) => (code, line.amount, line.excess))
      == [("ROADS", 200, 20), ("WATER", 100, 10)]
    expect ledger.orders["A"].status is :open and ledger.open_shares("A").values() == [0, 0]
  }
}

test "a second excess is shared by amounts that include the first" {
  var ledger = city()
  ledger.set_tolerance(Tolerance { percent: 100, cap: 500 })
  ledger.place("A", split(100, 0))
  ledger.settle("A", 200)
  ledger.reopen("A")
  ledger.amend("A", split(0, 100))
  ledger.settle("A", 190)
  expect ledger.spent() == (260, 130)
}

test "an order that's amended to less than its excesses pays what it has left, and no more" {
  var ledger = city()
  ledger.set_tolerance(Tolerance { percent: 100, cap: 500 })
  ledger.place("A", split(100, 0))
  ledger.settle("A", 110, "7")
  ledger.reopen("A")
  ledger.credit("A", 110, "7")
  left: Usd = each(0, 9.99, 10, 10.01)
  ledger.amend("A", split(left - 110, 0))
  expect ledger.settle("A", left + 0.01) fails :bill_too_large(_)

  ledger.settle("A", left)
  expect ledger.spent() == (left, 0)
}
