// A line in its second year, with a budget of 500 and 300 carried for order A.
fn line_with_carried_order() -> Line {
  var line = Line.new()
  line.set_budget(1000)
  line.commit("A", 400)
  line.pay("A", 100)
  line.start_next_year()
  line.set_budget(500)
  line
}

test "an order sets money aside, a bill spends it, and the remainder comes back" {
  var line = Line.new()
  line.set_budget(1000)
  line.commit("A", 400)
  expect line.available() == 600

  line.pay("A", 150.25)
  expect (line.spent, line.committed, line.available()) == (150.25, 249.75, 600)

  line.release("A", 249.75)
  expect (line.committed, line.lapsed, line.available()) == (0, 0, 849.75)
  expect line.commitments.is_empty()
}

test "a carried order is paid from the money that it brought" {
  var line = line_with_carried_order()
  expect (line.carried, line.spent, line.committed, line.available()) == (300, 0, 300, 500)

  line.pay("A", 300)
  expect (line.carried, line.spent, line.committed, line.available()) == (300, 300, 0, 500)
}

test "money released from a carried order lapses" {
  var line = line_with_carried_order()
  line.release("A", 120)
  expect (line.carried, line.lapsed, line.available()) == (180, 120, 500)
}

test "a carried order gives back only what this year added to it" {
  var line = line_with_carried_order()
  line.commit("A", 50)
  line.pay("A", 200)
  expect line.commitment("A") == Commitment { carried: 100, current: 50 }
  expect line.available() == 450

  line.release("A", 150)
  expect (line.lapsed, line.available()) == (100, 500)
}
