// One budget line's money for the current year, and what each order has set aside on it.
import ./terms { OrderId, Usd }

// What one order still has set aside on one line.
pub data Commitment {
  carried: Usd = 0,  // brought forward from earlier years
  current: Usd = 0,  // taken from this year's budget
} where carried >= 0 and current >= 0

pub fn Commitment.open(self) -> Usd { @carried + @current }

// Which money would pay this much. The oldest is used first.
pub fn Commitment.payment(self, amount: Usd) -> Payment {
  carried = min(amount, @carried)
  Payment { carried, current: amount - carried }
}

// What one line paid of a bill, or gets back of one.
pub data Payment { carried: Usd = 0, current: Usd = 0 } where carried >= 0 and current >= 0

pub fn Payment.total(self) -> Usd { @carried + @current }

// Removes part of the payment and returns it. This year's money comes back first.
pub fn Payment.take_back(edit self, amount: Usd) -> Payment {
  require 0 <= amount <= @total()

  current = min(amount, @current)
  refund = Payment { carried: amount - current, current }
  self = Payment { carried: @carried - refund.carried, current: @current - current }
  refund
}

pub type Line {
  pub readonly budget: Usd = 0,   // this year's own money
  pub readonly carried: Usd = 0,  // earlier years' money for their orders, less what has lapsed
  pub readonly spent: Usd = 0,
  pub readonly spent_carried: Usd = 0,  // the part of that which was earlier years' money
  pub readonly committed: Usd = 0,
  pub readonly lapsed: Usd = 0,  // earlier years' money that came back, and can't be spent
  pub readonly commitments: Map<OrderId, Commitment> = Map(),
}
  // The running total never drifts from the orders behind it.
  claim @committed == @commitments.values().sum(each => each.carried + each.current)

  // All carried money is either spent or still held by the order that brought it, so no other order
  // can use it.
  claim @carried == @spent_carried + @commitments.values().sum(each => each.carried)
  claim 0 <= @spent_carried <= @spent

pub fn Line.new() -> Line { Line {} }

// What's available, worked out from each order and with no limit on a number's size.
pub spec fn Line.balance(self) -> Usd {
  @budget + @carried - @spent - @commitments.values().sum(each => each.carried + each.current)
}

pub fn Line.available(self) -> Usd {
  claim result == @balance()

  // Nothing that happens to an order lets a department spend more than this year's budget.
  claim result <= @budget

  @budget + @carried - @spent - @committed
}

pub fn Line.commitment(self, order: OrderId) -> Commitment {
  claim if @commitments.has(order) {
    result == @commitments[order]
  } else {
    result.carried == 0 and result.current == 0
  }

  @commitments.get(order) else Commitment {}
}

pub data Overdraft {
  amount: Usd,
  in_open_orders: Usd,  // the part of it that open orders hold, out of this year's money
}

// Returns none unless the line has less than nothing available.
pub fn Line.overdraft(self) -> Overdraft? {
  claim (result is not none) == (@balance() < 0)
  claim if result is some(overdraft) {
    overdraft.amount == -@balance()
      and overdraft.in_open_orders
        == min(overdraft.amount, @commitments.values().sum(each => each.current))
  }

  // Whatever isn't put down to open orders really has been spent.
  claim if result is some(overdraft) {
    0 <= overdraft.amount - overdraft.in_open_orders <= max(@spent - @budget, 0)
  }

  amount = -@available()
  if amount <= 0 { return none }
  Overdraft { amount, in_open_orders: min(amount, @commitments.values().sum(each => each.current)) }
}

pub fn Line.set_budget(edit self, budget: Usd) {
  claim identical(self, Line { ..old self, budget })

  @budget = budget
}

// Sets more of this year's money aside for the order.
pub fn Line.commit(edit self, order: OrderId, amount: Usd) {
  require 0 < amount <= @available()
  claim @balance() == (old self).balance() - amount
  claim @commitment(order).current == (old self).commitment(order).current + amount
  claim @commitment(order).carried == (old self).commitment(order).carried
  claim @budget == old @budget and @carried == old @carried and @spent == old @spent
  claim keeps_others(old self, self, order)

  held = @commitment(order)
  @commitments[order] = Commitment { ..held, current: held.current + amount }
  @committed += amount
}

// Turns part of the order's commitment into spending, and returns which money that was.
pub fn Line.pay(edit self, order: OrderId, amount: Usd) -> ignorable Payment {
  require 0 <= amount <= @commitment(order).open()
  claim result.carried + result.current == amount
  claim result.carried == @spent_carried - old @spent_carried
  claim @spent == old @spent + amount
  claim @spent_carried == old @spent_carried + min(amount, (old self).commitment(order).carried)
  claim @commitment(order).open() == (old self).commitment(order).open() - amount
  claim @balance() == (old self).balance()
  claim @budget == old @budget and @carried == old @carried
  claim keeps_others(old self, self, order)

  held = @commitment(order)
  paid = held.payment(amount)
  left = Commitment { carried: held.carried - paid.carried, current: held.current - paid.current }
  store(edit @commitments, order, left)
  @committed -= amount
  @spent += amount
  @spent_carried += paid.carried
  paid
}

// Turns this year's spending back into the order's commitment, carried money as carried.
pub fn Line.refund(edit self, order: OrderId, refund: Payment) {
  proved require refund.carried <= @spent_carried and refund.current <= @spent - @spent_carried
  claim @spent == old @spent - refund.carried - refund.current
  claim @spent_carried == old @spent_carried - refund.carried
  claim @commitment(order).carried == (old self).commitment(order).carried + refund.carried
  claim @commitment(order).current == (old self).commitment(order).current + refund.current
  claim @balance() == (old self).balance()
  claim @budget == old @budget and @carried == old @carried and @lapsed == old @lapsed
  claim keeps_others(old self, self, order)

  held = @commitment(order)
  restored = Commitment {
    carried: held.carried + refund.carried,
    current: held.current + refund.current,
  }

  store(edit @commitments, order, restored)
  @committed += refund.total()
  @spent -= refund.total()
  @spent_carried -= refund.carried
}

// Takes back money that was spent in an earlier year, and so can't be spent again.
pub fn Line.lapse(edit self, amount: Usd) {
  claim is_lapsed(old self, self, amount)

  @lapsed += amount
}

// Gives up part of the order's commitment. This year's money goes first, and is available again.
// Carried money lapses.
pub fn Line.release(edit self, order: OrderId, amount: Usd) {
  require 0 <= amount <= @commitment(order).open()
  claim @commitment(order).open() == (old self).commitment(order).open() - amount
  claim @balance() == (old self).balance() + min(amount, (old self).commitment(order).current)
  claim @budget == old @budget and @carried <= old @carried and @spent == old @spent
  claim @commitments.has(order) == (@commitment(order).open() > 0)
  claim @carried + @lapsed == old @carried + old @lapsed
  claim keeps_others(old self, self, order)

  held = @commitment(order)
  returning = min(amount, held.current)
  lapsing = amount - returning
  left = Commitment { carried: held.carried - lapsing, current: held.current - returning }
  store(edit @commitments, order, left)
  @committed -= amount
  @carried -= lapsing
  @lapsed += lapsing
}

// Undoes the release of an order's whole commitment. This year's money comes out of what's
// available, and carried money out of what has lapsed.
pub fn Line.restore(edit self, order: OrderId, held: Commitment) {
  proved require not @commitments.has(order)
  proved require held.current <= max(@balance(), 0) and held.carried <= @lapsed
  claim @commitment(order) == held
  claim @balance() == (old self).balance() - held.current
  claim @carried == old @carried + held.carried and @lapsed == old @lapsed - held.carried
  claim @budget == old @budget and @spent == old @spent and @spent_carried == old @spent_carried
  claim keeps_others(old self, self, order)

  store(edit @commitments, order, held)
  @committed += held.open()
  @carried += held.carried
  @lapsed -= held.carried
}

// Open commitments go forward with the money to pay them. The rest of the budget expires.
pub fn Line.start_next_year(edit self) {
  claim is_carried_over(old self, self)

  for _, edit held in @commitments { held = Commitment { carried: held.open() } }
  @carried = @committed
  (@budget, @spent, @spent_carried, @lapsed) = (0, 0, 0, 0)
}

// An order that holds nothing has no entry, so the map stays as small as the open orders.
fn store(edit commitments: Map<OrderId, Commitment>, order: OrderId, commitment: Commitment) {
  if commitment.open() == 0 {
    _ = commitments.swap_remove(order)
  } else {
    commitments[order] = commitment
  }
}

pub spec fn is_unused(line: Line) -> Bool {
  line.carried == 0 and line.spent == 0 and line.lapsed == 0 and line.commitments.is_empty()
}

pub spec fn is_same_but_for_budget(before: Line, after: Line) -> Bool {
  identical(after, Line { ..before, budget: after.budget })
}

// The amount has been added to what has lapsed, and no other figure has changed.
pub spec fn is_lapsed(before: Line, after: Line, amount: Usd) -> Bool {
  after.lapsed == before.lapsed + amount
    and identical(after, Line { ..before, lapsed: after.lapsed })
}

pub spec fn keeps_others(before: Line, after: Line, order: OrderId) -> Bool {
  every other: OrderId {
    other == order or after.commitments.get(other) == before.commitments.get(other)
  }
}

// Every order keeps all that it held, and none of that is the new year's money.
pub spec fn is_carried_over(before: Line, after: Line) -> Bool {
  after.budget == 0
    and after.spent == 0
    and after.lapsed == 0
    and after.balance() == 0
    and every order: OrderId {
      after.commitments.has(order) == before.commitments.has(order)
        and after.commitment(order).carried == before.commitment(order).open()
        and after.commitment(order).current == 0
    }
}
