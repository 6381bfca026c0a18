// A final bill, which may be above what its order has left, and which closes the order.
part of ledger

// Pays the final bill, which may be zero, and releases the remainder. An excess that's within the
// tolerance is first added to the order, as an amendment would be.
pub fn Ledger.settle(edit self, order: OrderId, amount: Usd, invoice: InvoiceId? = none) {
  require amount >= 0
  claim succeeds == old (@can_bill(order, invoice) and @can_settle(order, amount))
  claim if fails { identical(self, old self) }
  claim if fails Refusal(refusal) { @is_reason(refusal, order, :final_bill(amount, invoice)) }
  claim if succeeds { total_spent(@lines) == total_spent(old @lines) + amount }
  claim if succeeds { are_settled(old self, @lines, order, amount) }
  claim if succeeds and invoice is some(id) { is_recorded(old @lines, self, order, id, amount) }
  claim if succeeds { not @open_orders.has(order) and @closed_orders.has(order) }
  claim if succeeds { is_remembered(old self, self, order) }
  claim keeps_other_orders(old self, self, order)

  // No line gains more than the order took from this year's budget. Only an excess costs it any,
  // and that never overdraws it.
  claim every code, line in old @lines {
    @lines.has(code)
      and @lines[code].budget == line.budget
      and @lines[code].balance() <= line.balance() + line.commitment(order).current
      and @lines[code].balance()
        >= if amount <= total_held(old @lines, order) {
          line.balance()
        } else {
          min(line.balance(), 0)
        }
  }

  @check_billable(order, invoice)
  @add_excess(order, amount)
  spec raised = @lines
  @pay(order, amount, invoice)
  spec paid = @lines
  @close(order)
  proof settled_in_steps(old self, raised, paid, @lines, order, amount)
}

// Raises the order to a final bill that's above it, if the tolerance allows that.
fn Ledger.add_excess(edit self, order: OrderId, bill: Usd) {
  proved require @open_orders.has(order)
  claim fails == old (@tolerates(order, bill) and not @can_settle(order, bill))
  claim if fails Refusal(refusal) {
    refusal is :would_overdraw(_)
      and prevents_change(refusal, @lines, order, @excess_shares(order, bill))
  }

  claim if fails or not (old self).tolerates(order, bill) { identical(self, old self) }
  claim identical(self, Ledger {
    ..old self,
    lines: @lines,
    open_orders: @open_orders,
    excesses: @excesses,
  })

  claim @open_orders.has(order) and keeps_other_orders(old self, self, order)
  claim total_spent(@lines) == total_spent(old @lines)
  claim if succeeds and (old self).tolerates(order, bill) {
    are_raised(old self, @lines, order, bill)
      and @excess_paid(order)
        == (old self).excess_paid(order) + bill - total_held(old @lines, order)
  }

  // The order's amount on each line rises by just what it now holds more.
  claim every code, line in old @lines {
    @ordered(order, code) - (old self).ordered(order, code)
      == held_on(@lines[code], order) - held_on(line, order)
  }

  excess = bill - @open_shares(order).values().sum()
  if 0 < excess <= @tolerance_left(order) {
    // allow(slow-guard): it only visits the order's own lines.
    @amend(order, share_out(excess, @open_orders[order]))
    @excesses[order] = @excess_paid(order) + excess
  }
}

// The largest excess that the order may still pay. This is 0 or less if it may pay none.
fn Ledger.tolerance_left(self, order: OrderId) -> Usd {
  proved require @open_orders.has(order)

  paid = @excess_paid(order)
  whole = @open_orders[order].values().sum() - paid
  if whole < 0 { return 0 }  // A credited excess has been amended away.
  @tolerance.allowance(whole) - paid
}

fn Ledger.close(edit self, order: OrderId) {
  require @open_orders.has(order)
  claim not @open_orders.has(order) and @closed_orders.has(order)
  claim keeps_other_orders(old self, self, order)
  claim total_spent(@lines) == total_spent(old @lines)
  claim every code, line in old @lines {
    @lines.has(code) and is_released(line, @lines[code], order)
  }

  claim @closed_orders[order].is_this_year
  claim identical(@closed_orders[order].amounts, (old @open_orders)[order])
  claim every code, line in old @lines {
    @closed_orders[order].released_on(code) == line.commitment(order)
  }

  amounts = @open_orders.swap_remove(order) else panic("the order is open")
  var released = Map<LineCode, Commitment>()
  for code, _ in amounts {
    invariant every each, before in old @lines {
      @lines.has(each)
        and if _rest.has(each) {
          identical(@lines[each], before)
        } else {
          is_released(before, @lines[each], order)
        }
    }

    invariant every each: LineCode {
      released.has(each) == (amounts.has(each) and not _rest.has(each))
    }

    invariant every each, held in released { held == (old @lines)[each].commitment(order) }

    edit line = @lines[code]
    remainder = line.commitment(order)
    line.release(order, remainder.open())
    released[code] = remainder
  }

  @closed_orders[order] = ClosedOrder { amounts, released }
}

pub spec fn Ledger.can_settle(self, order: OrderId, bill: Usd) -> Bool {
  bill <= total_held(@lines, order)
    or (@tolerates(order, bill) and can_change(@lines, order, @excess_shares(order, bill)))
}

// Whether the bill is above what the order has left, and within the tolerance along with the
// order's earlier excesses.
pub spec fn Ledger.tolerates(self, order: OrderId, bill: Usd) -> Bool {
  excess = bill - total_held(@lines, order)
  paid = @excess_paid(order)
  excess > 0
    and @open_orders.get(order) is some(amounts)
    and @tolerance.allows(paid + excess, amounts.values().sum() - paid)
}

pub spec fn Ledger.excess_shares(self, order: OrderId, bill: Usd) -> Map<LineCode, Usd> {
  share_out(bill - total_held(@lines, order), @open_orders[order])
}

// What a final bill does to each line.
pub spec fn are_settled(
  before: Ledger,
  after: Map<LineCode, Line>,
  order: OrderId,
  bill: Usd,
) -> Bool {
  excess = bill - total_held(before.lines, order)
  if excess <= 0 {
    return is_in_proportion(before.lines, after, order, bill)
      and every code, line in before.lines { is_settled(line, after[code], order) }
  }

  every code, line in before.lines {
    after.has(code)
      and is_exceeded(line, after[code], order)
      and before.open_orders.get(order) is some(amounts)
      and is_fair_share(
        line.balance() - after[code].balance(),
        excess,
        before.ordered(order, code),
        amounts.values().sum(),
      )
  }
}

// Whatever was spent came out of this order's commitment, its carried money first, and the order
// holds nothing more. Of the remainder, this year's money is available again, and the rest lapses.
pub spec fn is_settled(before: Line, after: Line, order: OrderId) -> Bool {
  paid = after.spent - before.spent
  remainder = held_on(before, order) - paid
  returned = min(remainder, before.commitment(order).current)
  paid >= 0
    and remainder >= 0
    and not after.commitments.has(order)
    and after.balance() == before.balance() + returned
    and after.lapsed == before.lapsed + (remainder - returned)
    and after.budget == before.budget
    and keeps_others(before, after, order)
}

// The line has paid all that the order held there, and the rest out of what was available.
pub spec fn is_exceeded(before: Line, after: Line, order: OrderId) -> Bool {
  part = after.spent - before.spent - held_on(before, order)
  part >= 0
    and not after.commitments.has(order)
    and after.balance() == before.balance() - part
    and after.lapsed == before.lapsed
    and after.budget == before.budget
    and keeps_others(before, after, order)
}

// On each line, the closed order has a record of just what it didn't pay, and how much of that
// lapsed. Its amount there is as it was, plus whatever the line paid above what it held.
pub spec fn is_remembered(before: Ledger, after: Ledger, order: OrderId) -> Bool {
  closed = after.closed_orders.get(order) else return false
  closed.is_this_year and every code, line in before.lines {
    now = after.lines.get(code) else line
    remainder = held_on(line, order) - (now.spent - line.spent)
    released = closed.released_on(code)
    released.carried + released.current == max(remainder, 0)
      and released.carried == now.lapsed - line.lapsed
      and (closed.amounts.get(code) else 0) == before.ordered(order, code) + max(-remainder, 0)
  }
}

// The order now holds just the bill, and each line has added its share out of what was available.
spec fn are_raised(before: Ledger, after: Map<LineCode, Line>, order: OrderId, bill: Usd) -> Bool {
  amounts = before.open_orders.get(order) else return false
  excess = bill - total_held(before.lines, order)
  total_held(after, order) == bill and every code, line in before.lines {
    part = line.balance() - (after.get(code) else line).balance()
    after.has(code)
      and is_changed(line, after[code], order, part)
      and 0 <= part <= max(line.balance(), 0)
      and is_fair_share(part, excess, before.ordered(order, code), amounts.values().sum())
  }
}

// The order holds nothing more, and only what it took from this year's budget has come back.
spec fn is_released(before: Line, after: Line, order: OrderId) -> Bool {
  not after.commitments.has(order)
    and after.balance() == before.balance() + before.commitment(order).current
    and after.lapsed == before.lapsed + before.commitment(order).carried
    and after.spent == before.spent
    and after.spent_carried == before.spent_carried
    and after.budget == before.budget
    and keeps_others(before, after, order)
}
