// A final bill, which may be above what its order has left, and which closes the order.
part of ledger

// Pays the final bill, which may be zero, and releases the remainder. An excess that's within the
// tolerance is first set aside for the order, as an increase would be.
pub fn Ledger.settle(
  edit self,
  order: OrderId,
  amount: Usd,
  invoice: InvoiceId? = none,
) -> ignorable Acceptance {
  require amount >= 0
  claim succeeds == old (@can_bill(order, invoice) and @can_settle(order, amount))
  claim if fails { identical(self, old self) }
  claim if fails Refusal(refusal) { @is_reason(refusal, order, :final_bill(amount, invoice)) }
  claim if succeeds { total_spent(@lines) == total_spent(old @lines) + amount }
  claim if succeeds { are_settled(old self, @lines, order, amount) }
  claim if succeeds { is_recorded(old @lines, self, order, invoice, amount) }
  claim if succeeds { @is_closed(order) }
  claim if succeeds { is_remembered(old self, self, order) }
  claim if succeeds {
    result == (old self).acceptance(order, :final_bill(amount, invoice))
  }

  claim keeps_other_orders(old self, self, order)

  // No line gains more than the order took from this year's budget. Only an excess costs it any,
  // and that never overdraws it.
  claim every code, line in old @lines {
    @lines.has(code)
      and @lines[code].budget == line.budget
      and @lines[code].balance() <= line.balance() + line.commitment(order).current
      and @lines[code].balance()
        >= if amount <= total_held(old @lines, order) {
          line.balance()
        } else {
          min(line.balance(), 0)
        }
  }

  @check_billable(order, invoice)
  has_excess = @add_excess(order, amount)
  spec raised = @lines
  @pay(order, amount, invoice)
  spec paid = @lines
  @close(order)
  proof settled_in_steps(old self, raised, paid, @lines, order, amount)
  if has_excess { :with_excess } else { :ordinary }
}

// Raises the order to a final bill that's above it, if the tolerance allows that. Returns whether
// it did.
fn Ledger.add_excess(edit self, order: OrderId, bill: Usd) -> Bool {
  proved require @is_open(order)
  claim if succeeds { result == (old self).tolerates(order, bill) }
  claim fails == old (@tolerates(order, bill) and not @can_settle(order, bill))
  claim if fails Refusal(refusal) {
    refusal is :would_overdraw(_)
      and prevents_change(refusal, @lines, order, @excess_shares(order, bill))
  }

  claim if fails or not (old self).tolerates(order, bill) { identical(self, old self) }
  claim identical(self, Ledger { ..old self, lines: @lines, orders: @orders })
  claim @is_open(order) and keeps_other_orders(old self, self, order)
  claim total_spent(@lines) == total_spent(old @lines)
  claim if succeeds and (old self).tolerates(order, bill) {
    are_raised(old self, @lines, order, bill)
      and @excess_paid(order)
        == (old self).excess_paid(order) + bill - total_held(old @lines, order)
  }

  // The order's excess on each line rises by just what it now holds more.
  claim every code, line in old @lines {
    is_increased(
      (old self).order_line(order, code),
      @order_line(order, code),
      amount: 0,
      excess: held_on(@lines[code], order) - held_on(line, order),
    )
  }

  excess = bill - @open_shares(order).values().sum()
  if excess <= 0 or excess > @orders[order].tolerance_left(@tolerance) { return false }

  shares = share_out(excess, @orders[order].excess_weights())
  prove every code: LineCode { shares.has(code) == @orders[order].lines.has(code) }
  prove every code, share in shares { is_fair_excess(share, excess, @orders[order], code) }
  prove @orders[order].amount() + @orders[order].excess_paid() > 0
  prove every code: LineCode {
    is_fair_excess(shares.get(code) else 0, excess, @orders[order], code)
  }

  check_changes(@lines, order, shares)
  make_changes(edit @lines, order, shares)
  prove every code, line in old @lines {
    @lines.has(code) and line.balance() - @lines[code].balance() == (shares.get(code) else 0)
  }

  @orders[order].add_excess(shares)
  true
}

fn Ledger.close(edit self, order: OrderId) {
  proved require @is_open(order)
  claim @is_closed(order) and @orders[order].status is :closed_this_year
  claim keeps_other_orders(old self, self, order)
  claim total_spent(@lines) == total_spent(old @lines)
  claim @excess_paid(order) == (old self).excess_paid(order)
  claim every code, line in old @lines {
    @lines.has(code)
      and is_released(line, @lines[code], order)
      and @order_line(order, code)
        == OrderLine { ..(old self).order_line(order, code), released: line.commitment(order) }
  }

  claim @orders[order].lines.keys() == (old @orders)[order].lines.keys()

  edit record = @orders[order]
  release_commitments(edit @lines, order, edit record.lines)
  record.status = :closed_this_year
}

fn release_commitments(
  edit lines: Map<LineCode, Line>,
  order: OrderId,
  edit own_lines: Map<LineCode, OrderLine>,
) {
  proved require every code, _ in own_lines { lines.has(code) }
  claim own_lines.keys() == (old own_lines).keys()
  claim total_spent(lines) == total_spent(old lines)
  claim own_lines.values().sum(each => each.excess)
    == (old own_lines).values().sum(each => each.excess)
  claim every code: LineCode {
    if (old own_lines).get(code) is some(before) {
      lines.has(code)
        and is_released((old lines)[code], lines[code], order)
        and own_lines.get(code)
          == OrderLine { ..before, released: (old lines)[code].commitment(order) }
    } else {
      not own_lines.has(code) and identical(lines.get(code), (old lines).get(code))
    }
  }

  for code, edit own in own_lines {
    invariant total_spent(lines) == total_spent(old lines)
    invariant own_lines.values().sum(each => each.excess)
      == (old own_lines).values().sum(each => each.excess)
    invariant every each: LineCode {
      if (old own_lines).get(each) is some(before) and not _rest.has(each) {
        lines.has(each)
          and is_released((old lines)[each], lines[each], order)
          and own_lines.get(each)
            == OrderLine { ..before, released: (old lines)[each].commitment(order) }
      } else {
        own_lines.get(each) == (old own_lines).get(each)
          and identical(lines.get(each), (old lines).get(each))
      }
    }

    edit line = lines[code]
    own.released = line.commitment(order)
    line.release(order, own.released.open())
  }
}

pub spec fn Ledger.can_settle(self, order: OrderId, bill: Usd) -> Bool {
  bill <= total_held(@lines, order)
    or (@tolerates(order, bill) and can_change(@lines, order, @excess_shares(order, bill)))
}

// Whether the bill is above what the order has left, and within the tolerance along with the
// order's earlier excesses.
pub spec fn Ledger.tolerates(self, order: OrderId, bill: Usd) -> Bool {
  excess = bill - total_held(@lines, order)
  excess > 0
    and @is_open(order)
    and @tolerance.allows(@excess_paid(order) + excess, @orders[order].amount())
}

pub spec fn Ledger.excess_shares(self, order: OrderId, bill: Usd) -> Map<LineCode, Usd> {
  share_out(bill - total_held(@lines, order), @orders[order].excess_weights())
}

pub spec fn Ledger.excess_of(self, order: OrderId, request: Request) -> Usd {
  if request is :final_bill(bill, _) { max(bill - total_held(@lines, order), 0) } else { 0 }
}

pub spec fn Ledger.prevents_final_bill(
  self,
  refusal: Refusal,
  order: OrderId,
  bill: Usd,
  invoice: InvoiceId?,
) -> Bool {
  match refusal {
    :would_overdraw(_) => @can_bill(order, invoice)
      and @tolerates(order, bill)
      and prevents_change(refusal, @lines, order, @excess_shares(order, bill))
    :bill_too_large(_) =>
      @prevents_bill(refusal, order, bill, invoice) and not @tolerates(order, bill)
    else => @prevents_bill(refusal, order, bill, invoice)
  }
}

// What a final bill does.
pub spec fn is_billed_and_closed(
  before: Ledger,
  after: Ledger,
  order: OrderId,
  bill: Usd,
  invoice: InvoiceId?,
) -> Bool {
  total_spent(after.lines) == total_spent(before.lines) + bill
    and are_settled(before, after.lines, order, bill)
    and is_recorded(before.lines, after, order, invoice, bill)
    and is_remembered(before, after, order)
}

// What a final bill does to each line.
pub spec fn are_settled(
  before: Ledger,
  after: Map<LineCode, Line>,
  order: OrderId,
  bill: Usd,
) -> Bool {
  excess = bill - total_held(before.lines, order)
  if excess <= 0 {
    return is_in_proportion(before.lines, after, order, bill)
      and every code, line in before.lines { is_settled(line, after[code], order) }
  }

  every code, line in before.lines {
    after.has(code)
      and is_exceeded(line, after[code], order)
      and before.is_open(order)
      and is_fair_excess(line.balance() - after[code].balance(), excess, before.orders[order], code)
  }
}

// A line's part of an excess goes by the order's amount there, with its earlier excesses.
pub spec fn is_fair_excess(part: Usd, excess: Usd, record: Order, code: LineCode) -> Bool {
  own = record.on(code)
  is_fair_share(part, excess, own.amount + own.excess, record.amount() + record.excess_paid())
}

// Whatever was spent came out of this order's commitment, its carried money first, and the order
// holds nothing more. Of the remainder, this year's money is available again, and the rest lapses.
pub spec fn is_settled(before: Line, after: Line, order: OrderId) -> Bool {
  paid = after.spent - before.spent
  remainder = held_on(before, order) - paid
  returned = min(remainder, before.commitment(order).current)
  paid >= 0
    and remainder >= 0
    and not after.commitments.has(order)
    and after.balance() == before.balance() + returned
    and after.lapsed == before.lapsed + (remainder - returned)
    and after.budget == before.budget
    and keeps_others(before, after, order)
}

// The line has paid all that the order held there, and the rest out of what was available.
pub spec fn is_exceeded(before: Line, after: Line, order: OrderId) -> Bool {
  part = after.spent - before.spent - held_on(before, order)
  part >= 0
    and not after.commitments.has(order)
    and after.balance() == before.balance() - part
    and after.lapsed == before.lapsed
    and after.budget == before.budget
    and keeps_others(before, after, order)
}

// On each line, the closed order has a record of just what it didn't pay, and how much of that
// lapsed. Its amount there is as it was, and whatever the line paid above what it held is excess.
pub spec fn is_remembered(before: Ledger, after: Ledger, order: OrderId) -> Bool {
  closed = after.orders.get(order) else return false
  closed.status is :closed_this_year and every code, line in before.lines {
    now = after.lines.get(code) else line
    remainder = held_on(line, order) - (now.spent - line.spent)
    (was, released) = (before.order_line(order, code), closed.on(code).released)
    released.carried + released.current == max(remainder, 0)
      and released.carried == now.lapsed - line.lapsed
      and closed.on(code).amount == was.amount
      and closed.on(code).excess == was.excess + max(-remainder, 0)
  }
}

// The order now holds just the bill, and each line has added its share out of what was available.
spec fn are_raised(before: Ledger, after: Map<LineCode, Line>, order: OrderId, bill: Usd) -> Bool {
  if not before.is_open(order) { return false }
  excess = bill - total_held(before.lines, order)
  total_held(after, order) == bill and every code, line in before.lines {
    part = line.balance() - (after.get(code) else line).balance()
    after.has(code)
      and is_changed(line, after[code], order, part)
      and 0 <= part <= max(line.balance(), 0)
      and is_fair_excess(part, excess, before.orders[order], code)
  }
}

// The order holds nothing more, and only what it took from this year's budget has come back.
spec fn is_released(before: Line, after: Line, order: OrderId) -> Bool {
  not after.commitments.has(order)
    and after.balance() == before.balance() + before.commitment(order).current
    and after.lapsed == before.lapsed + before.commitment(order).carried
    and after.spent == before.spent
    and after.spent_carried == before.spent_carried
    and after.budget == before.budget
    and keeps_others(before, after, order)
}
