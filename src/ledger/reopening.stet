// Undoing the closing of an order.
part of ledger

// Opens a closed order again, with just what its closing released on each line.
pub fn Ledger.reopen(edit self, order: OrderId) {
  claim succeeds == (old self).can_reopen(order)
  claim if fails { identical(self, old self) }
  claim if fails Refusal(refusal) { @is_reason(refusal, order, :reopen) }
  claim if succeeds { is_reopened(old self, self, order) }
  claim every _, line in @lines { line.lapsed >= 0 }
  claim keeps_other_orders(old self, self, order)

  @check_reopenable(order)
  closed = @closed_orders.swap_remove(order) else panic("the order is closed")
  restore_commitments(edit @lines, order, closed)
  @open_orders[order] = closed.amounts
}

fn Ledger.check_reopenable(self, order: OrderId) {
  claim succeeds == @can_reopen(order)
  claim if fails Refusal(refusal) { @is_reason(refusal, order, :reopen) }

  if @open_orders.has(order) { fail Refusal.not_closed }
  closed = @closed_orders.get(order) else fail Refusal.no_such_order
  for code, _ in closed.released {
    cost = closed.to_restore(code).current
    if cost > 0 and cost > @lines[code].available() { fail Refusal.would_overdraw(code) }
  }
}

fn restore_commitments(edit lines: Map<LineCode, Line>, order: OrderId, closed: ClosedOrder) {
  proved require every code, _ in closed.released { lines.has(code) }
  proved require every code, line in lines {
    not line.commitments.has(order)
      and closed.cost(code) <= max(line.balance(), 0)
      and closed.lapsed_this_year(code) <= line.lapsed
  }

  claim every code, _ in lines { (old lines).has(code) }
  claim every code, line in old lines {
    lines.has(code)
      and is_restored(line, lines[code], order, closed, code)
      and (closed.released.has(code) or identical(lines[code], line))
  }

  for code, _ in closed.released {
    invariant every each: LineCode {
      if closed.released.has(each) and not _rest.has(each) {
        lines.has(each) and is_restored((old lines)[each], lines[each], order, closed, each)
      } else {
        identical(lines.get(each), (old lines).get(each))
      }
    }

    lines[code].restore(order, closed.to_restore(code))
  }
}

pub spec fn Ledger.can_reopen(self, order: OrderId) -> Bool {
  @closed_orders.get(order) is some(closed)
    and every code, line in @lines { closed.cost(code) <= max(line.balance(), 0) }
}

// The order is open, with the amounts that it was closed with, and no invoice has changed.
pub spec fn is_reopened(before: Ledger, after: Ledger, order: OrderId) -> Bool {
  closed = before.closed_orders.get(order) else return false
  after.open_orders.has(order)
    and identical(after.open_orders[order], closed.amounts)
    and identical(after.invoices, before.invoices)
    and every code, line in before.lines {
      after.lines.has(code) and is_restored(line, after.lines[code], order, closed, code)
    }
}

// The order holds just what it released on the line, and spending hasn't changed. Whatever wasn't
// taken from this year's available money has come back from what had lapsed.
pub spec fn is_restored(
  before: Line,
  after: Line,
  order: OrderId,
  closed: ClosedOrder,
  code: LineCode,
) -> Bool {
  released = closed.released_on(code)
  held_on(after, order) == released.carried + released.current
    and after.commitment(order).current == closed.cost(code)
    and after.balance() == before.balance() - closed.cost(code)
    and after.carried == before.carried + after.commitment(order).carried
    and after.lapsed == before.lapsed - after.commitment(order).carried
    and after.spent == before.spent
    and after.spent_carried == before.spent_carried
    and after.budget == before.budget
    and keeps_others(before, after, order)
}
