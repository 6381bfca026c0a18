// Undoing the closing of an order.
part of ledger

// Opens a closed order again, with just what its closing released on each line.
pub fn Ledger.reopen(edit self, order: OrderId) {
  claim succeeds == (old self).can_reopen(order)
  claim if fails { identical(self, old self) }
  claim if fails Refusal(refusal) { @is_reason(refusal, order, :reopen) }
  claim if succeeds { is_reopened(old self, self, order) }
  claim every _, line in @lines { line.lapsed >= 0 }
  claim keeps_other_orders(old self, self, order)

  @check_reopenable(order)
  restore_commitments(edit @lines, order, @orders[order])
  @orders[order].status = :open
}

fn Ledger.check_reopenable(self, order: OrderId) {
  claim succeeds == @can_reopen(order)
  claim if fails Refusal(refusal) { @is_reason(refusal, order, :reopen) }

  closed = @orders.get(order) else fail Refusal.no_such_order
  if closed.status is :open { fail Refusal.not_closed }
  for code, _ in closed.lines {
    cost = closed.to_restore(code).current
    if cost > 0 and cost > @lines[code].available() { fail Refusal.would_overdraw(code) }
  }
}

fn restore_commitments(edit lines: Map<LineCode, Line>, order: OrderId, closed: Order) {
  proved require every code, _ in closed.lines { lines.has(code) }
  proved require every code, line in lines {
    not line.commitments.has(order)
      and closed.reopening_cost(code) <= max(line.balance(), 0)
      and closed.lapsed_this_year(code) <= line.lapsed
  }

  claim every code, _ in lines { (old lines).has(code) }
  claim every code, line in old lines {
    lines.has(code)
      and is_restored(line, lines[code], order, closed, code)
      and (closed.lines.has(code) or identical(lines[code], line))
  }

  for code, _ in closed.lines {
    invariant every each: LineCode {
      if closed.lines.has(each) and not _rest.has(each) {
        lines.has(each) and is_restored((old lines)[each], lines[each], order, closed, each)
      } else {
        identical(lines.get(each), (old lines).get(each))
      }
    }

    lines[code].restore(order, closed.to_restore(code))
  }
}

pub spec fn Ledger.can_reopen(self, order: OrderId) -> Bool {
  @is_closed(order) and every code, line in @lines {
    @orders[order].reopening_cost(code) <= max(line.balance(), 0)
  }
}

pub spec fn Ledger.prevents_reopening(self, refusal: Refusal, order: OrderId) -> Bool {
  match refusal {
    :not_closed => @is_open(order)
    :would_overdraw(code) => @is_closed(order)
      and @lines.has(code)
      and @orders[order].reopening_cost(code) > max(@lines[code].balance(), 0)
    else => false
  }
}

// The order is open, with the amounts that it was closed with, and no invoice has changed.
pub spec fn is_reopened(before: Ledger, after: Ledger, order: OrderId) -> Bool {
  closed = before.orders.get(order) else return false
  before.is_closed(order)
    and after.is_open(order)
    and identical(after.orders[order].lines, closed.lines)
    and identical(after.invoices, before.invoices)
    and every code, line in before.lines {
      after.lines.has(code) and is_restored(line, after.lines[code], order, closed, code)
    }
}

// The order holds just what it released on the line, and spending hasn't changed. Whatever wasn't
// taken from this year's available money has come back from what had lapsed.
pub spec fn is_restored(
  before: Line,
  after: Line,
  order: OrderId,
  closed: Order,
  code: LineCode,
) -> Bool {
  released = closed.on(code).released
  held_on(after, order) == released.carried + released.current
    and after.commitment(order).current == closed.reopening_cost(code)
    and after.balance() == before.balance() - closed.reopening_cost(code)
    and after.carried == before.carried + after.commitment(order).carried
    and after.lapsed == before.lapsed - after.commitment(order).carried
    and after.spent == before.spent
    and after.spent_carried == before.spent_carried
    and after.budget == before.budget
    and keeps_others(before, after, order)
}

// Each line has as much of this year's money as it had, and as much of earlier years'.
pub spec fn reopening_makes_no_money(
  before: Map<LineCode, Line>,
  after: Map<LineCode, Line>,
  order: OrderId,
) -> Bool {
  every code, line in before {
    after.get(code) is some(now)
      and now.balance() + now.commitment(order).current
        == line.balance() + line.commitment(order).current
      and now.carried + now.lapsed == line.carried + line.lapsed
      and now.lapsed >= 0
  }
}
