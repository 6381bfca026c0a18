// Placing an order and amending it, which both change what it holds by the amounts given.
part of ledger

// Sets a share aside on each of a new order's lines.
pub fn Ledger.place(edit self, order: OrderId, shares: Map<LineCode, Usd>) {
  require every code, share in shares { @lines.has(code) and share > 0 }
  claim succeeds
    == old (not @has_order(order)
      and every code, share in shares { share <= @lines[code].balance() })

  claim if fails { identical(self, old self) }
  claim if succeeds {
    @is_open(order) and are_changed(old @lines, @lines, order, shares)
  }

  // No order leaves one of its lines overdrawn.
  claim if succeeds {
    every code, _ in shares { @lines[code].balance() >= 0 }
  }

  if @has_order(order) { fail Refusal.number_in_use }
  check_changes(@lines, order, shares)
  make_changes(edit @lines, order, shares)
  prove every code, line in @lines { shares.has(code) or not line.commitments.has(order) }

  var record = Order {}
  record.amend(shares)
  @orders[order] = record
}

// Raises or lowers an open order on each of these lines, which needn't be among its own yet.
pub fn Ledger.amend(edit self, order: OrderId, changes: Map<LineCode, Usd>) {
  require every code, _ in changes { @lines.has(code) }
  claim succeeds == old (@is_open(order) and can_change(@lines, order, changes))
  claim if fails { identical(self, old self) }
  claim if succeeds { are_changed(old @lines, @lines, order, changes) }
  claim if succeeds { is_amended(old self, self, order, changes) }
  claim if succeeds {
    total_held(@lines, order) == total_held(old @lines, order) + changes.values().sum()
  }

  claim total_spent(@lines) == total_spent(old @lines)
  claim keeps_other_orders(old self, self, order)
  claim identical(self, Ledger { ..old self, lines: @lines, orders: @orders })

  // No increase leaves its line overdrawn.
  claim if succeeds {
    every code, change in changes { change <= 0 or @lines[code].balance() >= 0 }
  }

  @check_open(order)
  check_changes(@lines, order, changes)
  make_changes(edit @lines, order, changes)
  @orders[order].amend(changes)
}

fn check_changes(lines: Map<LineCode, Line>, order: OrderId, changes: Map<LineCode, Usd>) {
  require every code, _ in changes { lines.has(code) }
  claim succeeds == can_change(lines, order, changes)
  claim if fails Refusal(refusal) { prevents_change(refusal, lines, order, changes) }

  for code, change in changes {
    line = lines[code]
    if change > 0 and change > line.available() { fail Refusal.would_overdraw(code) }
    if change < 0 and -change > line.commitment(order).open() {
      fail Refusal.decrease_too_large(code)
    }
  }
}

fn make_changes(edit lines: Map<LineCode, Line>, order: OrderId, changes: Map<LineCode, Usd>) {
  proved require every code, _ in changes { lines.has(code) }
  claim are_changed(old lines, lines, order, changes)
  claim keeps_other_commitments(old lines, lines, order)
  claim total_spent(lines) == total_spent(old lines)
  claim total_held(lines, order) == total_held(old lines, order) + changes.values().sum()

  for code, change in changes {
    invariant every each: LineCode {
      if changes.has(each) and not _rest.has(each) {
        lines.has(each) and is_changed((old lines)[each], lines[each], order, changes[each])
      } else {
        identical(lines.get(each), (old lines).get(each))
      }
    }

    invariant total_spent(lines) == total_spent(old lines)
    invariant total_held(lines, order) + _rest.entry_list().sum(entry => entry.value)
      == total_held(old lines, order) + changes.values().sum()

    if change > 0 { lines[code].commit(order, change) } else { lines[code].release(order, -change) }
  }
}

pub spec fn can_change(
  lines: Map<LineCode, Line>,
  order: OrderId,
  changes: Map<LineCode, Usd>,
) -> Bool {
  every code, change in changes {
    lines.get(code) is some(line)
      and if change > 0 {
        change <= line.balance()
      } else {
        line.commitment(order).open() + change >= 0
      }
  }
}

pub spec fn Ledger.prevents_placing(
  self,
  refusal: Refusal,
  order: OrderId,
  shares: Map<LineCode, Usd>,
) -> Bool {
  if refusal is :number_in_use { return @has_order(order) }
  prevents_change(refusal, @lines, order, shares)
}

pub spec fn Ledger.prevents_amending(
  self,
  refusal: Refusal,
  order: OrderId,
  changes: Map<LineCode, Usd>,
) -> Bool {
  if refusal is :already_closed { return @is_closed(order) }
  prevents_change(refusal, @lines, order, changes)
}

// The line that the refusal names really can't take its change.
pub spec fn prevents_change(
  refusal: Refusal,
  lines: Map<LineCode, Line>,
  order: OrderId,
  changes: Map<LineCode, Usd>,
) -> Bool {
  match refusal {
    :would_overdraw(code) =>
      lines.has(code) and changes.has(code) and changes[code] > max(lines[code].balance(), 0)
    :decrease_too_large(code) =>
      lines.has(code) and changes.has(code) and held_on(lines[code], order) + changes[code] < 0
    else => false
  }
}

// The order's commitment on each line has changed by just its amount, and no other line is touched.
pub spec fn are_changed(
  before: Map<LineCode, Line>,
  after: Map<LineCode, Line>,
  order: OrderId,
  changes: Map<LineCode, Usd>,
) -> Bool {
  every code: LineCode {
    if changes.get(code) is some(change) {
      before.has(code) and after.has(code) and is_changed(before[code], after[code], order, change)
    } else {
      identical(after.get(code), before.get(code))
    }
  }
}

pub spec fn is_changed(before: Line, after: Line, order: OrderId, change: Usd) -> Bool {
  held = before.commitment(order)

  // A decrease makes available only what the order took from this year's budget. The rest lapses.
  cost = max(change, -held.current)
  after.commitment(order).open() == held.open() + change
    and after.commitment(order).current == held.current + cost
    and after.balance() == before.balance() - cost
    and after.budget == before.budget
    and after.spent == before.spent
    and after.spent_carried == before.spent_carried
    and after.lapsed == before.lapsed + (cost - change)
    and keeps_others(before, after, order)
}

// The order's amount on each line has changed by just that much, and its excesses haven't.
pub spec fn is_amended(
  before: Ledger,
  after: Ledger,
  order: OrderId,
  changes: Map<LineCode, Usd>,
) -> Bool {
  every code: LineCode {
    (was, now) = (before.order_line(order, code), after.order_line(order, code))
    is_increased(was, now, amount: changes.get(code) else 0, excess: 0)
  }
}
