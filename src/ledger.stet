// Orders, each of which may be split among several budget lines. This replaces the old module's
// encumbrances. A request is either carried out on all of its lines, or refused with none changed.
import ./line { Line, keeps_others }
import ./terms { LineCode, OrderId, Usd }

pub type Refusal =
  | number_in_use
  | no_such_order
  | would_overdraw(LineCode)
  | decrease_too_large(LineCode)

pub type Ledger {
  pub readonly lines: Map<LineCode, Line> = Map(),
  pub readonly open_orders: Map<OrderId, Set<LineCode>> = Map(),  // with the lines of each
}
  // Only an open order holds money, and it knows every line where it does.
  claim every code, line in @lines {
    every order, _ in line.commitments { @open_orders.has(order) and @open_orders[order].has(code) }
  }

pub fn Ledger.new() -> Ledger { Ledger {} }

// Adds the line if it's new.
pub fn Ledger.set_budget(edit self, code: LineCode, budget: Usd) {
  claim @lines.has(code) and @lines[code].budget == budget
  claim every known, line in old @lines {
    identical(@lines[known].commitments, line.commitments) and @lines[known].spent == line.spent
  }

  @lines.get_or_insert(code, Line.new()).set_budget(budget)
}

// Sets a share aside on each of a new order's lines.
pub fn Ledger.place(edit self, order: OrderId, shares: Map<LineCode, Usd>) {
  require every code, share in shares { @lines.has(code) and share > 0 }
  claim succeeds
    == old (not @open_orders.has(order)
      and every code, share in shares { share <= @lines[code].balance() })

  claim if fails { identical(self, old self) }
  claim if succeeds {
    @open_orders.has(order) and are_changed(old @lines, @lines, order, shares)
  }

  // No order leaves one of its lines overdrawn.
  claim if succeeds {
    every code, _ in shares { @lines[code].balance() >= 0 }
  }

  if @open_orders.has(order) { fail Refusal.number_in_use }
  check_changes(@lines, order, shares)
  @open_orders[order] = Set()
  make_changes(edit @lines, edit @open_orders[order], order, shares)
}

// Raises or lowers an open order on each of these lines, which needn't be among its own yet.
pub fn Ledger.amend(edit self, order: OrderId, changes: Map<LineCode, Usd>) {
  require every code, _ in changes { @lines.has(code) }
  claim succeeds == old (@open_orders.has(order) and can_change(@lines, order, changes))
  claim if fails { identical(self, old self) }
  claim if succeeds { are_changed(old @lines, @lines, order, changes) }

  // No increase leaves its line overdrawn.
  claim if succeeds {
    every code, change in changes { change <= 0 or @lines[code].balance() >= 0 }
  }

  if not @open_orders.has(order) { fail Refusal.no_such_order }
  check_changes(@lines, order, changes)
  make_changes(edit @lines, edit @open_orders[order], order, changes)
}

fn check_changes(lines: Map<LineCode, Line>, order: OrderId, changes: Map<LineCode, Usd>) {
  require every code, _ in changes { lines.has(code) }
  claim succeeds == can_change(lines, order, changes)

  for code, change in changes {
    line = lines[code]
    if change > 0 and change > line.available() { fail Refusal.would_overdraw(code) }
    if change < 0 and -change > line.commitment(order).open() {
      fail Refusal.decrease_too_large(code)
    }
  }
}

fn make_changes(
  edit lines: Map<LineCode, Line>,
  edit order_lines: Set<LineCode>,
  order: OrderId,
  changes: Map<LineCode, Usd>,
) {
  proved require every code, _ in changes { lines.has(code) }
  claim are_changed(old lines, lines, order, changes)
  claim every code: LineCode {
    order_lines.has(code) == ((old order_lines).has(code) or changes.has(code))
  }

  for code, change in changes {
    invariant every each: LineCode {
      if changes.has(each) and not _rest.has(each) {
        lines.has(each) and is_changed((old lines)[each], lines[each], order, changes[each])
      } else {
        identical(lines.get(each), (old lines).get(each))
      }
    }

    order_lines.add(code)
    if change > 0 { lines[code].commit(order, change) } else { lines[code].release(order, -change) }
  }
}

pub spec fn can_change(
  lines: Map<LineCode, Line>,
  order: OrderId,
  changes: Map<LineCode, Usd>,
) -> Bool {
  every code, change in changes {
    lines.get(code) is some(line)
      and if change > 0 {
        change <= line.balance()
      } else {
        line.commitment(order).open() + change >= 0
      }
  }
}

// The order's commitment on each line has changed by just its amount, and no other line is touched.
pub spec fn are_changed(
  before: Map<LineCode, Line>,
  after: Map<LineCode, Line>,
  order: OrderId,
  changes: Map<LineCode, Usd>,
) -> Bool {
  every code: LineCode {
    if changes.get(code) is some(change) {
      before.has(code) and after.has(code) and is_changed(before[code], after[code], order, change)
    } else {
      identical(after.get(code), before.get(code))
    }
  }
}

pub spec fn is_changed(before: Line, after: Line, order: OrderId, change: Usd) -> Bool {
  held = before.commitment(order)

  // A decrease makes available only what the order took from this year's budget.
  cost = max(change, -held.current)
  after.commitment(order).open() == held.open() + change
    and after.commitment(order).current == held.current + cost
    and after.balance() == before.balance() - cost
    and after.budget == before.budget
    and after.spent == before.spent
    and keeps_others(before, after, order)
}
