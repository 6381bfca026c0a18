// Orders, each of which may be split among several budget lines. This replaces the old module's
// encumbrances. A request is either carried out on all of its lines, or refused with none changed.
part ledger/changes, ledger/bills, ledger/final_bills, ledger/credits, ledger/reopening
part proofs/ledger

import ./invoice { Invoice, is_credited }
import ./line {
  Commitment, Line, Payment, is_carried_over, is_lapsed, is_same_but_for_budget, is_unused,
  keeps_others,
}
import ./order { Order, OrderLine, is_increased }
import ./shares { is_fair_share, share_out }
import ./terms { InvoiceId, InvoiceKey, LineCode, OrderId, Request, Tolerance, Usd }

pub type Refusal =
  | number_in_use
  | no_such_order
  | already_closed
  | not_closed
  | would_overdraw(LineCode)
  | decrease_too_large(LineCode)
  | bill_too_large(left: Usd)
  | already_paid(InvoiceId)
  | not_paid(InvoiceId)
  | credit_too_large(left: Usd, InvoiceId)

pub type Ledger {
  pub readonly lines: Map<LineCode, Line> = Map(),
  pub readonly orders: Map<OrderId, Order> = Map(),
  pub readonly invoices: Map<(OrderId, InvoiceKey), Invoice> = Map(),  // of every year
  pub readonly tolerance: Tolerance = Tolerance {},
}
  // Only an open order holds money, and it knows every line where it does.
  claim every code, line in @lines {
    every order, _ in line.commitments { @is_open(order) and @orders[order].lines.has(code) }
  }

  // An order's lines all exist, so a bill or a reopening always finds them.
  claim every _, record in @orders {
    every code, _ in record.lines { @lines.has(code) }
  }

  // An invoice was paid by one of the orders, on that order's own lines.
  claim every key, invoice in @invoices {
    @orders.has(key.0)
      and every code, _ in invoice.payments { @lines.has(code) and @orders[key.0].lines.has(code) }
  }

  // A line has really spent what this year's invoices could still give back, of each kind of money.
  claim every code, line in @lines {
    @invoices.values().sum(each => each.paid_this_year(code).carried) <= line.spent_carried
      and @invoices.values().sum(each => each.paid_this_year(code).current)
        <= line.spent - line.spent_carried
  }

  // The carried money that reopening orders could take back really has lapsed this year.
  claim every code, line in @lines {
    @orders.values().sum(each => each.lapsed_this_year(code)) <= line.lapsed
  }

  // An order's number is never forgotten, so it can't be used twice.
  claim every method {
    every order: OrderId { not (old self).has_order(order) or @has_order(order) }
  }

pub fn Ledger.new() -> Ledger { Ledger {} }

// Adds the line if it's new.
pub fn Ledger.set_budget(edit self, code: LineCode, budget: Usd) {
  claim @lines.has(code) and @lines[code].budget == budget

  // Nothing else about the line changes, and a new one starts with nothing else.
  claim if (old @lines).get(code) is some(line) {
    is_same_but_for_budget(line, @lines[code])
  } else {
    is_unused(@lines[code])
  }

  claim every other: LineCode {
    other == code or identical(@lines.get(other), (old @lines).get(other))
  }

  claim identical(self, Ledger { ..old self, lines: @lines })

  @lines.get_or_insert(code, Line.new()).set_budget(budget)
}

pub fn Ledger.set_tolerance(edit self, tolerance: Tolerance) {
  claim identical(self, Ledger { ..old self, tolerance })

  @tolerance = tolerance
}

// Returns the reason if the request is refused.
pub fn Ledger.apply(edit self, order: OrderId, request: Request) -> Refusal? {
  claim if result is not none { identical(self, old self) }
  claim (result is none) == (old self).can_apply(order, request)
  claim if result is some(refusal) { @is_reason(refusal, order, request) }

  claim if result is none {
    match request {
      :place(changes) | :amend(changes) => are_changed(old @lines, @lines, order, changes)
      :partial_bill(amount, _) => total_spent(@lines) == total_spent(old @lines) + amount
        and every code, line in old @lines { is_paid(line, @lines[code], order) }
      :final_bill(amount, _) => total_spent(@lines) == total_spent(old @lines) + amount
        and are_settled(old self, @lines, order, amount)
      :credit(amount, id) => are_refunded(old self, self, order, id, amount)
      :reopen => is_reopened(old self, self, order)
    }
  }

  // Only an order, an amendment or an excess changes the amount that a tolerance goes by. A closed
  // order keeps that, along with what it released.
  claim if result is none {
    match request {
      :place(changes) | :amend(changes) => is_amended(old self, self, order, changes)
      :partial_bill(_, _) | :credit(_, _) => identical(@orders, old @orders)
      :final_bill(_, _) => is_remembered(old self, self, order)
      :reopen => identical(@orders[order].lines, (old @orders)[order].lines)
    }
  }

  // Every excess is counted, and nothing takes one off the count.
  claim @excess_paid(order) - (old self).excess_paid(order)
    == if result is none and request is :final_bill(amount, _) {
      max(amount - total_held(old @lines, order), 0)
    } else {
      0
    }

  // Whenever an order pays an excess, all of its excesses together are within the tolerance.
  claim if @excess_paid(order) > (old self).excess_paid(order) {
    (old self).is_open(order)
      and @tolerance.allows(@excess_paid(order), (old @orders)[order].amount())
  }

  claim if result is none and request is :partial_bill(amount, _) {
    is_in_proportion(old @lines, @lines, order, amount)
  }

  // A final bill closes the order, a credit leaves it as it was, and any other request leaves it
  // open.
  claim if result is none {
    match request {
      :final_bill(_, _) => @is_closed(order)
      :credit(_, _) => identical(@orders, old @orders)
      else => @is_open(order)
    }
  }

  // A numbered bill is recorded with just what each line paid of it.
  claim if result is none
      and request is :partial_bill(amount, some(id)) | :final_bill(amount, some(id)) {
    is_recorded(old @lines, self, order, id, amount)
  }

  claim keeps_other_invoices(old self, self, order, request.invoice())

  // No request touches another order, or adds a line.
  claim every code, line in old @lines { keeps_others(line, @lines[code], order) }
  claim keeps_other_orders(old self, self, order)
  claim every code, _ in @lines { (old @lines).has(code) }
  claim @tolerance == old @tolerance

  // No request changes a budget, or frees more than the order took from this year's. For a credit,
  // that's what its invoice took.
  claim every code, line in old @lines {
    @lines.has(code)
      and @lines[code].budget == line.budget
      and @lines[code].balance() - line.balance()
        <= if request is :credit(_, id) {
          (old @invoices).get((order, id.key()))?.paid_this_year(code).current else 0
        } else {
          line.commitment(order).current
        }
  }

  // A credit never turns an earlier year's money into this year's, whether that's available or
  // held.
  claim if request is :credit(_, id) {
    every code, line in old @lines {
      @lines[code].balance() + @lines[code].commitment(order).current
        <= line.balance()
          + line.commitment(order).current
          + ((old @invoices).get((order, id.key()))?.paid_this_year(code).current else 0)
    }
  }

  // A reopening makes no money, and turns none of an earlier year's into this year's.
  claim if request is :reopen {
    every code, line in old @lines {
      @lines[code].balance() + @lines[code].commitment(order).current
          == line.balance() + line.commitment(order).current
        and @lines[code].carried + @lines[code].lapsed == line.carried + line.lapsed
        and @lines[code].lapsed >= 0
    }
  }

  // No request overdraws a line, or adds to an overdraft that a budget cut made.
  claim every code, line in old @lines { @lines[code].balance() >= min(line.balance(), 0) }

  {
    match request {
      // allow(slow-guard): it only visits the lines that the request names.
      :place(shares) => @place(order, shares)
      // allow(slow-guard): the same.
      :amend(changes) => @amend(order, changes)
      :partial_bill(amount, invoice) => @pay(order, amount, invoice)
      :final_bill(amount, invoice) => @settle(order, amount, invoice)
      :credit(amount, invoice) => @credit(order, amount, invoice)
      :reopen => @reopen(order)
    }
  } catch refusal {
    return refusal
  }

  none
}

// Carries every open order forward. Each line starts with no budget of its own.
pub fn Ledger.start_next_year(edit self) {
  claim identical(self, Ledger { ..old self, lines: @lines, invoices: @invoices, orders: @orders })

  claim every code, _ in @lines { (old @lines).has(code) }
  claim every code, line in old @lines { @lines.has(code) and is_carried_over(line, @lines[code]) }

  // Every invoice is kept as it was, and is now an earlier year's.
  claim every key, _ in @invoices { (old @invoices).has(key) }
  claim every key, invoice in old @invoices {
    @invoices.has(key) and identical(@invoices[key], Invoice { ..invoice, is_this_year: false })
  }

  // So is every order. An open one stays open, and any other was now closed in an earlier year.
  claim every order, _ in @orders { (old @orders).has(order) }
  claim every order, record in old @orders {
    @orders.has(order)
      and identical(@orders[order].lines, record.lines)
      and @orders[order].status == if record.status is :open { :open } else { :closed_earlier }
  }

  for _, edit line in @lines { line.start_next_year() }
  for _, edit invoice in @invoices { invoice.is_this_year = false }
  for _, edit record in @orders { record.start_next_year() }
}

pub fn Ledger.has_order(self, order: OrderId) -> Bool { @orders.has(order) }

fn Ledger.check_open(self, order: OrderId) {
  record = @orders.get(order) else fail Refusal.no_such_order
  if record.status is not :open { fail Refusal.already_closed }
}

// When a request is accepted.
pub spec fn Ledger.can_apply(self, order: OrderId, request: Request) -> Bool {
  match request {
    :place(shares) => not @orders.has(order) and can_change(@lines, order, shares)
    :amend(changes) => @is_open(order) and can_change(@lines, order, changes)
    :partial_bill(amount, invoice) =>
      @can_bill(order, invoice) and amount <= total_held(@lines, order)
    :final_bill(amount, invoice) => @can_bill(order, invoice) and @can_settle(order, amount)
    :credit(amount, id) => amount <= @unrefunded(order, id)
    :reopen => @can_reopen(order)
  }
}

// Whether what the refusal says about the request is true.
pub spec fn Ledger.is_reason(self, refusal: Refusal, order: OrderId, request: Request) -> Bool {
  match (refusal, request) {
    (:number_in_use, :place(_)) => @orders.has(order)
    (:no_such_order | :already_closed, :place(_)) => false
    (:no_such_order, _) => not @orders.has(order)
    (:not_paid(id), :credit(_, invoice)) =>
      @has_order(order) and id == invoice and @unrefunded(order, id) == 0
    (:credit_too_large(left, id), :credit(amount, invoice)) =>
      id == invoice and left == @unrefunded(order, id) and 0 < left < amount
    (:not_closed, :reopen) => @is_open(order)
    (:would_overdraw(code), :reopen) => @is_closed(order)
      and @lines.has(code)
      and @orders[order].reopening_cost(code) > max(@lines[code].balance(), 0)
    (_, :credit(_, _) | :reopen) => false
    (:already_closed, _) => @is_closed(order)
    (_, :place(changes) | :amend(changes)) => prevents_change(refusal, @lines, order, changes)
    (:already_paid(id), :partial_bill(_, invoice) | :final_bill(_, invoice)) =>
      @is_open(order) and invoice == id and @unrefunded(order, id) > 0
    (:bill_too_large(left), :partial_bill(amount, invoice) | :final_bill(amount, invoice)) =>
      @can_bill(order, invoice)
        and left == total_held(@lines, order)
        and amount > left
        and not (request is :final_bill(_, _) and @tolerates(order, amount))
    (:would_overdraw(_), :final_bill(amount, invoice)) => @can_bill(order, invoice)
      and @tolerates(order, amount)
      and prevents_change(refusal, @lines, order, @excess_shares(order, amount))
    else => false
  }
}

pub spec fn Ledger.is_open(self, order: OrderId) -> Bool {
  @orders.has(order) and @orders[order].status is :open
}

pub spec fn Ledger.is_closed(self, order: OrderId) -> Bool {
  @orders.has(order) and @orders[order].status is not :open
}

// These two are all zeros for an order that hasn't been placed.
pub spec fn Ledger.order_line(self, order: OrderId, code: LineCode) -> OrderLine {
  @orders.get(order)?.on(code) else OrderLine {}
}

pub spec fn Ledger.excess_paid(self, order: OrderId) -> Usd {
  @orders.get(order)?.excess_paid() else 0
}

pub spec fn total_spent(lines: Map<LineCode, Line>) -> Usd {
  lines.values().sum(line => line.spent)
}

// What's left of the order, looking at every line and not just those that it lists.
pub spec fn total_held(lines: Map<LineCode, Line>, order: OrderId) -> Usd {
  lines.values().sum(line => held_on(line, order))
}

pub spec fn held_on(line: Line, order: OrderId) -> Usd {
  line.commitment(order).carried + line.commitment(order).current
}

pub spec fn keeps_other_orders(before: Ledger, after: Ledger, order: OrderId) -> Bool {
  every other: OrderId {
    other == order or identical(after.orders.get(other), before.orders.get(other))
  }
}

pub spec fn keeps_other_invoices(
  before: Ledger,
  after: Ledger,
  order: OrderId,
  invoice: InvoiceId?,
) -> Bool {
  every other: (OrderId, InvoiceKey) {
    (other.0 == order and invoice?.key() == other.1)
      or identical(after.invoices.get(other), before.invoices.get(other))
  }
}
