// Orders, each of which may be split among several budget lines. This replaces the old module's
// encumbrances. A request is either carried out on all of its lines, or refused with none changed.
//
// Each kind of request has a part in ledger/, with its code first and then what its claims mean.
part ledger/changes, ledger/bills, ledger/final_bills, ledger/credits, ledger/reopening
part proofs/ledger

import ./invoice { Invoice, is_credited }
import ./line {
  Commitment, Line, Payment, is_carried_over, is_lapsed, is_same_but_for_budget, is_unused,
  keeps_others,
}
import ./order { Order, OrderLine, is_a_year_older, is_increased }
import ./shares { is_fair_share, share_out }
import ./terms { InvoiceId, InvoiceKey, LineCode, OrderId, Request, Tolerance, Usd }

pub type Verdict = accepted(Acceptance) | refused(Refusal)

pub type Acceptance =
  | ordinary
  | with_excess  // a final bill for more than its order had left
  | late_credit  // a credit for an invoice that was paid in an earlier year, which only lapses

pub type Refusal =
  | number_in_use
  | no_such_order
  | already_closed
  | not_closed
  | would_overdraw(LineCode)
  | decrease_too_large(LineCode)
  | bill_too_large(left: Usd)
  | already_paid(InvoiceId)
  | not_paid(InvoiceId)
  | credit_too_large(left: Usd, InvoiceId)

pub fn Verdict.refusal(self) -> Refusal? {
  if self is :refused(refusal) { refusal } else { none }
}

pub type Ledger {
  pub readonly lines: Map<LineCode, Line> = Map(),
  pub readonly orders: Map<OrderId, Order> = Map(),
  pub readonly invoices: Map<(OrderId, InvoiceKey), Invoice> = Map(),  // of every year
  pub readonly tolerance: Tolerance = Tolerance {},
}
  // Only an open order holds money, and it knows every line where it does.
  claim every code, line in @lines {
    every order, _ in line.commitments {
      @orders.has(order) and @orders[order].status is :open and @orders[order].lines.has(code)
    }
  }

  // An order's lines all exist, so a bill or a reopening always finds them.
  claim every _, record in @orders {
    every code, _ in record.lines { @lines.has(code) }
  }

  // An invoice was paid by one of the orders, on that order's own lines.
  claim every key, invoice in @invoices {
    @orders.has(key.0)
      and every code, _ in invoice.payments { @lines.has(code) and @orders[key.0].lines.has(code) }
  }

  // A line has really spent what this year's invoices could still give back, of each kind of money.
  claim every code, line in @lines {
    @invoices.values().sum(each => each.paid_this_year(code).carried) <= line.spent_carried
      and @invoices.values().sum(each => each.paid_this_year(code).current)
        <= line.spent - line.spent_carried
  }

  // The carried money that reopening orders could take back really has lapsed this year.
  claim every code, line in @lines {
    @orders.values().sum(each => each.lapsed_this_year(code)) <= line.lapsed
  }

  // An order's number is never forgotten, so it can't be used twice.
  claim every method {
    every order: OrderId { not (old self).has_order(order) or @has_order(order) }
  }

pub fn Ledger.new() -> Ledger { Ledger {} }

// Adds the line if it's new.
pub fn Ledger.set_budget(edit self, code: LineCode, budget: Usd) {
  claim @lines.has(code) and @lines[code].budget == budget

  // Nothing else about the line changes, and a new one starts with nothing else.
  claim if (old @lines).get(code) is some(line) {
    is_same_but_for_budget(line, @lines[code])
  } else {
    is_unused(@lines[code])
  }

  claim every other: LineCode {
    other == code or identical(@lines.get(other), (old @lines).get(other))
  }

  claim identical(self, Ledger { ..old self, lines: @lines })

  @lines.get_or_insert(code, Line.new()).set_budget(budget)
}

pub fn Ledger.set_tolerance(edit self, tolerance: Tolerance) {
  claim identical(self, Ledger { ..old self, tolerance })

  @tolerance = tolerance
}

pub fn Ledger.apply(edit self, order: OrderId, request: Request) -> Verdict {
  // A request is accepted exactly when it can be. A refusal is true, and changes nothing.
  claim (result is :accepted(_)) == (old self).can_apply(order, request)
  claim if result is :refused(_) { identical(self, old self) }
  claim if result is :refused(refusal) { @is_reason(refusal, order, request) }

  // An accepted request does just what it asks, and the verdict says how.
  claim if result is :accepted(_) { is_carried_out(old self, self, order, request) }
  claim if result is :accepted(acceptance) { acceptance == (old self).acceptance(order, request) }

  // No request touches another order or invoice, adds a line, or changes a budget or the tolerance.
  claim keeps_other_orders(old self, self, order)
  claim keeps_other_invoices(old self, self, order, request.invoice())
  claim every code, _ in @lines { (old @lines).has(code) }
  claim every code, line in old @lines { @lines.has(code) and @lines[code].budget == line.budget }
  claim every code, line in old @lines { keeps_others(line, @lines[code], order) }
  claim @tolerance == old @tolerance

  // No request overdraws a line, or adds to an overdraft that a budget cut made.
  claim every code, line in old @lines { @lines[code].balance() >= min(line.balance(), 0) }

  // No request frees more than its order took from this year's budget. Nor does a credit or a
  // reopening turn an earlier year's money into this year's, whether that's available or held.
  claim every code, line in old @lines {
    @lines[code].balance() - line.balance() <= (old self).most_freed(order, request, code)
  }

  claim if request is :credit(_, id) { credit_makes_no_money(old self, self, order, id) }
  claim if request is :reopen { reopening_makes_no_money(old @lines, @lines, order) }

  // Every excess is counted, and nothing takes one off the count. Whenever an order pays one, all
  // of its excesses together are within the tolerance.
  claim @excess_paid(order) - (old self).excess_paid(order)
    == if result is :accepted(_) { (old self).excess_of(order, request) } else { 0 }
  claim if @excess_paid(order) > (old self).excess_paid(order) {
    (old self).is_open(order)
      and @tolerance.allows(@excess_paid(order), (old @orders)[order].amount())
  }

  {
    match request {
      // allow(slow-guard): it only visits the lines that the request names.
      :place(shares) => @place(order, shares)
      // allow(slow-guard): the same.
      :amend(changes) => @amend(order, changes)
      :partial_bill(amount, invoice) => @pay(order, amount, invoice)
      :final_bill(amount, invoice) => return :accepted(@settle(order, amount, invoice))
      :credit(amount, invoice) => return :accepted(@credit(order, amount, invoice))
      :reopen => @reopen(order)
    }
  } catch refusal {
    return :refused(refusal)
  }

  :accepted(:ordinary)
}

// Carries every open order forward. Each line starts with no budget of its own.
pub fn Ledger.start_next_year(edit self) {
  claim identical(self, Ledger { ..old self, lines: @lines, invoices: @invoices, orders: @orders })

  claim every code, _ in @lines { (old @lines).has(code) }
  claim every code, line in old @lines { @lines.has(code) and is_carried_over(line, @lines[code]) }

  // Every invoice is kept as it was, and is now an earlier year's.
  claim every key, _ in @invoices { (old @invoices).has(key) }
  claim every key, invoice in old @invoices {
    @invoices.has(key) and identical(@invoices[key], Invoice { ..invoice, is_this_year: false })
  }

  // Every order is kept too.
  claim every order, _ in @orders { (old @orders).has(order) }
  claim every order, record in old @orders {
    @orders.has(order) and is_a_year_older(record, @orders[order])
  }

  for _, edit line in @lines { line.start_next_year() }
  for _, edit invoice in @invoices { invoice.is_this_year = false }
  for _, edit record in @orders {
    invariant every order, before in old @orders {
      @orders.has(order)
        and if _rest.has(order) {
          identical(@orders[order], before)
        } else {
          is_a_year_older(before, @orders[order])
        }
    }

    record.start_next_year()
  }

  prove every _, record in @orders { record.status is not :closed_this_year }
}

pub fn Ledger.has_order(self, order: OrderId) -> Bool { @orders.has(order) }

fn Ledger.check_open(self, order: OrderId) {
  record = @orders.get(order) else fail Refusal.no_such_order
  if record.status is not :open { fail Refusal.already_closed }
}

// When a request is accepted.
pub spec fn Ledger.can_apply(self, order: OrderId, request: Request) -> Bool {
  match request {
    :place(shares) => not @orders.has(order) and can_change(@lines, order, shares)
    :amend(changes) => @is_open(order) and can_change(@lines, order, changes)
    :partial_bill(amount, invoice) =>
      @can_bill(order, invoice) and amount <= total_held(@lines, order)
    :final_bill(amount, invoice) => @can_bill(order, invoice) and @can_settle(order, amount)
    :credit(amount, id) => amount <= @unrefunded(order, id)
    :reopen => @can_reopen(order)
  }
}

// Whether what the refusal says about the request is true.
pub spec fn Ledger.is_reason(self, refusal: Refusal, order: OrderId, request: Request) -> Bool {
  if refusal is :no_such_order { return request is not :place(_) and not @has_order(order) }
  match request {
    :place(shares) => @prevents_placing(refusal, order, shares)
    :amend(changes) => @prevents_amending(refusal, order, changes)
    :partial_bill(amount, invoice) => @prevents_bill(refusal, order, amount, invoice)
    :final_bill(amount, invoice) => @prevents_final_bill(refusal, order, amount, invoice)
    :credit(amount, id) => @prevents_credit(refusal, order, amount, id)
    :reopen => @prevents_reopening(refusal, order)
  }
}

// What an accepted request does.
pub spec fn is_carried_out(
  before: Ledger,
  after: Ledger,
  order: OrderId,
  request: Request,
) -> Bool {
  match request {
    :place(changes) | :amend(changes) => after.is_open(order)
      and are_changed(before.lines, after.lines, order, changes)
      and is_amended(before, after, order, changes)
    :partial_bill(amount, invoice) => is_billed(before, after, order, amount, invoice)
    :final_bill(amount, invoice) => is_billed_and_closed(before, after, order, amount, invoice)
    :credit(amount, id) =>
      identical(after.orders, before.orders) and are_refunded(before, after, order, id, amount)
    :reopen => is_reopened(before, after, order)
  }
}

pub spec fn Ledger.acceptance(self, order: OrderId, request: Request) -> Acceptance {
  if @excess_of(order, request) > 0 { return :with_excess }
  if request is :credit(_, id) and @was_paid_earlier(order, id) { :late_credit } else { :ordinary }
}

// How much of this year's money the order holds on a line. For a credit, it's how much the invoice
// took there.
pub spec fn Ledger.most_freed(self, order: OrderId, request: Request, code: LineCode) -> Usd {
  if request is :credit(_, id) { return @paid_from_budget(order, id, code) }
  @lines.get(code)?.commitment(order).current else 0
}

pub spec fn Ledger.is_open(self, order: OrderId) -> Bool {
  @orders.has(order) and @orders[order].status is :open
}

pub spec fn Ledger.is_closed(self, order: OrderId) -> Bool {
  @orders.has(order) and @orders[order].status is not :open
}

// These two are all zeros for an order that hasn't been placed.
pub spec fn Ledger.order_line(self, order: OrderId, code: LineCode) -> OrderLine {
  @orders.get(order)?.on(code) else OrderLine {}
}

pub spec fn Ledger.excess_paid(self, order: OrderId) -> Usd {
  @orders.get(order)?.excess_paid() else 0
}

pub spec fn total_spent(lines: Map<LineCode, Line>) -> Usd {
  lines.values().sum(line => line.spent)
}

// What's left of the order, looking at every line and not just those that it lists.
pub spec fn total_held(lines: Map<LineCode, Line>, order: OrderId) -> Usd {
  lines.values().sum(line => held_on(line, order))
}

pub spec fn held_on(line: Line, order: OrderId) -> Usd {
  line.commitment(order).carried + line.commitment(order).current
}

pub spec fn keeps_other_orders(before: Ledger, after: Ledger, order: OrderId) -> Bool {
  every other: OrderId {
    other == order or identical(after.orders.get(other), before.orders.get(other))
  }
}

spec fn keeps_other_commitments(
  before: Map<LineCode, Line>,
  after: Map<LineCode, Line>,
  order: OrderId,
) -> Bool {
  every code, line in after { before.has(code) and keeps_others(before[code], line, order) }
}

pub spec fn keeps_other_invoices(
  before: Ledger,
  after: Ledger,
  order: OrderId,
  invoice: InvoiceId?,
) -> Bool {
  every other: (OrderId, InvoiceKey) {
    (other.0 == order and invoice?.key() == other.1)
      or identical(after.invoices.get(other), before.invoices.get(other))
  }
}
