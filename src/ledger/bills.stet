// Paying a bill out of what its order holds, and recording its invoice.
part of ledger

// Pays a bill from the order's lines, in proportion to what's left of it on each.
pub fn Ledger.pay(edit self, order: OrderId, amount: Usd, invoice: InvoiceId? = none) {
  require amount >= 0
  claim succeeds == old (@can_bill(order, invoice) and amount <= total_held(@lines, order))
  claim if fails { identical(self, old self) }
  claim if fails Refusal(refusal) { @is_reason(refusal, order, :partial_bill(amount, invoice)) }
  claim identical(self, Ledger { ..old self, lines: @lines, invoices: @invoices })
  claim keeps_other_invoices(old self, self, order, invoice)
  claim if succeeds and invoice is some(id) { is_recorded(old @lines, self, order, id, amount) }
  claim if succeeds { total_spent(@lines) == total_spent(old @lines) + amount }
  claim if succeeds { is_in_proportion(old @lines, @lines, order, amount) }
  claim every code, line in old @lines { @lines.has(code) and is_paid(line, @lines[code], order) }

  @check_billable(order, invoice)
  open_shares = @open_shares(order)
  left = open_shares.sum()
  if amount > left { fail Refusal.bill_too_large(left) }
  if amount == 0 { return }

  payments = amount.split_by_weights(open_shares.map(share => share.units))
    else panic("something is left of the order")
  codes = @open_orders[order].keys()
  prove every code: LineCode { codes.has(code) == @open_orders[order].has(code) }
  prove every code, line in @lines { codes.has(code) or not line.commitments.has(order) }
  prove open_shares.map(share => share.units).sum() == left.units
  prove every i in 0..codes.size {
    is_fair_share(payments[i], amount, held_on(@lines[codes[i]], order), left)
  }

  if invoice is some(id) {
    @invoices[(order, id.key())] = invoice_for(@lines, order, codes, payments)
  }

  make_payments(edit @lines, order, codes, payments)
  proof paid_in_proportion(old @lines, @lines, order, amount, codes, payments)
  prove every code, line in @lines {
    (old @lines).has(code) and keeps_others((old @lines)[code], line, order)
  }
}

fn Ledger.check_billable(self, order: OrderId, invoice: InvoiceId?) {
  @check_open(order)
  if invoice is some(id) and @has_paid(order, id) { fail Refusal.already_paid(id) }
}

// An invoice that has been credited in full counts as unpaid.
pub fn Ledger.has_paid(self, order: OrderId, id: InvoiceId) -> Bool {
  claim result == (@unrefunded(order, id) > 0)

  @invoices.get((order, id.key())) is some(invoice) and invoice.left() > 0
}

// What's left of an open order on each of its lines.
pub fn Ledger.open_shares(self, order: OrderId) -> List<Usd> {
  require @open_orders.has(order)
  claim result.sum() == total_held(@lines, order)

  proof held_only_on(@lines, order, @open_orders[order].keys())
  @open_orders[order].keys().map(code => @lines[code].commitment(order).open())
}

fn make_payments(
  edit lines: Map<LineCode, Line>,
  order: OrderId,
  codes: [LineCode],
  payments: [Usd],
) {
  proved require payments.size == codes.size and are_distinct_lines(lines, codes)
  claim total_spent(lines) == total_spent(old lines) + payments.sum()
  claim every code: LineCode {
    codes.has(code) or identical(lines.get(code), (old lines).get(code))
  }

  claim every code, line in old lines { lines.has(code) and is_paid(line, lines[code], order) }
  claim every i in 0..codes.size {
    lines[codes[i]].spent == (old lines)[codes[i]].spent + payments[i]
  }

  for at, code in codes {
    invariant every each, line in old lines {
      lines.has(each) and is_paid(line, lines[each], order)
    }

    invariant every each: LineCode {
      codes[..at].has(each) or identical(lines.get(each), (old lines).get(each))
    }

    invariant every i in 0..codes.size {
      lines[codes[i]].spent == (old lines)[codes[i]].spent + if i < at { payments[i] } else { 0 }
    }

    invariant total_spent(lines) == total_spent(old lines) + payments[..at].sum()

    lines[code].pay(order, payments[at])
  }
}

// Records which money the lines are about to pay with.
fn invoice_for(
  lines: Map<LineCode, Line>,
  order: OrderId,
  codes: [LineCode],
  payments: [Usd],
) -> Invoice {
  proved require payments.size == codes.size and are_distinct_lines(lines, codes)
  claim result.is_this_year and result.unrefunded() == payments.sum()
  claim every code: LineCode { result.payments.has(code) == codes.has(code) }
  claim every i in 0..codes.size {
    paid = result.payments[codes[i]]
    paid.carried + paid.current == payments[i]
      and paid.carried == min(payments[i], lines[codes[i]].commitment(order).carried)
  }

  var paid = Map<LineCode, Payment>()
  for at, code in codes {
    invariant every each: LineCode { paid.has(each) == codes[..at].has(each) }
    invariant paid.values().sum(each => each.carried + each.current) == payments[..at].sum()
    invariant every i in 0..at {
      paid[codes[i]].carried + paid[codes[i]].current == payments[i]
        and paid[codes[i]].carried == min(payments[i], lines[codes[i]].commitment(order).carried)
    }

    paid[code] = lines[code].commitment(order).payment(payments[at])
  }

  Invoice { payments: paid }
}

pub spec fn Ledger.can_bill(self, order: OrderId, invoice: InvoiceId?) -> Bool {
  @open_orders.has(order) and not (invoice is some(id) and @unrefunded(order, id) > 0)
}

// Each line has paid for as much of the bill as it held of the order.
pub spec fn is_in_proportion(
  before: Map<LineCode, Line>,
  after: Map<LineCode, Line>,
  order: OrderId,
  bill: Usd,
) -> Bool {
  every code, line in before {
    after.has(code)
      and is_fair_share(
        after[code].spent - line.spent,
        bill,
        held_on(line, order),
        total_held(before, order),
      )
  }
}

// Whatever was spent came out of this order's commitment, its carried money first, so what's
// available hasn't moved.
pub spec fn is_paid(before: Line, after: Line, order: OrderId) -> Bool {
  after.spent >= before.spent
    and after.spent + after.commitment(order).open()
      == before.spent + before.commitment(order).open()
    and after.commitment(order).current
      == min(before.commitment(order).current, held_on(after, order))
    and after.spent_carried + after.commitment(order).carried
      == before.spent_carried + before.commitment(order).carried
    and after.lapsed == before.lapsed
    and after.balance() == before.balance()
    and after.budget == before.budget
    and keeps_others(before, after, order)
}

// The invoice has all of the bill, with what each line paid and how much of that was carried money.
pub spec fn is_recorded(
  before: Map<LineCode, Line>,
  after: Ledger,
  order: OrderId,
  id: InvoiceId,
  bill: Usd,
) -> Bool {
  if bill == 0 { return after.unrefunded(order, id) == 0 }
  invoice = after.invoices.get((order, id.key())) else return false
  invoice.is_this_year and invoice.unrefunded() == bill and every code, line in before {
    after.lines.has(code) and is_payment(invoice.paid_on(code), line, after.lines[code], order)
  }
}

pub spec fn is_payment(paid: Payment, before: Line, after: Line, order: OrderId) -> Bool {
  paid.carried + paid.current == after.spent - before.spent
    and paid.carried == after.spent_carried - before.spent_carried
    and paid.carried == min(paid.carried + paid.current, before.commitment(order).carried)
}

spec fn are_distinct_lines(lines: Map<LineCode, Line>, codes: [LineCode]) -> Bool {
  every i in 0..codes.size {
    lines.has(codes[i]) and every j in 0..i { codes[i] != codes[j] }
  }
}
