// Paying a bill out of what its order holds, and recording its invoice.
part of ledger

// Pays a bill from the order's lines, in proportion to what's left of it on each.
pub fn Ledger.pay(edit self, order: OrderId, amount: Usd, invoice: InvoiceId? = none) {
  require amount >= 0
  claim succeeds == old (@can_bill(order, invoice) and amount <= total_held(@lines, order))
  claim if fails { identical(self, old self) }
  claim if fails Refusal(refusal) { @is_reason(refusal, order, :partial_bill(amount, invoice)) }
  claim identical(self, Ledger { ..old self, lines: @lines, invoices: @invoices })
  claim keeps_other_invoices(old self, self, order, invoice)
  claim if succeeds { is_recorded(old @lines, self, order, invoice, amount) }
  claim if succeeds { total_spent(@lines) == total_spent(old @lines) + amount }
  claim if succeeds { is_in_proportion(old @lines, @lines, order, amount) }
  claim every code, line in old @lines { @lines.has(code) and is_paid(line, @lines[code], order) }

  @check_billable(order, invoice)
  held = @open_shares(order)
  left = held.values().sum()
  if amount > left { fail Refusal.bill_too_large(left) }
  if amount == 0 { return }

  shares = share_out(amount, held)

  // The other lines hold nothing, so nothing is their fair share.
  prove every code, line in @lines {
    is_fair_share(shares.get(code) else 0, amount, held_on(line, order), left)
  }

  payments = make_payments(edit @lines, order, shares)
  prove every code, line in old @lines {
    @lines.has(code) and @lines[code].spent - line.spent == (shares.get(code) else 0)
  }

  prove every code, line in @lines {
    not line.commitments.has(order) or @orders[order].lines.has(code)
  }

  if invoice is some(id) { @invoices[(order, id.key())] = Invoice { payments } }
}

fn Ledger.check_billable(self, order: OrderId, invoice: InvoiceId?) {
  @check_open(order)
  if invoice is some(id) and @has_paid(order, id) { fail Refusal.already_paid(id) }
}

// An invoice that has been credited in full counts as unpaid.
pub fn Ledger.has_paid(self, order: OrderId, id: InvoiceId) -> Bool {
  claim result == (@unrefunded(order, id) > 0)

  @invoices.get((order, id.key())) is some(invoice) and invoice.left() > 0
}

// What's left of an open order on each of its lines.
pub fn Ledger.open_shares(self, order: OrderId) -> Map<LineCode, Usd> {
  require @has_order(order)
  claim every code: LineCode { result.has(code) == @orders[order].lines.has(code) }
  claim every code, share in result { share == held_on(@lines[code], order) }
  claim result.values().sum() == total_held(@lines, order)

  own_lines = @orders[order].lines
  var shares = Map<LineCode, Usd>()
  shares.reserve(own_lines.size)
  for code, _ in own_lines {
    invariant every each: LineCode {
      shares.has(each) == (own_lines.has(each) and not _rest.has(each))
    }

    invariant every each, share in shares { share == held_on(@lines[each], order) }

    shares[code] = @lines[code].commitment(order).open()
  }

  proof held_only_on(@lines, order, shares)
  shares
}

// Returns which money each line paid its share with.
fn make_payments(
  edit lines: Map<LineCode, Line>,
  order: OrderId,
  shares: Map<LineCode, Usd>,
) -> Map<LineCode, Payment> {
  proved require every code, _ in shares { lines.has(code) }
  claim total_spent(lines) == total_spent(old lines) + shares.values().sum()
  claim result.values().sum(paid => paid.carried + paid.current) == shares.values().sum()
  claim every code: LineCode { result.has(code) == shares.has(code) }
  claim every code, paid in result { paid.carried + paid.current == shares[code] }
  claim are_paid(old lines, lines, order, result)
  claim keeps_other_commitments(old lines, lines, order)

  var payments = Map<LineCode, Payment>()
  payments.reserve(shares.size)
  for code, share in shares {
    invariant total_spent(lines) + _rest.entry_list().sum(entry => entry.value)
      == total_spent(old lines) + shares.values().sum()
    invariant payments.values().sum(paid => paid.carried + paid.current)
      == total_spent(lines) - total_spent(old lines)
    invariant every each: LineCode {
      payments.has(each) == (shares.has(each) and not _rest.has(each))
    }

    invariant every each, paid in payments { paid.carried + paid.current == shares[each] }
    invariant are_paid(old lines, lines, order, payments)

    payments[code] = lines[code].pay(order, share)
  }

  payments
}

pub spec fn Ledger.can_bill(self, order: OrderId, invoice: InvoiceId?) -> Bool {
  @is_open(order) and not (invoice is some(id) and @unrefunded(order, id) > 0)
}

pub spec fn Ledger.prevents_bill(
  self,
  refusal: Refusal,
  order: OrderId,
  bill: Usd,
  invoice: InvoiceId?,
) -> Bool {
  match refusal {
    :already_closed => @is_closed(order)
    :already_paid(id) => @is_open(order) and invoice == id and @unrefunded(order, id) > 0
    :bill_too_large(left) =>
      @can_bill(order, invoice) and left == total_held(@lines, order) and bill > left
    else => false
  }
}

// What a partial bill does. Its order stays open, with the same amounts.
pub spec fn is_billed(
  before: Ledger,
  after: Ledger,
  order: OrderId,
  bill: Usd,
  invoice: InvoiceId?,
) -> Bool {
  after.is_open(order)
    and identical(after.orders, before.orders)
    and total_spent(after.lines) == total_spent(before.lines) + bill
    and is_in_proportion(before.lines, after.lines, order, bill)
    and is_recorded(before.lines, after, order, invoice, bill)
    and every code, line in before.lines { is_paid(line, after.lines[code], order) }
}

// Each line has paid for as much of the bill as it held of the order.
pub spec fn is_in_proportion(
  before: Map<LineCode, Line>,
  after: Map<LineCode, Line>,
  order: OrderId,
  bill: Usd,
) -> Bool {
  every code, line in before {
    after.has(code)
      and is_fair_share(
        after[code].spent - line.spent,
        bill,
        held_on(line, order),
        total_held(before, order),
      )
  }
}

// Each line has made just its payment, and no other line is touched.
spec fn are_paid(
  before: Map<LineCode, Line>,
  after: Map<LineCode, Line>,
  order: OrderId,
  payments: Map<LineCode, Payment>,
) -> Bool {
  every code: LineCode {
    if payments.get(code) is some(paid) {
      before.has(code)
        and after.has(code)
        and is_paid(before[code], after[code], order)
        and is_payment(paid, before[code], after[code], order)
    } else {
      identical(after.get(code), before.get(code))
    }
  }
}

// Whatever was spent came out of this order's commitment, its carried money first, so what's
// available hasn't moved.
pub spec fn is_paid(before: Line, after: Line, order: OrderId) -> Bool {
  after.spent >= before.spent
    and after.spent + after.commitment(order).open()
      == before.spent + before.commitment(order).open()
    and after.commitment(order).current
      == min(before.commitment(order).current, held_on(after, order))
    and after.spent_carried + after.commitment(order).carried
      == before.spent_carried + before.commitment(order).carried
    and after.lapsed == before.lapsed
    and after.balance() == before.balance()
    and after.budget == before.budget
    and keeps_others(before, after, order)
}

// A numbered bill's invoice has all of it, with what each line paid and how much of that was
// carried money.
pub spec fn is_recorded(
  before: Map<LineCode, Line>,
  after: Ledger,
  order: OrderId,
  number: InvoiceId?,
  bill: Usd,
) -> Bool {
  id = number else return true
  if bill == 0 { return after.unrefunded(order, id) == 0 }
  invoice = after.invoices.get((order, id.key())) else return false
  invoice.is_this_year and invoice.unrefunded() == bill and every code, line in before {
    after.lines.has(code) and is_payment(invoice.paid_on(code), line, after.lines[code], order)
  }
}

pub spec fn is_payment(paid: Payment, before: Line, after: Line, order: OrderId) -> Bool {
  paid.carried + paid.current == after.spent - before.spent
    and paid.carried == after.spent_carried - before.spent_carried
    and paid.carried == min(paid.carried + paid.current, before.commitment(order).carried)
}
