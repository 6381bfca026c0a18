// Refunding an invoice. Invoice.credit works out what each line gets back.
part of ledger

// Refunds some or all of a paid invoice, on an open or a closed order.
pub fn Ledger.credit(
  edit self,
  order: OrderId,
  amount: Usd,
  id: InvoiceId,
) -> ignorable Acceptance {
  require amount > 0
  claim succeeds == old (amount <= @unrefunded(order, id))
  claim if fails { identical(self, old self) }
  claim if fails Refusal(refusal) { @is_reason(refusal, order, :credit(amount, id)) }
  claim identical(self, Ledger { ..old self, lines: @lines, invoices: @invoices })
  claim keeps_other_invoices(old self, self, order, id)
  claim if succeeds { are_refunded(old self, self, order, id, amount) }
  claim if succeeds { result == (old self).acceptance(order, :credit(amount, id)) }

  if not @has_order(order) { fail Refusal.no_such_order }
  if not @has_paid(order, id) { fail Refusal.not_paid(id) }
  prove every code, line in @lines {
    @paid_from_budget(order, id, code) <= line.spent - line.spent_carried
  }

  edit invoice = @invoices[(order, id.key())]
  if amount > invoice.left() { fail Refusal.credit_too_large(invoice.left(), id) }

  refunds = invoice.credit(amount)
  prove every code, refund in refunds {
    refund.current <= (old @invoices)[(order, id.key())].paid_on(code).current
  }

  is_open = @orders[order].status is :open
  make_refunds(edit @lines, order, refunds, invoice.is_this_year, is_open)
  prove every code, line in @lines {
    not line.commitments.has(order) or (is_open and @orders[order].lines.has(code))
  }

  if invoice.is_this_year { :ordinary } else { :late_credit }
}

fn make_refunds(
  edit lines: Map<LineCode, Line>,
  order: OrderId,
  refunds: Map<LineCode, Payment>,
  is_this_year: Bool,
  is_open: Bool,
) {
  proved require every code, _ in refunds {
    lines.has(code) and (is_open or not lines[code].commitments.has(order))
  }

  proved require every code, refund in refunds {
    not is_this_year
      or (refund.carried <= lines[code].spent_carried
        and refund.current <= lines[code].spent - lines[code].spent_carried)
  }

  claim keeps_other_commitments(old lines, lines, order)
  claim every code: LineCode {
    if refunds.get(code) is some(refund) {
      lines.has(code)
        and is_refunded(
          (old lines)[code],
          lines[code],
          order,
          refund.carried,
          refund.current,
          is_this_year,
          is_open,
        )
    } else {
      identical(lines.get(code), (old lines).get(code))
    }
  }

  for code, refund in refunds {
    invariant every each: LineCode {
      if refunds.get(each) is some(done) and not _rest.has(each) {
        lines.has(each)
          and is_refunded(
            (old lines)[each],
            lines[each],
            order,
            done.carried,
            done.current,
            is_this_year,
            is_open,
          )
      } else {
        identical(lines.get(each), (old lines).get(each))
      }
    }

    edit line = lines[code]
    if is_this_year {
      line.refund(order, refund)
      if not is_open { line.release(order, refund.total()) }
    } else {
      line.lapse(refund.total())
    }
  }
}

// What the order has paid of an invoice, less its credits.
pub spec fn Ledger.unrefunded(self, order: OrderId, id: InvoiceId) -> Usd {
  @invoices.get((order, id.key()))?.unrefunded() else 0
}

pub spec fn Ledger.was_paid_earlier(self, order: OrderId, id: InvoiceId) -> Bool {
  @invoices.get((order, id.key())) is some(invoice) and not invoice.is_this_year
}

pub spec fn Ledger.prevents_credit(
  self,
  refusal: Refusal,
  order: OrderId,
  amount: Usd,
  invoice: InvoiceId,
) -> Bool {
  match refusal {
    :not_paid(id) => @has_order(order) and id == invoice and @unrefunded(order, id) == 0
    :credit_too_large(left, id) =>
      id == invoice and left == @unrefunded(order, id) and 0 < left < amount
    else => false
  }
}

// What a credit does to its invoice, and to each line.
pub spec fn are_refunded(
  before: Ledger,
  after: Ledger,
  order: OrderId,
  id: InvoiceId,
  amount: Usd,
) -> Bool {
  was = before.invoices.get((order, id.key())) else return false
  now = after.invoices.get((order, id.key())) else return false
  is_credited(was, now, amount) and every code, line in before.lines {
    after.lines.has(code)
      and is_refunded(
        line,
        after.lines[code],
        order,
        carried: was.paid_on(code).carried - now.paid_on(code).carried,
        current: was.paid_on(code).current - now.paid_on(code).current,
        is_this_year: was.is_this_year,
        is_open: before.is_open(order),
      )
  }
}

pub spec fn is_refunded(
  before: Line,
  after: Line,
  order: OrderId,
  carried: Usd,
  current: Usd,
  is_this_year: Bool,
  is_open: Bool,
) -> Bool {
  if not is_this_year { return is_lapsed(before, after, carried + current) }
  after.spent == before.spent - carried - current
    and after.spent_carried == before.spent_carried - carried
    and after.budget == before.budget
    and keeps_others(before, after, order)
    and if is_open {
      // The order holds the money again, carried money as carried.
      after.commitment(order).carried == before.commitment(order).carried + carried
        and after.commitment(order).current == before.commitment(order).current + current
        and after.balance() == before.balance()
        and after.lapsed == before.lapsed
    } else {
      // This year's money is available again, and carried money lapses.
      not after.commitments.has(order)
        and after.balance() == before.balance() + current
        and after.lapsed == before.lapsed + carried
    }
}

// No line gains more of this year's money, available or held, than the invoice took from it.
pub spec fn credit_makes_no_money(
  before: Ledger,
  after: Ledger,
  order: OrderId,
  id: InvoiceId,
) -> Bool {
  every code, line in before.lines {
    after.lines.get(code) is some(now)
      and now.balance() + now.commitment(order).current
        <= line.balance()
          + line.commitment(order).current
          + before.paid_from_budget(order, id, code)
  }
}

// What's left of the invoice on a line, counting only this year's money.
pub spec fn Ledger.paid_from_budget(self, order: OrderId, id: InvoiceId, code: LineCode) -> Usd {
  @invoices.get((order, id.key()))?.paid_this_year(code).current else 0
}
