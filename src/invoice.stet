// What each line has paid of a numbered bill, less the credits for it.
import ./line { Payment }
import ./shares { is_fair_share, share_out }
import ./terms { LineCode, Usd }

pub data Invoice {
  payments: Map<LineCode, Payment>,  // in the order that its order named the lines
  is_this_year: Bool = true,
}

pub fn Invoice.left(self) -> Usd {
  claim result == @unrefunded()

  @payments.values().sum(payment => payment.carried + payment.current)
}

// Takes a credit off the invoice, and returns what each line gets back.
pub fn Invoice.credit(edit self, amount: Usd) -> Map<LineCode, Payment> {
  require 0 < amount <= @left()
  claim is_credited(old self, self, amount)
  claim result.values().sum(refund => refund.carried + refund.current) == amount
  claim every code: LineCode { result.has(code) == @payments.has(code) }
  claim every code, refund in result {
    refund.carried == (old self).paid_on(code).carried - @paid_on(code).carried
      and refund.current == (old self).paid_on(code).current - @paid_on(code).current
  }

  weights = Map.of(@payments.keys(), code => (code, @payments[code].total()))
  var refunds = Map<LineCode, Payment>()
  for code, share in share_out(amount, weights) {
    paid = @payments[code]
    current = min(share, paid.current)
    refund = Payment { carried: share - current, current }
    @payments[code] = Payment {
      carried: paid.carried - refund.carried,
      current: paid.current - current,
    }

    refunds[code] = refund
  }

  refunds
}

pub spec fn Invoice.unrefunded(self) -> Usd {
  @payments.values().sum(payment => payment.carried + payment.current)
}

pub spec fn Invoice.paid_on(self, code: LineCode) -> Payment { @payments.get(code) else Payment {} }

// The part of a line's spending for this year that's still down to the invoice.
pub spec fn Invoice.paid_this_year(self, code: LineCode) -> Payment {
  if @is_this_year { @paid_on(code) } else { Payment {} }
}

// Each line has got back its share of the credit and no more than it paid, this year's money first.
pub spec fn is_credited(before: Invoice, after: Invoice, amount: Usd) -> Bool {
  after.is_this_year == before.is_this_year
    and after.unrefunded() == before.unrefunded() - amount
    and every code: LineCode {
      paid = before.paid_on(code)
      left = after.paid_on(code)
      share = paid.carried + paid.current - left.carried - left.current
      after.payments.has(code) == before.payments.has(code)
        and 0 <= share <= paid.carried + paid.current
        and is_fair_share(share, amount, paid.carried + paid.current, before.unrefunded())
        and left.current == max(paid.current - share, 0)
    }
}
