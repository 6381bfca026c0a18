// What each line has paid of a numbered bill, less the credits for it.
import ./line { Payment }
import ./shares { is_fair_share, share_out }
import ./terms { LineCode, Usd }

pub data Invoice {
  payments: Map<LineCode, Payment>,  // in the order that its order named the lines
  is_this_year: Bool = true,
}

pub fn Invoice.left(self) -> Usd {
  claim result == @unrefunded()

  @payments.values().sum(payment => payment.carried + payment.current)
}

// Takes a credit off the invoice, and returns what each line gets back.
pub fn Invoice.credit(edit self, amount: Usd) -> Map<LineCode, Payment> {
  require 0 < amount <= @left()
  claim is_credited(old self, self, amount)
  claim every code: LineCode { result.has(code) == @payments.has(code) }
  claim every code, refund in result {
    refund.carried == (old self).paid_on(code).carried - @paid_on(code).carried
      and refund.current == (old self).paid_on(code).current - @paid_on(code).current
  }

  shares = share_out(amount, @totals())
  var refunds = Map<LineCode, Payment>()
  for code, share in shares {
    invariant @is_this_year == old @is_this_year
    invariant @unrefunded()
      == (old self).unrefunded() - amount + _rest.entry_list().sum(entry => entry.value)
    invariant every each: LineCode {
      @payments.has(each) == (old @payments).has(each)
        and refunds.has(each) == (shares.has(each) and not _rest.has(each))
        and if refunds.get(each) is some(refund) {
          paid = (old @payments)[each]
          refund.current == min(shares[each], paid.current)
            and refund.carried == shares[each] - refund.current
            and @payments[each].carried == paid.carried - refund.carried
            and @payments[each].current == paid.current - refund.current
        } else {
          @payments.get(each) == (old @payments).get(each)
        }
    }

    refunds[code] = @payments[code].take_back(share)
  }

  refunds
}

fn Invoice.totals(self) -> Map<LineCode, Usd> {
  claim result.values().sum() == @unrefunded()
  claim every code: LineCode { result.has(code) == @payments.has(code) }
  claim every code, paid in @payments { result[code] == paid.carried + paid.current }

  var totals = Map<LineCode, Usd>()
  for code, paid in @payments {
    invariant every each: LineCode {
      totals.has(each) == (@payments.has(each) and not _rest.has(each))
    }

    invariant every each, total in totals {
      total == @payments[each].carried + @payments[each].current
    }

    invariant totals.values().sum()
        + _rest.entry_list().sum(entry => entry.value.carried + entry.value.current)
      == @unrefunded()

    totals[code] = paid.total()
  }

  totals
}

pub spec fn Invoice.unrefunded(self) -> Usd {
  @payments.values().sum(payment => payment.carried + payment.current)
}

pub spec fn Invoice.paid_on(self, code: LineCode) -> Payment { @payments.get(code) else Payment {} }

// The part of a line's spending for this year that's still down to the invoice.
pub spec fn Invoice.paid_this_year(self, code: LineCode) -> Payment {
  if @is_this_year { @paid_on(code) } else { Payment {} }
}

// Each line has got back its share of the credit and no more than it paid, this year's money first.
pub spec fn is_credited(before: Invoice, after: Invoice, amount: Usd) -> Bool {
  after.is_this_year == before.is_this_year
    and after.unrefunded() == before.unrefunded() - amount
    and every code: LineCode {
      paid = before.paid_on(code)
      left = after.paid_on(code)
      share = paid.carried + paid.current - left.carried - left.current
      after.payments.has(code) == before.payments.has(code)
        and 0 <= share <= paid.carried + paid.current
        and is_fair_share(share, amount, paid.carried + paid.current, before.unrefunded())
        and left.current == max(paid.current - share, 0)
    }
}
