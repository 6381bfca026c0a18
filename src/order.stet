// What's kept of an accepted order, open or closed. The money that it holds is on its budget lines.
import ./line { Commitment }
import ./terms { LineCode, Tolerance, Usd }

pub data Order {
  lines: Map<LineCode, OrderLine> = Map(),  // in the order that it named them
  status: Status = :open,
}

pub type Status = open | closed_this_year | closed_earlier

pub data OrderLine {
  amount: Usd = 0,                       // as ordered and amended
  excess: Usd = 0,                       // paid above that, in any year, credited or not
  released: Commitment = Commitment {},  // by the order's latest final bill or cancellation
} where excess >= 0

pub fn Order.amend(edit self, changes: Map<LineCode, Usd>) {
  claim @status == old @status and @excess_paid() == (old self).excess_paid()
  claim every code: LineCode {
    @lines.has(code) == ((old @lines).has(code) or changes.has(code))
  }

  claim every code: LineCode {
    is_increased((old self).on(code), @on(code), amount: changes.get(code) else 0, excess: 0)
  }

  for code, change in changes {
    invariant @excess_paid() == (old self).excess_paid()
    invariant every each: LineCode {
      if changes.has(each) and not _rest.has(each) {
        @lines.has(each)
          and is_increased((old self).on(each), @on(each), amount: changes[each], excess: 0)
      } else {
        @lines.get(each) == (old @lines).get(each)
      }
    }

    @lines.get_or_insert(code, OrderLine {}).amount += change
  }
}

pub fn Order.add_excess(edit self, shares: Map<LineCode, Usd>) {
  proved require every code, share in shares { @lines.has(code) and share >= 0 }
  claim @status == old @status
  claim @excess_paid() == (old self).excess_paid() + shares.values().sum()
  claim every code: LineCode { @lines.has(code) == (old @lines).has(code) }
  claim every code: LineCode {
    is_increased((old self).on(code), @on(code), amount: 0, excess: shares.get(code) else 0)
  }

  for code, share in shares {
    invariant @excess_paid() + _rest.entry_list().sum(entry => entry.value)
      == (old self).excess_paid() + shares.values().sum()
    invariant every each: LineCode {
      if shares.has(each) and not _rest.has(each) {
        @lines.has(each)
          and is_increased((old self).on(each), @on(each), amount: 0, excess: shares[each])
      } else {
        @lines.get(each) == (old @lines).get(each)
      }
    }

    @lines[code].excess += share
  }
}

pub fn Order.start_next_year(edit self) {
  claim is_a_year_older(old self, self)

  if @status is :closed_this_year { @status = :closed_earlier }
}

// The largest excess that the order may still pay. This is 0 or less if it may pay none.
pub fn Order.tolerance_left(self, tolerance: Tolerance) -> Usd {
  amount = @lines.values().sum(each => each.amount)
  if amount < 0 { return 0 }  // A credited excess has been amended away.
  tolerance.allowance(amount) - @lines.values().sum(each => each.excess)
}

// An excess is shared by the order's amount on each line, with its earlier excesses there.
pub fn Order.excess_weights(self) -> Map<LineCode, Usd> {
  claim result.values().sum() == @amount() + @excess_paid()
  claim every code: LineCode { result.has(code) == @lines.has(code) }
  claim every code, each in @lines { result[code] == each.amount + each.excess }

  var weights = Map<LineCode, Usd>()
  for code, line in @lines {
    invariant every each: LineCode {
      weights.has(each) == (@lines.has(each) and not _rest.has(each))
    }

    invariant every each, weight in weights { weight == @lines[each].amount + @lines[each].excess }
    invariant weights.values().sum()
        + _rest.entry_list().sum(entry => entry.value.amount)
        + _rest.entry_list().sum(entry => entry.value.excess)
      == @amount() + @excess_paid()

    weights[code] = line.amount + line.excess
  }

  weights
}

// What a closed order would hold on one of its lines if it were reopened now. Money that it
// released in an earlier year has expired or been used, so this year's has to take its place.
pub fn Order.to_restore(self, code: LineCode) -> Commitment {
  require @lines.has(code)

  released = @lines[code].released
  if @status is :closed_this_year { released } else { Commitment { current: released.open() } }
}

pub spec fn Order.on(self, code: LineCode) -> OrderLine { @lines.get(code) else OrderLine {} }
pub spec fn Order.amount(self) -> Usd { @lines.values().sum(each => each.amount) }
pub spec fn Order.excess_paid(self) -> Usd { @lines.values().sum(each => each.excess) }

// How much of this year's money a line has to give to reopen the order.
pub spec fn Order.reopening_cost(self, code: LineCode) -> Usd {
  released = @on(code).released
  released.current + if @status is :closed_this_year { 0 } else { released.carried }
}

// The part of what a line shows as lapsed this year that's down to the order's closing.
pub spec fn Order.lapsed_this_year(self, code: LineCode) -> Usd {
  if @status is :closed_this_year { @on(code).released.carried } else { 0 }
}

pub spec fn is_increased(before: OrderLine, after: OrderLine, amount: Usd, excess: Usd) -> Bool {
  after.amount == before.amount + amount
    and after.excess == before.excess + excess
    and after.released == before.released
}

// An open order stays open, any other was now closed in an earlier year, and no amount changes.
pub spec fn is_a_year_older(before: Order, after: Order) -> Bool {
  identical(after.lines, before.lines)
    and if before.status is :open { after.status is :open } else { after.status is :closed_earlier }
}
