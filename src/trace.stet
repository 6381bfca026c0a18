// Explains differences in available money and in spending. A difference is the old module's figure
// less the ledger's.
import ./ledger { Refusal, Verdict }
import ./old_budget { Posting }
import ./terms { LineCode, OrderId, Request, Usd }

pub type Cause =
  | disagreement(Refusal?, Posting)  // the two sides did different things with this request
  | earlier_disagreement(row: Int)  // they did so with an earlier request for the same order
  | lapse  // carried money was released, which the old module keeps
  | rounding  // they've divided the order's bills differently
  | excess  // they've divided a final bill differently, which was above what its order had left

pub data Trace { row: Int, order: OrderId, cause: Cause, amount: Usd }

// How much more of a bill the old module charged to a line than the ledger did.
pub data ChargeDifference { row: Int, order: OrderId, code: LineCode, amount: Usd }

// What the two sides did with one request.
pub data Outcome {
  row: Int,
  order: OrderId,
  verdict: Verdict,
  posting: Posting,
  first_disagreement: Int?,  // the first earlier row on which they disagreed about this order
}

pub fn Outcome.is_disagreement(self) -> Bool {
  // Such a credit only lapses, so the old module misses nothing by not recording it.
  if @verdict is :accepted(:late_credit) { return false }
  @posting is :posted_in_part or (@verdict is :accepted(_)) != (@posting is :posted)
}

// Accounts for what the request added to one line's difference. `lapsed` and `old_released` are how
// much carried money the ledger and the old module released there.
pub fn Outcome.explain(self, difference: Usd, lapsed: Usd, old_released: Usd) -> List<Trace> {
  claim result.sum(trace => trace.amount) == difference
  claim every trace in result {
    trace.row == @row and trace.order == @order and trace.amount != 0
  }

  if difference == 0 { return [] }
  if @is_disagreement() {
    return [@trace(:disagreement(@verdict.refusal(), @posting), difference)]
  }

  // After a disagreement, the old module may have spent what lapsed, or never held it. It can only
  // have kept carried money that it released itself, and gained on the ledger.
  kept = if @first_disagreement is none {
    lapsed
  } else {
    min(lapsed, difference.clamp(0, old_released))
  }

  var traces = List<Trace>()
  if kept != 0 { traces.push(@trace(:lapse, kept)) }

  // If both sides have taken every request for the order, they hold the same amounts for it but for
  // the way that they round. They have different rules for an excess.
  cause: Cause = if @first_disagreement is some(row) {
    :earlier_disagreement(row)
  } else if @verdict is :accepted(:with_excess) {
    :excess
  } else {
    :rounding
  }

  if difference != kept { traces.push(@trace(cause, difference - kept)) }
  traces
}

// Accounts for what the request added to the difference in total spending. A side that takes a bill
// pays all of it, so this is none unless just one side did. What the ledger takes back by a credit
// stays paid in the old module.
pub fn Outcome.one_sided_bill(self, request: Request) -> Trace? {
  claim (result?.amount else 0)
    == paid(request, @posting is :posted)
      - paid(request, @verdict is :accepted(_))
      + refunded(request, @verdict is :accepted(:ordinary | :with_excess))
  claim if result is some(trace) {
    trace.row == @row and trace.order == @order and trace.amount != 0
  }

  :partial_bill(amount, _) | :final_bill(amount, _) | :credit(amount, _) = request else return none
  if amount == 0 { return none }
  cause: Cause = :disagreement(@verdict.refusal(), @posting)
  if request is :credit(_, _) {
    return if @verdict is :accepted(:ordinary | :with_excess) {
      @trace(cause, amount)
    } else {
      none
    }
  }

  match (@posting is :posted, @verdict is :accepted(_)) {
    (true, false) => @trace(cause, amount)
    (false, true) => @trace(cause, -amount)
    else => none
  }
}

// Whether both sides paid this bill, after disagreeing about its order. Without a disagreement,
// their charges only differ by rounding or by an excess.
pub fn Outcome.compares_charges(self, request: Request) -> Bool {
  request is :partial_bill(_, _) | :final_bill(_, _)
    and @verdict is :accepted(_)
    and @posting is :posted
    and @first_disagreement is not none
}

spec fn paid(request: Request, is_accepted: Bool) -> Usd {
  if is_accepted and request is :partial_bill(amount, _) | :final_bill(amount, _) {
    amount
  } else {
    0
  }
}

spec fn refunded(request: Request, lowers_spending: Bool) -> Usd {
  if lowers_spending and request is :credit(amount, _) { amount } else { 0 }
}

fn Outcome.trace(self, cause: Cause, amount: Usd) -> Trace {
  Trace { row: @row, order: @order, cause, amount }
}

// A line's available money, or a year's total spending, on both sides. Nothing is proved about the
// C module, so its figure is checked against the traces when this is made.
pub type Comparison {
  pub readonly old_figure: Usd,
  pub readonly new_figure: Usd,
  pub readonly traces: List<Trace>,
}
  claim @old_figure - @new_figure == @traces.sum(trace => trace.amount)

// Returns none if any of the difference is left unexplained.
pub fn Comparison.checked(old_figure: Usd, new_figure: Usd, traces: [Trace]) -> Comparison? {
  claim (result is not none) == (old_figure - new_figure == traces.sum(trace => trace.amount))

  if old_figure - new_figure != traces.sum(trace => trace.amount) { return none }
  Comparison { old_figure, new_figure, traces }
}

pub fn Comparison.difference(self) -> Usd { @old_figure - @new_figure }
