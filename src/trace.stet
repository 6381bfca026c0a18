// Explains differences in available money. A difference is the old module's figure less the
// ledger's.
import ./ledger { Refusal }
import ./old_budget { Posting }
import ./outcome { LineEffect, Outcome }
import ./terms { OrderId, Usd }

pub type Cause =
  | disagreement(Refusal?, Posting)  // the two sides did different things with this request
  | earlier_disagreement(row: Int)  // they did so with an earlier request for the same order
  | lapse  // carried money was released, which the old module keeps
  | rounding  // they've divided the order's bills differently
  | excess  // they've divided a final bill differently, which was above what its order had left

// Part of a line's difference, and the request that made it.
pub data Trace { row: Int, order: OrderId, cause: Cause, amount: Usd }

// Accounts for what a request added to one line's difference.
pub fn explain(outcome: Outcome, effect: LineEffect) -> List<Trace> {
  claim result.sum(trace => trace.amount) == effect.difference
  claim every trace in result {
    trace.row == outcome.row and trace.order == outcome.order and trace.amount != 0
  }

  difference = effect.difference
  if difference == 0 { return [] }
  if outcome.is_disagreement() {
    return [
      trace_to(outcome, :disagreement(outcome.verdict.refusal(), outcome.posting), difference),
    ]
  }

  // After a disagreement, the old module may have spent what lapsed, or never held it. It can only
  // have kept carried money that it released itself, and gained on the ledger.
  kept = if outcome.first_disagreement is none {
    effect.lapsed
  } else {
    min(effect.lapsed, difference.clamp(0, effect.old_released))
  }

  var traces = List<Trace>()
  if kept != 0 { traces.push(trace_to(outcome, :lapse, kept)) }

  // If both sides have taken every request for the order, they hold the same amounts for it but for
  // the way that they round. They have different rules for an excess.
  cause: Cause = if outcome.first_disagreement is some(row) {
    :earlier_disagreement(row)
  } else if outcome.verdict is :accepted(:with_excess) {
    :excess
  } else {
    :rounding
  }

  if difference != kept { traces.push(trace_to(outcome, cause, difference - kept)) }
  traces
}

fn trace_to(outcome: Outcome, cause: Cause, amount: Usd) -> Trace {
  Trace { row: outcome.row, order: outcome.order, cause, amount }
}

// A line's available money on both sides. Nothing is proved about the C module, so its figure is
// checked against the traces when this is made.
pub type LineComparison {
  pub readonly old_available: Usd,
  pub readonly new_available: Usd,
  pub readonly traces: List<Trace>,
}
  claim @old_available - @new_available == @traces.sum(trace => trace.amount)

// Returns none if any of the difference is left unexplained.
pub fn LineComparison.checked(
  old_available: Usd,
  new_available: Usd,
  traces: [Trace],
) -> LineComparison? {
  claim (result is not none) == (old_available - new_available == traces.sum(trace => trace.amount))

  if old_available - new_available != traces.sum(trace => trace.amount) { return none }
  LineComparison { old_available, new_available, traces }
}

pub fn LineComparison.difference(self) -> Usd { @old_available - @new_available }
