// What the two sides did with one request.
import ./ledger { Verdict }
import ./old_budget { Posting }
import ./terms { LineCode, OrderId, Request, Usd }

pub data Outcome {
  row: Int,
  order: read OrderId,
  request: read Request,
  verdict: Verdict,          // the ledger's
  posting: Posting,          // the old module's
  first_disagreement: Int?,  // the first earlier row on which they disagreed about this order
}

pub fn Outcome.is_disagreement(self) -> Bool {
  // Such a credit only lapses, so the old module misses nothing by not recording it.
  if @verdict is :accepted(:late_credit) { return false }
  @posting is :posted_in_part or (@verdict is :accepted(_)) != (@posting is :posted)
}

// What the request did to one of its order's lines.
pub data LineEffect {
  code: read LineCode,
  difference: Usd,    // how much more available money the old module gained than the ledger
  extra_charge: Usd,  // how much more the old module spent than the ledger
  lapsed: Usd,        // what the ledger added to the money that has lapsed
  old_released: Usd,  // carried money that the old module released
}
