// Divides an amount among an order's lines.
import ./terms { LineCode, Usd }

// Odd cents go to the lines that rounding down cost most, and on a tie to the earlier one.
pub fn share_out(amount: Usd, take weights: Map<LineCode, Usd>) -> Map<LineCode, Usd> {
  require amount > 0
  claim are_shares_of(result, amount, old weights)

  parts = amount.split_by_weights(weights.values().map(weight => weight.units))
    else panic("some line has a weight, and none is negative")
  spec codes = weights.keys()
  prove weights.values().map(weight => weight.units).sum() == weights.values().sum().units
  prove every i in 0..codes.size {
    parts[i] >= 0 and is_fair_share(parts[i], amount, weights[codes[i]], weights.values().sum())
  }

  var shares = weights  // Each weight is overwritten, which is quicker than building another map.
  for at, part in parts {
    invariant shares.keys() == codes
    invariant every i in 0..at { shares[codes[i]] == parts[i] }

    shares.value_at(at) = part
  }

  prove shares.values() == parts
  shares
}

// The shares are for just the weights' lines, add up to the amount, and are each in proportion.
pub spec fn are_shares_of(
  shares: Map<LineCode, Usd>,
  amount: Usd,
  weights: Map<LineCode, Usd>,
) -> Bool {
  shares.values().sum() == amount
    and (every code: LineCode { shares.has(code) == weights.has(code) })
    and every code, share in shares {
      share >= 0 and is_fair_share(share, amount, weights[code], weights.values().sum())
    }
}

// Whether `paid` is less than a cent away from `bill * held / whole`.
pub spec fn is_fair_share(paid: Usd, bill: Usd, held: Usd, whole: Usd) -> Bool {
  if bill == 0 { return paid == 0 }
  -whole.units < paid.units * whole.units - bill.units * held.units < whole.units
}
