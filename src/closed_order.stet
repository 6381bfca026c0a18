// What's kept of a closed order, so that it can be reopened.
import ./line { Commitment }
import ./terms { LineCode, Usd }

// Both maps are in the order that it named its lines.
pub data ClosedOrder {
  amounts: Map<LineCode, Usd>,          // as amended, with any excess that its final bill paid
  released: Map<LineCode, Commitment>,  // by its final bill or cancellation
  is_this_year: Bool = true,            // whether it was closed this year
}
