// What's kept of a closed order, so that it can be reopened.
import ./line { Commitment }
import ./terms { LineCode, Usd }

// Both maps are in the order that it named its lines.
pub data ClosedOrder {
  amounts: Map<LineCode, Usd>,          // as amended, with every excess that it has paid
  released: Map<LineCode, Commitment>,  // by its final bill or cancellation
  is_this_year: Bool = true,            // whether it was closed this year
}

// What the order would hold on a line if it were reopened now. Money that it released in an earlier
// year has expired or been used, so this year's has to take its place.
pub fn ClosedOrder.to_restore(self, code: LineCode) -> Commitment {
  released = @released.get(code) else return Commitment {}
  if @is_this_year { released } else { Commitment { current: released.open() } }
}

pub spec fn ClosedOrder.released_on(self, code: LineCode) -> Commitment {
  @released.get(code) else Commitment {}
}

// How much of this year's money a line has to give to reopen the order.
pub spec fn ClosedOrder.cost(self, code: LineCode) -> Usd {
  released = @released_on(code)
  released.current + if @is_this_year { 0 } else { released.carried }
}

// The part of what a line shows as lapsed this year that's down to the order's closing.
pub spec fn ClosedOrder.lapsed_this_year(self, code: LineCode) -> Usd {
  if @is_this_year { @released_on(code).carried } else { 0 }
}
