// The old module doesn't record which year an order's money is from. This works that out from its
// figures, by the ledger's rules: a bill uses carried money first, and a release gives it up last.
import ./old_budget { OldFigures }
import ./terms { Usd }

// What the old module has set aside for one order on one line.
pub type OldShare { open: Usd = 0, carried: Usd = 0 }

pub fn OldShare.new() -> OldShare { OldShare {} }

pub fn OldShare.start_next_year(edit self) { @carried = @open }

// Takes the line's figures from either side of one of the order's requests, and returns how much
// carried money that request released.
pub fn OldShare.follow(edit self, before: OldFigures, after: OldFigures) -> Usd {
  unspent_carried = max(@carried - (after.spent - before.spent), 0)
  @open += after.committed - before.committed
  @carried = min(unspent_carried, @open)
  unspent_carried - @carried
}
