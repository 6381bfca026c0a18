// Follows one order on both sides, by its lines' figures before and after each request.
import ./ledger { Ledger }
import ./old_budget { OldBudget, OldFigures }
import ./old_share { OldShare }
import ./outcome { LineEffect, Outcome }
import ./terms { LineCode, Usd }

pub data LedgerFigures { available: Usd, spent: Usd, lapsed: Usd }
pub data LineFigures { code: read LineCode, old_module: OldFigures, ledger: LedgerFigures }

pub fn figures_of(codes: [LineCode], old_budget: OldBudget, ledger: Ledger) -> List<LineFigures> {
  from codes

  old_figures = old_budget.figures(codes)
  List.filled_by(codes.size, at => {
    line = ledger.lines[codes[at]]
    LineFigures {
      code: codes[at],
      old_module: old_figures[at],
      ledger: LedgerFigures { available: line.available(), spent: line.spent, lapsed: line.lapsed },
    }
  })
}

pub type OrderHistory {
  // Every line that was named is here, since either side may have used any of them.
  old_shares: Map<LineCode, OldShare> = Map(),
  pub readonly first_disagreement: Int? = none,
}

pub fn OrderHistory.new() -> OrderHistory { OrderHistory {} }

pub fn OrderHistory.lines(self) -> List<LineCode> { @old_shares.keys() }

pub fn OrderHistory.add_lines(edit self, codes: [LineCode]) {
  for code in codes { _ = @old_shares.get_or_insert(code, OldShare.new()) }
}

pub fn OrderHistory.start_next_year(edit self) {
  for _, edit share in @old_shares { share.start_next_year() }
}

// Takes the figures for `lines()` from either side of a request, and returns what it did to each
// line.
pub fn OrderHistory.follow(
  edit self,
  outcome: Outcome,
  before: [LineFigures],
  after: [LineFigures],
) -> List<LineEffect> {
  if outcome.is_disagreement() { @first_disagreement = @first_disagreement else outcome.row }

  var effects = List<LineEffect>()
  effects.reserve(before.size)
  for at, was in before {
    now = after[at]
    old_gain = now.old_module.available - was.old_module.available
    old_charge = now.old_module.spent - was.old_module.spent
    effects.push(LineEffect {
      code: was.code,
      difference: old_gain - (now.ledger.available - was.ledger.available),
      extra_charge: old_charge - (now.ledger.spent - was.ledger.spent),
      lapsed: now.ledger.lapsed - was.ledger.lapsed,
      old_released: @old_shares.value_at(at).follow(was.old_module, now.old_module),
    })
  }

  effects
}
