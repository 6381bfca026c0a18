// What the reports show of one year.
import ./ledger { Refusal }
import ./line { Line, Overdraft }
import ./old_budget { OldLine }
import ./spending { ChargeDifference, SpendingComparison }
import ./terms { LineCode, OrderId }
import ./trace { LineComparison }

pub data Year {
  number: Int,
  lines: List<YearLine>,
  spending: SpendingComparison,
  charge_differences: List<ChargeDifference>,
  refused: List<Refused>,
  overdrawn_last_year: List<Overdrawn>,
}

pub data YearLine { old_line: OldLine, line: Line, comparison: LineComparison }
pub data Refused { row: Int, order: OrderId, refusal: Refusal }
pub data Overdrawn { code: LineCode, overdraft: Overdraft }

// This is true even if the differences had canceled out by the end of the year.
pub fn Year.has_differences(self) -> Bool {
  @lines.any(each => not each.comparison.traces.is_empty())
    or not @spending.one_sided_bills.is_empty()
    or not @charge_differences.is_empty()
}

pub fn Year.overdrawn(self) -> List<Overdrawn> {
  claim are_overdrafts_of(result, self)

  @lines.filter_map(each => Overdrawn {
    code: each.old_line.code,
    overdraft: try each.line.overdraft(),
  })
}

// Every line that ended the year overdrawn is named with its exact overdraft, and no other is.
spec fn are_overdrafts_of(named: [Overdrawn], year: Year) -> Bool {
  (every each in year.lines {
    each.line.balance() >= 0 or any overdrawn in named { is_overdraft_of(overdrawn, each) }
  })
    and every overdrawn in named {
      any each in year.lines { is_overdraft_of(overdrawn, each) }
    }
}

spec fn is_overdraft_of(overdrawn: Overdrawn, each: YearLine) -> Bool {
  each.line.balance() < 0
    and overdrawn.code == each.old_line.code
    and overdrawn.overdraft.amount == -each.line.balance()
}

// Each year is told of the overdrafts of just the one before.
pub spec fn passes_overdrafts_on(years: [Year]) -> Bool {
  every at in 0..years.size {
    named = years[at].overdrawn_last_year
    if at == 0 { named.is_empty() } else { are_overdrafts_of(named, years[at - 1]) }
  }
}
