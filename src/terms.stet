// The amounts and names that every other module uses.

pub type Usd = Decimal(2)
pub type LineCode = distinct Text
pub type OrderId = distinct Text

// What a department asks to have done to an order.
pub type Request =
  | place(shares: Map<LineCode, Usd>)
  | amend(changes: Map<LineCode, Usd>)
  | partial_bill(Usd)
  | final_bill(Usd)

// The lines that the request itself names.
pub fn Request.lines(self) -> List<LineCode> {
  match self {
    :place(amounts) | :amend(amounts) => amounts.keys()
    :partial_bill(_) | :final_bill(_) => []
  }
}
