// The amounts and names that every other module uses.

pub type Usd = Decimal(2)
pub type LineCode = distinct Text
pub type OrderId = distinct Text
