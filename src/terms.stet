// The amounts and names that every other module uses.

pub type Usd = Decimal(2)
pub type LineCode = distinct Text
pub type OrderId = distinct Text
pub type InvoiceId = distinct Text

// What a department asks to have done to an order.
pub type Request =
  | place(shares: Map<LineCode, Usd>)
  | amend(changes: Map<LineCode, Usd>)
  | partial_bill(amount: Usd, invoice: InvoiceId?)
  | final_bill(amount: Usd, invoice: InvoiceId?)

// The lines that the request itself names.
pub fn Request.lines(self) -> List<LineCode> {
  match self {
    :place(amounts) | :amend(amounts) => amounts.keys()
    :partial_bill(_, _) | :final_bill(_, _) => []
  }
}

// The invoice that the request is about, if it gives a number.
pub fn Request.invoice(self) -> InvoiceId? {
  match self {
    :place(_) | :amend(_) => none
    :partial_bill(_, invoice) | :final_bill(_, invoice) => invoice
  }
}
