// The amounts and names that every other module uses.

pub type Usd = Decimal(2)
pub type LineCode = distinct Text
pub type OrderId = distinct Text

// An invoice number as a row spells it. Only ASCII letters, digits and punctuation are allowed, as
// other characters may be invisible or look the same as those.
pub type InvoiceId = distinct Text where it.bytes.all(byte => byte is '!'..='~')

// What an invoice is filed under, which is the same for every spelling of its number.
pub type InvoiceKey = distinct Text

pub fn InvoiceId.key(self) -> InvoiceKey { InvoiceKey(Str(self).lower_ascii()) }

pub proof fn keys_ignore_only_case(a: InvoiceId, b: InvoiceId) {
  claim (a.key() == b.key()) == Str(a).equals_no_case_ascii(Str(b))
}

pub type Hundredths = Decimal(2)
pub type Percent = Hundredths where 0 <= it <= 100

// How far an order's final bills, in total, may go above what it has left.
pub data Tolerance { percent: Percent = 0, cap: Usd = 0 } where cap >= 0

// The largest total of excesses for an order whose whole amount is this.
pub fn Tolerance.allowance(self, whole: Usd) -> Usd {
  require whole >= 0
  claim 0 <= result and @allows(result, whole)
  claim not @allows(result + 0.01, whole)

  share = whole.mul_div(@percent.units, 10_000, :down) else panic("it's no more than the whole")
  min(share, @cap)
}

// A percentage's units are hundredths of a percent.
pub spec fn Tolerance.allows(self, excess: Usd, whole: Usd) -> Bool {
  excess <= @cap and excess.units * 10_000 <= whole.units * @percent.units
}

// What a department asks to have done to an order.
pub type Request =
  | place(shares: Map<LineCode, Usd>)
  | amend(changes: Map<LineCode, Usd>)
  | partial_bill(amount: Usd, invoice: InvoiceId?)
  | final_bill(amount: Usd, invoice: InvoiceId?)
  | credit(amount: Usd, invoice: InvoiceId)
  | reopen

// The lines that the request itself names.
pub fn Request.lines(self) -> List<LineCode> {
  match self {
    :place(amounts) | :amend(amounts) => amounts.keys()
    :partial_bill(_, _) | :final_bill(_, _) | :credit(_, _) | :reopen => []
  }
}

// The invoice that the request is about, if it gives a number.
pub spec fn Request.invoice(self) -> InvoiceId? {
  match self {
    :place(_) | :amend(_) | :reopen => none
    :partial_bill(_, invoice) | :final_bill(_, invoice) => invoice
    :credit(_, invoice) => invoice
  }
}
