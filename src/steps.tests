// Generated histories for tests. Names are few and amounts are a few cents, so that steps often
// meet the same order, use up a line exactly or tie for an odd cent.
import ./terms { LineCode, OrderId, Request, Usd }

pub type Code = roads | water | parks
pub type Number = a | b | c | d
pub type Share = Int where 1 <= it <= 20
pub type Change = Int where -10 <= it <= 10

pub type Step =
  | budget(Code, Share)
  | cut(Code, Share)
  | next_year
  | place(Number, Code, Share, Share?, Share?)
  | amend(Number, Code, Change, Change?)
  | partial_bill(Number, Share)
  | final_bill(Number, Share?)

pub const opening_cents = 40

pub fn Code.code(self) -> LineCode { LineCode(@name) }

// Returns none for a step that isn't about an order.
pub fn Step.request(self) -> (OrderId, Request)? {
  match self {
    :budget(_, _) | :cut(_, _) | :next_year => none
    :place(number, first, share, second, third) =>
      (OrderId(number.name), :place(spread(first, [share, second, third])))
    :amend(number, first, change, second) =>
      (OrderId(number.name), :amend(spread(first, [change, second])))
    :partial_bill(number, cents) => (OrderId(number.name), :partial_bill(Usd.units(cents)))
    :final_bill(number, cents) => (OrderId(number.name), :final_bill(Usd.units(cents else 0)))
  }
}

// Gives the amounts to consecutive lines, starting with `first`.
fn spread(first: Code, amounts: [Int?]) -> Map<LineCode, Usd> {
  var shares = Map<LineCode, Usd>()
  for at, amount in amounts {
    cents = amount else continue
    shares[Code.all[(Int(first) + at) % 3].code()] = Usd.units(cents)
  }

  shares
}
