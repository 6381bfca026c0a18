// Reads the rows of a journal, whose format README.md describes.
import ./terms { Hundredths, InvoiceId, LineCode, OrderId, Percent, Request, Tolerance, Usd }

// Both sides count cents in 64 bits. If all of a journal's amounts add up to no more than this, so
// does every balance, and there's room for the differences between them.
const max_volume: Usd = 10_000_000_000_000_000

pub type Entry =
  | year(Int)
  | line(code: LineCode, fund: Text, department: Text)
  | budget(code: LineCode, change: Usd)
  | request(order: OrderId, Request)
  | tolerance(Tolerance)

pub table Keyword | operands: Str {
  year            | "YEAR"
  line            | "LINE FUND DEPARTMENT"
  budget          | "LINE AMOUNT"
  order           | "ORDER LINE AMOUNT [LINE AMOUNT]..."
  amend           | "ORDER LINE CHANGE [LINE CHANGE]..."
  bill            | "ORDER AMOUNT [INVOICE]"
  final           | "ORDER AMOUNT [INVOICE]"
  cancel          | "ORDER"
  credit          | "ORDER AMOUNT INVOICE"
  tolerance       | "PERCENTAGE CAP"
  reopen          | "ORDER"
}

pub type BadRow =
  | not_text
  | trailing_comment
  | unknown_keyword(Text)
  | wrong_operands(Keyword)
  | bad_year(Text)
  | bad_amount(Text)
  | bad_percentage(Text)
  | bad_invoice(Char)
  | not_positive(Text)
  | negative(Text)
  | repeated_line(LineCode)
  | too_much_money

pub fn BadRow.message(self) -> Text {
  match self {
    :not_text => "this isn't UTF-8 text, or it has a control character"
    :trailing_comment => "a comment needs its own row"
    :unknown_keyword(word) => "{word} isn't one of {Keyword.all.map(each => each.name).join(", ")}"
    :wrong_operands(keyword) => "expected {keyword.name} {keyword.operands}"
    :bad_year(word) => "{word} isn't a four-digit year"
    :bad_amount(word) => "{word} isn't an amount such as 1250 or 1,250.75"
    :bad_percentage(word) => "{word} isn't a percentage from 0% to 100%, such as 5% or 2.25%"
    :bad_invoice(char) => "an invoice number may have only ASCII letters, digits and punctuation, "
      + "and not U+{Int(char).hex(4).upper_ascii()}"  // The character itself may be invisible.
    :not_positive(word) => "the amount has to be above zero, and {word} isn't"
    :negative(word) => "the amount can't be below zero, as {word} is"
    :repeated_line(code) => "line {code} is named twice"
    :too_much_money => "the journal's amounts add up to more than {max_volume.text().with_commas()}"
  }
}

pub type Parser { volume: Usd = 0 }

pub fn Parser.new() -> Parser { Parser {} }

// Returns none for a blank row or a comment.
pub fn Parser.parse(edit self, row: [u8]) -> Entry? {
  text = row.utf8() else fail BadRow.not_text
  if text.chars.any(char => char != '\t' and char.is_unsafe_to_print()) { fail BadRow.not_text }

  words = text.words().list()
  first = try words.first()
  if first.starts_with("#") { return none }
  if words.has("#") { fail BadRow.trailing_comment }

  keyword = Keyword.from_name(first) else fail BadRow.unknown_keyword(first)
  match (keyword, words[1..]) {
    (:year, [year]) => :year(parse_year(year))
    (:line, [code, fund, _, ..]) => :line(LineCode(code), fund, words[3..].join(" "))
    (:budget, [code, change]) => :budget(LineCode(code), @amount(change))
    (:order, [order, ..]) => :request(OrderId(order), :place(@split(keyword, words[2..])))
    (:amend, [order, ..]) => :request(OrderId(order), :amend(@split(keyword, words[2..])))
    (:bill, [order, amount] | [order, amount, _]) =>
      :request(OrderId(order), :partial_bill(@positive_amount(amount), invoice_of(words)))
    (:final, [order, amount] | [order, amount, _]) =>
      :request(OrderId(order), :final_bill(@amount_or_zero(amount), invoice_of(words)))
    (:cancel, [order]) => :request(OrderId(order), :final_bill(0, none))
    (:credit, [order, amount, invoice]) =>
      :request(OrderId(order), :credit(@positive_amount(amount), parse_invoice(invoice)))
    (:tolerance, [percent, cap]) =>
      :tolerance(Tolerance { percent: parse_percentage(percent), cap: @amount_or_zero(cap) })
    (:reopen, [order]) => :request(OrderId(order), :reopen)
    else => fail BadRow.wrong_operands(keyword)
  }
}

fn invoice_of(bill: [Str]) -> InvoiceId? { parse_invoice(try bill.get(3)) }

fn parse_invoice(word: Str) -> InvoiceId {
  for char in word.chars {
    if char is not '!'..='~' { fail BadRow.bad_invoice(char) }
  }

  InvoiceId.of(word) else panic("every character is allowed")
}

fn parse_year(word: Str) -> Int {
  if word.size == 4 and word.parse_digits(10) is some(year) { return Int(year) }
  fail BadRow.bad_year(word)
}

fn parse_percentage(word: Str) -> Percent {
  number = word.strip_suffix("%") else fail BadRow.bad_percentage(word)
  (whole, decimals) = number.cut('.')
  if not is_digits(whole) or not are_decimals(decimals) { fail BadRow.bad_percentage(word) }
  value = Hundredths.read(number) else fail BadRow.bad_percentage(word)
  Percent.of(value) else fail BadRow.bad_percentage(word)
}

// Reads pairs of a line and its amount.
fn Parser.split(edit self, keyword: Keyword, words: [Str]) -> Map<LineCode, Usd> {
  if words.is_empty() or words.size % 2 != 0 { fail BadRow.wrong_operands(keyword) }
  var amounts = Map<LineCode, Usd>()
  for pair in words.chunks(2) {
    code = LineCode(pair[0])
    if amounts.has(code) { fail BadRow.repeated_line(code) }
    amounts[code] = if keyword is :order { @positive_amount(pair[1]) } else { @amount(pair[1]) }
  }

  amounts
}

fn Parser.positive_amount(edit self, word: Str) -> Usd {
  amount = @amount(word)
  if amount <= 0 { fail BadRow.not_positive(word) }
  amount
}

fn Parser.amount_or_zero(edit self, word: Str) -> Usd {
  amount = @amount(word)
  if amount < 0 { fail BadRow.negative(word) }
  amount
}

fn Parser.amount(edit self, word: Str) -> Usd {
  if not is_amount(word) { fail BadRow.bad_amount(word) }

  // The spelling is right, so it can only be too large to read.
  amount = Usd.read(word.replace(",", "")) else fail BadRow.too_much_money
  room = max_volume - @volume
  if amount > room or amount < -room { fail BadRow.too_much_money }
  @volume += amount.abs()
  amount
}

// Commas have to mark thousands, so that 12,50 isn't taken for 1250.
fn is_amount(word: Str) -> Bool {
  unsigned = word.strip_prefix("-") else word.trim_prefix("+")
  (dollars, cents) = unsigned.cut('.')
  if not are_decimals(cents) { return false }

  groups = dollars.split(',').list()
  groups.all(is_digits)
    and (groups.size == 1 or (groups[0].size <= 3 and groups[1..].all(group => group.size == 3)))
}

// Whether a number has no point, or one or two digits after it.
fn are_decimals(after_point: Str?) -> Bool {
  digits = after_point else return true
  is_digits(digits) and digits.size <= 2
}

fn is_digits(text: Str) -> Bool {
  not text.is_empty() and text.bytes.all(byte => byte.is_digit())
}
