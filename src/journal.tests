fn parse(row: [u8]) -> Entry? {
  var parser = Parser.new()
  parser.parse(row)
}

test "each kind of row is read" {
  split = Map<LineCode, Usd>.of_pairs([("A", 1250.5), ("B", 3)])
  changes = Map<LineCode, Usd>.of_pairs([("A", -5), ("B", 5)])
  expect parse("year 2026") == :year(2026)
  expect parse("line A General Public \t Works ") == :line("A", "General", "Public Works")
  expect parse("budget A -1,000") == :budget("A", -1000)
  expect parse("  order PO#1 A 1,250.5 B 3") == :request("PO#1", :place(split))
  expect parse("amend 1 A -5 B +5.00") == :request("1", :amend(changes))
  expect parse("bill 1 0.01") == :request("1", :partial_bill(0.01, none))
  expect parse("final 1 0") == :request("1", :final_bill(0, none))
  expect parse("cancel 1") == :request("1", :final_bill(0, none))
  expect parse(each("", " \t", "# order 1", " #")) is none
}

test "a row that's malformed is refused" {
  expect parse("pay 1 5") fails :unknown_keyword("pay")
  expect parse("line A General") fails :wrong_operands(:line)
  expect parse("bill 1 5 6 7") fails :wrong_operands(:bill)
  expect parse("year 26") fails :bad_year("26")
  expect parse("order 1 A 5 A 6") fails :repeated_line("A")
  expect parse("order 1 A 0") fails :not_positive("0")
  expect parse("bill 1 -5") fails :not_positive("-5")
  expect parse("final 1 -5") fails :negative("-5")
  expect parse([0xff]) fails :not_text
}

test "a bill may end with one word, which is its invoice number" {
  expect parse("bill 1 5 INV-7") == :request("1", :partial_bill(5, "INV-7"))
  expect parse("final 1 0 #6") == :request("1", :final_bill(0, "#6"))
  expect parse("final 1 5 INV 7") fails :wrong_operands(:final)
  expect parse("cancel 1 INV-7") fails :wrong_operands(:cancel)
}

test "an invoice number has any ASCII letters, digits and punctuation, and nothing else" {
  keyword = each("bill", "final", "credit")
  for byte in u8('!')..=u8('~') { expect parse("{keyword} 1 5 7{Char(byte)}") is not none }

  // A no-break space, a zero-width space, a soft hyphen, an en dash, a Cyrillic A and a wide 7.
  for char in "\u{a0}\u{200b}\u{ad}\u{2013}\u{410}\u{ff17}".chars {
    for number in ["{char}", "{char}A7", "A{char}7", "A7{char}"] {
      expect parse("{keyword} 1 5 {number}") fails :bad_invoice(_)
    }
  }
}

test "a credit is a positive amount of an invoice" {
  expect parse("credit 1 30 INV-7") == :request("1", :credit(30, "INV-7"))
  expect parse("credit 1 {each("0", "-5")} INV-7") fails :not_positive(_)
  expect parse(each("credit 1 30", "credit 1 30 INV 7")) fails :wrong_operands(:credit)
}

test "a reopen names just its order" {
  expect parse("reopen PO-1") == :request("PO-1", :reopen)
  expect parse(each("reopen", "reopen 1 100")) fails :wrong_operands(:reopen)
  expect parse("reopen 1 # why") fails :trailing_comment
}

test "a tolerance is a percentage and a cap" {
  (word, percent): (Str, Percent) =
    each(("0%", 0), ("2.5%", 2.5), ("0.01%", 0.01), ("100.00%", 100))
  expect parse("tolerance {word} 1,250.50") == :tolerance(Tolerance { percent, cap: 1250.5 })
  expect parse("tolerance {word} 0") == :tolerance(Tolerance { percent, cap: 0 })
  expect parse("tolerance {word} -0.01") fails :negative("-0.01")
  expect parse("tolerance {word} 5%") fails :bad_amount("5%")
  expect parse(each("tolerance 5%", "tolerance 5 % 250")) fails :wrong_operands(:tolerance)
}

test "a percentage is from 0% to 100%, unsigned, with two decimals at most" {
  word = each(
    "5",
    "%",
    "5%%",
    "+5%",
    "-0%",
    "100.01%",
    "2.500%",
    ".5%",
    "5.%",
    "0,005%",
    "1e1%",
    "99999999999999999999%",
  )
  expect parse("tolerance {word} 250") fails :bad_percentage(_)
}

test "an order needs an amount for each of its lines" {
  expect parse(each("order", "order 1", "order 1 A", "order 1 A 5 B")) fails :wrong_operands(:order)
}

// C would take a zero byte for the end of a name.
test "control characters are refused" {
  expect parse(each("cancel 1\0x", "cancel \x1b[2J")) fails :not_text
}

// An editor may show a carriage return as the end of the row, and what follows it as an entry.
test "a comment can't hide a row behind a control character" {
  expect parse("# paid\rbill 1 5") fails :not_text
}

test "a # only starts a comment at the start of a row" {
  expect parse("line A General Fire Station #2") == :line("A", "General", "Fire Station #2")
}

test "a # by itself is never taken as part of an entry" {
  row = each(
    "year 2026",
    "line A General Public Works",
    "budget A 5",
    "order 1 A 5 B 5",
    "amend 1 A 5",
    "bill 1 5 #7",
    "final 1 5 #7",
    "cancel 1",
    "credit 1 5 #7",
    "tolerance 5% 5",
    "reopen 1",
  )
  expect parse(row) is not none

  words = row.words().list()
  for at in 1..=words.size {
    // It ends the row, comes before a word, or takes that word's place.
    for rest in at..=words.size {
      marked = "{words[..at].join(" ")}\t# {words[rest..].join(" ")}"
      expect parse(marked) fails :trailing_comment
      expect parse("#{marked}") is none
    }
  }
}

test "an amount is never rounded or guessed at" {
  word = each("1.005", "12,50", "1234,567", "1e3", "$5", ".5", "5.", "-", "-+5", ",500", "1.2.3")
  expect parse("budget A {word}") fails :bad_amount(_)
}

test "an amount reads back as it's printed" (cents: i32) {
  amount = Usd.units(cents)
  expect parse("budget A {amount}") == :budget("A", amount)
  expect parse("budget A {amount.text().with_commas()}") == :budget("A", amount)
}

test "amounts can't add up to more than both sides can count" {
  var parser = Parser.new()
  _ = parser.parse("budget A 9,999,999,999,999,999.99")
  _ = parser.parse("budget A -0.01")
  expect parser.parse("bill 1 0.01") fails :too_much_money
  expect parse(
    "budget A {each("-92233720368547758.08", "99999999999999999999")}"
  ) fails :too_much_money
}

test "any operands are read or refused, with no panic" (keyword: Keyword, operands: List<Text>) {
  _ = parse("{keyword.name} {operands.join(" ")}") catch _ { none }
}
