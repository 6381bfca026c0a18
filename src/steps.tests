// Generated histories for tests. Names are few and amounts are a few cents, so that steps often
// meet the same order, use up a line exactly or tie for an odd cent.
import random
import ./journal { Entry }
import ./terms { InvoiceId, LineCode, OrderId, Percent, Request, Tolerance, Usd }

// One department has two lines, with another's between them.
pub table Code | fund: Str | department: Str {
  roads        | "General" | "Public Works"
  water        | "Water"   | "Utilities"
  parks        | "Parks"   | "Public Works"
}

// Two numbers, each with two spellings.
pub table InvoiceNumber | spelling: Str {
  x                     | "INV-7"
  x_again               | "inv-7"
  y                     | "Inv7"
  y_again               | "iNV7"
}

pub type Number = a | b | c | d
pub type Share = Int where 1 <= it <= 20
pub type Change = Int where -10 <= it <= 10

pub type Step =
  | budget(Code, Share)  // adds to the line's budget
  | cut(Code, Share)     // takes that much off it, or all that there is
  | next_year
  | tolerance(Percent, cap: Share)
  | place(Number, Code, Share, Share?, Share?)
  | amend(Number, Code, Change, Change?)
  | partial_bill(Number, Share, InvoiceNumber?)
  | final_bill(Number, Share?, InvoiceNumber?)
  | credit(Number, Share, InvoiceNumber)
  | reopen(Number)

const opening_cents = 40

pub fn Code.code(self) -> LineCode { LineCode(@name) }

fn Number.id(self) -> OrderId { OrderId(@name) }
fn InvoiceNumber.id(self) -> InvoiceId { InvoiceId(@spelling) }

fn tolerance_of(percent: Percent, cap_cents: Int) -> Tolerance {
  Tolerance { percent, cap: Usd.units(cap_cents) }
}

// Runs the test that calls it once for each kind of journal. Any of them may reuse an order's
// number.
pub fn each_journal(steps: [Step], seed: u32) -> List<Entry> {
  each(
    entries_for(steps),
    busy_journal(seed),
    cut_journal(seed),
    lean_journal(seed),
    invoice_journal(seed),
    reopen_journal(seed),
    excess_journal(seed),
  )
}

// Every journal starts with its year and the three lines. An entry's row is its index + 1.
fn opening() -> List<Entry> {
  var entries: List<Entry> = [:year(2026)]
  for code in Code.all { entries.push(:line(code.code(), code.fund, code.department)) }
  entries
}

// A journal that gives each line the same budget, and then takes the steps.
fn entries_for(steps: [Step]) -> List<Entry> {
  var entries = opening(), year = 2026, budgets = List.filled(Code.all.size, opening_cents)
  for code in Code.all { entries.push(:budget(code.code(), Usd.units(opening_cents))) }
  for step in steps {
    entries.push(match step {
      :budget(code, cents) => {
        budgets[Int(code)] += cents
        :budget(code.code(), Usd.units(cents))
      }
      :cut(code, cents) => {
        cut = min(cents, budgets[Int(code)])  // A larger one would end the replay.
        budgets[Int(code)] -= cut
        :budget(code.code(), Usd.units(-cut))
      }
      :next_year => {
        year += 1
        budgets = List.filled(Code.all.size, 0)
        :year(year)
      }
      :tolerance(percent, cap) => :tolerance(tolerance_of(percent, cap))
      :place(order, first, share, second, third) =>
        :request(order.id(), :place(spread(first, [share, second, third])))
      :amend(order, first, change, second) =>
        :request(order.id(), :amend(spread(first, [change, second])))
      :partial_bill(order, cents, invoice) =>
        :request(order.id(), :partial_bill(Usd.units(cents), invoice?.id()))
      :final_bill(order, cents, invoice) =>
        :request(order.id(), :final_bill(Usd.units(cents else 0), invoice?.id()))
      :credit(order, cents, invoice) =>
        :request(order.id(), :credit(Usd.units(cents), invoice.id()))
      :reopen(order) => :request(order.id(), :reopen)
    })
  }

  entries
}

// Three years in which most requests are for a recent order. Drawn steps seldom go as far as this
// does, with an order that's billed several times, carried over, increased and then released.
fn busy_journal(seed: u32) -> List<Entry> {
  var rng = random.new(seed), entries = opening(), newest = 0
  for year in 2026..=2028 {
    if year > 2026 { entries.push(:year(year)) }
    entries += some_budgets(edit rng, 10, 79)
    for at in 0..30 {
      if at == 15 {
        entries.push(:budget(Code.all[rng.below(3)].code(), Usd.units(-10)))
      }

      request = some_request(edit rng)
      is_new = request is :place(_) and rng.below(4) > 0
      if is_new { newest += 1 }
      number = if is_new { newest } else { newest - rng.below(4) }
      entries.push(:request(OrderId("PO{number}"), request))
    }
  }

  entries
}

// A busy journal in which each year ends by cutting any part of every budget, so that lines are
// often overdrawn while their orders hold several years' money.
fn cut_journal(seed: u32) -> List<Entry> {
  var rng = random.new(seed), entries = List<Entry>(), budgets = Map<LineCode, Int>()
  for entry in busy_journal(seed) + [:year(2029), :year(2030)] {
    if entry is :budget(code, change) { budgets.get_or_insert(code, 0) += change.units }
    if entry is :year(_) {
      for code, cents in budgets {
        entries.push(:budget(code, Usd.units(-rng.below(cents + 1))))
      }

      budgets.clear()
    }

    entries.push(entry)
  }

  entries
}

// Twenty short years with little money, in which the two sides often disagree about an order that's
// carried over, and so hold different years' money for it.
fn lean_journal(seed: u32) -> List<Entry> {
  var rng = random.new(seed), entries = opening()
  for year in 2026..2046 {
    entries += some_budgets(edit rng, 0, 11)
    for _ in 0..6 {
      entries.push(:request(OrderId("PO{year - 1}"), some_request(edit rng)))
    }

    entries.push(:request(OrderId("PO{year}"), :place(some_split(edit rng, 1, 5))))
    entries.push(:year(year + 1))
  }

  entries
}

// Eight years, each with two new orders, in which bills often repeat an invoice number, go above
// their order or are credited.
fn invoice_journal(seed: u32) -> List<Entry> {
  var rng = random.new(seed), entries = opening(), newest = 0
  for year in 2027..2035 {
    entries += some_budgets(edit rng, 0, 29)
    if rng.below(2) == 0 { entries.push(some_tolerance(edit rng, 11)) }

    for _ in 0..2 {
      newest += 1
      entries.push(:request(OrderId("PO{newest}"), :place(some_split(edit rng, 1, 8))))
      for _ in 0..10 {
        entries.push(:request(OrderId("PO{newest - rng.below(3)}"), some_invoicing(edit rng)))
      }
    }

    entries.push(:year(year))
  }

  entries
}

// An invoice journal in which recent orders are often canceled or reopened, and budgets are
// sometimes cut to nothing, so that what an order released may have been used, lapsed or expired.
fn reopen_journal(seed: u32) -> List<Entry> {
  var rng = random.new(seed), entries = List<Entry>(), budgets = Map<LineCode, Usd>(), newest = 0
  for entry in invoice_journal(seed) {
    entries.push(entry)
    if entry is :budget(code, amount) { budgets[code] = amount }
    :request(_, request) = entry else continue
    if request is :place(_) { newest += 1 }

    order = OrderId("PO{newest - rng.below(4)}")
    match rng.below(20) {
      0..=4 => entries.push(:request(order, :reopen))
      5..=6 => entries.push(:request(order, :final_bill(0, none)))
      7 => {
        code = Code.all[rng.below(3)].code()
        entries.push(:budget(code, -replace(edit budgets[code], 0)))
      }
      else => {}
    }
  }

  entries
}

// Six years of small orders that are reopened after every final bill, so that each asks for several
// excesses, with credits, amendments and other tolerances between them.
fn excess_journal(seed: u32) -> List<Entry> {
  var rng = random.new(seed), entries = opening()
  for year in 2026..2032 {
    entries += some_budgets(edit rng, 0, 39)
    entries.push(:request(OrderId("PO{year}"), :place(some_split(edit rng, 2, 8))))
    for at in 0..24 {
      if at % 8 == 0 { entries.push(some_tolerance(edit rng, 19)) }

      (order, request) = (OrderId("PO{year - rng.below(2)}"), some_invoicing(edit rng))
      entries.push(:request(order, request))
      if request is :final_bill(_, _) { entries.push(:request(order, :reopen)) }
    }

    entries.push(:year(year + 1))
  }

  entries
}

fn some_budgets(edit rng: random.Rng, least: Int, most: Int) -> List<Entry> {
  Code.all.map(code => :budget(code.code(), Usd.units(some_cents(edit rng, least, most))))
}

fn some_tolerance(edit rng: random.Rng, largest_cap: Int) -> Entry {
  percent = Percent.units(rng.below(10_001))
  :tolerance(tolerance_of(percent, some_cents(edit rng, 0, largest_cap)))
}

fn some_invoicing(edit rng: random.Rng) -> Request {
  id = InvoiceNumber.all[rng.below(4)].id()
  invoice = if rng.below(5) > 0 { some(id) } else { none }
  match rng.below(10) {
    0 => :amend(some_split(edit rng, -2, 5))
    1..=3 => :partial_bill(Usd.units(1 + rng.below(6)), invoice)
    4..=7 => :credit(Usd.units(1 + rng.below(4)), id)
    else => :final_bill(Usd.units(rng.below(14)), invoice)
  }
}

fn some_request(edit rng: random.Rng) -> Request {
  match rng.below(10) {
    0..=1 => :place(some_split(edit rng, 1, 20))
    2..=4 => :amend(some_split(edit rng, -6, 10))
    5..=8 => :partial_bill(Usd.units(1 + rng.below(8)), none)
    else => :final_bill(Usd.units(rng.below(8)), none)
  }
}

fn some_split(edit rng: random.Rng, least: Int, most: Int) -> Map<LineCode, Usd> {
  var amounts = List<Int?>()
  for _ in 0..=rng.below(3) { amounts.push(some_cents(edit rng, least, most)) }
  spread(Code.all[rng.below(3)], amounts)
}

fn some_cents(edit rng: random.Rng, least: Int, most: Int) -> Int {
  least + rng.below(most - least + 1)
}

pub fn journal_text(entries: [Entry]) -> Text { entries.map(row_text).join("\n") }

fn row_text(entry: Entry) -> Text {
  match entry {
    :year(number) => "year {number}"
    :line(code, fund, department) => "line {code} {fund} {department}"
    :budget(code, change) => "budget {code} {change}"
    :tolerance(tolerance) => "tolerance {tolerance.percent}% {tolerance.cap}"
    :request(order, :place(shares)) => "order {order} {split_text(shares)}"
    :request(order, :amend(changes)) => "amend {order} {split_text(changes)}"
    :request(order, :partial_bill(amount, invoice)) => "bill {order} {amount} {invoice else ""}"
    :request(order, :final_bill(amount, none)) if amount == 0 => "cancel {order}"
    :request(order, :final_bill(amount, invoice)) => "final {order} {amount} {invoice else ""}"
    :request(order, :credit(amount, invoice)) => "credit {order} {amount} {invoice}"
    :request(order, :reopen) => "reopen {order}"
  }
}

fn split_text(amounts: Map<LineCode, Usd>) -> Text {
  amounts.map((code, amount) => "{code} {amount}").join(" ")
}

// Gives the amounts to consecutive lines, starting with `first`.
fn spread(first: Code, amounts: [Int?]) -> Map<LineCode, Usd> {
  var shares = Map<LineCode, Usd>()
  for at, amount in amounts {
    cents = amount else continue
    shares[Code.all[(Int(first) + at) % 3].code()] = Usd.units(cents)
  }

  shares
}
