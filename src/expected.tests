// What the command should print for a generated journal, worked out from the models alone. Rows
// have one space between their words, since the examples test how the columns line up.
import ./both_models { Event, events_of }
import ./journal { Entry }
import ./ledger { Refusal }
import ./model { Model }
import ./old_budget { Posting }
import ./old_model { OldModel }
import ./steps { Code }

pub fn rows_of(printed: Str) -> List<Text> {
  printed.lines().map(row => row.words().list().join(" "))
}

pub fn balances(entries: [Entry]) -> List<Text> {
  var rows = List<Text>(), model = Model {}, year = 0, refused = List<Text>()
  var last_year_overdrafts = List<Text>()
  for at, entry in entries {
    if entry is :year(number) { year = number }
    if model.add(entry) is some(refusal) and entry is :request(order, _) {
      refused.push("row {at + 1}, {order}: {reason(refusal)}")
    }

    if is_year_end(entries, at) {
      if not rows.is_empty() { rows.push("") }
      rows.extend(["Balances for {year}", ""])
      rows.push("Department and line Fund Budget Carried Spent Committed Available Lapsed")
      rows += by_department(code => figures(model, code))
      rows += section("Still committed Order Amount Of which carried", still_committed(model))
      rows += section("Refused", replace(edit refused, []))
      rows += last_year_overdrafts
      last_year_overdrafts =
        section("Overdrawn in {year}, and not charged to this year", overdrafts(model))
    }
  }

  rows
}

fn is_year_end(entries: [Entry], at: Int) -> Bool { entries.get(at + 1) is none | some(:year(_)) }

fn figures(model: Model, code: Code) -> List<Int> {
  line = code.code()
  cents = model.cents.filter(cent => cent.line == line)
  [
    model.budgets.get(line) else 0,
    cents.count(cent => cent.year < model.year),
    cents.count(cent => cent.is_spent),
    cents.count(cent => not cent.is_spent),
    model.available(line),
    model.lapsed.count(cent => cent.line == line),
  ]
}

fn still_committed(model: Model) -> List<Text> {
  var rows = List<Text>()
  for code in Code.all {
    for order in model.lines_of.keys().sorted() {
      held = model.cents.filter(cent => cent.is_held(order, code.code()))
      carried = held.count(cent => cent.year < model.year)
      if held.is_empty() { continue }
      rows.push("{code.name} {order} {dollars(held.size)} {dollars(carried)}")
    }
  }

  rows
}

fn overdrafts(model: Model) -> List<Text> {
  var rows = List<Text>()
  for line in Code.all.map(code => code.code()) {
    short = -model.available(line)
    if short <= 0 { continue }
    held =
      model.cents.count(cent => cent.line == line and cent.year == model.year and not cent.is_spent)
    carried = dollars(min(short, held))
    rows.push("{line}: {dollars(short)}, of which {carried} was carried in open orders")
  }

  rows
}

pub fn comparison(entries: [Entry]) -> List<Text> {
  events = events_of(entries)
  var rows = List<Text>(), model = Model {}, old_model = OldModel {}, year = 0
  for at, entry in entries {
    if entry is :year(number) { year = number }
    _ = model.add(entry)
    _ = old_model.add(entry)
    if not is_year_end(entries, at) { continue }

    if not rows.is_empty() { rows.push("") }
    rows.extend([
      "Available money in {year}",
      "",
      "Department and line Fund Old module New Difference",
    ])
    rows += by_department(code => {
      (old_cents, new_cents) = (old_model.available(code.code()), model.available(code.code()))
      [old_cents, new_cents, old_cents - new_cents]
    })

    this_year = events.filter(event => event.year == year)
    var differences = List<Text>()
    for code in Code.all {
      difference = old_model.available(code.code()) - model.available(code.code())
      traced = this_year.flat_map(event => trace_rows(event, code, events))
      differences += section("{code.name} differs by {dollars(difference)}", traced)
    }

    differences += section("Bills that only one side paid", this_year.filter_map(bill_row))
    charges = this_year.flat_map(event => charge_rows(event, events))
    differences += section("Bills that the two sides charged differently", charges)
    if differences.is_empty() {
      rows.extend(["", "The two sides never differed in available money or bills paid."])
    }

    rows += differences
  }

  rows
}

pub fn has_differences(entries: [Entry]) -> Bool {
  events = events_of(entries)
  events.any(event => {
    event.extra_spending() != 0
      or not charge_rows(event, events).is_empty()
      or event.effects.any((_, effect) => effect.old_gain != effect.new_gain)
  })
}

fn bill_row(event: Event) -> Text? {
  :partial_bill(amount, _) | :final_bill(amount, _) | :credit(amount, _) =
    event.request else return none
  if event.is_agreed() or amount == 0 { return none }
  "row {event.row} {event.order} {dollars(amount.units)} {disagreement(event)}"
}

// This goes by the money that the models spent, and not by which requests they accepted.
fn charge_rows(event: Event, events: [Event]) -> List<Text> {
  is_paid_by_both = event.effects.any((_, effect) => effect.old_paid > 0)
    and event.effects.any((_, effect) => effect.new_paid > 0)
  if not is_paid_by_both or first_disagreement_before(event, events) is none { return [] }

  var rows = List<Text>()
  for line, effect in event.effects {
    cents = effect.old_paid - effect.new_paid
    if cents == 0 { continue }
    difference = "{dollars(cents.abs())} {if cents > 0 { "more" } else { "less" }}"
    rows.push("row {event.row} {event.order} {difference} charged to {line} by the old module")
  }

  rows
}

fn first_disagreement_before(event: Event, events: [Event]) -> Int? {
  events.first_where(
    each => each.order == event.order and each.row < event.row and not each.is_agreed()
  )?.row
}

fn disagreement(event: Event) -> Text {
  verdict = if event.refusal is some(refusal) {
    "refused, as {reason(refusal)}"
  } else {
    "accepted"
  }

  "{verdict}, but the old module {old_action(event.posting)}"
}

// This follows NOTES.md. Whether a cause is true is tested in replay.tests.
fn trace_rows(event: Event, code: Code, events: [Event]) -> List<Text> {
  effect = event.effects[code.code()]
  difference = effect.old_gain - effect.new_gain
  if difference == 0 { return [] }

  lapse = "released from a previous year's order, and the old module added it to this year"
  parts: List<(Int, Text)> = if not event.is_agreed() {
    [(difference, disagreement(event))]
  } else if first_disagreement_before(event, events) is some(row) {
    kept = difference.clamp(0, min(effect.lapsed, effect.old_kept))
    [
      (kept, lapse),
      (difference - kept, "the two sides have disagreed about this order since row {row}"),
    ]
  } else if event.has_excess() {
    [(difference, "the old module shares a bill above its order differently")]
  } else {
    [
      (effect.lapsed, lapse),
      (difference - effect.lapsed, "the old module rounds the shares of a bill differently"),
    ]
  }

  parts
    .filter(((cents, _)) => cents != 0)
    .map(((cents, cause)) => "row {event.row} {event.order} {dollars(cents)} {cause}")
}

table old_action(posting: Posting) -> Str {
  :posted             => "posted it"
  :posted_in_part     => "posted part of it"
  :no_funds           => "had no money for it"
  :number_in_use      => "already had an order with that number"
  :no_such_order      => "had no such order"
  :already_closed     => "had closed the order"
  :decrease_too_large => "had too little left of the order"
  :takes_no_credits   => "can't record a credit"
  :never_reopens      => "can't reopen an order"
}

fn by_department(cents_of: fn(Code) -> List<Int>) -> List<Text> {
  (roads, water, parks) = (cents_of(:roads), cents_of(:water), cents_of(:parks))
  [
    "Public Works {totals([roads, parks])}",
    "roads General {totals([roads])}",
    "parks Parks {totals([parks])}",
    "Utilities {totals([water])}",
    "water Water {totals([water])}",
    "All departments {totals([roads, water, parks])}",
  ]
}

fn totals(lines: [List<Int>]) -> Text {
  List.filled_by(lines[0].size, column => dollars(lines.sum(line => line[column]))).join(" ")
}

// A section with no rows is left out.
fn section(heading: Str, rows: [Text]) -> List<Text> {
  if rows.is_empty() { return [] }
  var all: List<Text> = ["", heading]
  all.extend(rows)
  all
}

fn reason(refusal: Refusal) -> Text {
  match refusal {
    :number_in_use => "that order number has been used"
    :no_such_order => "there's no such order"
    :already_closed => "the order is closed"
    :not_closed => "the order isn't closed"
    :would_overdraw(line) => "it would overdraw {line}"
    :decrease_too_large(line) => "the decrease is more than the order has left on {line}"
    :bill_too_large(left) =>
      "the bill is more than the {dollars(left.units)} that the order has left"
    :already_paid(invoice) => "invoice {invoice} has already been paid"
    :not_paid(invoice) => "the order has no paid invoice {invoice}"
    :credit_too_large(left, invoice) =>
      "the credit is more than the {dollars(left.units)} left of invoice {invoice}"
  }
}

fn dollars(cents: Int) -> Text {
  sign = if cents < 0 { "-" } else { "" }
  "{sign}{(cents.abs() / 100).with_commas()}.{(cents.abs() % 100).zero_pad(2)}"
}
