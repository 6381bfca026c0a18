// What the command should print for a generated journal, worked out from the models alone. Rows
// have one space between their words, since the examples test how the columns line up.
import ./journal { Entry }
import ./ledger { Refusal }
import ./model { Model }
import ./steps { Code }

pub fn rows_of(printed: Str) -> List<Text> {
  printed.lines().map(row => row.words().list().join(" "))
}

pub fn balances(entries: [Entry]) -> List<Text> {
  var rows = List<Text>(), model = Model {}, year = 0, refused = List<Text>()
  for at, entry in entries {
    if entry is :year(number) { year = number }
    if model.add(entry) is some(refusal) and entry is :request(order, _) {
      refused.push("row {at + 1}, {order}: {reason(refusal)}")
    }

    if entries.get(at + 1) is none | some(:year(_)) {
      if not rows.is_empty() { rows.push("") }
      rows.extend(["Balances for {year}", ""])
      rows.push("Department and line Fund Budget Carried Spent Committed Available Lapsed")
      rows += by_department(code => figures(model, code))
      rows += section("Still committed Order Amount Of which carried", still_committed(model))
      rows += section("Refused", replace(edit refused, []))
    }
  }

  rows
}

fn figures(model: Model, code: Code) -> List<Int> {
  line = code.code()
  cents = model.cents.filter(cent => cent.line == line)
  [
    model.budgets.get(line) else 0,
    cents.count(cent => cent.year < model.year),
    cents.count(cent => cent.is_spent),
    cents.count(cent => not cent.is_spent),
    model.available(line),
    model.lapsed.count(cent => cent.line == line),
  ]
}

fn still_committed(model: Model) -> List<Text> {
  var rows = List<Text>()
  for code in Code.all {
    for order in model.lines_of.keys().sorted() {
      held = model.cents.filter(cent => cent.is_held(order, code.code()))
      carried = held.count(cent => cent.year < model.year)
      if held.is_empty() { continue }
      rows.push("{code.name} {order} {dollars(held.size)} {dollars(carried)}")
    }
  }

  rows
}

fn by_department(cents_of: fn(Code) -> List<Int>) -> List<Text> {
  (roads, water, parks) = (cents_of(:roads), cents_of(:water), cents_of(:parks))
  [
    "Public Works {totals([roads, parks])}",
    "roads General {totals([roads])}",
    "parks Parks {totals([parks])}",
    "Utilities {totals([water])}",
    "water Water {totals([water])}",
    "All departments {totals([roads, water, parks])}",
  ]
}

fn totals(lines: [List<Int>]) -> Text {
  List.filled_by(lines[0].size, column => dollars(lines.sum(line => line[column]))).join(" ")
}

// A section with no rows is left out.
fn section(heading: Str, rows: [Text]) -> List<Text> {
  if rows.is_empty() { return [] }
  var all: List<Text> = ["", heading]
  all.extend(rows)
  all
}

fn reason(refusal: Refusal) -> Text {
  match refusal {
    :number_in_use => "that order number has been used"
    :no_such_order => "there's no such order"
    :already_closed => "the order is closed"
    :would_overdraw(line) => "it would overdraw {line}"
    :decrease_too_large(line) => "the decrease is more than the order has left on {line}"
    :bill_too_large(left) =>
      "the bill is more than the {dollars(left.units)} that the order has left"
  }
}

fn dollars(cents: Int) -> Text {
  sign = if cents < 0 { "-" } else { "" }
  "{sign}{(cents.abs() / 100).with_commas()}.{(cents.abs() % 100).zero_pad(2)}"
}
