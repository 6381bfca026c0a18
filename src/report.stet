// Lays out a year's figures for people to read.
import unicode
import ./ledger { Refusal }
import ./old_budget { OldLine, Posting }
import ./spending { ChargeDifference, OneSidedBill }
import ./terms { OrderId, Usd }
import ./trace { Cause, Trace }
import ./year { Year, YearLine }

pub fn balances(year: Year) -> Text {
  var text = "Balances for {year.number}\n\n"
  text += by_department(
    year.lines,
    ["Budget", "Carried", "Spent", "Committed", "Available", "Lapsed"],
    each => {
      line = each.line
      [line.budget, line.carried, line.spent, line.committed, line.available(), line.lapsed]
    },
  )

  text += open_commitments(year.lines)
  if not year.refused.is_empty() { text += "\nRefused\n" }
  for refused in year.refused {
    text += "  row {refused.row}, {refused.order}: {reason(refused.refusal)}\n"
  }

  if not year.overdrawn_last_year.is_empty() {
    text += "\nOverdrawn in {year.number - 1}, and not charged to this year\n"
  }

  for each in year.overdrawn_last_year {
    (amount, carried) = (dollars(each.overdraft.amount), dollars(each.overdraft.in_open_orders))
    text += "  {each.code}: {amount}, of which {carried} was carried in open orders\n"
  }

  text
}

// The orders that make up each line's committed total.
fn open_commitments(lines: [YearLine]) -> Text {
  var rows: List<List<Text>> = [["Still committed", "Order", "Amount", "Of which carried"]]
  for each in lines {
    commitments = each.line.commitments
    for order in commitments.keys().sorted() {
      held = commitments[order]
      rows.push([
        "  {each.old_line.code}",
        Text(order),
        dollars(held.open()),
        dollars(held.carried),
      ])
    }
  }

  if rows.size == 1 { return "" }
  "\n" + unicode.format_table(rows, [:left, :left, :right, :right])
}

pub fn comparison(year: Year) -> Text {
  var text = "Available money in {year.number}\n\n"
  text += by_department(year.lines, ["Old module", "New", "Difference"], each => {
    sides = each.comparison
    [sides.old_available, sides.new_available, sides.difference()]
  })

  if not year.has_differences() {
    return text + "\nThe two sides never differed in available money or bills paid.\n"
  }

  for each in year.lines {
    if each.comparison.traces.is_empty() { continue }
    text += "\n{each.old_line.code} differs by {dollars(each.comparison.difference())}\n"
    text += trace_table(each.comparison.traces)
  }

  bills = year.spending.one_sided_bills
  if not bills.is_empty() {
    text += "\nBills that only one side paid\n" + bill_table(bills)
  }

  if not year.charge_differences.is_empty() {
    text += "\nBills that the two sides charged differently\n"
      + charge_table(year.charge_differences)
  }

  text
}

fn trace_table(traces: [Trace]) -> Text {
  difference_table(
    traces.map(trace => (trace.row, trace.order, trace.amount, explanation(trace.cause)))
  )
}

fn bill_table(bills: [OneSidedBill]) -> Text {
  difference_table(
    bills.map(bill => (bill.row, bill.order, bill.amount, disagreement(bill.refusal, bill.posting)))
  )
}

fn charge_table(differences: [ChargeDifference]) -> Text {
  difference_table(differences.map(each => {
    direction = if each.amount > 0 { "more" } else { "less" }
    wording = "{direction} charged to {each.code} by the old module"
    (each.row, each.order, each.amount.abs(), wording)
  }))
}

fn difference_table(differences: [(Int, OrderId, Usd, Text)]) -> Text {
  rows: List<List<Text>> = differences.map(((row, order, amount, wording)) => [
    "  row {row}",
    Text(order),
    dollars(amount),
    wording,
  ])

  unicode.format_table(rows, [:left, :left, :right])
}

// A table with each department's totals above its lines, and the city's at the end.
fn by_department(lines: [YearLine], headings: [Text], figures: fn(YearLine) -> List<Usd>) -> Text {
  var departments = Map<Text, List<(OldLine, List<Usd>)>>()
  for each in lines {
    departments.get_or_insert(each.old_line.department, []).push((each.old_line, figures(each)))
  }

  var rows: List<List<Text>> = [table_row("Department and line", "Fund", headings)]
  var city_totals = List<Usd>.filled(headings.size, 0)
  for department, members in departments {
    totals = List.filled_by(headings.size, column => members.sum(member => member.1[column]))
    rows.push(table_row(department, "", totals.map(dollars)))
    for (line, amounts) in members {
      rows.push(table_row("  {line.code}", line.fund, amounts.map(dollars)))
    }

    for column, total in totals { city_totals[column] += total }
  }

  rows.push(table_row("All departments", "", city_totals.map(dollars)))
  var alignments: List<unicode.Align> = [:left, :left]
  alignments.grow_by(headings.size, :right)
  unicode.format_table(rows, alignments)
}

fn table_row(name: Str, fund: Str, cells: [Text]) -> List<Text> {
  var row: List<Text> = [name, fund]
  row.extend(cells)
  row
}

fn explanation(cause: Cause) -> Text {
  match cause {
    :disagreement(refusal, posting) => disagreement(refusal, posting)
    :earlier_disagreement(row) => "the two sides have disagreed about this order since row {row}"
    :lapse => "released from a previous year's order, and the old module added it to this year"
    :rounding => "the old module rounds the shares of a bill differently"
    :excess => "the old module shares a bill above its order differently"
  }
}

fn disagreement(refusal: Refusal?, posting: Posting) -> Text {
  why = refusal else return "accepted, but the old module {old_action(posting)}"
  "refused, as {reason(why)}, but the old module {old_action(posting)}"
}

table old_action(posting: Posting) -> Str {
  :posted             => "posted it"
  :posted_in_part     => "posted part of it"
  :no_funds           => "had no money for it"
  :number_in_use      => "already had an order with that number"
  :no_such_order      => "had no such order"
  :already_closed     => "had closed the order"
  :decrease_too_large => "had too little left of the order"
  :takes_no_credits   => "can't record a credit"
  :never_reopens      => "can't reopen an order"
}

fn reason(refusal: Refusal) -> Text {
  match refusal {
    :number_in_use => panic("a reused order number ends the replay, so no report has one")
    :no_such_order => "there's no such order"
    :already_closed => "the order is closed"
    :not_closed => "the order isn't closed"
    :would_overdraw(code) => "it would overdraw {code}"
    :decrease_too_large(code) => "the decrease is more than the order has left on {code}"
    :bill_too_large(left) => "the bill is more than the {dollars(left)} that the order has left"
    :already_paid(invoice) => "invoice {invoice} has already been paid"
    :not_paid(invoice) => "the order has no paid invoice {invoice}"
    :credit_too_large(left, invoice) =>
      "the credit is more than the {dollars(left)} left of invoice {invoice}"
  }
}

fn dollars(amount: Usd) -> Text { amount.text().with_commas() }
