// Lays out a year's figures for people to read.
import unicode
import ./ledger { Refusal }
import ./old_budget { OldLine }
import ./replay { Year, YearLine }
import ./terms { Usd }

pub fn balances(year: Year) -> Text {
  var text = "Balances for {year.number}\n\n"
  text += by_department(
    year.lines,
    ["Budget", "Carried", "Spent", "Committed", "Available", "Lapsed"],
    each => {
      line = each.line
      [line.budget, line.carried, line.spent, line.committed, line.available(), line.lapsed]
    },
  )

  if not year.refused.is_empty() { text += "\nRefused\n" }
  for refused in year.refused {
    text += "  row {refused.row}, {refused.order}: {reason(refused.refusal)}\n"
  }

  text
}

// A table with each department's totals above its lines, and the city's at the end.
fn by_department(lines: [YearLine], headings: [Text], figures: fn(YearLine) -> List<Usd>) -> Text {
  var departments = Map<Text, List<(OldLine, List<Usd>)>>()
  for each in lines {
    departments.get_or_insert(each.old_line.department, []).push((each.old_line, figures(each)))
  }

  var rows: List<List<Text>> = [table_row("Department and line", "Fund", headings)]
  var city_totals = List<Usd>.filled(headings.size, 0)
  for department, members in departments {
    totals = List.filled_by(headings.size, column => members.sum(member => member.1[column]))
    rows.push(table_row(department, "", totals.map(dollars)))
    for (line, amounts) in members {
      rows.push(table_row("  {line.code}", line.fund, amounts.map(dollars)))
    }

    for column, total in totals { city_totals[column] += total }
  }

  rows.push(table_row("All departments", "", city_totals.map(dollars)))
  var alignments: List<unicode.Align> = [:left, :left]
  alignments.grow_by(headings.size, :right)
  unicode.format_table(rows, alignments)
}

fn table_row(name: Str, fund: Str, cells: [Text]) -> List<Text> {
  var row: List<Text> = [name, fund]
  row.extend(cells)
  row
}

fn reason(refusal: Refusal) -> Text {
  match refusal {
    :number_in_use => "that order number has been used"
    :no_such_order => "there's no such order"
    :already_closed => "the order is closed"
    :would_overdraw(code) => "it would overdraw {code}"
    :decrease_too_large(code) => "the decrease is more than the order has left on {code}"
    :bill_too_large(left) => "the bill is more than the {dollars(left)} that the order has left"
  }
}

fn dollars(amount: Usd) -> Text { amount.text().with_commas() }
