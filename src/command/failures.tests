// Runs that end with no report: mistakes first, which exit with 2, and then those that exit with 3.
import server/scenarios { CommandResult, start_command }
import ../main { city_journal, run_balances, run_tool, small_year, two_funds, with_tool }
import ../old_budget { OldFigures, OldLine, OldModule }

with scenarios

pub fn stops_with(message: Str) -> CommandResult {
  CommandResult { exit_code: 2, stderr: "spoken-for: {message}\n" }
}

test "a mistake in the command line exits with 2" {
  outcome = run_tool(each("audit city", "compare", "balances city city"))
  expect (outcome.exit_code, outcome.stdout) == (2, "") and not outcome.stderr.is_empty()
}

test "a journal has to exist, and start with a year" {
  expect run_tool("balances x") == stops_with("\"x\": no such file or folder")
  expect run_balances("") == stops_with("the journal is empty")
  expect run_balances("cancel 1") == stops_with("row 1: a row such as year 2026 has to come first")
}

test "a mistake in the journal is reported by its row, with no figures" {
  (rows, message) = each(
    ("year 2028", "the next year is 2027"),
    ("year 2026", "the next year is 2027"),
    ("line A Water Utilities", "there's already a budget line A"),
    ("budget B 5", "there's no budget line B"),
    ("order 1 A 5 B 5", "there's no budget line B"),
    ("amend 1 B 5", "there's no budget line B"),
    ("budget A -0.01", "the budget of A would be below zero"),
    ("bill 1", "expected bill ORDER AMOUNT [INVOICE]"),
    ("cancel 1\0", "this isn't UTF-8 text, or it has a control character"),
    (
      "pay 1 5",
      "pay isn't one of year, line, budget, order, amend, bill, final, cancel, credit, tolerance, reopen",
    ),
    ("tolerance 5 250", "5 isn't a percentage from 0% to 100%, such as 5% or 2.25%"),
    ("year 27", "27 isn't a four-digit year"),
    ("budget A 12,50", "12,50 isn't an amount such as 1250 or 1,250.75"),
    ("order 1 A 0", "the amount has to be above zero, and 0 isn't"),
    ("final 1 -5", "the amount can't be below zero, as -5 is"),
    ("amend 1 A 5 A 6", "line A is named twice"),
  )

  expect run_balances("year 2026\r\n\r\nline A General Fire\r\n{rows}")
    == stops_with("row 4: {message}")
}

test "a remark at the end of a row is malformed" {
  rows = "line SIGNS General Streets # new\nbudget SIGNS 500\n"
  expect run_balances(two_funds + rows) == stops_with("row 6: a comment needs its own row")
}

test "a reopen with no order, or with anything after it, is malformed" {
  row = each("reopen", "reopen PO-1 100")
  expect run_balances("{two_funds}order PO-1 PAVING 100\ncancel PO-1\n{row}\n")
    == stops_with("row 8: expected reopen ORDER")
}

test "a no-break space after an invoice number is malformed" {
  rows = "order PO-1 PAVING 100\nbill PO-1 40 INV-7\nbill PO-1 40 INV-7\u{a0}\n"
  expect run_balances(two_funds + rows) == stops_with(
    "row 8: an invoice number may have only ASCII letters, digits and punctuation, and not U+00A0"
  )
}

test "an order with an accepted order's number ends the replay" {
  rows = "order PO-1 PAVING 100\norder PO-1 MAINS 80\nfinal PO-1 80\n"
  expect run_tool(each("compare -", "balances -"), input: two_funds + rows)
    == stops_with("row 7: there's already an order PO-1")
}

test "the number of an order that was closed in an earlier year ends the replay" {
  rows = "order PO-1 PAVING 100\nfinal PO-1 100\nyear 2027\norder PO-1 MAINS 80\n"
  expect run_balances(two_funds + rows) == stops_with("row 9: there's already an order PO-1")
}

test "a reopened order's number ends the replay too" {
  rows = """
    reopen PO-1
    order PO-1 PAVING 300
    reopen PO-1
    cancel PO-1
    reopen PO-1
    reopen PO-1
    amend PO-1 MAINS 100
    final PO-1 100
    reopen PO-1
    order PO-1 PAVING 5
    year 2027
    bill PO-1 40

    """

  expect run_balances(two_funds + rows) == stops_with("row 15: there's already an order PO-1")
}

// The example has differences, so compare would otherwise exit with 1.
test "lost output exits with 3" {
  with_tool(() => {
    tool = start_command(each("balances -", "compare -"))
    tool.close_output()
    tool.type_bytes(city_journal)
    tool.close_input()
    expect tool.wait_for_exit(10s) == 3
    expect tool.stderr()
      == "spoken-for: the output is incomplete: \"standard output\": it's closed\n"
  })
}

test "a difference that can't be traced exits with 3, with no figures" {
  command = each("balances -", "compare -")
  later_rows = each("", "year 2027")
  stray = OldLine { code: "A", fund: "General", department: "Fire", available: each(39.99, 40.01) }
  OldModule.lines.answer_next([stray])
  expect run_tool(command, input: small_year + later_rows) == CommandResult {
    exit_code: 3,
    stderr: "spoken-for: no order explains the old module's figure for A in 2026\n",
  }
}

test "spending that no bill explains exits with 3, with no figures" {
  command = each("balances -", "compare -")
  later_rows = each("", "year 2027")
  stray = OldFigures { available: 0, spent: each(-0.01, 0.01), committed: 0 }
  OldModule.figures.answer_next([stray])
  expect run_tool(command, input: "year 2026\nline A General Fire\n{later_rows}") == CommandResult {
    exit_code: 3,
    stderr: "spoken-for: no bill explains the old module's spending in 2026\n",
  }
}
