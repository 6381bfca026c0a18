// These tests run the real main, with the real C module, on a simulated machine.
import server/scenarios { CommandResult, run_command }

pub const city_journal: [u8] = embed "../examples/city.journal"
const city_balances: [u8] = embed "../examples/city.balances"
const city_comparison: [u8] = embed "../examples/city.comparison"

// Openings for a journal, of three, five and four rows.
pub const two_lines = "year 2026\nline PAVING General Streets\nline MAINS Water Utilities\n"
pub const two_funds = two_lines + "budget PAVING 1,000\nbudget MAINS 1,000\n"
pub const small_year = "year 2026\nline A General Fire\nbudget A 100\norder 1 A 60\n"

pub fn with_tool(files: [(Str, [u8])] = [], scene: fn()) {
  scenarios.run(main, autostart: false, files: files, scene)
}

pub fn run_tool(arguments: Str, input: Str = "", files: [(Str, [u8])] = []) -> CommandResult {
  var outcome: CommandResult? = none
  with_tool(files, () => { outcome = run_command(arguments, input) })
  outcome else panic("the command has run")
}

pub fn run_balances(input: Str) -> CommandResult { run_tool("balances -", input) }
pub fn run_compare(input: Str) -> CommandResult { run_tool("compare -", input) }

test "the example's balances" with scenarios {
  expect run_tool("balances city", files: [("city", city_journal)])
    == CommandResult { stdout: city_balances.utf8_lossy() }
}

test "the example's comparison" with scenarios {
  expect run_tool("compare city", files: [("city", city_journal)])
    == CommandResult { exit_code: 1, stdout: city_comparison.utf8_lossy() }
}

test "a comparison that finds nothing exits with 0" with scenarios {
  expected = """
    Available money in 2026

    Department and line  Fund     Old module    New  Difference
    Fire                               55.00  55.00        0.00
      A                  General       55.00  55.00        0.00
    All departments                    55.00  55.00        0.00

    The two sides never differed in available money or bills paid.

    """

  expect run_compare("{small_year}final 1 45") == CommandResult { stdout: expected }
}

test "differences that cancel out are still reported" with scenarios {
  outcome = run_compare("{small_year}amend 1 A 50\ncancel 1")
  expect outcome.exit_code == 1
  expect outcome.stdout.cut_text("A differs by 0.00\n").1 == """
      row 5  1  -50.00  refused, as it would overdraw A, but the old module posted it
      row 6  1   50.00  the two sides have disagreed about this order since row 5

    """
}

test "a payment on an order that the ledger refused last year is listed" with scenarios {
  rows = """
    budget PAVING 1,000
    order PO-1 PAVING 600 MAINS 50
    year 2027
    final PO-1 600

    """

  stdout = """
    Available money in 2026

    Department and line  Fund     Old module       New  Difference
    Streets                           400.00  1,000.00     -600.00
      PAVING             General      400.00  1,000.00     -600.00
    Utilities                           0.00      0.00        0.00
      MAINS              Water          0.00      0.00        0.00
    All departments                   400.00  1,000.00     -600.00

    PAVING differs by -600.00
      row 5  PO-1  -600.00  refused, as it would overdraw MAINS, but the old module posted part of it

    Available money in 2027

    Department and line  Fund     Old module   New  Difference
    Streets                             0.00  0.00        0.00
      PAVING             General        0.00  0.00        0.00
    Utilities                           0.00  0.00        0.00
      MAINS              Water          0.00  0.00        0.00
    All departments                     0.00  0.00        0.00

    Bills that only one side paid
      row 7  PO-1  600.00  refused, as there's no such order, but the old module posted it

    """

  expect run_compare(two_lines + rows) == CommandResult { exit_code: 1, stdout }
}

test "either side's bills are listed, even with a trace, unless they're for 0" with scenarios {
  rows = """
    budget PAVING 5,000
    order PO-1 PAVING 4,000 MAINS 50
    order PO-22 PAVING 3,000
    order PO-3 PAVING 100
    bill PO-3 40
    bill PO-22 1,250.50
    final PO-3 75
    cancel PO-1
    final PO-22 0

    """

  stdout = """
    Available money in 2026

    Department and line  Fund     Old module       New  Difference
    Streets                         4,885.00  3,649.50    1,235.50
      PAVING             General    4,885.00  3,649.50    1,235.50
    Utilities                           0.00      0.00        0.00
      MAINS              Water          0.00      0.00        0.00
    All departments                 4,885.00  3,649.50    1,235.50

    PAVING differs by 1,235.50
      row 5   PO-1   -4,000.00  refused, as it would overdraw MAINS, but the old module posted part of it
      row 6   PO-22   3,000.00  accepted, but the old module had no money for it
      row 10  PO-3      -15.00  refused, as the bill is more than the 60.00 that the order has left, but the old module posted it
      row 11  PO-1    4,000.00  refused, as there's no such order, but the old module posted it
      row 12  PO-22  -1,749.50  accepted, but the old module had no such order

    Bills that only one side paid
      row 9   PO-22  1,250.50  accepted, but the old module had no such order
      row 10  PO-3      75.00  refused, as the bill is more than the 60.00 that the order has left, but the old module posted it

    """

  expect run_compare(two_lines + rows) == CommandResult { exit_code: 1, stdout }
}

test "a listed bill is a difference, even if no year has a trace" with scenarios {
  rows = """
    budget PAVING 1,000
    budget MAINS 2,000
    order PO-1 PAVING 1,000 MAINS 2,000
    bill PO-1 500
    year 2027
    amend PO-1 MAINS -1,666.67
    bill PO-1 2,000

    """

  stdout = """
    Available money in 2026

    Department and line  Fund     Old module   New  Difference
    Streets                             0.00  0.00        0.00
      PAVING             General        0.00  0.00        0.00
    Utilities                           0.00  0.00        0.00
      MAINS              Water          0.00  0.00        0.00
    All departments                     0.00  0.00        0.00

    The two sides never differed in available money or bills paid.

    Available money in 2027

    Department and line  Fund     Old module   New  Difference
    Streets                             0.00  0.00        0.00
      PAVING             General        0.00  0.00        0.00
    Utilities                           0.00  0.00        0.00
      MAINS              Water          0.00  0.00        0.00
    All departments                     0.00  0.00        0.00

    Bills that only one side paid
      row 10  PO-1  2,000.00  refused, as the bill is more than the 833.33 that the order has left, but the old module posted it

    """

  expect run_compare(two_lines + rows) == CommandResult { exit_code: 1, stdout }
}

test "a bill that both sides paid, or that both refused, isn't listed" with scenarios {
  input = """
    year 2026
    line PAVING General Streets
    budget PAVING 1,000
    order PO-1 PAVING 600
    final PO-1 550
    bill PO-1 20
    bill PO-9 30

    """

  stdout = """
    Available money in 2026

    Department and line  Fund     Old module     New  Difference
    Streets                           450.00  450.00        0.00
      PAVING             General      450.00  450.00        0.00
    All departments                   450.00  450.00        0.00

    The two sides never differed in available money or bills paid.

    """

  expect run_compare(input) == CommandResult { stdout }
}

test "last year's overdraft follows the refusals, as it stood at year end" with scenarios {
  input = """
    year 2026
    line PAVING General Streets
    budget PAVING 1,000
    order PO-1 PAVING 1,000
    bill PO-1 300
    budget PAVING -1,000
    year 2027
    budget PAVING 200
    final PO-1 650
    order PO-2 PAVING 200.01

    """

  stdout = """
    Balances for 2026

    Department and line  Fund     Budget  Carried   Spent  Committed  Available  Lapsed
    Streets                         0.00     0.00  300.00     700.00  -1,000.00    0.00
      PAVING             General    0.00     0.00  300.00     700.00  -1,000.00    0.00
    All departments                 0.00     0.00  300.00     700.00  -1,000.00    0.00

    Still committed  Order  Amount  Of which carried
      PAVING         PO-1   700.00              0.00

    Balances for 2027

    Department and line  Fund     Budget  Carried   Spent  Committed  Available  Lapsed
    Streets                       200.00   650.00  650.00       0.00     200.00   50.00
      PAVING             General  200.00   650.00  650.00       0.00     200.00   50.00
    All departments               200.00   650.00  650.00       0.00     200.00   50.00

    Refused
      row 10, PO-2: it would overdraw PAVING

    Overdrawn in 2026, and not charged to this year
      PAVING: 1,000.00, of which 700.00 was carried in open orders

    """

  expect run_balances(input) == CommandResult { stdout }
}

test "just the lines that ended the year overdrawn are named, in the order they were added"
    with scenarios {
  rows = """
    line SIGNS General Streets
    line BOOKS General Library
    budget PAVING 100
    budget MAINS 100
    budget SIGNS 100
    budget BOOKS 100
    order PO-1 PAVING 80 SIGNS 80 BOOKS 80
    order PO-2 MAINS 90
    final PO-2 90
    budget SIGNS -50
    budget MAINS -35
    budget PAVING -20.01
    budget BOOKS -60
    budget BOOKS 40
    year 2027

    """

  stdout = """
    Balances for 2026

    Department and line  Fund     Budget  Carried  Spent  Committed  Available  Lapsed
    Streets                       129.99     0.00   0.00     160.00     -30.01    0.00
      PAVING             General   79.99     0.00   0.00      80.00      -0.01    0.00
      SIGNS              General   50.00     0.00   0.00      80.00     -30.00    0.00
    Utilities                      65.00     0.00  90.00       0.00     -25.00    0.00
      MAINS              Water     65.00     0.00  90.00       0.00     -25.00    0.00
    Library                        80.00     0.00   0.00      80.00       0.00    0.00
      BOOKS              General   80.00     0.00   0.00      80.00       0.00    0.00
    All departments               274.99     0.00  90.00     240.00     -55.01    0.00

    Still committed  Order  Amount  Of which carried
      PAVING         PO-1    80.00              0.00
      SIGNS          PO-1    80.00              0.00
      BOOKS          PO-1    80.00              0.00

    Balances for 2027

    Department and line  Fund     Budget  Carried  Spent  Committed  Available  Lapsed
    Streets                         0.00   160.00   0.00     160.00       0.00    0.00
      PAVING             General    0.00    80.00   0.00      80.00       0.00    0.00
      SIGNS              General    0.00    80.00   0.00      80.00       0.00    0.00
    Utilities                       0.00     0.00   0.00       0.00       0.00    0.00
      MAINS              Water      0.00     0.00   0.00       0.00       0.00    0.00
    Library                         0.00    80.00   0.00      80.00       0.00    0.00
      BOOKS              General    0.00    80.00   0.00      80.00       0.00    0.00
    All departments                 0.00   240.00   0.00     240.00       0.00    0.00

    Still committed  Order  Amount  Of which carried
      PAVING         PO-1    80.00             80.00
      SIGNS          PO-1    80.00             80.00
      BOOKS          PO-1    80.00             80.00

    Overdrawn in 2026, and not charged to this year
      PAVING: 0.01, of which 0.01 was carried in open orders
      MAINS: 25.00, of which 0.00 was carried in open orders
      SIGNS: 30.00, of which 30.00 was carried in open orders

    """

  expect run_balances(two_lines + rows) == CommandResult { stdout }
}

test "an overdraft is named for one year, and earlier years' money isn't part of it"
    with scenarios {
  input = """
    year 2026
    line PAVING General Streets
    budget PAVING 500
    order PO-1 PAVING 500
    year 2027
    budget PAVING 300
    order PO-2 PAVING 200
    final PO-2 200
    amend PO-1 PAVING +40
    budget PAVING -250
    year 2028
    year 2029

    """

  stdout = """
    Balances for 2026

    Department and line  Fund     Budget  Carried  Spent  Committed  Available  Lapsed
    Streets                       500.00     0.00   0.00     500.00       0.00    0.00
      PAVING             General  500.00     0.00   0.00     500.00       0.00    0.00
    All departments               500.00     0.00   0.00     500.00       0.00    0.00

    Still committed  Order  Amount  Of which carried
      PAVING         PO-1   500.00              0.00

    Balances for 2027

    Department and line  Fund     Budget  Carried   Spent  Committed  Available  Lapsed
    Streets                        50.00   500.00  200.00     540.00    -190.00    0.00
      PAVING             General   50.00   500.00  200.00     540.00    -190.00    0.00
    All departments                50.00   500.00  200.00     540.00    -190.00    0.00

    Still committed  Order  Amount  Of which carried
      PAVING         PO-1   540.00            500.00

    Balances for 2028

    Department and line  Fund     Budget  Carried  Spent  Committed  Available  Lapsed
    Streets                         0.00   540.00   0.00     540.00       0.00    0.00
      PAVING             General    0.00   540.00   0.00     540.00       0.00    0.00
    All departments                 0.00   540.00   0.00     540.00       0.00    0.00

    Still committed  Order  Amount  Of which carried
      PAVING         PO-1   540.00            540.00

    Overdrawn in 2027, and not charged to this year
      PAVING: 190.00, of which 40.00 was carried in open orders

    Balances for 2029

    Department and line  Fund     Budget  Carried  Spent  Committed  Available  Lapsed
    Streets                         0.00   540.00   0.00     540.00       0.00    0.00
      PAVING             General    0.00   540.00   0.00     540.00       0.00    0.00
    All departments                 0.00   540.00   0.00     540.00       0.00    0.00

    Still committed  Order  Amount  Of which carried
      PAVING         PO-1   540.00            540.00

    """

  expect run_balances(input) == CommandResult { stdout }
}

test "an invoice number is paid once, unless it's credited in full" with scenarios {
  input = """
    year 2026
    line PAVING General Streets
    budget PAVING 1,000
    order PO-1 PAVING 500
    order PO-2 PAVING 100
    bill PO-1 120 INV-7
    bill PO-1 120 INV-7
    bill PO-2 100.01 INV-7
    final PO-2 90 INV-7
    final PO-2 90 INV-7
    bill PO-1 81 INV-8
    credit PO-1 81 INV-8
    credit PO-1 1 INV-8
    bill PO-1 18 INV-8
    year 2027
    final PO-1 900 INV-7
    bill PO-1 10
    bill PO-1 10

    """

  stdout = """
    Balances for 2026

    Department and line  Fund       Budget  Carried   Spent  Committed  Available  Lapsed
    Streets                       1,000.00     0.00  228.00     362.00     410.00    0.00
      PAVING             General  1,000.00     0.00  228.00     362.00     410.00    0.00
    All departments               1,000.00     0.00  228.00     362.00     410.00    0.00

    Still committed  Order  Amount  Of which carried
      PAVING         PO-1   362.00              0.00

    Refused
      row 7, PO-1: invoice INV-7 has already been paid
      row 8, PO-2: the bill is more than the 100.00 that the order has left
      row 10, PO-2: the order is closed
      row 13, PO-1: the order has no paid invoice INV-8

    Balances for 2027

    Department and line  Fund     Budget  Carried  Spent  Committed  Available  Lapsed
    Streets                         0.00   362.00  20.00     342.00       0.00    0.00
      PAVING             General    0.00   362.00  20.00     342.00       0.00    0.00
    All departments                 0.00   362.00  20.00     342.00       0.00    0.00

    Still committed  Order  Amount  Of which carried
      PAVING         PO-1   342.00            342.00

    Refused
      row 16, PO-1: invoice INV-7 has already been paid

    """

  expect run_balances(input) == CommandResult { stdout }
}

test "a final bill may be over by the smaller of the percentage and the cap" with scenarios {
  input = """
    year 2026
    line PAVING General Streets
    budget PAVING 30,000
    order PO-1 PAVING 1,000
    final PO-1 1,000.01
    tolerance 2.5% 250
    amend PO-1 PAVING +200.30
    bill PO-1 1,100
    bill PO-1 100.31
    final PO-1 130.31
    final PO-1 130.30
    order PO-2 PAVING 20,000
    final PO-2 20,250.01
    final PO-2 20,250
    order PO-3 PAVING 100
    tolerance 0% 0
    final PO-3 100.01

    """

  stdout = """
    Balances for 2026

    Department and line  Fund        Budget  Carried      Spent  Committed  Available  Lapsed
    Streets                       30,000.00     0.00  21,480.30     100.00   8,419.70    0.00
      PAVING             General  30,000.00     0.00  21,480.30     100.00   8,419.70    0.00
    All departments               30,000.00     0.00  21,480.30     100.00   8,419.70    0.00

    Still committed  Order  Amount  Of which carried
      PAVING         PO-3   100.00              0.00

    Refused
      row 5, PO-1: the bill is more than the 1,000.00 that the order has left
      row 9, PO-1: the bill is more than the 100.30 that the order has left
      row 10, PO-1: the bill is more than the 100.30 that the order has left
      row 13, PO-2: the bill is more than the 20,000.00 that the order has left
      row 17, PO-3: the bill is more than the 100.00 that the order has left

    """

  expect run_balances(input) == CommandResult { stdout }
}

test "an excess is shared by the order's amounts, out of this year's money" with scenarios {
  rows = """
    tolerance 10% 500
    budget PAVING 2,000
    budget MAINS 2,000
    order PO-1 PAVING 600 MAINS 300
    order PO-2 MAINS 100 PAVING 100
    bill PO-2 200
    year 2027
    budget PAVING 100
    budget MAINS 19.99
    final PO-1 960 INV-1
    budget MAINS 5.02
    final PO-1 960 INV-1
    final PO-2 10.01

    """

  stdout = """
    Balances for 2026

    Department and line  Fund       Budget  Carried   Spent  Committed  Available  Lapsed
    Streets                       2,000.00     0.00  100.00     600.00   1,300.00    0.00
      PAVING             General  2,000.00     0.00  100.00     600.00   1,300.00    0.00
    Utilities                     2,000.00     0.00  100.00     300.00   1,600.00    0.00
      MAINS              Water    2,000.00     0.00  100.00     300.00   1,600.00    0.00
    All departments               4,000.00     0.00  200.00     900.00   2,900.00    0.00

    Still committed  Order  Amount  Of which carried
      PAVING         PO-1   600.00              0.00
      MAINS          PO-1   300.00              0.00

    Balances for 2027

    Department and line  Fund     Budget  Carried   Spent  Committed  Available  Lapsed
    Streets                       100.00   600.00  645.00       0.00      55.00    0.00
      PAVING             General  100.00   600.00  645.00       0.00      55.00    0.00
    Utilities                      25.01   300.00  325.01       0.00       0.00    0.00
      MAINS              Water     25.01   300.00  325.01       0.00       0.00    0.00
    All departments               125.01   900.00  970.01       0.00      55.00    0.00

    Refused
      row 13, PO-1: it would overdraw MAINS

    """

  expect run_balances(two_lines + rows) == CommandResult { stdout }
}

test "a credit is shared by what each line paid, on an open or a closed order" with scenarios {
  rows = """
    order PO-1 PAVING 600 MAINS 300
    bill PO-1 300 INV-1
    amend PO-1 MAINS +400
    credit PO-1 100 INV-1
    credit PO-1 200.01 INV-1
    order PO-2 MAINS 100 PAVING 100
    final PO-2 150 INV-2
    credit PO-2 50.01 INV-2
    bill PO-2 5 INV-3
    credit PO-2 5 INV-1
    credit PO-9 5 INV-1

    """

  stdout = """
    Balances for 2026

    Department and line  Fund       Budget  Carried   Spent  Committed  Available  Lapsed
    Streets                       1,000.00     0.00  183.33     466.67     350.00    0.00
      PAVING             General  1,000.00     0.00  183.33     466.67     350.00    0.00
    Utilities                     1,000.00     0.00  116.66     633.33     250.01    0.00
      MAINS              Water    1,000.00     0.00  116.66     633.33     250.01    0.00
    All departments               2,000.00     0.00  299.99   1,100.00     600.01    0.00

    Still committed  Order  Amount  Of which carried
      PAVING         PO-1   466.67              0.00
      MAINS          PO-1   633.33              0.00

    Refused
      row 10, PO-1: the credit is more than the 200.00 left of invoice INV-1
      row 14, PO-2: the order is closed
      row 15, PO-2: the order has no paid invoice INV-1
      row 16, PO-9: there's no such order

    """

  expect run_balances(two_funds + rows) == CommandResult { stdout }
}

test "a credit gives back this year's money first, and an earlier year's invoice lapses"
    with scenarios {
  input = """
    year 2026
    line PAVING General Streets
    tolerance 5% 100
    budget PAVING 2,000
    order PO-1 PAVING 1,000
    bill PO-1 400 INV-1
    order PO-2 PAVING 500
    year 2027
    budget PAVING 300
    credit PO-1 25 INV-1
    amend PO-1 PAVING +100
    bill PO-1 650 INV-2
    credit PO-1 80 INV-2
    final PO-2 520 INV-3
    credit PO-2 60 INV-3

    """

  stdout = """
    Balances for 2026

    Department and line  Fund       Budget  Carried   Spent  Committed  Available  Lapsed
    Streets                       2,000.00     0.00  400.00   1,100.00     500.00    0.00
      PAVING             General  2,000.00     0.00  400.00   1,100.00     500.00    0.00
    All departments               2,000.00     0.00  400.00   1,100.00     500.00    0.00

    Still committed  Order  Amount  Of which carried
      PAVING         PO-1   600.00              0.00
      PAVING         PO-2   500.00              0.00

    Balances for 2027

    Department and line  Fund     Budget   Carried     Spent  Committed  Available  Lapsed
    Streets                       300.00  1,060.00  1,030.00     130.00     200.00   65.00
      PAVING             General  300.00  1,060.00  1,030.00     130.00     200.00   65.00
    All departments               300.00  1,060.00  1,030.00     130.00     200.00   65.00

    Still committed  Order  Amount  Of which carried
      PAVING         PO-1   130.00             30.00

    """

  expect run_balances(input) == CommandResult { stdout }
}

test "compare traces a repeated invoice, a credit and an excess" with scenarios {
  rows = """
    tolerance 10% 100
    budget PAVING 2,000
    budget MAINS 2,000
    order PO-1 PAVING 500
    bill PO-1 200 INV-1
    bill PO-1 200 INV-1
    final PO-1 50 INV-2
    order PO-2 MAINS 400
    bill PO-2 100 INV-3
    credit PO-2 30 INV-3
    final PO-2 250 INV-4
    credit PO-2 10 INV-4
    order PO-3 PAVING 300 MAINS 100
    bill PO-3 400
    final PO-3 20

    """

  stdout = """
    Available money in 2026

    Department and line  Fund     Old module       New  Difference
    Streets                         1,230.00  1,435.00     -205.00
      PAVING             General    1,230.00  1,435.00     -205.00
    Utilities                       1,550.00  1,585.00      -35.00
      MAINS              Water      1,550.00  1,585.00      -35.00
    All departments                 2,780.00  3,020.00     -240.00

    PAVING differs by -205.00
      row 10  PO-1  -200.00  the two sides have disagreed about this order since row 9
      row 18  PO-3    -5.00  the old module shares a bill above its order differently

    MAINS differs by -35.00
      row 14  PO-2  -30.00  the two sides have disagreed about this order since row 13
      row 15  PO-2  -10.00  accepted, but the old module can't record a credit
      row 18  PO-3    5.00  the old module shares a bill above its order differently

    Bills that only one side paid
      row 9   PO-1  200.00  refused, as invoice INV-1 has already been paid, but the old module posted it
      row 13  PO-2   30.00  accepted, but the old module can't record a credit
      row 15  PO-2   10.00  accepted, but the old module can't record a credit

    """

  expect run_compare(two_lines + rows) == CommandResult { exit_code: 1, stdout }
}

test "a refused credit, or one for an earlier year's invoice, is no disagreement" with scenarios {
  input = """
    year 2026
    line PAVING General Streets
    tolerance 5% 100
    budget PAVING 1,000
    order PO-1 PAVING 600
    bill PO-1 200 INV-1
    credit PO-1 200.01 INV-1
    year 2027
    budget PAVING 100
    credit PO-1 50 INV-1
    final PO-1 430 INV-2

    """

  stdout = """
    Available money in 2026

    Department and line  Fund     Old module     New  Difference
    Streets                           400.00  400.00        0.00
      PAVING             General      400.00  400.00        0.00
    All departments                   400.00  400.00        0.00

    The two sides never differed in available money or bills paid.

    Available money in 2027

    Department and line  Fund     Old module    New  Difference
    Streets                            70.00  70.00        0.00
      PAVING             General       70.00  70.00        0.00
    All departments                    70.00  70.00        0.00

    The two sides never differed in available money or bills paid.

    """

  expect run_compare(input) == CommandResult { stdout }
}

test "a reopened order takes new bills, and refuses an invoice that it has paid" with scenarios {
  rows = """
    order PO-1 PAVING 400 MAINS 200
    final PO-1 150 INV-1
    bill PO-1 60 INV-2
    reopen PO-1
    bill PO-1 150 INV-1
    bill PO-1 60 INV-2

    """

  stdout = """
    Balances for 2026

    Department and line  Fund       Budget  Carried   Spent  Committed  Available  Lapsed
    Streets                       1,000.00     0.00  140.00     260.00     600.00    0.00
      PAVING             General  1,000.00     0.00  140.00     260.00     600.00    0.00
    Utilities                     1,000.00     0.00   70.00     130.00     800.00    0.00
      MAINS              Water    1,000.00     0.00   70.00     130.00     800.00    0.00
    All departments               2,000.00     0.00  210.00     390.00   1,400.00    0.00

    Still committed  Order  Amount  Of which carried
      PAVING         PO-1   260.00              0.00
      MAINS          PO-1   130.00              0.00

    Refused
      row 8, PO-1: the order is closed
      row 10, PO-1: invoice INV-1 has already been paid

    """

  expect run_balances(two_funds + rows) == CommandResult { stdout }
}

test "only a closed order is reopened, and it may be closed and reopened again" with scenarios {
  rows = """
    reopen PO-1
    order PO-1 PAVING 300
    reopen PO-1
    cancel PO-1
    reopen PO-1
    reopen PO-1
    amend PO-1 MAINS 100
    final PO-1 100
    reopen PO-1
    year 2027
    bill PO-1 40

    """

  stdout = """
    Balances for 2026

    Department and line  Fund       Budget  Carried   Spent  Committed  Available  Lapsed
    Streets                       1,000.00     0.00   75.00     225.00     700.00    0.00
      PAVING             General  1,000.00     0.00   75.00     225.00     700.00    0.00
    Utilities                     1,000.00     0.00   25.00      75.00     900.00    0.00
      MAINS              Water    1,000.00     0.00   25.00      75.00     900.00    0.00
    All departments               2,000.00     0.00  100.00     300.00   1,600.00    0.00

    Still committed  Order  Amount  Of which carried
      PAVING         PO-1   225.00              0.00
      MAINS          PO-1    75.00              0.00

    Refused
      row 6, PO-1: there's no such order
      row 8, PO-1: the order isn't closed
      row 11, PO-1: the order isn't closed

    Balances for 2027

    Department and line  Fund     Budget  Carried  Spent  Committed  Available  Lapsed
    Streets                         0.00   225.00  30.00     195.00       0.00    0.00
      PAVING             General    0.00   225.00  30.00     195.00       0.00    0.00
    Utilities                       0.00    75.00  10.00      65.00       0.00    0.00
      MAINS              Water      0.00    75.00  10.00      65.00       0.00    0.00
    All departments                 0.00   300.00  40.00     260.00       0.00    0.00

    Still committed  Order  Amount  Of which carried
      PAVING         PO-1   195.00            195.00
      MAINS          PO-1    65.00             65.00

    """

  expect run_balances(two_funds + rows) == CommandResult { stdout }
}

test "reopening leaves credits as they were, and may hold nothing" with scenarios {
  rows = """
    order PO-1 PAVING 500
    final PO-1 200 INV-1
    credit PO-1 50 INV-1
    reopen PO-1
    credit PO-1 20 INV-1
    order PO-2 MAINS 100
    final PO-2 100
    reopen PO-2
    bill PO-2 1
    amend PO-2 MAINS 25

    """

  stdout = """
    Balances for 2026

    Department and line  Fund       Budget  Carried   Spent  Committed  Available  Lapsed
    Streets                       1,000.00     0.00  130.00     320.00     550.00    0.00
      PAVING             General  1,000.00     0.00  130.00     320.00     550.00    0.00
    Utilities                     1,000.00     0.00  100.00      25.00     875.00    0.00
      MAINS              Water    1,000.00     0.00  100.00      25.00     875.00    0.00
    All departments               2,000.00     0.00  230.00     345.00   1,425.00    0.00

    Still committed  Order  Amount  Of which carried
      PAVING         PO-1   320.00              0.00
      MAINS          PO-2    25.00              0.00

    Refused
      row 14, PO-2: the bill is more than the 0.00 that the order has left

    """

  expect run_balances(two_funds + rows) == CommandResult { stdout }
}

test "an order's excesses share one tolerance, however often it's reopened" with scenarios {
  rows = """
    tolerance 10% 10
    order PO-1 PAVING 100
    final PO-1 110 INV-1
    reopen PO-1
    final PO-1 10 INV-2
    tolerance 0% 0
    amend PO-1 PAVING 20
    final PO-1 20 INV-2
    tolerance 10% 500
    order PO-2 MAINS 100
    final PO-2 106 INV-1
    reopen PO-2
    final PO-2 4.01 INV-2
    final PO-2 4 INV-2

    """

  stdout = """
    Balances for 2026

    Department and line  Fund       Budget  Carried   Spent  Committed  Available  Lapsed
    Streets                       1,000.00     0.00  130.00       0.00     870.00    0.00
      PAVING             General  1,000.00     0.00  130.00       0.00     870.00    0.00
    Utilities                     1,000.00     0.00  110.00       0.00     890.00    0.00
      MAINS              Water    1,000.00     0.00  110.00       0.00     890.00    0.00
    All departments               2,000.00     0.00  240.00       0.00   1,760.00    0.00

    Refused
      row 10, PO-1: the bill is more than the 0.00 that the order has left
      row 18, PO-2: the bill is more than the 0.00 that the order has left

    """

  expect run_balances(two_funds + rows) == CommandResult { stdout }
}

test "an excess still counts after it's credited" with scenarios {
  rows = """
    tolerance 10% 500
    order PO-1 PAVING 200 MAINS 100
    final PO-1 330 INV-1
    reopen PO-1
    credit PO-1 330 INV-1
    final PO-1 363.01 INV-1
    final PO-1 363 INV-1

    """

  stdout = """
    Balances for 2026

    Department and line  Fund       Budget  Carried  Spent  Committed  Available  Lapsed
    Streets                       1,000.00     0.00   0.00     220.00     780.00    0.00
      PAVING             General  1,000.00     0.00   0.00     220.00     780.00    0.00
    Utilities                     1,000.00     0.00   0.00     110.00     890.00    0.00
      MAINS              Water    1,000.00     0.00   0.00     110.00     890.00    0.00
    All departments               2,000.00     0.00   0.00     330.00   1,670.00    0.00

    Still committed  Order  Amount  Of which carried
      PAVING         PO-1   220.00              0.00
      MAINS          PO-1   110.00              0.00

    Refused
      row 11, PO-1: the bill is more than the 330.00 that the order has left
      row 12, PO-1: the bill is more than the 330.00 that the order has left

    """

  expect run_balances(two_funds + rows) == CommandResult { stdout }
}

test "an earlier year's excess counts, and isn't part of what the percentage is of" with scenarios {
  rows = """
    tolerance 10% 500
    order PO-1 PAVING 200 MAINS 100
    final PO-1 330 INV-1
    reopen PO-1
    credit PO-1 30 INV-1
    year 2027
    budget PAVING 1,000
    budget MAINS 1,000
    final PO-1 30.01 INV-2
    amend PO-1 PAVING 100 MAINS 50
    final PO-1 195.01 INV-2
    final PO-1 195 INV-2

    """

  stdout = """
    Balances for 2026

    Department and line  Fund       Budget  Carried   Spent  Committed  Available  Lapsed
    Streets                       1,000.00     0.00  200.00      20.00     780.00    0.00
      PAVING             General  1,000.00     0.00  200.00      20.00     780.00    0.00
    Utilities                     1,000.00     0.00  100.00      10.00     890.00    0.00
      MAINS              Water    1,000.00     0.00  100.00      10.00     890.00    0.00
    All departments               2,000.00     0.00  300.00      30.00   1,670.00    0.00

    Still committed  Order  Amount  Of which carried
      PAVING         PO-1    20.00              0.00
      MAINS          PO-1    10.00              0.00

    Balances for 2027

    Department and line  Fund       Budget  Carried   Spent  Committed  Available  Lapsed
    Streets                       1,000.00    20.00  130.00       0.00     890.00    0.00
      PAVING             General  1,000.00    20.00  130.00       0.00     890.00    0.00
    Utilities                     1,000.00    10.00   65.00       0.00     945.00    0.00
      MAINS              Water    1,000.00    10.00   65.00       0.00     945.00    0.00
    All departments               2,000.00    30.00  195.00       0.00   1,835.00    0.00

    Refused
      row 14, PO-1: the bill is more than the 30.00 that the order has left
      row 16, PO-1: the bill is more than the 180.00 that the order has left

    """

  expect run_balances(two_funds + rows) == CommandResult { stdout }
}

test "compare traces a reopening, and lists only the bills after it" with scenarios {
  rows = """
    order PO-1 PAVING 400 MAINS 200
    final PO-1 150 INV-1
    reopen PO-1
    bill PO-1 60 INV-2
    final PO-1 300 INV-3

    """

  stdout = """
    Available money in 2026

    Department and line  Fund     Old module       New  Difference
    Streets                           900.00    660.00      240.00
      PAVING             General      900.00    660.00      240.00
    Utilities                         950.00    830.00      120.00
      MAINS              Water        950.00    830.00      120.00
    All departments                 1,850.00  1,490.00      360.00

    PAVING differs by 240.00
      row 8   PO-1  300.00  accepted, but the old module can't reopen an order
      row 10  PO-1  -60.00  accepted, but the old module had closed the order

    MAINS differs by 120.00
      row 8   PO-1  150.00  accepted, but the old module can't reopen an order
      row 10  PO-1  -30.00  accepted, but the old module had closed the order

    Bills that only one side paid
      row 9   PO-1   60.00  accepted, but the old module had closed the order
      row 10  PO-1  300.00  accepted, but the old module had closed the order

    """

  expect run_compare(two_funds + rows) == CommandResult { exit_code: 1, stdout }
}

test "a reopen that's refused or moves no money is no difference" with scenarios {
  rows = """
    reopen PO-1
    order PO-1 PAVING 100
    reopen PO-1
    final PO-1 100
    reopen PO-1

    """

  stdout = """
    Available money in 2026

    Department and line  Fund     Old module       New  Difference
    Streets                           900.00    900.00        0.00
      PAVING             General      900.00    900.00        0.00
    Utilities                       1,000.00  1,000.00        0.00
      MAINS              Water      1,000.00  1,000.00        0.00
    All departments                 1,900.00  1,900.00        0.00

    The two sides never differed in available money or bills paid.

    """

  expect run_compare(two_funds + rows) == CommandResult { stdout }
}

test "an invoice number's case is ignored, and a refusal spells it as its row does" with scenarios {
  rows = """
    line ENGINES General Fire Station #2
    order PO-1 PAVING 200
    bill PO-1 40 INV-7
    bill PO-1 40 inv-7
    credit PO-1 40.01 Inv-7
    credit PO-1 40 inv-7
    bill PO-1 35 iNV-7
    final PO-1 35 INV-7
    bill PO-1 10 INV7
    bill PO-1 5 #7
    bill po-1 1 INV-8
      # a comment # may have more

    """

  stdout = """
    Balances for 2026

    Department and line  Fund       Budget  Carried  Spent  Committed  Available  Lapsed
    Streets                       1,000.00     0.00  50.00     150.00     800.00    0.00
      PAVING             General  1,000.00     0.00  50.00     150.00     800.00    0.00
    Utilities                     1,000.00     0.00   0.00       0.00   1,000.00    0.00
      MAINS              Water    1,000.00     0.00   0.00       0.00   1,000.00    0.00
    Fire Station #2                   0.00     0.00   0.00       0.00       0.00    0.00
      ENGINES            General      0.00     0.00   0.00       0.00       0.00    0.00
    All departments               2,000.00     0.00  50.00     150.00   1,800.00    0.00

    Still committed  Order  Amount  Of which carried
      PAVING         PO-1   150.00              0.00

    Refused
      row 9, PO-1: invoice inv-7 has already been paid
      row 10, PO-1: the credit is more than the 40.00 left of invoice Inv-7
      row 13, PO-1: invoice INV-7 has already been paid
      row 16, po-1: there's no such order

    """

  expect run_balances(two_funds + rows) == CommandResult { stdout }
}

test "a year differs if the two sides charged a bill to different lines" with scenarios {
  rows = """
    budget PAVING 1,000
    order PO-1 PAVING 100
    amend PO-1 PAVING -100 MAINS 100
    year 2027
    final PO-1 100

    """

  stdout = """
    Available money in 2026

    Department and line  Fund     Old module     New  Difference
    Streets                         1,000.00  900.00      100.00
      PAVING             General    1,000.00  900.00      100.00
    Utilities                        -100.00    0.00     -100.00
      MAINS              Water       -100.00    0.00     -100.00
    All departments                   900.00  900.00        0.00

    PAVING differs by 100.00
      row 6  PO-1  100.00  refused, as it would overdraw MAINS, but the old module posted it

    MAINS differs by -100.00
      row 6  PO-1  -100.00  refused, as it would overdraw MAINS, but the old module posted it

    Available money in 2027

    Department and line  Fund     Old module   New  Difference
    Streets                             0.00  0.00        0.00
      PAVING             General        0.00  0.00        0.00
    Utilities                           0.00  0.00        0.00
      MAINS              Water          0.00  0.00        0.00
    All departments                     0.00  0.00        0.00

    Bills that the two sides charged differently
      row 8  PO-1  100.00  less charged to PAVING by the old module
      row 8  PO-1  100.00  more charged to MAINS by the old module

    """

  expect run_compare(two_lines + rows) == CommandResult { exit_code: 1, stdout }
}

test "different charges come last, by row and line, and only after a disagreement" with scenarios {
  rows = """
    order PO-1 PAVING 2,000 MAINS 300
    order PO-1 MAINS 100 PAVING 200
    order PO-2 PAVING 200 MAINS 100
    bill PO-2 1 INV-1
    bill PO-1 150 INV-1
    bill PO-1 12 inv-1
    final PO-1 9 INV-2

    """

  stdout = """
    Available money in 2026

    Department and line  Fund     Old module       New  Difference
    Streets                           800.00    694.00      106.00
      PAVING             General      800.00    694.00      106.00
    Utilities                         729.00    847.00     -118.00
      MAINS              Water        729.00    847.00     -118.00
    All departments                 1,529.00  1,541.00      -12.00

    PAVING differs by 106.00
      row 7   PO-1  200.00  accepted, but the old module already had an order with that number
      row 12  PO-1  -94.00  the two sides have disagreed about this order since row 6

    MAINS differs by -118.00
      row 6   PO-1  -300.00  refused, as it would overdraw PAVING, but the old module posted part of it
      row 7   PO-1   100.00  accepted, but the old module already had an order with that number
      row 12  PO-1    82.00  the two sides have disagreed about this order since row 6

    Bills that only one side paid
      row 11  PO-1  12.00  refused, as invoice inv-1 has already been paid, but the old module posted it

    Bills that the two sides charged differently
      row 10  PO-1  100.00  less charged to PAVING by the old module
      row 10  PO-1  100.00  more charged to MAINS by the old module
      row 12  PO-1    6.00  less charged to PAVING by the old module
      row 12  PO-1    6.00  more charged to MAINS by the old module

    """

  expect run_compare(two_funds + rows) == CommandResult { exit_code: 1, stdout }
}
