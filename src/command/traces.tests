// Worked examples of how `compare` traces a difference in available money.
import server/scenarios { CommandResult }
import ../main { run_compare, small_year, two_funds, two_lines }

with scenarios

test "a comparison that finds nothing exits with 0" {
  expected = """
    Available money in 2026

    Department and line  Fund     Old module    New  Difference
    Fire                               55.00  55.00        0.00
      A                  General       55.00  55.00        0.00
    All departments                    55.00  55.00        0.00

    The two sides never differed in available money or bills paid.

    """

  expect run_compare("{small_year}final 1 45") == CommandResult { stdout: expected }
}

test "differences that cancel out are still reported" {
  outcome = run_compare("{small_year}amend 1 A 50\ncancel 1")
  expect outcome.exit_code == 1
  expect outcome.stdout.cut_text("A differs by 0.00\n").1 == """
      row 5  1  -50.00  refused, as it would overdraw A, but the old module posted it
      row 6  1   50.00  the two sides have disagreed about this order since row 5

    """
}

test "a carried order's final bill is traced to both a lapse and rounding" {
  rows = """
    order PO-1 PAVING 200 MAINS 100
    year 2027
    final PO-1 100

    """

  stdout = """
    Available money in 2026

    Department and line  Fund     Old module       New  Difference
    Streets                           800.00    800.00        0.00
      PAVING             General      800.00    800.00        0.00
    Utilities                         900.00    900.00        0.00
      MAINS              Water        900.00    900.00        0.00
    All departments                 1,700.00  1,700.00        0.00

    The two sides never differed in available money or bills paid.

    Available money in 2027

    Department and line  Fund     Old module   New  Difference
    Streets                           133.34  0.00      133.34
      PAVING             General      133.34  0.00      133.34
    Utilities                          66.66  0.00       66.66
      MAINS              Water         66.66  0.00       66.66
    All departments                   200.00  0.00      200.00

    PAVING differs by 133.34
      row 8  PO-1  133.33  released from a previous year's order, and the old module added it to this year
      row 8  PO-1    0.01  the old module rounds the shares of a bill differently

    MAINS differs by 66.66
      row 8  PO-1  66.67  released from a previous year's order, and the old module added it to this year
      row 8  PO-1  -0.01  the old module rounds the shares of a bill differently

    """

  expect run_compare(two_funds + rows) == CommandResult { exit_code: 1, stdout }
}

test "after a disagreement, a lapse is traced only as far as the old module released it" {
  rows = """
    order PO-1 PAVING 400
    bill PO-1 150 INV-1
    bill PO-1 150 INV-1
    year 2027
    amend PO-1 PAVING -120
    cancel PO-1

    """

  stdout = """
    Available money in 2026

    Department and line  Fund     Old module       New  Difference
    Streets                           600.00    600.00        0.00
      PAVING             General      600.00    600.00        0.00
    Utilities                       1,000.00  1,000.00        0.00
      MAINS              Water      1,000.00  1,000.00        0.00
    All departments                 1,600.00  1,600.00        0.00

    Bills that only one side paid
      row 8  PO-1  150.00  refused, as invoice INV-1 has already been paid, but the old module posted it

    Available money in 2027

    Department and line  Fund     Old module   New  Difference
    Streets                           100.00  0.00      100.00
      PAVING             General      100.00  0.00      100.00
    Utilities                           0.00  0.00        0.00
      MAINS              Water          0.00  0.00        0.00
    All departments                   100.00  0.00      100.00

    PAVING differs by 100.00
      row 11  PO-1  100.00  released from a previous year's order, and the old module added it to this year

    """

  expect run_compare(two_funds + rows) == CommandResult { exit_code: 1, stdout }
}

test "compare traces a repeated invoice, a credit and an excess" {
  rows = """
    tolerance 10% 100
    budget PAVING 2,000
    budget MAINS 2,000
    order PO-1 PAVING 500
    bill PO-1 200 INV-1
    bill PO-1 200 INV-1
    final PO-1 50 INV-2
    order PO-2 MAINS 400
    bill PO-2 100 INV-3
    credit PO-2 30 INV-3
    final PO-2 250 INV-4
    credit PO-2 10 INV-4
    order PO-3 PAVING 300 MAINS 100
    bill PO-3 400
    final PO-3 20

    """

  stdout = """
    Available money in 2026

    Department and line  Fund     Old module       New  Difference
    Streets                         1,230.00  1,435.00     -205.00
      PAVING             General    1,230.00  1,435.00     -205.00
    Utilities                       1,550.00  1,585.00      -35.00
      MAINS              Water      1,550.00  1,585.00      -35.00
    All departments                 2,780.00  3,020.00     -240.00

    PAVING differs by -205.00
      row 10  PO-1  -200.00  the two sides have disagreed about this order since row 9
      row 18  PO-3    -5.00  the old module shares a bill above its order differently

    MAINS differs by -35.00
      row 14  PO-2  -30.00  the two sides have disagreed about this order since row 13
      row 15  PO-2  -10.00  accepted, but the old module can't record a credit
      row 18  PO-3    5.00  the old module shares a bill above its order differently

    Bills that only one side paid
      row 9   PO-1  200.00  refused, as invoice INV-1 has already been paid, but the old module posted it
      row 13  PO-2   30.00  accepted, but the old module can't record a credit
      row 15  PO-2   10.00  accepted, but the old module can't record a credit

    """

  expect run_compare(two_lines + rows) == CommandResult { exit_code: 1, stdout }
}

test "a refused credit, or one for an earlier year's invoice, is no disagreement" {
  input = """
    year 2026
    line PAVING General Streets
    tolerance 5% 100
    budget PAVING 1,000
    order PO-1 PAVING 600
    bill PO-1 200 INV-1
    credit PO-1 200.01 INV-1
    year 2027
    budget PAVING 100
    credit PO-1 50 INV-1
    final PO-1 430 INV-2

    """

  stdout = """
    Available money in 2026

    Department and line  Fund     Old module     New  Difference
    Streets                           400.00  400.00        0.00
      PAVING             General      400.00  400.00        0.00
    All departments                   400.00  400.00        0.00

    The two sides never differed in available money or bills paid.

    Available money in 2027

    Department and line  Fund     Old module    New  Difference
    Streets                            70.00  70.00        0.00
      PAVING             General       70.00  70.00        0.00
    All departments                    70.00  70.00        0.00

    The two sides never differed in available money or bills paid.

    """

  expect run_compare(input) == CommandResult { stdout }
}

test "compare traces a reopening, and lists only the bills after it" {
  rows = """
    order PO-1 PAVING 400 MAINS 200
    final PO-1 150 INV-1
    reopen PO-1
    bill PO-1 60 INV-2
    final PO-1 300 INV-3

    """

  stdout = """
    Available money in 2026

    Department and line  Fund     Old module       New  Difference
    Streets                           900.00    660.00      240.00
      PAVING             General      900.00    660.00      240.00
    Utilities                         950.00    830.00      120.00
      MAINS              Water        950.00    830.00      120.00
    All departments                 1,850.00  1,490.00      360.00

    PAVING differs by 240.00
      row 8   PO-1  300.00  accepted, but the old module can't reopen an order
      row 10  PO-1  -60.00  accepted, but the old module had closed the order

    MAINS differs by 120.00
      row 8   PO-1  150.00  accepted, but the old module can't reopen an order
      row 10  PO-1  -30.00  accepted, but the old module had closed the order

    Bills that only one side paid
      row 9   PO-1   60.00  accepted, but the old module had closed the order
      row 10  PO-1  300.00  accepted, but the old module had closed the order

    """

  expect run_compare(two_funds + rows) == CommandResult { exit_code: 1, stdout }
}

test "a reopen that's refused or moves no money is no difference" {
  rows = """
    reopen PO-1
    order PO-1 PAVING 100
    reopen PO-1
    final PO-1 100
    reopen PO-1

    """

  stdout = """
    Available money in 2026

    Department and line  Fund     Old module       New  Difference
    Streets                           900.00    900.00        0.00
      PAVING             General      900.00    900.00        0.00
    Utilities                       1,000.00  1,000.00        0.00
      MAINS              Water      1,000.00  1,000.00        0.00
    All departments                 1,900.00  1,900.00        0.00

    The two sides never differed in available money or bills paid.

    """

  expect run_compare(two_funds + rows) == CommandResult { stdout }
}
