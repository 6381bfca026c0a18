// Worked examples of the bills that `compare` lists: those that only one side paid, and then those
// that the two sides charged differently.
import server/scenarios { CommandResult }
import ../main { run_compare, two_funds, two_lines }

with scenarios

test "a bill that both sides paid, or that both refused, isn't listed" {
  input = """
    year 2026
    line PAVING General Streets
    budget PAVING 1,000
    order PO-1 PAVING 600
    final PO-1 550
    bill PO-1 20
    bill PO-9 30

    """

  stdout = """
    Available money in 2026

    Department and line  Fund     Old module     New  Difference
    Streets                           450.00  450.00        0.00
      PAVING             General      450.00  450.00        0.00
    All departments                   450.00  450.00        0.00

    The two sides never differed in available money or bills paid.

    """

  expect run_compare(input) == CommandResult { stdout }
}

test "a payment on an order that the ledger refused last year is listed" {
  rows = """
    budget PAVING 1,000
    order PO-1 PAVING 600 MAINS 50
    year 2027
    final PO-1 600

    """

  stdout = """
    Available money in 2026

    Department and line  Fund     Old module       New  Difference
    Streets                           400.00  1,000.00     -600.00
      PAVING             General      400.00  1,000.00     -600.00
    Utilities                           0.00      0.00        0.00
      MAINS              Water          0.00      0.00        0.00
    All departments                   400.00  1,000.00     -600.00

    PAVING differs by -600.00
      row 5  PO-1  -600.00  refused, as it would overdraw MAINS, but the old module posted part of it

    Available money in 2027

    Department and line  Fund     Old module   New  Difference
    Streets                             0.00  0.00        0.00
      PAVING             General        0.00  0.00        0.00
    Utilities                           0.00  0.00        0.00
      MAINS              Water          0.00  0.00        0.00
    All departments                     0.00  0.00        0.00

    Bills that only one side paid
      row 7  PO-1  600.00  refused, as there's no such order, but the old module posted it

    """

  expect run_compare(two_lines + rows) == CommandResult { exit_code: 1, stdout }
}

test "either side's bills are listed, even with a trace, unless they're for 0" {
  rows = """
    budget PAVING 5,000
    order PO-1 PAVING 4,000 MAINS 50
    order PO-22 PAVING 3,000
    order PO-3 PAVING 100
    bill PO-3 40
    bill PO-22 1,250.50
    final PO-3 75
    cancel PO-1
    final PO-22 0

    """

  stdout = """
    Available money in 2026

    Department and line  Fund     Old module       New  Difference
    Streets                         4,885.00  3,649.50    1,235.50
      PAVING             General    4,885.00  3,649.50    1,235.50
    Utilities                           0.00      0.00        0.00
      MAINS              Water          0.00      0.00        0.00
    All departments                 4,885.00  3,649.50    1,235.50

    PAVING differs by 1,235.50
      row 5   PO-1   -4,000.00  refused, as it would overdraw MAINS, but the old module posted part of it
      row 6   PO-22   3,000.00  accepted, but the old module had no money for it
      row 10  PO-3      -15.00  refused, as the bill is more than the 60.00 that the order has left, but the old module posted it
      row 11  PO-1    4,000.00  refused, as there's no such order, but the old module posted it
      row 12  PO-22  -1,749.50  accepted, but the old module had no such order

    Bills that only one side paid
      row 9   PO-22  1,250.50  accepted, but the old module had no such order
      row 10  PO-3      75.00  refused, as the bill is more than the 60.00 that the order has left, but the old module posted it

    """

  expect run_compare(two_lines + rows) == CommandResult { exit_code: 1, stdout }
}

test "a listed bill is a difference, even if no year has a trace" {
  rows = """
    budget PAVING 1,000
    budget MAINS 2,000
    order PO-1 PAVING 1,000 MAINS 2,000
    bill PO-1 500
    year 2027
    amend PO-1 MAINS -1,666.67
    bill PO-1 2,000

    """

  stdout = """
    Available money in 2026

    Department and line  Fund     Old module   New  Difference
    Streets                             0.00  0.00        0.00
      PAVING             General        0.00  0.00        0.00
    Utilities                           0.00  0.00        0.00
      MAINS              Water          0.00  0.00        0.00
    All departments                     0.00  0.00        0.00

    The two sides never differed in available money or bills paid.

    Available money in 2027

    Department and line  Fund     Old module   New  Difference
    Streets                             0.00  0.00        0.00
      PAVING             General        0.00  0.00        0.00
    Utilities                           0.00  0.00        0.00
      MAINS              Water          0.00  0.00        0.00
    All departments                     0.00  0.00        0.00

    Bills that only one side paid
      row 10  PO-1  2,000.00  refused, as the bill is more than the 833.33 that the order has left, but the old module posted it

    """

  expect run_compare(two_lines + rows) == CommandResult { exit_code: 1, stdout }
}

test "a year differs if the two sides charged a bill to different lines" {
  rows = """
    budget PAVING 1,000
    order PO-1 PAVING 100
    amend PO-1 PAVING -100 MAINS 100
    year 2027
    final PO-1 100

    """

  stdout = """
    Available money in 2026

    Department and line  Fund     Old module     New  Difference
    Streets                         1,000.00  900.00      100.00
      PAVING             General    1,000.00  900.00      100.00
    Utilities                        -100.00    0.00     -100.00
      MAINS              Water       -100.00    0.00     -100.00
    All departments                   900.00  900.00        0.00

    PAVING differs by 100.00
      row 6  PO-1  100.00  refused, as it would overdraw MAINS, but the old module posted it

    MAINS differs by -100.00
      row 6  PO-1  -100.00  refused, as it would overdraw MAINS, but the old module posted it

    Available money in 2027

    Department and line  Fund     Old module   New  Difference
    Streets                             0.00  0.00        0.00
      PAVING             General        0.00  0.00        0.00
    Utilities                           0.00  0.00        0.00
      MAINS              Water          0.00  0.00        0.00
    All departments                     0.00  0.00        0.00

    Bills that the two sides charged differently
      row 8  PO-1  100.00  less charged to PAVING by the old module
      row 8  PO-1  100.00  more charged to MAINS by the old module

    """

  expect run_compare(two_lines + rows) == CommandResult { exit_code: 1, stdout }
}

test "different charges come last, by row and line, and only after a disagreement" {
  rows = """
    order PO-1 PAVING 2,000 MAINS 300
    order PO-1 MAINS 100 PAVING 200
    order PO-2 PAVING 200 MAINS 100
    bill PO-2 1 INV-1
    bill PO-1 150 INV-1
    bill PO-1 12 inv-1
    final PO-1 9 INV-2

    """

  stdout = """
    Available money in 2026

    Department and line  Fund     Old module       New  Difference
    Streets                           800.00    694.00      106.00
      PAVING             General      800.00    694.00      106.00
    Utilities                         729.00    847.00     -118.00
      MAINS              Water        729.00    847.00     -118.00
    All departments                 1,529.00  1,541.00      -12.00

    PAVING differs by 106.00
      row 7   PO-1  200.00  accepted, but the old module already had an order with that number
      row 12  PO-1  -94.00  the two sides have disagreed about this order since row 6

    MAINS differs by -118.00
      row 6   PO-1  -300.00  refused, as it would overdraw PAVING, but the old module posted part of it
      row 7   PO-1   100.00  accepted, but the old module already had an order with that number
      row 12  PO-1    82.00  the two sides have disagreed about this order since row 6

    Bills that only one side paid
      row 11  PO-1  12.00  refused, as invoice inv-1 has already been paid, but the old module posted it

    Bills that the two sides charged differently
      row 10  PO-1  100.00  less charged to PAVING by the old module
      row 10  PO-1  100.00  more charged to MAINS by the old module
      row 12  PO-1    6.00  less charged to PAVING by the old module
      row 12  PO-1    6.00  more charged to MAINS by the old module

    """

  expect run_compare(two_funds + rows) == CommandResult { exit_code: 1, stdout }
}

test "after a credit, even an odd cent of a bill is listed as charged differently" {
  rows = """
    order PO-1 MAINS 200 PAVING 100
    bill PO-1 30 INV-1
    credit PO-1 30 INV-1
    bill PO-1 100 INV-2

    """

  stdout = """
    Available money in 2026

    Department and line  Fund     Old module       New  Difference
    Streets                           900.00    900.00        0.00
      PAVING             General      900.00    900.00        0.00
    Utilities                         800.00    800.00        0.00
      MAINS              Water        800.00    800.00        0.00
    All departments                 1,700.00  1,700.00        0.00

    Bills that only one side paid
      row 8  PO-1  30.00  accepted, but the old module can't record a credit

    Bills that the two sides charged differently
      row 9  PO-1  0.01  more charged to PAVING by the old module
      row 9  PO-1  0.01  less charged to MAINS by the old module

    """

  expect run_compare(two_funds + rows) == CommandResult { exit_code: 1, stdout }
}
