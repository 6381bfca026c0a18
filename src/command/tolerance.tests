// Worked examples of final bills that are above what their orders have left.
import server/scenarios { CommandResult }
import ../main { run_balances, two_funds, two_lines }

with scenarios

test "a final bill may be over by the smaller of the percentage and the cap" {
  input = """
    year 2026
    line PAVING General Streets
    budget PAVING 30,000
    order PO-1 PAVING 1,000
    final PO-1 1,000.01
    tolerance 2.5% 250
    amend PO-1 PAVING +200.30
    bill PO-1 1,100
    bill PO-1 100.31
    final PO-1 130.31
    final PO-1 130.30
    order PO-2 PAVING 20,000
    final PO-2 20,250.01
    final PO-2 20,250
    order PO-3 PAVING 100
    tolerance 0% 0
    final PO-3 100.01

    """

  stdout = """
    Balances for 2026

    Department and line  Fund        Budget  Carried      Spent  Committed  Available  Lapsed
    Streets                       30,000.00     0.00  21,480.30     100.00   8,419.70    0.00
      PAVING             General  30,000.00     0.00  21,480.30     100.00   8,419.70    0.00
    All departments               30,000.00     0.00  21,480.30     100.00   8,419.70    0.00

    Still committed  Order  Amount  Of which carried
      PAVING         PO-3   100.00              0.00

    Refused
      row 5, PO-1: the bill is more than the 1,000.00 that the order has left
      row 9, PO-1: the bill is more than the 100.30 that the order has left
      row 10, PO-1: the bill is more than the 100.30 that the order has left
      row 13, PO-2: the bill is more than the 20,000.00 that the order has left
      row 17, PO-3: the bill is more than the 100.00 that the order has left

    """

  expect run_balances(input) == CommandResult { stdout }
}

test "an excess is shared by the order's amounts, out of this year's money" {
  rows = """
    tolerance 10% 500
    budget PAVING 2,000
    budget MAINS 2,000
    order PO-1 PAVING 600 MAINS 300
    order PO-2 MAINS 100 PAVING 100
    bill PO-2 200
    year 2027
    budget PAVING 100
    budget MAINS 19.99
    final PO-1 960 INV-1
    budget MAINS 5.02
    final PO-1 960 INV-1
    final PO-2 10.01

    """

  stdout = """
    Balances for 2026

    Department and line  Fund       Budget  Carried   Spent  Committed  Available  Lapsed
    Streets                       2,000.00     0.00  100.00     600.00   1,300.00    0.00
      PAVING             General  2,000.00     0.00  100.00     600.00   1,300.00    0.00
    Utilities                     2,000.00     0.00  100.00     300.00   1,600.00    0.00
      MAINS              Water    2,000.00     0.00  100.00     300.00   1,600.00    0.00
    All departments               4,000.00     0.00  200.00     900.00   2,900.00    0.00

    Still committed  Order  Amount  Of which carried
      PAVING         PO-1   600.00              0.00
      MAINS          PO-1   300.00              0.00

    Balances for 2027

    Department and line  Fund     Budget  Carried   Spent  Committed  Available  Lapsed
    Streets                       100.00   600.00  645.00       0.00      55.00    0.00
      PAVING             General  100.00   600.00  645.00       0.00      55.00    0.00
    Utilities                      25.01   300.00  325.01       0.00       0.00    0.00
      MAINS              Water     25.01   300.00  325.01       0.00       0.00    0.00
    All departments               125.01   900.00  970.01       0.00      55.00    0.00

    Refused
      row 13, PO-1: it would overdraw MAINS

    """

  expect run_balances(two_lines + rows) == CommandResult { stdout }
}

test "an order's excesses share one tolerance, however often it's reopened" {
  rows = """
    tolerance 10% 10
    order PO-1 PAVING 100
    final PO-1 110 INV-1
    reopen PO-1
    final PO-1 10 INV-2
    tolerance 0% 0
    amend PO-1 PAVING 20
    final PO-1 20 INV-2
    tolerance 10% 500
    order PO-2 MAINS 100
    final PO-2 106 INV-1
    reopen PO-2
    final PO-2 4.01 INV-2
    final PO-2 4 INV-2

    """

  stdout = """
    Balances for 2026

    Department and line  Fund       Budget  Carried   Spent  Committed  Available  Lapsed
    Streets                       1,000.00     0.00  130.00       0.00     870.00    0.00
      PAVING             General  1,000.00     0.00  130.00       0.00     870.00    0.00
    Utilities                     1,000.00     0.00  110.00       0.00     890.00    0.00
      MAINS              Water    1,000.00     0.00  110.00       0.00     890.00    0.00
    All departments               2,000.00     0.00  240.00       0.00   1,760.00    0.00

    Refused
      row 10, PO-1: the bill is more than the 0.00 that the order has left
      row 18, PO-2: the bill is more than the 0.00 that the order has left

    """

  expect run_balances(two_funds + rows) == CommandResult { stdout }
}

test "an excess still counts after it's credited" {
  rows = """
    tolerance 10% 500
    order PO-1 PAVING 200 MAINS 100
    final PO-1 330 INV-1
    reopen PO-1
    credit PO-1 330 INV-1
    final PO-1 363.01 INV-1
    final PO-1 363 INV-1

    """

  stdout = """
    Balances for 2026

    Department and line  Fund       Budget  Carried  Spent  Committed  Available  Lapsed
    Streets                       1,000.00     0.00   0.00     220.00     780.00    0.00
      PAVING             General  1,000.00     0.00   0.00     220.00     780.00    0.00
    Utilities                     1,000.00     0.00   0.00     110.00     890.00    0.00
      MAINS              Water    1,000.00     0.00   0.00     110.00     890.00    0.00
    All departments               2,000.00     0.00   0.00     330.00   1,670.00    0.00

    Still committed  Order  Amount  Of which carried
      PAVING         PO-1   220.00              0.00
      MAINS          PO-1   110.00              0.00

    Refused
      row 11, PO-1: the bill is more than the 330.00 that the order has left
      row 12, PO-1: the bill is more than the 330.00 that the order has left

    """

  expect run_balances(two_funds + rows) == CommandResult { stdout }
}

test "an earlier year's excess counts, and isn't part of what the percentage is of" {
  rows = """
    tolerance 10% 500
    order PO-1 PAVING 200 MAINS 100
    final PO-1 330 INV-1
    reopen PO-1
    credit PO-1 30 INV-1
    year 2027
    budget PAVING 1,000
    budget MAINS 1,000
    final PO-1 30.01 INV-2
    amend PO-1 PAVING 100 MAINS 50
    final PO-1 195.01 INV-2
    final PO-1 195 INV-2

    """

  stdout = """
    Balances for 2026

    Department and line  Fund       Budget  Carried   Spent  Committed  Available  Lapsed
    Streets                       1,000.00     0.00  200.00      20.00     780.00    0.00
      PAVING             General  1,000.00     0.00  200.00      20.00     780.00    0.00
    Utilities                     1,000.00     0.00  100.00      10.00     890.00    0.00
      MAINS              Water    1,000.00     0.00  100.00      10.00     890.00    0.00
    All departments               2,000.00     0.00  300.00      30.00   1,670.00    0.00

    Still committed  Order  Amount  Of which carried
      PAVING         PO-1    20.00              0.00
      MAINS          PO-1    10.00              0.00

    Balances for 2027

    Department and line  Fund       Budget  Carried   Spent  Committed  Available  Lapsed
    Streets                       1,000.00    20.00  130.00       0.00     890.00    0.00
      PAVING             General  1,000.00    20.00  130.00       0.00     890.00    0.00
    Utilities                     1,000.00    10.00   65.00       0.00     945.00    0.00
      MAINS              Water    1,000.00    10.00   65.00       0.00     945.00    0.00
    All departments               2,000.00    30.00  195.00       0.00   1,835.00    0.00

    Refused
      row 14, PO-1: the bill is more than the 30.00 that the order has left
      row 16, PO-1: the bill is more than the 180.00 that the order has left

    """

  expect run_balances(two_funds + rows) == CommandResult { stdout }
}

test "a second excess is shared with the first, and an order amended below its excess has none" {
  rows = """
    tolerance 100% 500
    order PO-1 PAVING 100
    final PO-1 200
    reopen PO-1
    amend PO-1 MAINS 100
    final PO-1 190
    order PO-2 MAINS 100
    final PO-2 110 INV-1
    reopen PO-2
    credit PO-2 110 INV-1
    amend PO-2 MAINS -105
    final PO-2 5.01
    final PO-2 5

    """

  stdout = """
    Balances for 2026

    Department and line  Fund       Budget  Carried   Spent  Committed  Available  Lapsed
    Streets                       1,000.00     0.00  260.00       0.00     740.00    0.00
      PAVING             General  1,000.00     0.00  260.00       0.00     740.00    0.00
    Utilities                     1,000.00     0.00  135.00       0.00     865.00    0.00
      MAINS              Water    1,000.00     0.00  135.00       0.00     865.00    0.00
    All departments               2,000.00     0.00  395.00       0.00   1,605.00    0.00

    Refused
      row 17, PO-2: the bill is more than the 5.00 that the order has left

    """

  expect run_balances(two_funds + rows) == CommandResult { stdout }
}
