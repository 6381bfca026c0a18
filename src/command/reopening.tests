// Worked examples of reopening a closed order.
import server/scenarios { CommandResult }
import ../main { run_balances, two_funds }

with scenarios

test "a reopened order takes new bills, and refuses an invoice that it has paid" {
  rows = """
    order PO-1 PAVING 400 MAINS 200
    final PO-1 150 INV-1
    bill PO-1 60 INV-2
    reopen PO-1
    bill PO-1 150 INV-1
    bill PO-1 60 INV-2

    """

  stdout = """
    Balances for 2026

    Department and line  Fund       Budget  Carried   Spent  Committed  Available  Lapsed
    Streets                       1,000.00     0.00  140.00     260.00     600.00    0.00
      PAVING             General  1,000.00     0.00  140.00     260.00     600.00    0.00
    Utilities                     1,000.00     0.00   70.00     130.00     800.00    0.00
      MAINS              Water    1,000.00     0.00   70.00     130.00     800.00    0.00
    All departments               2,000.00     0.00  210.00     390.00   1,400.00    0.00

    Still committed  Order  Amount  Of which carried
      PAVING         PO-1   260.00              0.00
      MAINS          PO-1   130.00              0.00

    Refused
      row 8, PO-1: the order is closed
      row 10, PO-1: invoice INV-1 has already been paid

    """

  expect run_balances(two_funds + rows) == CommandResult { stdout }
}

test "only a closed order is reopened, and it may be closed and reopened again" {
  rows = """
    reopen PO-1
    order PO-1 PAVING 300
    reopen PO-1
    cancel PO-1
    reopen PO-1
    reopen PO-1
    amend PO-1 MAINS 100
    final PO-1 100
    reopen PO-1
    year 2027
    bill PO-1 40

    """

  stdout = """
    Balances for 2026

    Department and line  Fund       Budget  Carried   Spent  Committed  Available  Lapsed
    Streets                       1,000.00     0.00   75.00     225.00     700.00    0.00
      PAVING             General  1,000.00     0.00   75.00     225.00     700.00    0.00
    Utilities                     1,000.00     0.00   25.00      75.00     900.00    0.00
      MAINS              Water    1,000.00     0.00   25.00      75.00     900.00    0.00
    All departments               2,000.00     0.00  100.00     300.00   1,600.00    0.00

    Still committed  Order  Amount  Of which carried
      PAVING         PO-1   225.00              0.00
      MAINS          PO-1    75.00              0.00

    Refused
      row 6, PO-1: there's no such order
      row 8, PO-1: the order isn't closed
      row 11, PO-1: the order isn't closed

    Balances for 2027

    Department and line  Fund     Budget  Carried  Spent  Committed  Available  Lapsed
    Streets                         0.00   225.00  30.00     195.00       0.00    0.00
      PAVING             General    0.00   225.00  30.00     195.00       0.00    0.00
    Utilities                       0.00    75.00  10.00      65.00       0.00    0.00
      MAINS              Water      0.00    75.00  10.00      65.00       0.00    0.00
    All departments                 0.00   300.00  40.00     260.00       0.00    0.00

    Still committed  Order  Amount  Of which carried
      PAVING         PO-1   195.00            195.00
      MAINS          PO-1    65.00             65.00

    """

  expect run_balances(two_funds + rows) == CommandResult { stdout }
}

test "reopening leaves credits as they were, and may hold nothing" {
  rows = """
    order PO-1 PAVING 500
    final PO-1 200 INV-1
    credit PO-1 50 INV-1
    reopen PO-1
    credit PO-1 20 INV-1
    order PO-2 MAINS 100
    final PO-2 100
    reopen PO-2
    bill PO-2 1
    amend PO-2 MAINS 25

    """

  stdout = """
    Balances for 2026

    Department and line  Fund       Budget  Carried   Spent  Committed  Available  Lapsed
    Streets                       1,000.00     0.00  130.00     320.00     550.00    0.00
      PAVING             General  1,000.00     0.00  130.00     320.00     550.00    0.00
    Utilities                     1,000.00     0.00  100.00      25.00     875.00    0.00
      MAINS              Water    1,000.00     0.00  100.00      25.00     875.00    0.00
    All departments               2,000.00     0.00  230.00     345.00   1,425.00    0.00

    Still committed  Order  Amount  Of which carried
      PAVING         PO-1   320.00              0.00
      MAINS          PO-2    25.00              0.00

    Refused
      row 14, PO-2: the bill is more than the 0.00 that the order has left

    """

  expect run_balances(two_funds + rows) == CommandResult { stdout }
}

test "a reopening is refused until every line has its part available" {
  rows = """
    order PO-1 MAINS 300 PAVING 600
    cancel PO-1
    order PO-2 PAVING 400.01 MAINS 700.01
    reopen PO-1
    amend PO-2 MAINS -0.01
    reopen PO-1
    amend PO-2 PAVING -0.01
    reopen PO-1

    """

  stdout = """
    Balances for 2026

    Department and line  Fund       Budget  Carried  Spent  Committed  Available  Lapsed
    Streets                       1,000.00     0.00   0.00   1,000.00       0.00    0.00
      PAVING             General  1,000.00     0.00   0.00   1,000.00       0.00    0.00
    Utilities                     1,000.00     0.00   0.00   1,000.00       0.00    0.00
      MAINS              Water    1,000.00     0.00   0.00   1,000.00       0.00    0.00
    All departments               2,000.00     0.00   0.00   2,000.00       0.00    0.00

    Still committed  Order  Amount  Of which carried
      PAVING         PO-1   600.00              0.00
      PAVING         PO-2   400.00              0.00
      MAINS          PO-1   300.00              0.00
      MAINS          PO-2   700.00              0.00

    Refused
      row 9, PO-1: it would overdraw MAINS
      row 11, PO-1: it would overdraw PAVING

    """

  expect run_balances(two_funds + rows) == CommandResult { stdout }
}

test "a reopening takes back what lapsed this year, and otherwise needs this year's money" {
  rows = """
    order PO-1 PAVING 600
    order PO-2 MAINS 200
    final PO-2 50
    year 2027
    budget PAVING 100
    amend PO-1 PAVING 40
    final PO-1 250
    reopen PO-1
    budget MAINS 149.99
    reopen PO-2
    budget MAINS 0.01
    reopen PO-2

    """

  stdout = """
    Balances for 2026

    Department and line  Fund       Budget  Carried  Spent  Committed  Available  Lapsed
    Streets                       1,000.00     0.00   0.00     600.00     400.00    0.00
      PAVING             General  1,000.00     0.00   0.00     600.00     400.00    0.00
    Utilities                     1,000.00     0.00  50.00       0.00     950.00    0.00
      MAINS              Water    1,000.00     0.00  50.00       0.00     950.00    0.00
    All departments               2,000.00     0.00  50.00     600.00   1,350.00    0.00

    Still committed  Order  Amount  Of which carried
      PAVING         PO-1   600.00              0.00

    Balances for 2027

    Department and line  Fund     Budget  Carried   Spent  Committed  Available  Lapsed
    Streets                       100.00   600.00  250.00     390.00      60.00    0.00
      PAVING             General  100.00   600.00  250.00     390.00      60.00    0.00
    Utilities                     150.00     0.00    0.00     150.00       0.00    0.00
      MAINS              Water    150.00     0.00    0.00     150.00       0.00    0.00
    All departments               250.00   600.00  250.00     540.00      60.00    0.00

    Still committed  Order  Amount  Of which carried
      PAVING         PO-1   390.00            350.00
      MAINS          PO-2   150.00              0.00

    Refused
      row 15, PO-2: it would overdraw MAINS

    """

  expect run_balances(two_funds + rows) == CommandResult { stdout }
}
