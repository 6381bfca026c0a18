// Worked examples of how `balances` names the lines that the year before left overdrawn.
import server/scenarios { CommandResult }
import ../main { run_balances, two_lines }

with scenarios

test "last year's overdraft follows the refusals, as it stood at year end" {
  input = """
    year 2026
    line PAVING General Streets
    budget PAVING 1,000
    order PO-1 PAVING 1,000
    bill PO-1 300
    budget PAVING -1,000
    year 2027
    budget PAVING 200
    final PO-1 650
    order PO-2 PAVING 200.01

    """

  stdout = """
    Balances for 2026

    Department and line  Fund     Budget  Carried   Spent  Committed  Available  Lapsed
    Streets                         0.00     0.00  300.00     700.00  -1,000.00    0.00
      PAVING             General    0.00     0.00  300.00     700.00  -1,000.00    0.00
    All departments                 0.00     0.00  300.00     700.00  -1,000.00    0.00

    Still committed  Order  Amount  Of which carried
      PAVING         PO-1   700.00              0.00

    Balances for 2027

    Department and line  Fund     Budget  Carried   Spent  Committed  Available  Lapsed
    Streets                       200.00   650.00  650.00       0.00     200.00   50.00
      PAVING             General  200.00   650.00  650.00       0.00     200.00   50.00
    All departments               200.00   650.00  650.00       0.00     200.00   50.00

    Refused
      row 10, PO-2: it would overdraw PAVING

    Overdrawn in 2026, and not charged to this year
      PAVING: 1,000.00, of which 700.00 was carried in open orders

    """

  expect run_balances(input) == CommandResult { stdout }
}

test "just the lines that ended the year overdrawn are named, in the order they were added" {
  rows = """
    line SIGNS General Streets
    line BOOKS General Library
    budget PAVING 100
    budget MAINS 100
    budget SIGNS 100
    budget BOOKS 100
    order PO-1 PAVING 80 SIGNS 80 BOOKS 80
    order PO-2 MAINS 90
    final PO-2 90
    budget SIGNS -50
    budget MAINS -35
    budget PAVING -20.01
    budget BOOKS -60
    budget BOOKS 40
    year 2027

    """

  stdout = """
    Balances for 2026

    Department and line  Fund     Budget  Carried  Spent  Committed  Available  Lapsed
    Streets                       129.99     0.00   0.00     160.00     -30.01    0.00
      PAVING             General   79.99     0.00   0.00      80.00      -0.01    0.00
      SIGNS              General   50.00     0.00   0.00      80.00     -30.00    0.00
    Utilities                      65.00     0.00  90.00       0.00     -25.00    0.00
      MAINS              Water     65.00     0.00  90.00       0.00     -25.00    0.00
    Library                        80.00     0.00   0.00      80.00       0.00    0.00
      BOOKS              General   80.00     0.00   0.00      80.00       0.00    0.00
    All departments               274.99     0.00  90.00     240.00     -55.01    0.00

    Still committed  Order  Amount  Of which carried
      PAVING         PO-1    80.00              0.00
      SIGNS          PO-1    80.00              0.00
      BOOKS          PO-1    80.00              0.00

    Balances for 2027

    Department and line  Fund     Budget  Carried  Spent  Committed  Available  Lapsed
    Streets                         0.00   160.00   0.00     160.00       0.00    0.00
      PAVING             General    0.00    80.00   0.00      80.00       0.00    0.00
      SIGNS              General    0.00    80.00   0.00      80.00       0.00    0.00
    Utilities                       0.00     0.00   0.00       0.00       0.00    0.00
      MAINS              Water      0.00     0.00   0.00       0.00       0.00    0.00
    Library                         0.00    80.00   0.00      80.00       0.00    0.00
      BOOKS              General    0.00    80.00   0.00      80.00       0.00    0.00
    All departments                 0.00   240.00   0.00     240.00       0.00    0.00

    Still committed  Order  Amount  Of which carried
      PAVING         PO-1    80.00             80.00
      SIGNS          PO-1    80.00             80.00
      BOOKS          PO-1    80.00             80.00

    Overdrawn in 2026, and not charged to this year
      PAVING: 0.01, of which 0.01 was carried in open orders
      MAINS: 25.00, of which 0.00 was carried in open orders
      SIGNS: 30.00, of which 30.00 was carried in open orders

    """

  expect run_balances(two_lines + rows) == CommandResult { stdout }
}

test "an overdraft is named for one year, and earlier years' money isn't part of it" {
  input = """
    year 2026
    line PAVING General Streets
    budget PAVING 500
    order PO-1 PAVING 500
    year 2027
    budget PAVING 300
    order PO-2 PAVING 200
    final PO-2 200
    amend PO-1 PAVING +40
    budget PAVING -250
    year 2028
    year 2029

    """

  stdout = """
    Balances for 2026

    Department and line  Fund     Budget  Carried  Spent  Committed  Available  Lapsed
    Streets                       500.00     0.00   0.00     500.00       0.00    0.00
      PAVING             General  500.00     0.00   0.00     500.00       0.00    0.00
    All departments               500.00     0.00   0.00     500.00       0.00    0.00

    Still committed  Order  Amount  Of which carried
      PAVING         PO-1   500.00              0.00

    Balances for 2027

    Department and line  Fund     Budget  Carried   Spent  Committed  Available  Lapsed
    Streets                        50.00   500.00  200.00     540.00    -190.00    0.00
      PAVING             General   50.00   500.00  200.00     540.00    -190.00    0.00
    All departments                50.00   500.00  200.00     540.00    -190.00    0.00

    Still committed  Order  Amount  Of which carried
      PAVING         PO-1   540.00            500.00

    Balances for 2028

    Department and line  Fund     Budget  Carried  Spent  Committed  Available  Lapsed
    Streets                         0.00   540.00   0.00     540.00       0.00    0.00
      PAVING             General    0.00   540.00   0.00     540.00       0.00    0.00
    All departments                 0.00   540.00   0.00     540.00       0.00    0.00

    Still committed  Order  Amount  Of which carried
      PAVING         PO-1   540.00            540.00

    Overdrawn in 2027, and not charged to this year
      PAVING: 190.00, of which 40.00 was carried in open orders

    Balances for 2029

    Department and line  Fund     Budget  Carried  Spent  Committed  Available  Lapsed
    Streets                         0.00   540.00   0.00     540.00       0.00    0.00
      PAVING             General    0.00   540.00   0.00     540.00       0.00    0.00
    All departments                 0.00   540.00   0.00     540.00       0.00    0.00

    Still committed  Order  Amount  Of which carried
      PAVING         PO-1   540.00            540.00

    """

  expect run_balances(input) == CommandResult { stdout }
}
