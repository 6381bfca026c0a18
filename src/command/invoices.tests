// Worked examples of invoice numbers and credits.
import server/scenarios { CommandResult }
import ../main { run_balances, two_funds }

with scenarios

test "an invoice number is paid once, unless it's credited in full" {
  input = """
    year 2026
    line PAVING General Streets
    budget PAVING 1,000
    order PO-1 PAVING 500
    order PO-2 PAVING 100
    bill PO-1 120 INV-7
    bill PO-1 120 INV-7
    bill PO-2 100.01 INV-7
    final PO-2 90 INV-7
    final PO-2 90 INV-7
    bill PO-1 81 INV-8
    credit PO-1 81 INV-8
    credit PO-1 1 INV-8
    bill PO-1 18 INV-8
    year 2027
    final PO-1 900 INV-7
    bill PO-1 10
    bill PO-1 10

    """

  stdout = """
    Balances for 2026

    Department and line  Fund       Budget  Carried   Spent  Committed  Available  Lapsed
    Streets                       1,000.00     0.00  228.00     362.00     410.00    0.00
      PAVING             General  1,000.00     0.00  228.00     362.00     410.00    0.00
    All departments               1,000.00     0.00  228.00     362.00     410.00    0.00

    Still committed  Order  Amount  Of which carried
      PAVING         PO-1   362.00              0.00

    Refused
      row 7, PO-1: invoice INV-7 has already been paid
      row 8, PO-2: the bill is more than the 100.00 that the order has left
      row 10, PO-2: the order is closed
      row 13, PO-1: the order has no paid invoice INV-8

    Balances for 2027

    Department and line  Fund     Budget  Carried  Spent  Committed  Available  Lapsed
    Streets                         0.00   362.00  20.00     342.00       0.00    0.00
      PAVING             General    0.00   362.00  20.00     342.00       0.00    0.00
    All departments                 0.00   362.00  20.00     342.00       0.00    0.00

    Still committed  Order  Amount  Of which carried
      PAVING         PO-1   342.00            342.00

    Refused
      row 16, PO-1: invoice INV-7 has already been paid

    """

  expect run_balances(input) == CommandResult { stdout }
}

test "an invoice number's case is ignored, and a refusal spells it as its row does" {
  rows = """
    line ENGINES General Fire Station #2
    order PO-1 PAVING 200
    bill PO-1 40 INV-7
    bill PO-1 40 inv-7
    credit PO-1 40.01 Inv-7
    credit PO-1 40 inv-7
    bill PO-1 35 iNV-7
    final PO-1 35 INV-7
    bill PO-1 10 INV7
    bill PO-1 5 #7
    bill po-1 1 INV-8
      # a comment # may have more

    """

  stdout = """
    Balances for 2026

    Department and line  Fund       Budget  Carried  Spent  Committed  Available  Lapsed
    Streets                       1,000.00     0.00  50.00     150.00     800.00    0.00
      PAVING             General  1,000.00     0.00  50.00     150.00     800.00    0.00
    Utilities                     1,000.00     0.00   0.00       0.00   1,000.00    0.00
      MAINS              Water    1,000.00     0.00   0.00       0.00   1,000.00    0.00
    Fire Station #2                   0.00     0.00   0.00       0.00       0.00    0.00
      ENGINES            General      0.00     0.00   0.00       0.00       0.00    0.00
    All departments               2,000.00     0.00  50.00     150.00   1,800.00    0.00

    Still committed  Order  Amount  Of which carried
      PAVING         PO-1   150.00              0.00

    Refused
      row 9, PO-1: invoice inv-7 has already been paid
      row 10, PO-1: the credit is more than the 40.00 left of invoice Inv-7
      row 13, PO-1: invoice INV-7 has already been paid
      row 16, po-1: there's no such order

    """

  expect run_balances(two_funds + rows) == CommandResult { stdout }
}

test "a credit is shared by what each line paid, on an open or a closed order" {
  rows = """
    order PO-1 PAVING 600 MAINS 300
    bill PO-1 300 INV-1
    amend PO-1 MAINS +400
    credit PO-1 100 INV-1
    credit PO-1 200.01 INV-1
    order PO-2 MAINS 100 PAVING 100
    final PO-2 150 INV-2
    credit PO-2 50.01 INV-2
    bill PO-2 5 INV-3
    credit PO-2 5 INV-1
    credit PO-9 5 INV-1

    """

  stdout = """
    Balances for 2026

    Department and line  Fund       Budget  Carried   Spent  Committed  Available  Lapsed
    Streets                       1,000.00     0.00  183.33     466.67     350.00    0.00
      PAVING             General  1,000.00     0.00  183.33     466.67     350.00    0.00
    Utilities                     1,000.00     0.00  116.66     633.33     250.01    0.00
      MAINS              Water    1,000.00     0.00  116.66     633.33     250.01    0.00
    All departments               2,000.00     0.00  299.99   1,100.00     600.01    0.00

    Still committed  Order  Amount  Of which carried
      PAVING         PO-1   466.67              0.00
      MAINS          PO-1   633.33              0.00

    Refused
      row 10, PO-1: the credit is more than the 200.00 left of invoice INV-1
      row 14, PO-2: the order is closed
      row 15, PO-2: the order has no paid invoice INV-1
      row 16, PO-9: there's no such order

    """

  expect run_balances(two_funds + rows) == CommandResult { stdout }
}

test "a credit gives back this year's money first, and an earlier year's invoice lapses" {
  input = """
    year 2026
    line PAVING General Streets
    tolerance 5% 100
    budget PAVING 2,000
    order PO-1 PAVING 1,000
    bill PO-1 400 INV-1
    order PO-2 PAVING 500
    year 2027
    budget PAVING 300
    credit PO-1 25 INV-1
    amend PO-1 PAVING +100
    bill PO-1 650 INV-2
    credit PO-1 80 INV-2
    final PO-2 520 INV-3
    credit PO-2 60 INV-3

    """

  stdout = """
    Balances for 2026

    Department and line  Fund       Budget  Carried   Spent  Committed  Available  Lapsed
    Streets                       2,000.00     0.00  400.00   1,100.00     500.00    0.00
      PAVING             General  2,000.00     0.00  400.00   1,100.00     500.00    0.00
    All departments               2,000.00     0.00  400.00   1,100.00     500.00    0.00

    Still committed  Order  Amount  Of which carried
      PAVING         PO-1   600.00              0.00
      PAVING         PO-2   500.00              0.00

    Balances for 2027

    Department and line  Fund     Budget   Carried     Spent  Committed  Available  Lapsed
    Streets                       300.00  1,060.00  1,030.00     130.00     200.00   65.00
      PAVING             General  300.00  1,060.00  1,030.00     130.00     200.00   65.00
    All departments               300.00  1,060.00  1,030.00     130.00     200.00   65.00

    Still committed  Order  Amount  Of which carried
      PAVING         PO-1   130.00             30.00

    """

  expect run_balances(input) == CommandResult { stdout }
}
