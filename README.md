# Money Already Spoken For

A city sets money aside when it orders something, and releases what's left after the final bill.
`spoken-for` keeps track of that money, so that each department knows what it can still spend.

It takes that job over from the budget office's *old module*, which is written in C, is in legacy/, and
still holds the budget lines. The new record of orders and their money is called the *ledger*. You give
the program a *journal*, which is a text file of budgets, orders and bills. It replays the journal
through both the old module and the ledger, and traces each difference between them to an order.

## An example
Build the program from the top of this project. That needs Stet and a C compiler. If you move the
program afterward, move the whole folder out/.

    stet release -o out/spoken-for

This journal is examples/short.journal. PO-1 is split between two funds, and is partly paid. PO-2 asks
for more than MAINS has left. PO-3 costs less than was set aside for it.

```
year 2026
line PAVING General Streets
line MAINS Water Utilities
budget PAVING 1,000
budget MAINS 500
order PO-1 PAVING 600 MAINS 300
bill PO-1 300 INV-1
order PO-2 PAVING 100 MAINS 250
order PO-3 PAVING 150
final PO-3 120 INV-2
```

The `balances` command shows what each department and line can still spend, the orders that are still
open, and the requests that the ledger refused.

```
$ out/spoken-for balances examples/short.journal
Balances for 2026

Department and line  Fund       Budget  Carried   Spent  Committed  Available  Lapsed
Streets                       1,000.00     0.00  320.00     400.00     280.00    0.00
  PAVING             General  1,000.00     0.00  320.00     400.00     280.00    0.00
Utilities                       500.00     0.00  100.00     200.00     200.00    0.00
  MAINS              Water      500.00     0.00  100.00     200.00     200.00    0.00
All departments               1,500.00     0.00  420.00     600.00     480.00    0.00

Still committed  Order  Amount  Of which carried
  PAVING         PO-1   400.00              0.00
  MAINS          PO-1   200.00              0.00

Refused
  row 8, PO-2: it would overdraw MAINS
```

The `compare` command shows the available money on both sides, and the journal rows behind each
difference. The ledger's column is headed New. Here the ledger refused all of PO-2, while the old module
set aside the part that fit.

```
$ out/spoken-for compare examples/short.journal
Available money in 2026

Department and line  Fund     Old module     New  Difference
Streets                           180.00  280.00     -100.00
  PAVING             General      180.00  280.00     -100.00
Utilities                         200.00  200.00        0.00
  MAINS              Water        200.00  200.00        0.00
All departments                   380.00  480.00     -100.00

PAVING differs by -100.00
  row 8  PO-2  -100.00  refused, as it would overdraw MAINS, but the old module posted part of it
```

## Reading the reports
Both commands report on every year in the journal, and save nothing. A journal of `-` is standard input.

In `balances`, Available is Budget + Carried - Spent - Committed. Carried is earlier years' money for
their own orders. What those orders release moves from there to Lapsed, and can't be spent. A year's
report ends with any lines that the year before left overdrawn, and how much of each overdraft was
carried in open orders. An overdraft changes none of the new year's figures, since covering it is the
council's decision.

In `compare`, a positive difference is money that only the old module would let a department spend. The
two sides *disagree* about an order when one carries out a request for it and the other doesn't, or does
so only in part. The old module can't reopen an order, so an accepted `reopen` is a disagreement, which
is traced where it moves available money. A year may end with two lists, which count as differences too.
- The first has the bills that only one side paid. The old module can't record a credit, so one for this
  year's invoice is listed there, as paid by the old module alone.
- The second has the bills that both sides paid but charged differently, on orders that they had already
  disagreed about. Each line whose charge differs has a row.

The exit code is 1 if `compare` found a difference, 2 for a mistake in the journal or the command line,
and 3 if output was lost or a difference couldn't be traced. If the old module's process is killed during
a replay, there's no report, and the exit code is 101. Otherwise it's 0, even if requests were refused.

## The journal
A journal has one entry on each row, in the order that things happened. Blank rows and rows that start
with `#` are skipped. Amounts are in dollars, as in `1250` or `1,250.75`. Every row, even a comment,
has to be UTF-8 with no control character but the tab.

A comment needs its own row: a word that's just `#` makes any other row malformed. As part of a word,
it's ordinary text, as in `Fire Station #2` or the invoice `#7`.

| Row | Meaning |
|-|-|
| `year 2026` | Comes first. Each later one closes the year before, and carries its open orders forward. |
| `line PAVING General Public Works` | Adds a budget line: its code, its fund in one word, and its department. |
| `budget PAVING 500,000` | Adds to the line's budget for this year. A negative amount is a cut. |
| `order PO-1 PAVING 200 MAINS 100` | Sets money aside on one or more lines. |
| `amend PO-1 PAVING -50 MAINS +80` | Raises or lowers an open order, on any lines. |
| `bill PO-1 120 INV-7` | Pays a partial bill, in proportion to what the order has left on each line. |
| `final PO-1 150 INV-8` | Pays the last bill, releases the remainder and closes the order. |
| `cancel PO-1` | The same as a final bill of 0. |
| `reopen PO-1` | Opens a closed order again. On each line, it holds what its latest final bill or cancellation released there. Its invoices stay paid. |
| `credit PO-1 30 INV-7` | Refunds some or all of a paid invoice, on an open or a closed order. NOTES.md says where the money goes. |
| `tolerance 2.5% 250` | From here on, a final bill may exceed what its order has left by the smaller of 250 and 2.5% of the order as amended, less the order's earlier excesses. |

An `order` row with the number of an accepted order, open or closed, from any year, is a mistake that
ends the replay with no report. A refused order's number can be used again.

An invoice number is one word of ASCII letters, digits and punctuation, which a bill may leave out.
Numbers that differ only in case are the same, but `INV7` and `INV-7` still differ. An order refuses a
number that it has paid, unless that invoice has since been credited in full.

A tolerance's percentage is 0% to 100%, unsigned, with two decimals at most, and its cap can't be
negative. How far a final bill is above what its order has left is its *excess*. An order's excesses
share one tolerance, whichever year they were paid in, credited or not. They aren't part of the amount
that the percentage is of. A bill within what its order has left needs no tolerance.

A `reopen` is refused if it would overdraw a line, as when the released money has since been used.
Carried money that was released this year comes back from Lapsed, and lapses again if it isn't spent.
The rest comes out of this year's available money, and so does all of it if the order was closed in an
earlier year.

## Before you enter a journal
**Check that a journal is whole, and has no row twice.** An unnumbered bill can still be paid twice, if
its order has that much left. A partial credit can still be taken twice, if its invoice has that much
left. Any one word after a bill's amount is its number, so `bill PO-1 1 200` pays 1.00. A last row
that's cut short is believed if it still makes sense, as when `final PO-1 850` becomes `final PO-1 8`.

**To correct a final bill that was paid this year,** enter `reopen`, then `credit`, then the right bill.
A credit that's entered while the order is closed isn't held again, so the order may have too little
left for that bill.

**Leave out a refund of a payment that only the old module made,** such as its second payment of an
invoice. As a `credit`, it would come off the real payment.

## What's proved
Stet proves these rules of the ledger for every input. A *request* is an order, an amendment, a bill, a
cancellation, a credit or a `reopen`. `stet prove --list-claims` lists the claims in full.

- **The figures add up.** A line's available money is its budget plus what was carried, less its
  spending and what open orders hold there, to the cent.
- **No request overdraws a line,** changes a budget or touches another order. A budget cut can still
  overdraw a line.
- **A request is refused only for a true reason,** and then changes nothing. An accepted order or
  amendment changes what its order holds by just the amounts given.
- **A bill adds exactly its amount to spending.** It's paid from what its order holds, apart from any
  excess. Whenever an order pays an excess, all of its excesses together are within the tolerance then
  in force. No order pays an invoice number twice, unless it was credited in full between.
- **Shares are in proportion.** Each line's share of a bill, an excess or a credit is less than a cent
  from exact. No line gets back more of an invoice than it paid.
- **An earlier year's money never enlarges this year's budget.** An open order keeps all that it holds
  across year end, and a closed order holds nothing. No release, credit or reopening turns an earlier
  year's money into this year's.
- **A reopened order holds exactly what its latest closing released** on each line. Reopening changes no
  spending and no invoice.

Two rules of the replay are proved too. It never gets past an order that has an accepted order's number.
And every line that it records as ending a year overdrawn, and no other, is passed to the next year with
the exact amount.

**Where the proofs stop.** Reading the journal, handing its rows and the old module's budgets to the
ledger, and printing the reports are only tested. So are recording each year's lines, and passing on the
part of an overdraft that's in open orders. Nor do the proofs rule out a crash. The ledger stops the
program if a sum overflows, or if it's given an unknown line, a share or a credit that isn't positive,
or a negative bill. That the journal's checks keep those out is only tested. So is that an order's
amount on a line, with its excesses there, is never negative.

## What's checked on every run
If any of these fails, nothing is reported.
- Each line's traces add up to its difference from the old module. Traces are worked out from the old
  module's own figures, so this only catches a figure that moved outside its order's requests. It
  doesn't show that the C is right, or that a trace's cause is true.
- In each year, the old module's total spending less the ledger's equals the bills that only the old
  module paid, less those that only the ledger paid. A credit for this year's invoice counts as
  the old module's. The amounts come from the journal.
- For each bill that's listed as charged differently, the lines' differences cancel out to the cent.

## What's only tested
Generated journals, of three lines and small amounts, are compared with two plain models. One follows
each cent by the ledger's rules, and the other has the old module's five habits.
- The C module and the calls to it agree with their model after every row, with large amounts too.
- From a journal's text, both commands print what the models have: each line's figures, the totals,
  the open orders, the refusals, last year's overdrafts, the traces, the bills that only one side
  paid, and each line's difference on a bill that they charged differently. That covers passing budgets,
  tolerances and years to the ledger, which line gets an odd cent, and which reason is given if several
  are true.
- Each trace names the request that made the difference, and its cause is true of the models. One
  for rounding is at most a cent, times its own order's bills, times that order's other lines.

Examples test malformed journals, how the columns line up, and exit codes 2 and 3. test/large.sh
replays 100,000 orders on 2,000 lines, with invoice numbers, tolerances, credits and reopenings. By
hand, a million such orders took under a minute, and about 1.6 GB. test/largest_amounts.sh tries the
largest amounts that a journal may have.
