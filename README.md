# Money Already Spoken For

`spoken-for` tracks the money that a city has set aside for its orders, through amendments, bills,
credits and year end. It takes that job over from the budget office's older C module, which is in
legacy/ and still holds the budget lines. It replays a journal through both, and traces each
difference in available money or spending to an order.

    stet release -o out/spoken-for    # needs a C compiler; keep the folder out/ together
    out/spoken-for balances examples/city.journal
    out/spoken-for compare examples/city.journal

- `balances` shows what each department and line can still spend, the orders that are still open,
  and the requests that were refused. Available is Budget + Carried - Spent - Committed. Carried is
  earlier years' money for their own orders. What they release moves from there to Lapsed, which
  also gets any credit for an earlier year's invoice.
  It ends with any lines that the year before left overdrawn, and how much of each overdraft was
  carried in open orders. That isn't charged to the new year: covering it is the council's decision.
- `compare` shows the available money on both sides, and the journal rows behind each difference. A
  positive difference is money that only the old module would let a department spend. Each year ends
  with any bills that only one side paid, which count as differences too. The old module can't record
  a credit, so one for this year's invoice is listed there, as paid by the old module alone. Nor can
  it reopen an order, so an accepted `reopen` is a disagreement, traced where it moves available money.

```
ENGINES differs by -30,000.00
  row 49  PO-103   15,000.00  released from a previous year's order, and the old module added it to this year
  row 49  PO-103   25,000.00  the two sides have disagreed about this order since row 27
  row 50  PO-201  -70,000.00  refused, as it would overdraw ENGINES, but the old module posted it
```

Both report on every year in the journal, and save nothing. A journal of `-` is standard input. The
exit code is 1 if `compare` found a difference, 2 for a mistake in the journal or the command line,
and 3 if output was lost or a difference couldn't be traced. Otherwise it's 0, even with refusals.

## The journal
A journal is a text file with one entry on each row, in the order that things happened. Blank rows
and rows that start with `#` are skipped. Amounts are in dollars, as in `1250` or `1,250.75`. Every
row, even a comment, has to be UTF-8 with no control character but the tab.

| Row | Meaning |
|-|-|
| `year 2026` | Comes first. Each later one closes the year before, and carries its open orders forward. |
| `line PAVING General Public Works` | Adds a budget line: its code, its fund in one word, and its department. |
| `budget PAVING 500,000` | Adds to the line's budget for this year. A negative amount is a cut. |
| `order PO-1 PAVING 200 MAINS 100` | Sets money aside on one or more lines. |
| `amend PO-1 PAVING -50 MAINS +80` | Raises or lowers an open order, on any lines. |
| `bill PO-1 120 INV-7` | Pays a partial bill, in proportion to what the order has left on each line. |
| `final PO-1 150 INV-8` | Pays the last bill, releases the remainder and closes the order. |
| `cancel PO-1` | The same as a final bill of 0. |
| `reopen PO-1` | Opens a closed order again. On each line, it holds what its latest final bill or cancellation released there. Its invoices stay paid. |
| `credit PO-1 30 INV-7` | Refunds some or all of a paid invoice, on an open or a closed order. NOTES.md says where the money goes. |
| `tolerance 2.5% 250` | From here on, a final bill may exceed what its order has left by the smaller of 250 and 2.5% of the order as amended. |

A bill's invoice number is one word, and may be left out. An order refuses a number that it has paid,
unless that invoice has since been credited in full. A tolerance's percentage is 0% to 100%, unsigned,
with two decimals at most, and its cap can't be negative.

A `reopen` is refused if it would overdraw a line, as when the released money has since been used.
Carried money that was released this year comes back from Lapsed. The rest comes out of this year's
available money, and so does all of it if the order was closed in an earlier year.

**Check that a journal is whole, and has no row twice.** An unnumbered bill can still be paid twice, if
its order has that much left. A partial credit can still be taken twice, if its invoice has that much
left. Any one word after a bill's amount is its number, so `bill PO-1 1 200` pays 1.00. A last row
that's cut short is believed if it still makes sense, as when `final PO-1 850` becomes `final PO-1 8`.

## What's proved
These hold for the new ledger, in src/ledger.stet and the modules that it uses, as the command calls it.
- A line's available money equals its budget, with what was carried, less its spending and each
  order's open commitment, to the cent.
- A new order is accepted exactly when its number is unused and every line has its share available.
  An amendment is accepted exactly when its order is open, each increase is available and no decrease
  is more than the order has left on that line. Either then changes the order by just its amounts.
- A bill is accepted exactly when its order is open, hasn't paid its invoice number, and has that much
  left. A final bill may also be over by no more than the tolerance, if every line has its part of the
  excess available. Only an order, an amendment or a paid excess changes the amount that the tolerance
  goes by.
- A bill adds exactly its amount to spending. With no excess, that's all out of its own order's
  commitment, and on each line carried money goes first. With one, each line pays all that the order
  held there, and its part of the excess out of what's available.
- A partial bill leaves its order open, and changes nothing that's available. A final bill closes it.
  Of the remainder, this year's money is available again, and carried money lapses.
- A numbered bill is recorded with just what each line paid, and how much of that was carried money.
  Only a credit lowers those amounts, and year end keeps them. So no order pays a number twice, unless
  it was credited in full between.
- A credit is accepted exactly when that much is left of its invoice, and takes just that much off it.
  No line gets back more than it paid, and on each line this year's money comes back first.
- For this year's invoice, a credit lowers spending. An open order holds the money again, carried
  money as carried. A closed one stays closed: this year's money is available, and the rest lapses.
  For an earlier year's invoice, it all lapses, and no other figure changes. So a credit never turns
  an earlier year's money into this year's.
- A `reopen` is accepted exactly when its order is closed, and every line has available what it must
  give of this year's money. On each line, the order then holds exactly what its latest closing
  released, and its amount is as it was, plus that line's part of any excess. No spending or invoice
  changes.
- Reopening makes no money. The order gets back carried money only if its closing let that lapse this
  year, and holds it as carried. The rest comes out of what's available.
 an excess or a credit is less than a cent from its exact proportion.
- No request overdraws a line or touches another order. One that's refused changes nothing, and the
  reason that the ledger gives is true.
- No request changes this year's budget, or makes more available than its order took from it. A line
  never has more available than this year's budget.
- Setting a line's budget changes no other line, no order, and nothing that's spent, carried or lapsed.
- At year end, every open order keeps all that it held, and none of that counts as the new year's
  money. A closed order holds nothing.
- A line has an overdraft exactly when it has less than nothing available, and of just that much. The
  part that's put down to open orders is the smaller of that and this year's money that they hold.
  The rest has been spent.

In src/replay.stet, every line that's recorded as ending a year overdrawn, and no other, is passed to
the next year with its exact overdraft. Recording the lines, and printing them in order, is only tested.

The proofs stop there: they don't cover what the ledger is given, or what's printed from it. Nor do
they rule out a crash. The ledger stops the program if a sum overflows, or if it's given an unknown
line, a share or a credit that isn't positive, or a negative bill. That the journal's checks keep those
out is only tested. So is that an order's amount as amended is never negative on a line.

## What's checked on every run
If either of these fails, nothing is reported.
- Each line's traces add up to its difference from the old module. Traces are worked out from the old
  module's own figures, so this only catches a figure that moved outside its order's requests. It
  doesn't show that the C is right, or that a trace's cause is true.
- In each year, the old module's total spending less the ledger's equals the bills that only the old
  module paid, less those that only the ledger paid. A credit for this year's invoice counts as
  the old module's. The amounts come from the journal.

## What's only tested
Generated journals, of three lines and small amounts, are compared with two plain models. One follows
each cent by the ledger's rules, and the other has the old module's five habits.
- The C module and the calls to it agree with their model after every row, with large amounts too.
- From a journal's text, both commands print what the models have: each line's figures, the totals,
  the open orders, the refusals, last year's overdrafts, the traces and the bills that only one side
  paid. That covers passing budgets, tolerances and years to the ledger, which line gets an odd cent,
  and which reason is given if several are true.
- Each trace names the request that made the difference, and its cause is true of the models. One
  for rounding is at most a cent, times its own order's bills, times that order's other lines.

Examples test malformed journals, how the columns line up, and exit codes 2 and 3. test/large.sh
replays 100,000 orders on 2,000 lines, with invoice numbers, tolerances, credits and reopenings. By
hand, a million such orders took under a minute, and about 1.6 GB.
