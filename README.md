# Money Already Spoken For

`spoken-for` tracks the money that a city has set aside for its orders, through amendments, bills,
credits and year end. It takes that job over from the budget office's older C module, which is in
legacy/ and still holds the budget lines. It replays a journal through both, and traces each
difference in available money or spending to an order.

    stet release -o out/spoken-for    # needs a C compiler; keep the folder out/ together
    out/spoken-for balances examples/city.journal
    out/spoken-for compare examples/city.journal

- `balances` shows what each department and line can still spend, the orders that are still open,
  and the requests that were refused. Available is Budget + Carried - Spent - Committed. Carried is
  earlier years' money for their own orders. What they release moves from there to Lapsed, which
  also gets any credit for an earlier year's invoice.
  It ends with any lines that the year before left overdrawn, and how much of each overdraft was
  carried in open orders. That isn't charged to the new year: covering it is the council's decision.
- `compare` shows the available money on both sides, and the journal rows behind each difference. A
  positive difference is money that only the old module would let a department spend. Each year then
  lists any bills that only one side paid, which count as differences too. The old module can't record
  a credit, so one for this year's invoice is listed there, as paid by the old module alone. Nor can
  it reopen an order, so an accepted `reopen` is a disagreement, traced where it moves available money.
  Last come the bills that both sides paid but charged differently, on orders that they had already
  disagreed about. Each line whose charge differs has a row, and those count as differences as well.

```
ENGINES differs by -30,000.00
  row 49  PO-103   15,000.00  released from a previous year's order, and the old module added it to this year
  row 49  PO-103   25,000.00  the two sides have disagreed about this order since row 27
  row 50  PO-201  -70,000.00  refused, as it would overdraw ENGINES, but the old module posted it
```

Both report on every year in the journal, and save nothing. A journal of `-` is standard input. The
exit code is 1 if `compare` found a difference, 2 for a mistake in the journal or the command line,
and 3 if output was lost or a difference couldn't be traced. Otherwise it's 0, even with refusals.

## The journal
A journal is a text file with one entry on each row, in the order that things happened. Blank rows
and rows that start with `#` are skipped. Amounts are in dollars, as in `1250` or `1,250.75`. Every
row, even a comment, has to be UTF-8 with no control character but the tab.

A comment needs its own row: a word that's just `#` makes any other row malformed. As part of a word,
it's ordinary text, as in `Fire Station #2` or the invoice `#7`.

| Row | Meaning |
|-|-|
| `year 2026` | Comes first. Each later one closes the year before, and carries its open orders forward. |
| `line PAVING General Public Works` | Adds a budget line: its code, its fund in one word, and its department. |
| `budget PAVING 500,000` | Adds to the line's budget for this year. A negative amount is a cut. |
| `order PO-1 PAVING 200 MAINS 100` | Sets money aside on one or more lines. |
| `amend PO-1 PAVING -50 MAINS +80` | Raises or lowers an open order, on any lines. |
| `bill PO-1 120 INV-7` | Pays a partial bill, in proportion to what the order has left on each line. |
| `final PO-1 150 INV-8` | Pays the last bill, releases the remainder and closes the order. |
| `cancel PO-1` | The same as a final bill of 0. |
| `reopen PO-1` | Opens a closed order again. On each line, it holds what its latest final bill or cancellation released there. Its invoices stay paid. |
| `credit PO-1 30 INV-7` | Refunds some or all of a paid invoice, on an open or a closed order. NOTES.md says where the money goes. |
| `tolerance 2.5% 250` | From here on, a final bill may exceed what its order has left by the smaller of 250 and 2.5% of the order as amended, less the order's earlier excesses. |

An `order` row with the number of an accepted order, open or closed, from any year, is a mistake that
ends the replay with no report. A refused order's number can be used again.

An invoice number is one word of ASCII letters, digits and punctuation, which a bill may leave out.
Numbers that differ only in case are the same, but `INV7` and `INV-7` still differ. An order refuses a
number that it has paid, unless that invoice has since been credited in full.

A tolerance's percentage is 0% to 100%, unsigned, with two decimals at most, and its cap can't be
negative. How far a final bill is above what its order has left is its *excess*. An order's excesses
share one tolerance, whichever year they were paid in, credited or not. They aren't part of the amount
that the percentage is of. A bill within what its order has left needs no tolerance.

A `reopen` is refused if it would overdraw a line, as when the released money has since been used.
Carried money that was released this year comes back from Lapsed. The rest comes out of this year's
available money, and so does all of it if the order was closed in an earlier year.

**Check that a journal is whole, and has no row twice.** An unnumbered bill can still be paid twice, if
its order has that much left. A partial credit can still be taken twice, if its invoice has that much
left. Any one word after a bill's amount is its number, so `bill PO-1 1 200` pays 1.00. A last row
that's cut short is believed if it still makes sense, as when `final PO-1 850` becomes `final PO-1 8`.

## What's proved
These hold for the new ledger, in src/ledger.stet and the modules that it uses, as the command calls it.
A *request* is an order, an amendment, a bill, a cancellation, a credit or a `reopen`. Money that
*lapses* can't be spent.

**Available money**
- A line's available money is its budget plus what was carried, less its spending and what open orders
  hold there, to the cent. It's never more than this year's budget.
- No request overdraws a line, changes a budget or touches another order. None makes more money
  available than its order took from this year's budget.
- A refused request changes nothing, and the reason given is true.
- Setting a line's budget changes no other line, no order, and nothing that's spent, carried or lapsed.
  A cut can still overdraw the line.

**Orders**
- A new order is accepted exactly when its number is unused and every line has its share available.
- The replay never gets past an order that has an accepted order's number (src/replay.stet).
- An amendment is accepted exactly when its order is open, each increase is available, and no decrease
  is more than the order has left on that line.
- Each changes what the order holds by just the amounts given.

**Bills**
- A bill is accepted exactly when its order is open, hasn't paid its invoice number, and has that much
  left. A final bill may also have an excess within the tolerance, if every line has its part available.
- Whenever an order pays an excess, all of its excesses together are within the tolerance then in force.
  No reopening, credit or year end takes one off that total.
- Only an amendment or a paid excess changes an order's amount. The tolerance goes by that amount
  without the excesses.
- A bill adds exactly its amount to spending. It's paid from what its order holds, carried money first
  on each line. Only an excess comes out of available money, once the order has paid all that it held.
- A partial bill leaves its order open. A final bill closes it: of what's left, this year's money is
  available again, and carried money lapses.
- Each line's share of a bill, an excess or a credit is less than a cent from its exact proportion.
- No order pays an invoice number twice, in any year or in either case of its letters, unless it was
  credited in full between.

**Credits**
- A credit is accepted exactly when that much is left of its invoice, and takes just that much off it.
- No line gets back more than it paid of the invoice. On each line, this year's money comes back first.
- A credit for this year's invoice lowers spending. An open order holds the money again, carried money
  as carried. A closed order stays closed: this year's money is available again, and the rest lapses.
- A credit for an earlier year's invoice all lapses, and changes no other figure.
- A credit never turns an earlier year's money into this year's.

**Reopening**
- On each line, a reopened order holds exactly what its latest closing released. Its amount is as it
  was, plus that line's part of any excess. No spending or invoice changes.
- Reopening makes no money. Carried money that the closing let lapse this year comes back as carried.
  The rest comes out of this year's available money.
- A `reopen` is accepted exactly when its order is closed, and each line has enough available for
  what it must give of this year's money.

**Year end**
- Every open order keeps all that it held, and none of that counts as the new year's money. A closed
  order holds nothing.
- A line has an overdraft exactly when it has less than nothing available, and of just that much. The
  part that's put down to open orders is the overdraft, or this year's money that they hold if that's
  less. The rest has been spent.
- Every line that's recorded as ending a year overdrawn, and no other, is passed to the next year with
  the exact amount (src/replay.stet). Recording the lines, and passing on the part that's in open
  orders, is only tested.

**Where the proofs stop.** Reading the journal, handing its rows and the old module's budgets to the
ledger, and printing the reports are only tested. Nor do the proofs rule out a crash. The ledger stops
the program if a sum overflows, or if it's given an unknown line, a share or a credit that isn't
positive, or a negative bill. That the journal's checks keep those out is only tested. So is that an
order's amount as amended is never negative on a line.

## What's checked on every run
If any of these fails, nothing is reported.
- Each line's traces add up to its difference from the old module. Traces are worked out from the old
  module's own figures, so this only catches a figure that moved outside its order's requests. It
  doesn't show that the C is right, or that a trace's cause is true.
- In each year, the old module's total spending less the ledger's equals the bills that only the old
  module paid, less those that only the ledger paid. A credit for this year's invoice counts as
  the old module's. The amounts come from the journal.
- For each bill that's listed as charged differently, the lines' differences cancel out to the cent.

## What's only tested
Generated journals, of three lines and small amounts, are compared with two plain models. One follows
each cent by the ledger's rules, and the other has the old module's five habits.
- The C module and the calls to it agree with their model after every row, with large amounts too.
- From a journal's text, both commands print what the models have: each line's figures, the totals,
  the open orders, the refusals, last year's overdrafts, the traces, the bills that only one side
  paid, and each line's difference on a bill that they charged differently. That covers passing budgets,
  tolerances and years to the ledger, which line gets an odd cent, and which reason is given if several
  are true.
- Each trace names the request that made the difference, and its cause is true of the models. One
  for rounding is at most a cent, times its own order's bills, times that order's other lines.

Examples test malformed journals, how the columns line up, and exit codes 2 and 3. test/large.sh
replays 100,000 orders on 2,000 lines, with invoice numbers, tolerances, credits and reopenings. By
hand, a million such orders took under a minute, and about 1.6 GB.
