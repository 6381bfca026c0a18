# Notes

## Open questions for the owner
1. **How does the real old module differ?** SPEC.md has it written here, and doesn't say where it
   goes wrong. It was given the habits that legacy/budget.h lists. The rules below bind the command,
   and not that module, or there would be nothing to compare.
2. **Who holds the budget lines?** "The command keeps the budget lines" is read as "leaves them in
   the C module". Both sides get each line's budget from there, so only an order can make them differ.
3. **May a previous year's order be increased?** Here it may, out of this year's budget. That much
   is this year's money, and goes back to this year if it isn't spent. Only what was carried lapses.
4. **May a budget be cut below what's already spent and committed?** Here it may, since a cut is the
   council's decision. The line then shows less than nothing available, and takes no more orders.
5. **May a bill exceed what's left of its order?** Here it's refused, even by a cent, until the
   order has been amended.
6. **Should an overdraft outlast its year?** Here it's forgotten. Order 1,000, cut that line's budget
   to 0, and the year ends at -1,000. The next starts at 0, with the whole 1,000 carried and payable,
   though no year's budget covers it. The shortfall could instead be charged to the new year.
7. **Should a bill use up carried money on all its lines before any of this year's?** Here each line
   pays its share. With 100 carried on one line and 100 of this year's on another, a final bill of 100
   takes 50 from this year and lets 50 lapse. The alternative shifts the cost from one fund to another.
8. **Should `compare` list a disagreement that moves no available money?** Here it doesn't. If the old
   module pays in 2027 for an order that the ledger refused in 2026, the report on 2027 can say "The
   two sides never differed". It could list such rows, or compare spending as well.
9. **Should the journal guard against being cut short, or having a row twice?** Here it doesn't. Bills
   have no numbers, so a repeated one is paid twice, and a last row cut from `final PO-1 850` to
   `final PO-1 8` is believed. Invoice numbers and a closing row would catch those.

## Rules that must always hold
1. Available money equals the budget less spending and open commitments, to the cent.
2. An order or an amendment that would overdraw any of its lines is refused whole.
3. Money released from a previous year's order never enlarges this year's budget.
4. A bill is charged exactly once, to the cent, and only to money that its order set aside.
5. An open order keeps its money across year end, and a closed order holds none.
6. Every cent of difference between the old module and the command is traced to an order.

## Other rules
- Each year starts with no budget. Money that's neither spent nor committed at year end expires.
- An order may be carried for any number of years.
- Carried money stays on its line. Moving a carried order to another line needs this year's money there.
- On each line, a bill uses the order's carried money first, and a decrease gives up this year's first.
- A bill's odd cents go to the lines that rounding down cost most, and on a tie to the one that the
  order named first.
- An order stays open until its final bill, even if it has nothing left.
- An accepted order's number can never be used again. A refused order's can.
- A request for an unknown or closed order is refused, and the replay goes on.
- A malformed row, an unknown or repeated line, a budget below zero or a year out of sequence ends the
  replay, with no report.
- A comment takes a whole row. A `#` later in a row is ordinary text, as in `Fire Station #2`.
- Names are compared exactly, including their case.
- A journal's amounts, without their signs, may add up to 10,000,000,000,000,000 dollars, so that
  cents fit in 64 bits on both sides.
- A difference is reported in the year that it arose, even if it had canceled out by year end.
- When carried money lapses on an order that the two sides have disagreed about, it's traced as a
  lapse only up to the carried money that the old module released there too, and up to what it gained
  on the ledger. The rest goes to the disagreement. The old module's money is dated by the ledger's
  rules, since it keeps no record of that.
- Only available money is compared. If the two sides split the rest differently between spent and
  committed, that shows when the order releases money.
