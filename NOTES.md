# Notes

## Rules that must always hold
These bind the command, and not the old module, which keeps the habits that legacy/budget.h lists.
1. Available money equals the budget less spending and open commitments, to the cent.
2. An order, an amendment, an excess or a reopening that would overdraw any of its lines is refused whole.
3. Neither a release nor a credit turns an earlier year's money into this year's.
4. An open order keeps its money across year end, and a closed order holds none.
5. A bill is charged exactly once, to the cent, and takes only its order's money and any excess.
   Whenever an order pays an excess, all of its excesses together are within the tolerance then in force.
6. No order pays an invoice number twice, in any year or in either case of its letters, unless it was
   credited in full between.
7. No line gets back more of an invoice than it paid.
8. An order that has just been reopened holds exactly what its closing released on each line. Reopening
   changes no line's spending, and every paid invoice stays paid.
9. Every line that ends a year overdrawn, and no other, is named in the next year's balances with its
   exact overdraft.
10. Every cent of difference between the old module and the command is traced to an order.
11. In every year, the old module's total spending less the ledger's equals the listed bills that only
    the old module paid, less those that only the ledger paid, to the cent. A listed credit counts as
    paid by the old module alone.
12. Each bill's listed differences between lines are exact, and cancel out to the cent.

## Other rules

### The journal
- A malformed row, an unknown or repeated line, a budget below zero or a year out of sequence ends the
  replay, with no report.
- Names other than invoice numbers are compared exactly, including their case.
- A journal's amounts, without their signs, may add up to 10,000,000,000,000,000 dollars, so that
  cents fit in 64 bits on both sides. Credits and tolerance caps count toward that.

### Budgets and year end
- Each year starts with no budget. Money that's neither spent nor committed at year end expires, and
  nothing that happens later changes that year's figures.
- A budget may be cut below what's already spent and committed. The line is then overdrawn, and shows
  less than nothing available. Its orders keep their money.
- Only the next year's balances name an overdraft. The part that "was carried in open orders" is the
  smaller of the overdraft and that year's own money that open orders held on the line.
- An order may be carried for any number of years. Carried money stays on its line.
- An increase or an excess comes out of this year's budget, even for a carried order that's being moved
  to another line. That much goes back to this year if it isn't spent. Only what was carried lapses.

### Refusals
- A request for an unknown order is refused, and the replay goes on. So is any but a credit or a
  `reopen` for a closed order.
- A partial bill for more than is left of its order is refused, even by a cent. So is a final bill
  that's over by more than the tolerance.
- A bill with a number that its order has paid is refused, even a final one of 0. Only an unknown or
  closed order is reported first. Other orders may use the number.
- A credit is refused if its order has no such paid invoice, or if it's more than is left of that
  invoice. An invoice that's refused, for 0, or credited in full counts as unpaid.
- A refusal spells an invoice number as its own row does.
- When an excess or a reopening would overdraw several lines, the refusal gives the one that the order
  named first. An overdrawn line only stops a request that needs more of this year's money there.

### Bills
- An order stays open until its final bill, even if it has nothing left.
- On each line, a bill uses the order's carried money first. A decrease gives up this year's money
  first, and a credit gives that back first.
- Each line pays its own share of a bill, so this year's money may be spent on one line while carried
  money lapses on another.
- The odd cents of a bill, an excess or a credit go to the lines that rounding down cost most, and on
  a tie to the one that the order named first.

### Tolerance
- A final bill goes by the latest `tolerance` row, whenever its order was placed, and in whichever
  year. Before the first, there's no tolerance.
- The percentage is of the order's whole amount, which bills and credits don't change, and is rounded
  down to the cent. If that amount is below zero, because a credited excess was amended away, no excess
  is allowed.
- With an excess, each line pays all that the order has left there. The excess is shared in proportion
  to the order's amount as amended on each line, with its earlier excesses.

### Credits
- A credit is shared in proportion to what each line paid of the invoice, less earlier credits.
- For an invoice paid this year, Spent falls. An open order holds the money again, carried money as
  carried. A closed order stays closed: this year's money becomes available, and carried money lapses.
- For an invoice paid in an earlier year, it's all added to this year's Lapsed, and no other figure
  changes.

### Comparing the two sides
- Both sides get each line's budget from the old module, so only an order can make them differ. The old
  module gets each bill without its number, and no tolerance.
- A difference is reported in the year that it arose, even if it had canceled out by year end.
- A credit is a disagreement, and is traced and listed, only if it's accepted and for this year's invoice.
- When carried money lapses on an order that the two sides have disagreed about, it's traced as a
  lapse only up to the carried money that the old module released there too, and up to what it gained
  on the ledger. The rest goes to the disagreement. The old module's money is dated by the ledger's
  rules, since it keeps no record of that.
- If the two sides haven't disagreed about an order, a bill that they share differently only shows once
  that moves available money, as when the order releases its remainder. On a final bill with an excess,
  all of the difference is traced to how the old module shares it, even odd cents from earlier bills.
- A bill that only one side paid is listed whole, whether or not it also has a trace. A cancellation or
  a final bill of 0 pays nothing, and isn't listed.
- After a disagreement in any year, a line whose charge for a bill differs is listed, even by a cent,
  traced or not. Those rows go in journal order, and then in the order that the lines were added.
