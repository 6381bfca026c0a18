# Notes

## Rules that must always hold
These bind the command, and not the old module, which keeps the habits that legacy/budget.h lists.
1. Available money equals the budget less spending and open commitments, to the cent.
2. An order, an amendment or a reopening that would overdraw any of its lines is refused whole.
3. Money released from a previous year's order never enlarges this year's budget.
4. A bill is charged exactly once, to the cent. It takes only its order's money, and an excess within
   the tolerance that overdraws no line.
5. An open order keeps its money across year end, and a closed order holds none.
6. Every cent of difference between the old module and the command is traced to an order.
7. In every year, the old module's total spending less the ledger's equals the listed bills that only
   the old module paid, less those that only the ledger paid, to the cent. A listed credit counts as
   paid by the old module alone.
8. Every line that ends a year overdrawn, and no other, is named in the next year's balances with its
   exact overdraft.
9. No order pays an invoice number twice, in either case of its letters, unless it was credited in full
   between.
10. No line gets back more of an invoice than it paid.
11. A credit never turns an earlier year's money into this year's.
12. Reopening changes no line's spending, and every paid invoice stays paid.
13. An order that has just been reopened holds exactly what its closing released on each line.
14. Whenever an order pays an excess, all of its excesses together are within the tolerance then in
    force.
15. Each bill's listed differences between lines are exact, and cancel out to the cent.

## Other rules
- Both sides get each line's budget from the old module, so only an order can make them differ.
- Each year starts with no budget. Money that's neither spent nor committed at year end expires.
- A budget may be cut below what's already spent and committed. The line is then overdrawn: it shows
  less than nothing available, and takes no new order or increase. Its orders keep their money.
- An overdraft changes none of the next year's figures, since covering it is the council's decision.
  Only the next year's balances name it, as it stood at year end, whatever happens later.
- The part of an overdraft that "was carried in open orders" is the smaller of the overdraft and that
  year's own money that open orders held on the line. Money from still earlier years doesn't count.
- An order may be carried for any number of years.
- A previous year's order may be increased, out of this year's budget. That much is this year's money,
  and goes back to this year if it isn't spent. Only what was carried lapses.
- Carried money stays on its line. Moving a carried order to another line needs this year's money there.
- A partial bill for more than is left of its order is refused, even by a cent, until the order is
  amended. So is a final bill that's over by more than the tolerance.
- On each line, a bill uses the order's carried money first, and a decrease gives up this year's first.
- Each line pays its own share of a bill, so this year's money may be spent on one line while carried
  money lapses on another.
- The odd cents of a bill, an excess or a credit go to the lines that rounding down cost most, and on
  a tie to the one that the order named first.
- An order stays open until its final bill, even if it has nothing left.
- A request for an unknown order is refused, and the replay goes on. So is any but a credit or a
  `reopen` for a closed order.
- A malformed row, an unknown or repeated line, a budget below zero or a year out of sequence ends the
  replay, with no report.
- Names other than invoice numbers are compared exactly, including their case.
- A journal's amounts, without their signs, may add up to 10,000,000,000,000,000 dollars, so that
  cents fit in 64 bits on both sides. Credits and tolerance caps count toward that.
- A difference is reported in the year that it arose, even if it had canceled out by year end.
- When carried money lapses on an order that the two sides have disagreed about, it's traced as a
  lapse only up to the carried money that the old module released there too, and up to what it gained
  on the ledger. The rest goes to the disagreement. The old module's money is dated by the ledger's
  rules, since it keeps no record of that.
- A bill that only one side paid is a difference, even if it moves no available money. It's listed
  whole, even if it also has a trace. A cancellation or a final bill of 0 pays nothing, and isn't listed.
- If both sides pay a bill on an order that they disagreed about at an earlier row, in any year, each
  line whose charge differs is listed, even by a cent, traced or not. Those rows go in journal order,
  and then in the order that the lines were added. On any other order, a bill that's shared differently
  only shows once that moves available money, as when the order releases its remainder.

### Invoice numbers
- A bill, even a final one of 0, is refused if its order has paid that number in any year. Only an
  unknown or closed order is reported first. Other orders may use the number.
- An invoice that's refused, for 0, or credited in full counts as unpaid.
- A refusal spells the number as its own row does.

### Tolerance
- A final bill goes by the latest `tolerance` row, whenever its order was placed, and in whichever
  year. Before the first, there's no tolerance.
- The percentage is of the order's whole amount as amended, without its excesses, rounded down to the
  cent. Bills and credits don't change that amount. If it's below zero, because a credited excess was
  amended away, no excess is allowed.
- With an excess, each line pays all that the order has left there. The excess is shared in proportion
  to the order's amount as amended on each line, with its earlier excesses, out of this year's
  available money, even for a carried order.
- If a line can't cover its part, the bill is refused whole, giving the first such line that the order
  named. An overdrawn line whose part is 0 doesn't stop it.
- When both sides pay a final bill with an excess, and haven't disagreed about the order, all of that
  row's difference is traced to how the old module shares it, even odd cents from earlier bills.

### Credits
- A credit is refused if there's no such order, if the order has no such paid invoice, or if it's more
  than is left of that invoice. It never reopens an order.
- It's shared in proportion to what each line paid of the invoice, less earlier credits. On each line,
  this year's money comes back before carried money.
- For an invoice paid this year, Spent falls. An open order holds the money again, carried money as
  carried. If the order is closed, this year's money becomes available, and carried money lapses.
- For an invoice paid in an earlier year, it's all added to this year's Lapsed, and no other figure
  changes.
- The old module gets each bill without its number, and no tolerance or credit. An accepted credit for
  this year's invoice is a disagreement about its order. It's traced where it moves available money,
  and always listed with the bills that only one side paid. Any other credit is neither.

### Reopening
- An order that was closed this year takes its money back from where it went: this year's from what's
  available, and carried money from Lapsed, as carried. So that part lapses again if it isn't spent.
- An order that was closed in an earlier year takes it all from this year's available money, as an
  increase would. No earlier year's figures change.
- If a line can't cover its part, the `reopen` is refused whole, giving the first such line that the
  order named. An overdrawn line that has to give none of this year's money doesn't stop it.
- What a decrease gave up, or a credit freed while the order was closed, isn't held again.
