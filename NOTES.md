# Notes

## Open questions for the owner
1. **How does the real old module differ?** SPEC.md has it written here, and doesn't say where it
   goes wrong. It was given the habits that legacy/budget.h lists. The rules below bind the command,
   and not that module, or there would be nothing to compare.
2. **Who holds the budget lines?** "The command keeps the budget lines" is read as "leaves them in
   the C module". Both sides get each line's budget from there, so only an order can make them differ.
3. **May a previous year's order be increased?** Here it may, out of this year's budget. That much
   is this year's money, and goes back to this year if it isn't spent. Only what was carried lapses.
4. **May a budget be cut below what's already spent and committed?** Here it may, since a cut is the
   council's decision. The line then shows less than nothing available, and takes no more orders.
5. **May a bill exceed what's left of its order?** Here it's refused, even by a cent, until the
   order has been amended.

## Rules that must always hold
1. Available money equals the budget less spending and open commitments, to the cent.
2. An order or an amendment that would overdraw any of its lines is refused whole.
3. Money released from a previous year's order never enlarges this year's budget.
4. A bill is charged exactly once, to the cent, and only to money that its order set aside.
5. An open order keeps its money across year end, and a closed order holds none.
6. Every cent of difference between the old module and the command is traced to an order.
