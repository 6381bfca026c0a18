# Reviews

## 2027-01-08, at 4d557d8: no bug found

### What was tried
- The 22 given cases, and test/large.sh.
- 6,000 random journals, against a separate model written for this review. They had up to six lines,
  several years, budget cuts, every kind of row, and bills and credits at their limits and a cent over.
  Both commands agreed with it on each line's figures, the open orders, the refusals, the overdrafts,
  each row's traced amount, the bills that only one side paid, and the exit code.
- Odd text: CRLF, a byte order mark, invisible and wide characters, odd and huge amounts and
  percentages, a 50 MB row, and the years 0000 and 9999.
- A journal that's empty, cut short, given twice, a folder, a link or a pipe. A report piped back in,
  a full disk, and closed input and output.
- Size: 80,000 orders on one line, invoices on one order, or lines each took under 4 s. Only an unlikely
  shape was slow: one order amended onto 8,000 lines, a row at a time, took 27 s (2,000 took 1 s).

### For the owner to decide
README.md, NOTES.md or the ticket allows each of these, but each could hurt. All were seen, on a line A
with a budget of 1,000. The first four change the figures with no warning.

1. **An invoice is paid twice if its number is written differently, even invisibly.** After
   `order P A 100` and `bill P 40 INV-7`, the same bill with a no-break or zero-width space after the
   number, as pasted text may have, makes Spent 80.00. So does `inv-7`. Should such characters be
   refused, and case be ignored?
2. **A row that's entered twice is taken twice,** if it's an unnumbered bill, a partial credit, an
   amendment or a budget. Reopening extends that to final bills: `order P A 100`, `final P 40`,
   `reopen P`, `final P 40` spends 80.00. Should bills and credits have to have their own numbers?
3. **A mistyped or cut row is believed.** `bill P 1 200` pays 1.00, as invoice 200. A last row
   `final P 850` that's cut to `final P 8` pays 8.00 and closes the order, and `cancel PO-12` cut to
   `cancel PO-1` cancels another order. Should a last row with no line ending be refused?
4. **Each reopening allows another excess.** With `tolerance 10% 10` and `order P A 100`, the rows
   `final P 110 I`, `reopen P`, `final P 10 J`, `reopen P`, `final P 10 K` are all accepted. That's
   130.00 spent, with no amendment. Should the cap be for the order's whole life?
5. **A corrected invoice may be refused after its credit.** After `order P A 100` and `final P 100 I`,
   the rows `credit P 100 I`, `reopen P`, `bill P 60 I` refuse the bill, as the order has 0.00 left.
   With the `reopen` before the credit, it's paid. Likewise, a credit for last year's invoice lapses,
   so the order has to be amended out of this year's money if it has too little left for the new bill.
6. **A mistaken closing can't always be undone.** These are the two open questions in NOTES.md. After
   `order P A 100` and `cancel P`, `reopen P` is refused if `order Q A 950` came between. If a new year
   came between, it needs 100.00 of the new budget, though the order would have been carried.
7. **`compare` still blames a lapse that a reopening undid.** After `order P A 100`, a new year,
   `cancel P` and `reopen P`, Lapsed is 0.00. The difference of 100.00 is traced to the cancellation,
   and the `reopen` appears nowhere, so a reader isn't told that only the ledger has the order open.

## 2027-01-08, at 3ea865a: no bug found

A second review of the same code, which looked where the first didn't.

### What was tried
- 4,000 random journals through the release build, against a new model, comparing every word of both
  reports. That adds each trace's cause, the departments' totals and the order of rows. Orders had up
  to 40 lines, and amounts ran from a cent upward. About 1,000 journals came within 1% of the limit on
  a journal's total. There was no mismatch.
- legacy/ alone, with two million random calls under the address and undefined-behavior sanitizers.
  They reported nothing, and each line's encumbrance always equaled the sum of its orders'.
- The release that README.md describes: moved, linked, with no environment, on one core, eight at once,
  and with odd arguments and file names. Renamed, or without its folder, it says so and exits with 2.
- A replay that's paused, or whose input stalls for 70 s, gives the same report. One that's interrupted
  prints none. Nor does one whose C module's process is killed. That says why and exits with 101, a
  code that README.md doesn't list.
- Many years: 100,000 orders over 50 or 1,000 years, and 10,000 lines over 30, each took under 4 s.
- A lone CR, a zero byte, Unicode line separators and direction marks. Each is refused, with its row.

### For the owner to decide
The documents allow these too, but each could hurt. All were seen, in 2026, with a budget of 1,000 on
line A, and a line B in another fund.

8. **`compare` can call a year clean though the two sides paid a bill from different funds.** With no
   budget on B, `order P A 100` and `amend P A -100 B 100` move the order in the old module alone, which
   2026's report traces. After `year 2027` and `final P 100`, the ledger has charged A, and the old
   module B. Yet 2027 says "The two sides never differed in available money or bills paid." Should
   spending be compared on each line?
9. **A refused order's bills are paid by the order that already had its number.** With 1,000 on B too,
   `order P A 100`, `order P B 80`, `final P 80 I` charges A's fund 80.00 for B's purchase, and closes
   A's order. Only the second `order` is reported. Should a reused number end the replay?
10. **A refund of a double payment erases the real payment.** After `order P A 100` and `bill P 40 I`
    twice, the old module has paid 80.00 and the ledger 40.00. If the vendor returns the extra 40.00,
    `credit P 40 I` makes Spent 0.00, and `cancel P` frees all 1,000.00, though the vendor has kept
    40.00. Should README.md say to leave such a refund out of the journal?
11. **A remark at the end of a row can become data.** `line C General Parks # new` makes a department
    `Parks # new`, so the total for Parks leaves C out. `bill P 10 #rent` pays invoice `#rent`, so the
    next month's is refused. Should a word that's just `#` be refused?
