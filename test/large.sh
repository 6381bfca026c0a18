#!/bin/sh
# Replays a large city's two years through the built program, $PROGRAM, and adds up what it prints.
set -eu
orders_per_year=${ORDERS_PER_YEAR:-50000}

awk -v orders="$orders_per_year" '
  # Each stream has its own numbers, so that a change to one kind of row redraws none of the others.
  function below(stream, n) {
    seed[stream] = (seed[stream] * multiplier[stream]) % 2147483647
    return seed[stream] % n
  }
  function money(stream, limit) {
    return sprintf("%d.%02d", 1 + below(stream, limit), below(stream, 100))
  }
  function some_order() { return "PO" (placed - below("orders", placed < 9000 ? placed : 9000)) }
  function same_or_other(stream, order) {
    return below(stream, 2) ? order : "PO" (placed - below(stream, 9000))
  }
  function some_invoice() { return below("invoices", 4) == 0 ? "" : "I" below("invoices", 2) }

  function place_and_amend() {
    row = "order PO" ++placed
    first = below("orders", 1990)
    for (share = below("orders", 4); share >= 0; share--)
      row = row " L" (first + share) " " money("orders", 3000)
    print row
    if (below("orders", 4) == 0)
      print "amend", some_order(), "L" below("orders", 2000), money("orders", 500)
    if (below("orders", 8) == 0) print "amend PO" placed, "L" first, "-" money("orders", 1500)
  }
  function bill_and_credit() {
    print "bill", (billed = some_order()), money("orders", 900), some_invoice()
    if (below("invoices", 4) == 0) print "bill", billed, money("invoices", 900), some_invoice()
    credited = same_or_other("invoices", billed)
    if (below("invoices", 2) == 0)
      print "credit", credited, money("invoices", 300), "I" below("invoices", 2)
  }
  function close_and_reopen() {
    print "final", (closed = some_order()), money("orders", 900), some_invoice()
    if (below("reopenings", 4) == 0) print "reopen", same_or_other("reopenings", closed)
  }

  BEGIN {
    multiplier["orders"] = 16807
    multiplier["invoices"] = 48271
    multiplier["reopenings"] = 69621
    for (name in multiplier) seed[name] = 1

    for (year = 2026; year <= 2027; year++) {
      print "year", year
      print "tolerance", (year == 2026 ? "12.5% 250" : "50% 400")
      for (line = 0; line < 2000; line++) {
        if (year == 2026) print "line L" line, "F" line % 7, "D" line % 40
        print "budget L" line, money("orders", orders * 2)
      }
      for (i = 0; i < orders; i++) {
        place_and_amend()
        bill_and_credit()
        close_and_reopen()
      }
    }
  }' > journal

cents='function cents(text) { gsub(/[,.]/, "", text); return text + 0 }'

# On each line, available money is the budget less spending and the orders that are listed.
"$PROGRAM" balances journal > balances
awk "$cents"'
  /^Balances for/ { year = $3 }
  /^  L/ && NF == 8 {
    lines++
    left[year, $1] = cents($3) + cents($4) - cents($5) - cents($7)
    if (cents($7) < 0 || cents($7) > cents($3)) { print "out of its budget: " $0; exit 1 }
  }
  /^  L/ && NF == 4 { left[year, $1] -= cents($3) }
  END {
    for (key in left) if (left[key] != 0) { print "out of balance: " key; exit 1 }
    if (lines != 4000) { print "expected 4000 lines, and got " lines; exit 1 }
  }' balances

# No invoice is paid twice or credited for more than was paid, and each year has spent just its
# accepted bills, less the credits for them.
awk "$cents"'
  FILENAME == "balances" {
    if (/^Balances for/) year = $3
    if (/^All departments/) spent[year] = cents($5)
    if (/^  row /) refused[$2 + 0] = 1
    next
  }
  /^year/ { year = $2 }
  FNR in refused { next }
  /^(bill|final)/ { spent[year] -= cents($3) }
  /^(bill|final)/ && NF == 4 {
    if (left[$2, $4] > 0) { print "paid twice: " $0; exit 1 }
    left[$2, $4] = cents($3)
    paid_in[$2, $4] = year
  }
  /^credit/ {
    if ((left[$2, $4] -= cents($3)) < 0) { print "more than was paid: " $0; exit 1 }
    if (paid_in[$2, $4] == year) spent[year] += cents($3); else late_credits++
  }
  END {
    for (year in spent) if (spent[year] != 0) { print "wrong spending in " year; exit 1 }
    if (late_credits == 0) { print "expected credits for an earlier year"; exit 1 }
  }' balances journal

# A closed order is reopened unless that would overdraw a line, and no other order is.
awk '
  FILENAME == "balances" { if (/^  row /) refused[$2 + 0] = $0; next }
  /^year/ { year = $2 }
  /^reopen/ && FNR in refused && ($2 in closed_in) != (refused[FNR] ~ /would overdraw/) {
    print "wrongly refused: " $0; exit 1
  }
  FNR in refused { next }
  /^final/ { closed_in[$2] = year }
  /^reopen/ {
    if (!($2 in closed_in)) { print "not closed: " $0; exit 1 }
    if (closed_in[$2] == year) prompt++; else late++
    delete closed_in[$2]
  }
  END { if (!prompt || !late) { print "expected to reopen orders from both years"; exit 1 } }
  ' balances journal

# Each line's traces add up to its difference.
code=0
"$PROGRAM" compare journal > comparison || code=$?
[ "$code" = 1 ]
awk "$cents"'
  /^Available money in/ { year = $4 }
  /^  L/ { lines++; left[year, $1] = cents($3) - cents($4) }
  / differs by / { line = $1 }
  /^Bills that/ { line = "" }
  /^  row / && line != "" { left[year, line] -= cents($4) }
  END {
    for (key in left) if (left[key] != 0) { print "not traced: " key; exit 1 }
    if (lines != 4000) { print "expected 4000 lines, and got " lines; exit 1 }
  }' comparison

# Each listed bill is a whole bill or credit of the journal's, in order, and is called refused if
# balances says so.
awk "$cents"'
  FILENAME == "journal" { if (/^(bill|final|credit) /) bills[FNR] = $2 " " cents($3); next }
  FILENAME == "balances" { if (/^  row /) refused[$2 + 0] = 1; next }
  /^$/ { is_bill = 0 }
  is_bill {
    if (bills[$2] != $3 " " cents($4) || $2 <= last || ($5 == "refused,") != ($2 in refused)) {
      print "wrongly listed: " $0; exit 1
    }
    last = $2 + 0
  }
  /^Bills that only/ { is_bill = 1; sections++ }
  END { if (sections != 2) { print "expected bills in both years"; exit 1 } }
  ' journal balances comparison

# A bill that's charged differently was paid by both sides. Its lines are in order, and cancel out.
awk "$cents"'
  FILENAME == "journal" { if (/^(bill|final) /) paid[FNR] = $2; next }
  FILENAME == "balances" { if (/^  row /) delete paid[$2 + 0]; next }
  !/^  row / { heading = $0; sections += /charged differently/; next }
  heading ~ /only one side paid/ { delete paid[$2] }
  heading ~ /charged differently/ {
    place = $2 * 2000 + substr($8, 2)
    if (paid[$2] != $3 || place <= last) { print "wrongly listed: " $0; exit 1 }
    last = place
    left[$2] += $5 == "more" ? cents($4) : -cents($4)
  }
  END {
    for (row in left) if (left[row] != 0) { print "uneven charges on row " row; exit 1 }
    if (sections != 2) { print "expected different charges in both years"; exit 1 }
  }' journal balances comparison

# Every other line loses all of its budget for 2027, and 2028 names just those, with their overdrafts.
awk '/^year 2027/ { is_last = 1 } is_last && /^budget/ && ++lines % 2 { print $1, $2, "-" $3 }
  END { print "year 2028" }' journal > cuts
cat journal cuts | "$PROGRAM" balances - > balances
awk '/^  L/ && NF == 8 && $7 ~ /^-/ { print $1 ":", substr($7, 2) "," }' balances |
  sort -k1.2n > overdrawn  # from the table's order, by department, to the order they were added
[ "$(wc -l < overdrawn)" -eq 1000 ]
awk 'is_named { print $1, $2 } /^Overdrawn in 2027/ { is_named = 1 }' balances | diff overdrawn -
