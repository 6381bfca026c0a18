// Lemmas for the ledger's claims.
part of ledger

// Bills and credits are accepted by what's left of their invoice, so that has to be the same
// however they spell its number.
pub proof fn invoice_case_is_ignored(ledger: Ledger, order: OrderId, a: InvoiceId, b: InvoiceId) {
  require Str(a).equals_no_case_ascii(Str(b))
  claim ledger.unrefunded(order, a) == ledger.unrefunded(order, b)
}

// Adding up an order's own lines misses nothing, since it holds nothing on the others.
proof fn held_only_on(lines: Map<LineCode, Line>, order: OrderId, shares: Map<LineCode, Usd>) {
  require every code, share in shares { lines.has(code) and share == held_on(lines[code], order) }
  require every code, line in lines { shares.has(code) or not line.commitments.has(order) }
  claim shares.values().sum() == total_held(lines, order)

  sum_of_listed_lines(lines, order, shares.keys())
}

spec fn held_if_listed(entry: MapEntry<LineCode, Line>, order: OrderId, codes: [LineCode]) -> Usd {
  if codes.has(entry.key) { held_on(entry.value, order) } else { 0 }
}

// By induction on the codes, each of which matches just one of the entries.
proof fn sum_of_listed_lines(lines: Map<LineCode, Line>, order: OrderId, codes: [LineCode]) {
  require every code in codes { lines.has(code) }
  require every i in 0..codes.size {
    every j in 0..i { codes[i] != codes[j] }
  }

  claim codes.sum(code => held_on(lines[code], order))
    == lines.entry_list().sum(entry => held_if_listed(entry, order, codes))

  if codes.last() is some(last) {
    earlier = codes[..codes.size - 1]
    sum_of_listed_lines(lines, order, earlier)
    prove not earlier.has(last)
  }
}

// A bill for all that's left has no odd cents.
proof fn paid_in_full(
  before: Map<LineCode, Line>,
  after: Map<LineCode, Line>,
  order: OrderId,
  bill: Usd,
) {
  require bill == total_held(before, order) and bill > 0
  require is_in_proportion(before, after, order, bill)
  claim every code, line in before { after[code].spent == line.spent + held_on(line, order) }
}

// A final bill adds any excess to its order, is paid, and releases the remainder. `raised` and
// `paid` are the lines between those steps.
proof fn settled_in_steps(
  before: Ledger,
  raised: Map<LineCode, Line>,
  paid: Map<LineCode, Line>,
  after: Map<LineCode, Line>,
  order: OrderId,
  bill: Usd,
) {
  require bill >= 0
  require if bill > total_held(before.lines, order) {
    bill > 0 and are_raised(before, raised, order, bill)
  } else {
    identical(raised, before.lines)
  }

  require is_in_proportion(raised, paid, order, bill)
  require every code, line in raised { paid.has(code) and is_paid(line, paid[code], order) }
  require every code, line in paid { after.has(code) and is_released(line, after[code], order) }
  claim are_settled(before, after, order, bill)
  claim every code, line in before.lines {
    raised.has(code)
      and paid.has(code)
      and after.has(code)
      and raised[code].spent == line.spent
      and raised[code].spent_carried == line.spent_carried
      and raised[code].commitment(order).carried == line.commitment(order).carried
      and after[code].spent == paid[code].spent
      and after[code].spent_carried == paid[code].spent_carried
      and after[code].balance() >= raised[code].balance()
  }

  claim every code, line in before.lines {
    remainder = held_on(line, order) - (after[code].spent - line.spent)
    held_on(paid[code], order) == max(remainder, 0)
      and held_on(raised[code], order) == held_on(line, order) + max(-remainder, 0)
      and after[code].lapsed == line.lapsed + paid[code].commitment(order).carried
  }

  prove every code, _ in before.lines {
    raised.has(code)
      and paid.has(code)
      and after.has(code)
      and is_paid(raised[code], paid[code], order)
      and is_released(paid[code], after[code], order)
  }

  if bill > total_held(before.lines, order) {
    paid_in_full(raised, paid, order, bill)
    prove every code, line in before.lines {
      after[code].balance() == raised[code].balance() and is_exceeded(line, after[code], order)
    }
  } else {
    prove every code, line in raised { is_settled(line, after[code], order) }
  }
}
