// Lemmas for the ledger's claims.
part of ledger

// Adding up an order's own lines misses nothing, since it holds nothing on the others.
proof fn held_only_on(lines: Map<LineCode, Line>, order: OrderId, codes: [LineCode]) {
  require every code in codes { lines.has(code) }
  require every i in 0..codes.size {
    every j in 0..i { codes[i] != codes[j] }
  }

  require every code, line in lines { codes.has(code) or not line.commitments.has(order) }
  claim codes.sum(code => held_on(lines[code], order)) == total_held(lines, order)

  sum_of_listed_lines(lines, order, codes)
}

spec fn held_if_listed(entry: MapEntry<LineCode, Line>, order: OrderId, codes: [LineCode]) -> Usd {
  if codes.has(entry.key) { held_on(entry.value, order) } else { 0 }
}

// By induction on the codes, each of which matches just one of the entries.
proof fn sum_of_listed_lines(lines: Map<LineCode, Line>, order: OrderId, codes: [LineCode]) {
  require every code in codes { lines.has(code) }
  require every i in 0..codes.size {
    every j in 0..i { codes[i] != codes[j] }
  }

  claim codes.sum(code => held_on(lines[code], order))
    == lines.entry_list().sum(entry => held_if_listed(entry, order, codes))

  if codes.last() is some(last) {
    earlier = codes[..codes.size - 1]
    sum_of_listed_lines(lines, order, earlier)
    prove not earlier.has(last)
  }
}
