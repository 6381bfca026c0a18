#!/bin/sh
# Tries the built program, $PROGRAM, on the largest amounts that a journal may have.
set -eu

# These amounts add up to just the limit.
cat > at_limit <<'END'
year 2026
line A General Fire
line B Water Fire
budget A 3,000,000,000,000,000
budget B 1,000,000,000,000,000
order 1 A 3,000,000,000,000,000 B 1,000,000,000,000,000
final 1 2,000,000,000,000,000
END
"$PROGRAM" compare at_limit > comparison
grep -Eq '^  A +General +1,500,000,000,000,000.00 +1,500,000,000,000,000.00 +0.00$' comparison

# A reopening has no amount, so it may move the largest any number of times.
awk '{ print } END { for (i = 0; i < 100; i++) print "reopen 1\ncancel 1"; print "reopen 1" }' \
  at_limit > reopened
code=0
"$PROGRAM" compare reopened > comparison || code=$?
[ "$code" = 1 ]
grep -q '^A differs by 1,500,000,000,000,000.00$' comparison

# One more cent is too much.
echo 'budget A 0.01' | cat at_limit - > over_limit
code=0
"$PROGRAM" compare over_limit 2> error || code=$?
[ "$code" = 2 ]
grep -q "row 8: the journal's amounts add up to more than" error

# An amount times a percentage, or times a share, doesn't fit in 64 bits.
cat > with_excess <<'END'
year 2026
line A General Fire
line B Water Fire
tolerance 50% 1,000,000,000,000,000
budget A 1,500,000,000,000,000
budget B 500,000,000,000,000
order 1 A 750,000,000,000,000 B 250,000,000,000,000
final 1 1,500,000,000,000,000.01 I
final 1 1,500,000,000,000,000 I
credit 1 1,000,000,000,000,000 I
END
"$PROGRAM" balances with_excess > balances
grep -Eq '^  A .* 375,000,000,000,000.00 +0.00 +1,125,000,000,000,000.00 +0.00$' balances
[ "$(grep -c '^  row ' balances)" -eq 1 ]
grep -q '^  row 8, 1: the bill is more than' balances
