#!/bin/sh
# Runs the built program, $PROGRAM, on the example, and compares what it prints.
set -eu
examples=$(dirname "$0")/../examples

"$PROGRAM" balances "$examples/city.journal" > out
diff "$examples/city.balances" out

code=0
"$PROGRAM" compare - < "$examples/city.journal" > out || code=$?
diff "$examples/city.comparison" out
[ "$code" = 1 ]

# A full disk loses the report, which outranks compare's 1.
if [ -w /dev/full ]; then
  for command in balances compare; do
    code=0
    "$PROGRAM" $command "$examples/city.journal" > /dev/full 2> error || code=$?
    [ "$code" = 3 ]
    grep -q '^spoken-for: the output is incomplete: ' error
  done
fi
