#!/bin/sh
# Runs the built program, $PROGRAM, on the example, and compares what it prints.
set -eu
examples=$(dirname "$0")/../examples

"$PROGRAM" balances "$examples/city.journal" > out
diff "$examples/city.balances" out

code=0
"$PROGRAM" compare - < "$examples/city.journal" > out || code=$?
diff "$examples/city.comparison" out
[ "$code" = 1 ]
