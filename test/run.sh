#!/bin/sh
# Runs the built program, $PROGRAM, on the example, and compares what it prints.
set -eu
examples=$(dirname "$0")/../examples

"$PROGRAM" balances "$examples/city.journal" > out
diff "$examples/city.balances" out
