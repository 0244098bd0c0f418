#!/bin/sh
# Runs the built program, $PROGRAM, on a long mission and on a large fleet.
set -eu

expect_line() {
  grep -qx -- "$1" out || { echo "expected '$1', but got: $(cat out)"; exit 1; }
}

"$PROGRAM" sweep --rounds 1000 --lose 1:2:1000 surface surface surface > out
expect_line '1000  *SPLIT  *1 3  *2'
expect_line 'chance of disagreement: 1/1000'

fleet=$(yes surface | head -n 100)
"$PROGRAM" sweep --rounds 10 --lose all:100:5- $fleet > out
expect_line '5  *SPLIT .* 99  *100'
expect_line 'chance of disagreement: 1/10'
