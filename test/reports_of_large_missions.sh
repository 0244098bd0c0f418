#!/bin/sh
# Checks the reports of the built program, $PROGRAM, for long missions and for a large fleet.
set -eu

expect_line() {
  grep -qx -- "$1" out || { echo "expected '$1', but got: $(cat out)"; exit 1; }
}

"$PROGRAM" sweep --rounds 1000 --lose 1:2:1000 surface surface surface > out
expect_line '1000  *SPLIT  *1 3  *2'
expect_line 'chance that all surface: 999/1000'
expect_line 'chance of disagreement: 1/1000'

fleet=$(yes surface | head -n 100)
"$PROGRAM" sweep --rounds 10 --lose all:100:5- $fleet > out
expect_line '5  *SPLIT .* 99  *100'
expect_line 'chance of disagreement: 1/10'

# A long recorded pattern, with a line for each message, gives the same report as its short form.
for round in $(seq 401 1000); do
  for sender in 1 2 3 4; do printf '%s\n' "$sender:5:$round" "5:$sender:$round"; done
done > losses
fleet=$(yes surface | head -n 5)
"$PROGRAM" sweep --rounds 1000 --loss-file losses $fleet > out
"$PROGRAM" sweep --rounds 1000 --lose all:5:401- --lose 5:all:401- $fleet | diff - out
expect_line '5 gliders, 1,000 rounds, 4,800 of 20,000 messages lost'
expect_line '1-400  *all surface .*'

# A long dive is written in several batches, and still has every round once, in order.
"$PROGRAM" dive --rounds 2000 --threshold 1500 --lose all:all:1501- surface surface > out
{
  printf 'glider 1 holds threshold 1500, out of 1-2000\n\n'
  for round in $(seq 1500); do
    printf 'round %4d  levels %4d %4d  lost -\n' "$round" "$round" "$round"
  done
  printf 'round %4d  levels 1500 1500  lost 1:2 2:1\n' $(seq 1501 2000)
  printf '\nthreshold  outcome      surface  stay\n1500       all surface  1 2      -\n'
} | diff - out

# Glider 3 is deaf for the 400 rounds before it decides, and all have 500 more to catch up in.
"$PROGRAM" sweep --rounds 1500 --early 3:1000 --lose all:3:601-1000 surface surface surface > out
expect_line '601-1000  *all stay .*'
expect_line 'chance that all surface: 600/1000'
expect_line 'chance of disagreement: 0/1000'

# If the early decision never gets out, one threshold still splits the fleet.
"$PROGRAM" sweep --rounds 1500 --early 3:1000 --lose all:3:601-1000 --lose 3:all:1001- \
  surface surface surface > out
expect_line '601  *SPLIT  *1 2  *3'
expect_line 'chance that all surface: 600/1000'
expect_line 'chance of disagreement: 1/1000'
