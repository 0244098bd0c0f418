#!/bin/sh
# Runs the built program, $PROGRAM, on twenty records of 10,000 rounds for six gliders, with 30% of
# the messages lost. Each plan takes under two seconds.
set -eu

fleet=$(yes surface | head -n 6)
records=
for seed in $(seq 20); do
  awk -v seed="$seed" 'BEGIN {
    srand(seed)
    for (round = 1; round <= 10000; round++)
      for (from = 1; from <= 6; from++)
        for (to = 1; to <= 6; to++)
          if (from != to && rand() < 0.3) print from ":" to ":" round
  }' > "record$seed"
  records="$records --record record$seed"
done

fail() { echo "$1: $(cat out)"; exit 1; }

# A sweep of this size would take minutes. But all surface with just the thresholds up to the lowest
# level, which a dive shows. This prints that level for the record $1 and the deadline $2.
lowest_level() {
  "$PROGRAM" dive --rounds "$2" --loss-file "$1" $fleet |
    awk -v last="$2" '$1 == "round" && $2 == last { for (at = 4; at <= 9; at++) print $at }' |
    sort -n | head -n 1
}

# Makes a plan, and sets `rounds` and `ceiling` to its advice, and `worst` to a record that needs it.
plan() {
  timeout 30 "$PROGRAM" plan --rounds 10000 --goal 90 "$@" $records $fleet > out
  [ "$(grep -c ' met$' out)" -eq 20 ] || fail 'expected twenty records to meet the goal'
  set -- $(tail -n 1 out | tr -d ,)
  rounds=$3 ceiling=$5
  worst=$(grep -m 1 "^record[0-9]*  *$rounds  *$ceiling " out | cut -d ' ' -f 1)
}

plan
[ "$ceiling" -eq $(($(lowest_level "$worst" 10000) * 100 / 90)) ] || fail 'not the highest ceiling'

plan --ceiling 5000
[ "$(lowest_level "$worst" "$rounds")" -eq 4500 ] || fail 'the deadline misses the goal'
[ "$(lowest_level "$worst" $((rounds - 1)))" -eq 4499 ] || fail 'not the shortest deadline'
