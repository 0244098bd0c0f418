#!/bin/sh
# Times plans of twenty records of 10,000 rounds for six gliders, with 30% of the messages lost, and
# checks their advice. Each plan takes under two seconds.
set -eu
. "$(dirname "$0")/timing_helpers.sh"

time_limit=30
gliders=6
records=
for seed in $(seq 20); do
  generate 'END {
    for (round = 1; round <= 10000; round++)
      for (from = 1; from <= gliders; from++)
        for (to = 1; to <= gliders; to++)
          if (from != to && rand() < 0.3) print from ":" to ":" round
  }' seed="$seed" > "record$seed"
  records="$records --record record$seed"
done

# A sweep of this size would take minutes. But all surface with just the thresholds up to the lowest
# level, which a dive shows. This prints that level for the record $1 and the deadline $2.
lowest_level() {
  "$PROGRAM" dive --rounds "$2" --loss-file "$1" $(fleet) |
    awk -v last="$2" '$1 == "round" && $2 == last { for (at = 4; at <= 9; at++) print $at }' |
    sort -n | head -n 1
}

wrong_plan() { fail "$1: $(cat out)"; }

# Makes a plan, and sets `rounds` and `ceiling` to its advice, and `worst` to a record that needs it.
plan() {
  timed_run plan --rounds 10000 --goal 90 "$@" $records
  [ "$(grep -c ' met$' out)" -eq 20 ] || wrong_plan 'expected twenty records to meet the goal'
  set -- $(tail -n 1 out | tr -d ,)
  rounds=$3 ceiling=$5
  worst=$(grep -m 1 "^record[0-9]*  *$rounds  *$ceiling " out | cut -d ' ' -f 1)
}

title='the highest ceiling'
plan
[ "$ceiling" -eq $(($(lowest_level "$worst" 10000) * 100 / 90)) ] || wrong_plan 'not the highest'

title='the shortest deadline'
plan --ceiling 5000
[ "$(lowest_level "$worst" "$rounds")" -eq 4500 ] || wrong_plan 'it misses the goal'
[ "$(lowest_level "$worst" $((rounds - 1)))" -eq 4499 ] || wrong_plan 'not the shortest'

finish
