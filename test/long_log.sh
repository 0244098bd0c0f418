#!/bin/sh
# Runs the built program, $PROGRAM, on an 11 MB log of a million rounds. For a mission of 100 rounds
# it has to give the report of the log's first 60 lines, in about the time that it takes to read,
# which is a quarter of a second for each copy.
set -u

fleet=$(yes surface | head -n 6)
mkdir whole start
awk 'BEGIN { for (r = 1; r < 1000000; r += 50)
  for (a = 1; a <= 6; a++) for (b = 1; b <= 6; b++)
    if (a != b) print a ":" b ":" r "-" r + 31 }' > whole/log
head -n 60 whole/log > start/log
: > empty

compare() {
  name=$1
  shift
  (cd start && "$PROGRAM" "$@" $fleet) > expected
  (cd whole && timeout 40 "$PROGRAM" "$@" $fleet) > out
  code=$?
  if [ "$code" -ne 0 ]; then
    echo "$name exited with $code, where 124 means that it was too slow" >> failures
  elif ! cmp -s expected out; then
    echo "$name gave another report than the log's first 60 lines" >> failures
  fi
}

plan='plan --rounds 100 --goal 30'
compare 'a sweep' sweep --rounds 100 --loss-file log
compare 'a plan of twenty records' $plan $(yes -- '--record log' | head -n 20)
compare 'a plan of empty records' $plan --loss-file log $(yes -- '--record ../empty' | head -n 20)

# However long the outages last, those after the deadline mustn't cost anything for each record.
for length in 1 20 33 1000000; do
  awk -v rounds="$length" 'BEGIN {
    srand(rounds)
    for (line = 0; line < 300000; line++) {
      first = line < 10 ? 1 + int(rand() * 100) : 101 + int(rand() * 1000000)
      print 1 + int(rand() * 3) ":" 4 + int(rand() * 3) ":" first "-" first + rounds - 1
    }
  }' > whole/log
  head -n 10 whole/log > start/log
  compare "a plan of 5,000 records, with outages of $length" \
    $plan --loss-file log $(yes -- '--record ../empty' | head -n 5000)
done

if [ -e failures ]; then cat failures; exit 1; fi
