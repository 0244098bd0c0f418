#!/bin/sh
# Runs the built program, $PROGRAM, on loss files that say the same thing many times over. Each has
# to give the report of a short file that loses the same messages, and in about the same time, which
# is a second or two.
set -u

# Gives the files `short` and `long` to a fleet of $1 gliders.
compare() {
  fleet=$(yes surface | head -n "$1")
  shift
  "$PROGRAM" "$@" --loss-file short $fleet > expected
  timeout 30 "$PROGRAM" "$@" --loss-file long $fleet > out ||
    echo "$pattern: '$*' exited with $?, where 124 means that it was too slow" >> failures
  [ ! -s out ] || cmp -s expected out || echo "$pattern: '$*' printed: $(tail out)" >> failures
}

pattern='glider 1 is reported dead in every round'
for round in $(seq 3000); do echo "1:all:$round-"; echo "all:1:$round-"; done > long
head -n 2 long > short
compare 3 sweep --rounds 3000

if [ -e failures ]; then cat failures; exit 1; fi
