#!/bin/sh
# Runs the built program, $PROGRAM, on loss files with many lines. Each run takes under a second.
set -u

# Gives `losses` to a fleet of $1 gliders, and leaves the report in `out`.
run() {
  fleet=$(yes surface | head -n "$1")
  shift
  timeout 10 "$PROGRAM" "$@" --loss-file losses $fleet > out ||
    echo "$pattern: '$*' exited with $?, where 124 means that it was too slow" >> failures
}

pattern='a long record of 40-round outages'
awk 'BEGIN { for (at = 1; at < 1000000; at += 50) print "1:2:" at "-" at + 39 }' > losses
run 2 dive --rounds 1000000 --threshold 1
[ "$(grep -c 'lost 1:2$' out)" -eq 800000 ] || echo "$pattern: lost the wrong number" >> failures

# Draws $3 outages for $1 gliders, which start in the first $2 rounds. Their senders and receivers
# are up to $4 neighbors, and they last for $5 to $6 rounds.
draw() {
  pattern="draw $*"
  awk -v gliders="$1" -v rounds="$2" -v count="$3" -v widest="$4" -v least="$5" -v most="$6" '
    function between(low, high) { return low + int(rand() * (high - low + 1)) }
    function neighbors(width, first) {
      first = between(1, gliders - width + 1)
      return first "-" first + width - 1
    }
    BEGIN {
      srand(1)
      while (count > 0) {
        from = neighbors(between(1, widest))
        to = neighbors(between(1, widest))
        if (from == to) continue
        start = between(1, rounds)
        print from ":" to ":" start "-" start + between(least, most) - 1
        count--
      }
    }' > losses
}

# However the outages are spread over links and rounds, their number mustn't set the time.
draw 3 500000 20000 1 1 100  # Brief and lasting ones, mixed.
run 3 dive --rounds 500000
draw 12 40000 10000 6 33 40  # Groups of gliders, which overlap.
run 12 dive --rounds 20000
draw 3 1000000 50000 1 33 100  # A record that goes on long after the deadline.
run 3 sweep --rounds 500
draw 300 4 200000 1 1 1  # Single messages in a large fleet.
run 300 dive --rounds 4
draw 300 1 50000 1 100 100  # Links of a large fleet that never work.
run 300 dive --rounds 4

if [ -e failures ]; then cat failures; exit 1; fi
