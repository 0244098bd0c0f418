#!/bin/sh
# Runs the built program, $PROGRAM, on loss files with many lines. Each run takes under a second.
set -u

# Gives `losses` to a fleet of $1 gliders, and leaves the report in `out`.
run() {
  fleet=$(yes surface | head -n "$1")
  shift
  timeout 10 "$PROGRAM" "$@" --loss-file losses $fleet > out ||
    echo "$pattern: '$*' exited with $?, where 124 means that it was too slow" >> failures
}

pattern='a long record of 40-round outages'
awk 'BEGIN { for (at = 1; at < 1000000; at += 50) print "1:2:" at "-" at + 39 }' > losses
run 2 dive --rounds 1000000 --threshold 1
[ "$(grep -c 'lost 1:2$' out)" -eq 800000 ] || echo "$pattern: lost the wrong number" >> failures

if [ -e failures ]; then cat failures; exit 1; fi
