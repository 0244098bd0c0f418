#!/bin/sh
# The proof of an even draw trusts the system's random numbers, so this tries the real ones, in
# separate runs of the built program, $PROGRAM.
set -eu

for _ in $(seq 1500); do "$PROGRAM" dive --rounds 3 stay stay; done > out

# Each count averages 500. An even draw fails this less than once in a billion runs.
for threshold in 1 2 3; do
  count=$(grep -c "holds threshold $threshold," out || true)
  if [ "$count" -lt 380 ] || [ "$count" -gt 620 ]; then
    echo "threshold $threshold was drawn in $count of 1500 dives"
    exit 1
  fi
done
