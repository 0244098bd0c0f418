#!/bin/sh
# Times loss files of many different outages. However they're spread over links and rounds, their
# number mustn't set the time. Each run takes under a second.
set -u
. "$(dirname "$0")/timing_helpers.sh"

time_limit=10

title='a long record of 40-round outages' gliders=2
generate 'END { for (at = 1; at < 1000000; at += 50) print "1:2:" at "-" at + 39 }' > losses
timed_run dive --rounds 1000000 --threshold 1 --loss-file losses
[ "$(grep -c 'lost 1:2$' out)" -eq 800000 ] || fail 'it lost the wrong number of messages'

# Draws `count` outages, which start by the round `last_start`, and last for `shortest` to `longest`
# rounds. Their senders and their receivers are each up to `widest` neighbors.
draw_scattered() {
  generate '
    function neighbors(width,  first) {
      first = between(1, gliders - width + 1)
      return first "-" first + width - 1
    }
    END {
      while (count > 0) {
        from = neighbors(between(1, widest))
        to = neighbors(between(1, widest))
        if (from == to) continue
        start = between(1, last_start)
        print from ":" to ":" start "-" start + between(shortest, longest) - 1
        count--
      }
    }' "$@" > losses
}

title='short and long outages, mixed' gliders=3
draw_scattered count=20000 last_start=500000 shortest=1 longest=100 widest=1
timed_run dive --rounds 500000 --loss-file losses

title='groups of gliders, which overlap' gliders=12
draw_scattered count=10000 last_start=40000 shortest=33 longest=40 widest=6
timed_run dive --rounds 20000 --loss-file losses

title='a record that goes on long after the deadline' gliders=3
draw_scattered count=50000 last_start=1000000 shortest=33 longest=100 widest=1
timed_run sweep --rounds 500 --loss-file losses

title='single messages in a large fleet' gliders=300
draw_scattered count=200000 last_start=4 shortest=1 longest=1 widest=1
timed_run dive --rounds 4 --loss-file losses

title='links of a large fleet that never work' gliders=300
draw_scattered count=50000 last_start=1 shortest=100 longest=100 widest=1
timed_run dive --rounds 4 --loss-file losses

finish
