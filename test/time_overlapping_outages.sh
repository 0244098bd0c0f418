#!/bin/sh
# Times loss files that say the same thing many times over. Each has to give the report of a short
# file that loses the same messages, and in about the same time, which is a second or two.
set -u
. "$(dirname "$0")/timing_helpers.sh"

time_limit=30
mkdir long short

title='glider 1 is reported dead in every round' gliders=3
for round in $(seq 3000); do echo "1:all:$round-"; echo "all:1:$round-"; done > long/losses
head -n 2 long/losses > short/losses
compare_long_with_short sweep --rounds 3000 --loss-file losses

title='a group of a large fleet is reported dead again and again' gliders=500
echo 2-499:2-499:2- > short/losses
yes 2-499:2-499:2- | head -n 2000000 > long/losses
compare_long_with_short sweep --rounds 2 --loss-file losses

# Writes a short file that loses every message to or from the glider `cut_off` for `rounds` rounds,
# except in each round that's a multiple of `period`. The long file has `count` more lines, of every
# form, which lose only messages that the short one does.
draw_overlapping() {
  generate '
    function some(low, high, is_open,  first, form) {
      first = between(low, high)
      form = between(1, is_open ? 4 : 2)
      if (form == 1) return first
      if (form == 2) return first "-" between(first, high)
      return form == 3 || low > 1 ? first "-" : "all"
    }
    END {
      for (start = 1; start <= rounds; start += period) {
        span = start "-" start + period - 2
        print cut_off ":all:" span "\nall:" cut_off ":" span > "short/losses"
      }
      while (count > 0) {
        others = some(1, gliders, 1)
        if (others == cut_off || others == cut_off "-" cut_off || others == gliders "-") continue
        start = 1 + period * between(0, (rounds - 1) / period)
        span = some(start, start + period - 2, period > rounds)
        print (rand() < 0.5 ? cut_off ":" others : others ":" cut_off) ":" span
        count--
      }
    }' "$@" > long/losses
  cat short/losses >> long/losses
}

# Whichever glider it is, and however long the outages last, the overlap mustn't set the time.
for glider in 1 2 3; do
  title="glider $glider is cut off throughout" gliders=3
  draw_overlapping count=100000 cut_off="$glider" rounds=1000 period=1001
  compare_long_with_short sweep --rounds 1000 --loss-file losses
done

title='glider 1 is in contact in every twentieth round' gliders=3
draw_overlapping count=300000 cut_off=1 rounds=1000 period=20
compare_long_with_short sweep --rounds 1000 --loss-file losses

title='glider 1 is cut off throughout a very long mission' gliders=6
draw_overlapping count=100000 cut_off=1 rounds=500000 period=500001
compare_long_with_short plan --rounds 500000 --goal 50 --loss-file losses

title='glider 1 of a large fleet is in contact in every thousandth round' gliders=40
draw_overlapping count=100000 cut_off=1 rounds=5000 period=1000
compare_long_with_short dive --rounds 5000 --threshold 1 --loss-file losses

finish
