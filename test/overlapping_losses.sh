#!/bin/sh
# Runs the built program, $PROGRAM, on loss files that say the same thing many times over. Each has
# to give the report of a short file that loses the same messages, and in about the same time, which
# is a second or two.
set -u

# Gives the files `short` and `long` to a fleet of $1 gliders.
compare() {
  fleet=$(yes surface | head -n "$1")
  shift
  "$PROGRAM" "$@" --loss-file short $fleet > expected
  timeout 30 "$PROGRAM" "$@" --loss-file long $fleet > out
  code=$?
  if [ "$code" -ne 0 ]; then
    echo "$pattern: '$*' exited with $code, where 124 means that it was too slow" >> failures
  elif ! cmp -s expected out; then
    echo "$pattern: '$*' gave another report than the short file" >> failures
  fi
}

pattern='glider 1 is reported dead in every round'
for round in $(seq 3000); do echo "1:all:$round-"; echo "all:1:$round-"; done > long
head -n 2 long > short
compare 3 sweep --rounds 3000

pattern='a group of a large fleet is reported dead again and again'
echo 2-499:2-499:2- > short
yes 2-499:2-499:2- | head -n 2000000 > long
compare 500 sweep --rounds 2

# Draws $3 lines for $1 gliders and $2 rounds. They take every form, and between them they lose
# every message to or from the glider $4, except in each round that's a multiple of $5.
draw() {
  pattern="draw $*"
  awk -v gliders="$1" -v rounds="$2" -v count="$3" -v cut="$4" -v period="$5" '
    function between(low, high) { return low + int(rand() * (high - low + 1)) }
    function some(low, high, is_open,  first, form) {
      first = between(low, high)
      form = between(1, is_open ? 4 : 2)
      if (form == 1) return first
      if (form == 2) return first "-" between(first, high)
      return form == 3 || low > 1 ? first "-" : "all"
    }
    BEGIN {
      srand(1)
      for (start = 1; start <= rounds; start += period) {
        span = start "-" start + period - 2
        print cut ":all:" span "\nall:" cut ":" span > "short"
      }
      while (count > 0) {
        others = some(1, gliders, 1)
        if (others == cut || others == cut "-" cut || others == gliders "-") continue
        start = 1 + period * between(0, (rounds - 1) / period)
        span = some(start, start + period - 2, period > rounds)
        print (rand() < 0.5 ? cut ":" others : others ":" cut) ":" span
        count--
      }
    }' > long
  cat short >> long
}

# Whichever glider it is, and however long the outages last, the overlap mustn't set the time.
for glider in 1 2 3; do
  draw 3 1000 100000 "$glider" 1001
  compare 3 sweep --rounds 1000
done
draw 3 1000 300000 1 20
compare 3 sweep --rounds 1000
draw 6 500000 100000 1 500001
compare 6 plan --rounds 500000 --goal 50
draw 40 5000 100000 1 1000
compare 40 dive --rounds 5000 --threshold 1

if [ -e failures ]; then cat failures; exit 1; fi
