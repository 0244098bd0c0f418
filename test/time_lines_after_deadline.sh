#!/bin/sh
# Times missions of 100 rounds with logs of a million. Each has to give the report of just the lines
# that start by the deadline, in about the time that the log takes to read. For the first log, of
# 11 MB, that's a quarter of a second for each copy.
set -u
. "$(dirname "$0")/timing_helpers.sh"

time_limit=40
gliders=6
plan='plan --rounds 100 --goal 30'
mkdir long short
: > empty

# Prints the options that name the record $1, $2 times over.
repeat_record() { yes -- "--record $1" | head -n "$2"; }

generate 'END {
  for (start = 1; start < 1000000; start += 50)
    for (from = 1; from <= gliders; from++)
      for (to = 1; to <= gliders; to++)
        if (from != to) print from ":" to ":" start "-" start + 31
}' > long/log
head -n 60 long/log > short/log

title='the log as the loss file'
compare_long_with_short sweep --rounds 100 --loss-file log
title='the log as twenty records'
compare_long_with_short $plan $(repeat_record log 20)
title='the log added to twenty empty records'
compare_long_with_short $plan --loss-file log $(repeat_record ../empty 20)

# However long the outages last, those after the deadline mustn't cost anything for each record.
for duration in 1 20 33 1000000; do
  title="a log of $duration-round outages added to 5,000 empty records"
  generate 'END {
    for (line = 0; line < 300000; line++) {
      start = line < 10 ? between(1, 100) : between(101, 1000100)
      print between(1, 3) ":" between(4, 6) ":" start "-" start + duration - 1
    }
  }' duration="$duration" seed="$duration" > long/log
  head -n 10 long/log > short/log
  compare_long_with_short $plan --loss-file log $(repeat_record ../empty 5000)
done

finish
