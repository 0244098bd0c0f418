#!/bin/sh
# Runs the built program, $PROGRAM, with losses that come through real pipes. A pipe can be read
# only once, so a plan that names one twice has to be refused.
set -u

plan() { timeout 10 "$PROGRAM" plan --rounds 6 --goal 90 "$@" surface surface > out 2> err; }

# Takes two options, each with a name for the same pipe.
refused() {
  plan "$@"
  code=$?
  if [ "$code" -ne 2 ] || [ -s out ] || ! grep -qF -e " $2" -e " $4" err; then
    echo "'$*' exited with $code: $(cat out err)" >> failures
  fi
}

# Takes two options, each with a source of losses. Between them they lose every message.
accepted() {
  if ! plan "$@" || ! grep -q MISSED out || grep -q ' met$' out; then
    echo "'$*' wasn't judged by its losses: $(cat out err)" >> failures
  fi
}

# Tries every pair of these names, in each place. They all lead to the file `losses` or the pipe
# `fifo`, which is given as $2, and is also open as standard input and as descriptor 3.
each_pair() {
  check=$1 source=$2
  ln "$source" "hard-$source"
  ln -s "$source" "soft-$source"
  names="$source ./$source hard-$source soft-$source /dev/fd/3 /dev//stdin stdin-link"
  for first in $names - /dev/stdin /dev/fd/0; do
    for second in $names; do
      $check --record "$first" --record "$second" <> "$source" 3<&0
      $check --loss-file "$first" --record "$second" <> "$source" 3<&0
      $check --record "$first" --loss-file "$second" <> "$source" 3<&0
    done
  done
}

echo all:all:all > losses
ln -s /dev/stdin stdin-link
mkfifo fifo

echo all:all:all | refused --record - --record /dev/fd/3 3<&0
for first in - /dev/stdin /dev/fd/0 /dev/fd/3 stdin-link; do
  for second in - /dev/stdin /dev/fd/0 /dev/fd/3 stdin-link; do
    echo all:all:all | refused --record "$first" --record "$second" 3<&0
    echo all:all:all | refused --loss-file "$first" --record "$second" --record losses 3<&0
  done
done

# Nobody writes to the named pipe, so it has to be refused before it's read.
refused --record fifo --record fifo
[ -e failures ] || each_pair refused fifo

# An ordinary file can be read again by any name, and different pipes work together.
each_pair accepted losses
echo all:all:all | { echo all:all:all | accepted --record - --record /dev/fd/3; } 3<&0
echo 1:2:all | { echo 2:1:all | accepted --loss-file /dev/fd/3 --record /dev/stdin; } 3<&0
accepted --loss-file losses --record /dev/null --record /dev/null

if [ -e failures ]; then cat failures; exit 1; fi
