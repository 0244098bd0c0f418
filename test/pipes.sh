#!/bin/sh
# Runs the built program, $PROGRAM, with losses that come through real pipes. A pipe can be read only
# once, so a plan that names one twice has to be refused.
set -u

plan() { timeout 10 "$PROGRAM" plan --rounds 6 --goal 90 "$@" surface surface > out 2> err; }

# Takes two options, each with a name for the same pipe.
refused() {
  plan "$@"
  code=$?
  if [ "$code" -ne 2 ] || [ -s out ] || ! grep -qF -e " $2" -e " $4" err; then
    echo "'$*' exited with $code: $(cat out err)" >> failures
  fi
}

echo all:all:all | refused --record - --record /dev/fd/3 3<&0

if [ -e failures ]; then cat failures; exit 1; fi
