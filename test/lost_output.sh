#!/bin/sh
# Runs the built program, $PROGRAM, with output that can't be written. It has to say so, and exit 3.
set -u

check() {
  "$PROGRAM" "$@" 2> err
  code=$?
  if [ "$code" -ne 3 ] || ! grep -q '^gliders: the output is incomplete: ' err; then
    echo "$output: '$*' exited with $code: $(cat err)" >> failures
  fi
}

# This is a pipe whose only reader has already gone.
mkfifo pipe
true < pipe &
exec 3> pipe
wait

for command in 'sweep -r 3 stay stay' 'dive -r 3 stay stay' 'plan -r 3 --goal 9 stay stay' '--help'; do
  output='a closed pipe'
  check $command >&3
  output='a file that is only open for reading'
  check $command 1< /dev/null
  output='a full disk'
  if [ -c /dev/full ]; then check $command > /dev/full; fi
done

# This dive would never end, so it has to print as it goes, and stop once its reader leaves.
output='a reader that leaves'
check dive -r 9000000000000000000 -t 1 stay stay | head -n 5000 > out
tail -n 1 out | grep -q '^round  *4998 ' || echo "a long dive printed: $(tail -n 1 out)" >> failures

if [ -e failures ]; then cat failures; exit 1; fi
