# What the time_*.sh scripts share. Each of them sets these, and ends with `finish`:
#   time_limit  the seconds that one run of the built program, $PROGRAM, may take
#   gliders     the size of the fleet, all of which is willing
#   title       what's being tried, for the message if it fails

top=$PWD

fleet() { yes surface | head -n "$gliders"; }

# The script goes on, so that one run shows all of its failures.
fail() {
  echo "$title: $1"
  touch "$top/failed"
}

finish() { [ ! -e "$top/failed" ]; }

# Runs the program with these arguments and the fleet, and leaves the report in `out`.
timed_run() {
  timeout "$time_limit" "$PROGRAM" "$@" $(fleet) > "$top/out" && return
  fail "the $1 exited with $?, where 124 means that it was too slow"
  return 1
}

# The files in long/ have to give the same report as those in short/, within the time limit.
compare_long_with_short() {
  (cd short && "$PROGRAM" "$@" $(fleet)) > expected
  (cd long && timed_run "$@") || return
  cmp -s expected out || fail "the $1 gave another report than for the short file"
}

# Runs the awk program $1, whose END block writes a loss file. It can use `gliders`, `between` and
# the other arguments, which are variables like count=100. Its random numbers start from `seed`.
generate() {
  program=$1
  shift
  awk '
    function between(low, high) { return low + int(rand() * (high - low + 1)) }
    END { srand(seed) }
  '"$program" seed=1 gliders="$gliders" "$@" /dev/null
}
