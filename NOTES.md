# Notes

## Rules that must always hold
1. No two gliders' levels ever differ by more than one.
2. A glider knows just what the messages that reached it could have told it, and never surfaces
   without having learned that every glider is willing.
3. For a fixed loss pattern, at most one threshold splits the fleet, whatever the ceiling, and with
   or without `--early`.
4. If every glider is willing and no message is lost, they all surface, whatever the ceiling.
5. Nothing that happens after its round changes the early glider's decision, and a glider that has
   heard of that decision by the deadline decides the same way. Even so, all surface with just the
   thresholds that they would if each used only the usual test.
6. A sweep's two chances, that all surface and of disagreement, are exact: every threshold up to
   the ceiling is played, however long that takes, and counted once. Each row of a plan has the
   fractions that a sweep prints for that setting and those losses.
7. A plan's advised setting meets the goal on every record, no better one does, and one is advised
   whenever one exists.

## Other rules
- No message is late. It arrives intact in the round that it was sent in, or never.
- A mission needs at least two gliders and one round. Neither has an upper limit.
- `--threshold` is from 1 to the ceiling. All the rounds are played, whatever the ceiling.
- `--early` takes one glider in the fleet and one round from 1 to `--rounds`, both in plain digits.
- `--goal` is a whole percentage from 1 to 100, and is compared with no rounding, so 2/3 misses 67.
- Only `--lose` and `--record` may be repeated.
- A malformed `--early` or `--lose` is reported before a mistake in the wishes, which it may have
  caused. Otherwise the first word that isn't a wish is quoted.
- Losses may overlap, and a message is counted as lost only once.
- The lines of a loss file or a record end with LF or CR LF, and the last needs no line break. Any
  other line break inside a line is refused, even in a comment, where it could hide a loss.
- A loss file or a record that's unreadable or malformed is refused, and nothing is printed.
- Among the records and `--loss-file`, a pipe or standard input can be named only once, by any
  names, and an ordinary file any number of times. `/dev/stdin` and `/dev/fd/0` name standard input,
  as `-` does. The refusal gives one of the names, and comes before anything is read.
- No fraction is reduced: each is a count of thresholds over the ceiling, as in `0/6`.
- A plan shows a control character in a record's name as U+FFFD, so that it can't break the table.
- The exit code is 0 even if the fleet splits or no setting meets the goal, 2 for bad input, and 3
  if output couldn't be written. That includes the help, and a reader that leaves early, as with
  `| head`.
