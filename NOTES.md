# Notes

## Open questions
None.

## Rules that must always hold
1. No two gliders' levels ever differ by more than one.
2. No glider surfaces without having learned that every glider is willing.
3. For a fixed loss pattern, at most one threshold splits the fleet, whatever the ceiling, and with
   or without `--early`.
4. If every glider is willing and no message is lost, they all surface, whatever the ceiling.
5. A sweep's two chances, that all surface and of disagreement, are exact: every threshold up to
   the ceiling is played, however long that takes, and counted once.
6. A glider knows just what the messages that reached it could have told it.
7. Each row of a plan has the fractions that a sweep prints for that setting and those losses.
8. A plan's advised setting meets the goal on every record, no better one does, and one is advised
   whenever one exists.
9. Nothing that happens after its round changes the early glider's decision.
10. A glider that has the news of that decision by the deadline decides the same way.
11. All surface with just the thresholds that they would if each used only the usual test.

## Other rules
- Levels are those of Varghese and Lynch's randomized coordinated attack: a glider's level is one
  more than the lowest level that it knows every other glider to have reached.
- No message is late. It arrives intact in the round that it was sent in, or never.
- A mission needs at least two gliders and one round. Neither has an upper limit.
- A loss that names a glider outside the fleet, or only a glider's link to itself, is refused.
- A loss in rounds after the deadline is allowed, and changes nothing, but a bad one is refused.
- Losses may overlap, and a message is counted as lost only once.
- A loss file's lines end with LF or CR LF. Any other line break inside a line is refused, even in
  a comment, where it could hide a loss. The last line needs no line break.
- `--ceiling` is from 1 to `--rounds`, or to the round of `--early` if that's given, and defaults to
  the highest. `--threshold` is from 1 to the ceiling. All the rounds are played, whatever the
  ceiling.
- `--early` takes one glider in the fleet and one round from 1 to `--rounds`, both in plain digits.
  Anything else is refused, and so is `--early` in a plan.
- A malformed `--early` or `--lose` is reported before a mistake in the wishes, which it may have
  caused. Otherwise the first word that isn't a wish is quoted.
- Only `--lose` and `--record` may be repeated.
- No fraction is reduced: each is a count of thresholds over the ceiling, as in `0/6`.
- `--goal` is a whole percentage from 1 to 100, and is compared with no rounding, so 2/3 misses 67.
- A record that's unreadable or malformed is refused as a loss file is, and nothing is printed.
- Standard input can be named only once, among the records and `--loss-file`. `/dev/stdin` and
  `/dev/fd/0` count as naming it, as `-` does. Nor can any pipe be named twice, by any names. The
  refusal gives one of the names, and comes before anything is read. An ordinary file can be named
  any number of times.
- A plan shows a control character in a record's name as U+FFFD, so that it can't break the table.
- The exit code is 0 even if the fleet splits or no setting meets the goal, 2 for bad input, and 3
  if output couldn't be written. That includes the help, and a reader that leaves early, as with
  `| head`.
