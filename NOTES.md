# Notes

## Open questions
- SPEC.md doesn't define a level, or say what the threshold is drawn from. The program follows
  Varghese and Lynch's randomized coordinated attack, which the brief matches: a glider's level is
  one more than the lowest level that it knows every other glider to have reached, and the
  threshold is drawn evenly from 1 to the round limit.
- Can a message be late? SPEC.md only speaks of loss, so here a message arrives intact in the round
  that it was sent in, or never.
- Are sweeps of more than some 20,000 rounds needed? SPEC.md says that every threshold is tried, so
  each gets a whole dive, and twice the rounds take four times as long. Levels don't depend on the
  threshold, so one dive could give every answer, but the thresholds would no longer each be played.
- Should a loss file have to end with a line break? It needn't now, since hand-written files often
  don't. So one that's cut short can be read as another pattern, as `1:2:10-20` becomes `1:2:10-`.

## Rules that must always hold
1. No two gliders' levels ever differ by more than one.
2. No glider surfaces without having learned that every glider is willing.
3. For a fixed loss pattern, at most one threshold splits the fleet.
4. If every glider is willing and no message is lost, they all surface.
5. The reported chance of disagreement is exact: every threshold is tried, and counted once.
6. A glider knows just what the messages that reached it could have told it.

## Other rules
- A mission needs at least two gliders and one round. Neither has an upper limit.
- A loss that names a glider outside the fleet, or only a glider's link to itself, is refused.
- A loss in rounds after the deadline is allowed, and changes nothing.
- Losses may overlap, and a message is counted as lost only once.
- A loss file's lines end with LF or CR LF. Any other line break inside a line is refused, even in
  a comment, where it could hide a loss.
- `--threshold` has to be one that could be drawn. Only `--lose` may be repeated.
- The fraction isn't reduced: it's the thresholds that split the fleet over all of them, as in `0/6`.
- The exit code is 0 even if the fleet splits, 2 for bad input, and 3 if output couldn't be written.
  That includes the help, and a reader that leaves early, as with `| head`.
