# Reviews

## 2027-01-08, after `--early` (77d4075)
Two bugs: one slow case, and one wrong row in a plan.

**Tried, and found right.** 6,000 random sweeps, dives and plans of the built program matched a
separately written model: 2 to 11 gliders, up to 70 rounds, every form of loss, ceilings and early
gliders. The given cases and README.md's examples match too. Also tried: the edges of `--early`,
`--ceiling` and `--threshold`; the largest numbers; loss files with a byte-order mark, UTF-16, odd
line breaks, a 50 MB comment or a cut-off line; odd record names; closed and full streams; 1,000
gliders; a million rounds; and README.md's timings.

### Bug 1: a sweep takes minutes when many lines say that glider 1 is cut off
A log says in each round that glider 1 is now out of contact, both ways. That's 6,000 lines:

    for r in $(seq 3000); do echo "1:all:$r-"; echo "all:1:$r-"; done > dead.txt
    tmp/main sweep --rounds 3000 --loss-file dead.txt surface surface surface

- **Right:** a few seconds. README.md gives about a second for this mission, and says that many
  thousands of lines can make that "a few times as long". NOTES.md allows losses to overlap.
- **Seen:** the right answer, after 162 s. The file's first two lines alone lose the same messages,
  and take 1 s. The same 6,000 lines about glider 2 take 2 s.
- Two other files took minutes as well, on a busy machine. One had `1:all:100-R` and `all:1:100-R`
  for each R from 100 to 3,000 (180 s). The other had `1:all:all` and `all:1:all`, 2,500 times each
  (315 s).

### Bug 2 (minor): a pipe that's named twice counts as a record with no losses
    echo all:all:all |
      tmp/main plan --rounds 6 --goal 90 --record - --record /proc/self/fd/0 surface surface

- **Right:** a refusal with exit code 2, as with `/dev/stdin`. NOTES.md says that standard input can
  be named only once.
- **Seen:** exit code 0, no warning, and the row `/proc/self/fd/0  6  6  6/6  0/6  met`, for a record
  that loses every message. The first row and the last line are right.
- The same happens with a link to `/dev/stdin`, with `/dev//stdin`, and with another pipe that's
  named twice, as in `--record /dev/fd/3 --record /dev/fd/3`.

### For the owner to decide
These are all documented or deliberate, but each could hurt a pilot.
1. **`--early` adds a number to the messages, though the ticket says they're as before** (NOTES.md,
   question 1). Real gliders have to follow that extra rule for a sweep to describe them. For three
   willing gliders, `sweep --rounds 8 --early 2:4 --lose all:all:1-4` prints a disagreement of 1/4,
   and with just the ticket's test it would be 4/4. In the random sweeps, the rule only changed an
   answer where SPEC.md's one-split rule would have been broken.
2. **Gliders can surface after hearing that the early one stayed** (NOTES.md, question 2). In
   `dive --rounds 8 --early 3:5 --threshold 3 --lose all:3:3-5`, gliders 1 and 2 hear glider 3 for
   three more rounds, and still leave it behind.
3. **A plan's advice doesn't hold once `--early` is added.** README.md's `--rounds 13 --ceiling 10`
   brings all up 9/10 of the time in its storm. With `--early 3:10`, that's 6/10.
4. **A record that's short or empty gives hopeful advice, with no warning.** Take a 10-round record
   of `all:all:2-10`, where only the first round got through. For two gliders,
   `plan --rounds 100 --goal 90` says `91/100`, `met`. An empty pipe from a failed command gets full
   marks too.
5. **A jammer who learns the threshold T splits a willing fleet every time,** with `all:3:T-`. It did
   for all four thresholds of a 4-round dive. README.md warns of this.
