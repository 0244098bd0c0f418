# Reviews

## 2027-01-08, after `--early` (77d4075)
Two bugs: one slow case, and one wrong row in a plan.

**Tried, and found right.** 6,000 random sweeps, dives and plans of the built program matched a
separately written model: 2 to 11 gliders, up to 70 rounds, every form of loss, ceilings and early
gliders. The given cases and README.md's examples match too. Also tried: the edges of `--early`,
`--ceiling` and `--threshold`; the largest numbers; loss files with a byte-order mark, UTF-16, odd
line breaks, a 50 MB comment or a cut-off line; odd record names; closed and full streams; 1,000
gliders; a million rounds; and README.md's timings.

### Bug 1: a sweep takes minutes when many lines say that glider 1 is cut off
A log says in each round that glider 1 is now out of contact, both ways. That's 6,000 lines:

    for r in $(seq 3000); do echo "1:all:$r-"; echo "all:1:$r-"; done > dead.txt
    tmp/main sweep --rounds 3000 --loss-file dead.txt surface surface surface

- **Right:** a few seconds. README.md gives about a second for this mission, and says that many
  thousands of lines can make that "a few times as long". NOTES.md allows losses to overlap.
- **Seen:** the right answer, after 162 s. The file's first two lines alone lose the same messages,
  and take 1 s. The same 6,000 lines about glider 2 take 2 s.
- Two other files took minutes as well, on a busy machine. One had `1:all:100-R` and `all:1:100-R`
  for each R from 100 to 3,000 (180 s). The other had `1:all:all` and `all:1:all`, 2,500 times each
  (315 s).

### Bug 2 (minor): a pipe that's named twice counts as a record with no losses
    echo all:all:all |
      tmp/main plan --rounds 6 --goal 90 --record - --record /proc/self/fd/0 surface surface

- **Right:** a refusal with exit code 2, as with `/dev/stdin`. NOTES.md says that standard input can
  be named only once.
- **Seen:** exit code 0, no warning, and the row `/proc/self/fd/0  6  6  6/6  0/6  met`, for a record
  that loses every message. The first row and the last line are right.
- The same happens with a link to `/dev/stdin`, with `/dev//stdin`, and with another pipe that's
  named twice, as in `--record /dev/fd/3 --record /dev/fd/3`.

### For the owner to decide
These are all documented or deliberate, but each could hurt a pilot.
1. **`--early` adds a number to the messages, though the ticket says they're as before** (NOTES.md,
   question 1). Real gliders have to follow that extra rule for a sweep to describe them. For three
   willing gliders, `sweep --rounds 8 --early 2:4 --lose all:all:1-4` prints a disagreement of 1/4,
   and with just the ticket's test it would be 4/4. In the random sweeps, the rule only changed an
   answer where SPEC.md's one-split rule would have been broken.
2. **Gliders can surface after hearing that the early one stayed** (NOTES.md, question 2). In
   `dive --rounds 8 --early 3:5 --threshold 3 --lose all:3:3-5`, gliders 1 and 2 hear glider 3 for
   three more rounds, and still leave it behind.
3. **A plan's advice doesn't hold once `--early` is added.** README.md's `--rounds 13 --ceiling 10`
   brings all up 9/10 of the time in its storm. With `--early 3:10`, that's 6/10.
4. **A record that's short or empty gives hopeful advice, with no warning.** Take a 10-round record
   of `all:all:2-10`, where only the first round got through. For two gliders,
   `plan --rounds 100 --goal 90` says `91/100`, `met`. An empty pipe from a failed command gets full
   marks too.
5. **A jammer who learns the threshold T splits a willing fleet every time,** with `all:3:T-`. It did
   for all four thresholds of a 4-round dive. README.md warns of this.

## 2027-01-08, a second review of the same code (0bba0d6)
Two more bugs: one case that takes gigabytes, and one misleading message. I saw no wrong answer.
The code hasn't changed, so the findings above are still open, and the numbers go on from theirs.

**Tried, and found right.**
- 300 larger missions matched a separately written model, in their sweeps and in every round of a
  dive: up to 25 gliders, 1,001 rounds and 1,000 losses, half of them with `--early`.
- For the half without it, sweeps, dives and plans were byte for byte those of the build from before
  `--early` (cf98078). So were some refusals.
- About 80 odd command lines: `=`, short options, `--`, repeats, empty values, odd numbers, and file
  names that look like options or aren't UTF-8.
- Losses from links, folders, slow named pipes, a terminal, a closed or non-blocking standard input,
  and the program's own output. Comments with broken UTF-8.
- 9,000 drawn thresholds, with `--early` and `--ceiling`, showed no bias.
- The time and memory for logs whose losses come in bursts, for up to 100 gliders, and for 20,000
  records.

### Bug 3: a 100-round mission takes 2.8 GB with an 11 MB log
Six gliders lose contact for 32 rounds in every 50. The log has a line for each link and outage, and
covers a million rounds, as the logs in test/many_outages.sh do. No two lines overlap, unlike bug 1.

    awk 'BEGIN { for (r = 1; r < 1000000; r += 50)
      for (a = 1; a <= 6; a++) for (b = 1; b <= 6; b++)
        if (a != b) print a ":" b ":" r "-" r + 31 }' > log.txt
    fleet="surface surface surface surface surface surface"
    tmp/main sweep --rounds 100 --loss-file log.txt $fleet
    tmp/main plan --rounds 100 --goal 30 $(yes -- '--record log.txt' | head -n 20) $fleet

- **Right:** about what it costs to read the file. NOTES.md allows losses after the deadline, and
  only the first 60 lines come before it. With just those lines, the plan takes under 0.1 s. With
  the whole log and outages one round longer (`r + 32`), the sweep takes 0.8 s and 180 MB, and the
  plan takes 13 s.
- **Seen:** the sweep took 3.6 s and 2.8 GB, which a small laptop may not have. The plan gave the
  right advice after 85 s, and took 2.8 GB too. README.md doesn't mention memory.
- Giving the log just once, as `--loss-file`, with twenty empty records, still took 79 s.

### Bug 4 (minor): a space in `--early`'s value is blamed on the wishes
    tmp/main sweep --rounds 6 --early 2 4 surface surface surface

- **Right:** exit code 2 and a message that names `--early`, as the ticket asks for anything but
  `GLIDER:ROUND`. `--early 2` and `--early 2,4` get one.
- **Seen:** exit code 2 and `gliders: WISH has to be one of surface, stay (see --help)`. It names
  neither `--early` nor the stray word, and sends the pilot to check wishes that are right.
- The same happens in a dive, and in a sweep with `--early 2: 4` or `--early 2 :4`.

### For the owner to decide
6. **A plan can show no disagreement in any row, yet advise a setting that splits a record.** Take
   one record of `all:all:10-11` and `1:2:12-`, and another of `all:all:1-3`. For two willing
   gliders, `plan --rounds 20 --ceiling 10 --goal 90` shows `0/10` in both rows, and advises
   `--rounds 12`. A sweep of that setting on the first record gives 1/10. That's within the printed
   bound, and README.md says that each row is for its own setting.
7. **A plan can advise a ceiling of 1, which puts no bound on a split.** For two willing gliders,
   `plan --rounds 20 --goal 90 --lose all:all:2-` says `met` and `use --rounds 20 --ceiling 1`. The
   only warning is `at most 1/1`. With that setting, `--lose 1:2:all` splits the fleet every time.
