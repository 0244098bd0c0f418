# Surface Together or Stay

Underwater gliders have to decide by a deadline whether to surface, over acoustic links that may
lose any message. No protocol can make them always agree. This program simulates one that *splits*
the fleet, so that some surface and some stay, with a chance of at most 1 in N. You choose N, which
can be up to the number of rounds of messages before the deadline.

It's for glider pilots. You tell it which messages are lost, and it gives the exact chances that all
surface and that the fleet splits. It can also choose N and the deadline from past deployments.

## Finding the chances
Build the program with `stet build`, which writes tmp/main. Its main command is `sweep`, which takes
the number of rounds, the losses, and a wish for each glider, either `surface` or `stay`. Here three
willing gliders have six rounds, and glider 3 hears nothing from round 4 on:

    $ tmp/main sweep --rounds 6 --lose all:3:4- surface surface surface
    3 gliders, 6 rounds, 6 of 36 messages lost

    threshold  outcome      surface  stay
    1-3        all surface  1 2 3    -
    4          SPLIT        1 2      3
    5-6        all stay     -        1 2 3

    chance that all surface: 3/6
    chance of disagreement: 1/6

The gliders' only random choice is a number called the threshold, and a sweep tries every one that
could be drawn. Of the six here, three bring all the gliders up, and one leaves glider 3 behind.

`tmp/main --help` lists the commands, and `tmp/main sweep --help` lists a sweep's options.

## Saying what's lost
A loss pattern is any number of `--lose FROM:TO:ROUNDS`. Gliders and rounds count from 1, and each
part is a number (`3`), a range (`2-5`), an open range (`4-`) or `all`. A loss is one way, so
`1:2:all` leaves the link from 2 to 1 working. `--loss-file FILE` reads more of them, one on each
line, where `#` starts a comment. A FILE of `-` is standard input.

A loss is refused if it names a glider outside the fleet, or only a glider's link to itself. One in
rounds after the deadline is checked like any other, but changes nothing.

## What each glider does
The gliders follow Varghese and Lynch's protocol for randomized coordinated attack.
1. Before the first round, glider 1 draws a *threshold* at random, from 1 to the *ceiling*, N.
   That's the round limit, unless `--ceiling` or `--early` sets a lower one.
2. In each round, every glider sends every other all that it knows. That's the threshold, and the
   *status* of each glider, which is its wish and its level.
3. A glider starts at *level* 0. It reaches level n + 1 once it knows that all the others have
   reached level n.
4. At the deadline it surfaces if it knows that all are willing, and its level is at least the
   threshold. Otherwise it stays. This is the *usual test*.

Levels stay within one of each other, so only one threshold can fall between them. A lower ceiling
can make it likelier that all surface, but allows a higher chance of a split.

**The 1-in-N bound fails against a jammer who learns the threshold.** It assumes that what's lost
doesn't depend on the threshold that was drawn. A jammer who knows it can split a willing fleet
every time.

## Following one dive
`dive` follows one threshold, round by round. Without `--threshold`, it's drawn at random.

    $ tmp/main dive --rounds 4 --threshold 3 --lose all:3:3- surface surface surface
    glider 1 holds threshold 3, out of 1-4

    round 1  levels 1 1 1  lost -
    round 2  levels 2 2 2  lost -
    round 3  levels 3 3 2  lost 1:3 2:3
    round 4  levels 3 3 2  lost 1:3 2:3

    threshold  outcome  surface  stay
    3          SPLIT    1 2      3

## Letting a deep glider decide early
A deep glider takes longer to climb, so it has to decide sooner. In a sweep or a dive,
`--early GLIDER:ROUND` has that glider decide at the end of that round, by the usual test, and it
never changes its mind. It goes on sending and hearing, and the others decide at the deadline. The
ceiling defaults to ROUND, and can't be higher.

Here glider 1 decides after round 4, and glider 3 hears nothing in rounds 4 and 5. It catches up in
round 6, whereas with `--rounds 4` for the whole fleet, threshold 4 would leave it behind:

    $ tmp/main sweep --rounds 6 --early 1:4 --lose all:3:4-5 surface surface surface
    3 gliders, 6 rounds, 4 of 36 messages lost

    threshold  outcome      surface  stay
    1-4        all surface  1 2 3    -

    chance that all surface: 4/4
    chance of disagreement: 0/4

**Whoever hears of the early decision follows it.** The messages that the early glider sends after
its round carry what it decided, which is the *early decision*. A glider that hears of it passes it
on from the next round. Whoever has it by the deadline decides as the early glider did, and the rest
use the usual test. Here glider 3 stays, at level 2, so gliders 1 and 2 stay too, though they reach
level 5:

    $ tmp/main dive --rounds 8 --early 3:5 --threshold 3 --lose all:3:3-5 surface surface surface
    glider 1 holds threshold 3, out of 1-5
    glider 3 decides after round 5

    round 1  levels 1 1 1  lost -
    round 2  levels 2 2 2  lost -
    round 3  levels 3 3 2  lost 1:3 2:3
    round 4  levels 3 3 2  lost 1:3 2:3
    round 5  levels 3 3 2  lost 1:3 2:3
    round 6  levels 3 3 4  lost -
    round 7  levels 4 4 4  lost -
    round 8  levels 5 5 5  lost -

    threshold  outcome   surface  stay
    3          all stay  -        1 2 3

The fleet can only split if some glider misses the early decision, and the 1-in-N bound holds even
then.

## Planning a mission
`plan` finds a deadline and a ceiling with which all surface at least `--goal` percent of the time.
Write down the losses of each past deployment as a *record*, in the form of a loss file:

    $ echo '# nothing lost' > calm.txt
    $ printf 'all:all:3-6\nall:3:14-  # glider 3 goes deaf\n' > storm.txt

Say that you can wait for 20 rounds, and want all to surface nine times in ten. Without `--ceiling`,
a plan keeps that deadline and finds the highest ceiling, which has the lowest bound on a split:

    $ tmp/main plan --rounds 20 --goal 90 --record calm.txt --record storm.txt \
        surface surface surface
    3 gliders, goal 90%

    record     rounds  ceiling  all surface  disagreement  goal
    calm.txt   20      20       20/20        0/20          met
    storm.txt  20      10       9/10         1/10          met

    use --rounds 20 --ceiling 10, which risks disagreement at most 1/10

Each row has the best setting for that record alone, and the last line has the best for all of them.
With `--ceiling`, a plan keeps that ceiling and finds the shortest deadline, up to `--rounds`:

    $ tmp/main plan --rounds 20 --ceiling 10 --goal 90 --record calm.txt --record storm.txt \
        surface surface surface
    3 gliders, goal 90%

    record     rounds  ceiling  all surface  disagreement  goal
    calm.txt   10      10       10/10        0/10          met
    storm.txt  13      10       9/10         0/10          met

    use --rounds 13 --ceiling 10, which risks disagreement at most 1/10

So 13 rounds are enough. A sweep shows what that setting does in the storm:

    $ tmp/main sweep --rounds 13 --ceiling 10 --loss-file storm.txt surface surface surface
    3 gliders, 13 rounds, 24 of 78 messages lost

    threshold  outcome      surface  stay
    1-9        all surface  1 2 3    -
    10         all stay     -        1 2 3

    chance that all surface: 9/10
    chance of disagreement: 0/10

`--lose` and `--loss-file` are added to every record. A record of `-` is standard input, and with no
`--record` there's one empty one, named `(none)`. If no setting serves a record, its row says
`MISSED`, and shows `--rounds` with the given ceiling, or 1. Then nothing is advised.

### Before you rely on a plan
**Rounds beyond the end of a record count as lossless.** So a plan for more rounds than were
recorded can be too hopeful. Keep `--rounds` within your shortest record, or end each record with a
line like `all:all:501-`, which loses everything after its 500 rounds.

**A plan's advice may not hold once you add `--early`.** `plan` refuses that option, so its advice
is for gliders that all decide at the deadline. The setting above brings all up 9 times in 10 in the
storm, but only 6 times in 10 with `--early 3:10`. Sweep each record with the `--early` you'll use.

**The advised setting may split a record whose own row shows no disagreement.** Each row is for that
record's own best setting, and not for the advised one. Here both rows show 0/10, but a sweep of
late.txt with the advised 12 rounds gives 1/10. That chance is always within the printed bound.

    $ printf 'all:all:10-11\n1:2:12-\n' > late.txt
    $ echo 'all:all:1-3' > slow.txt
    $ tmp/main plan --rounds 20 --ceiling 10 --goal 90 --record late.txt --record slow.txt \
        surface surface
    2 gliders, goal 90%

    record    rounds  ceiling  all surface  disagreement  goal
    late.txt  10      10       9/10         0/10          met
    slow.txt  12      10       9/10         0/10          met

    use --rounds 12 --ceiling 10, which risks disagreement at most 1/10

**A plan can advise a ceiling of 1, which puts no bound on a split.** The only sign of that is the
`1/1` in its last line. With the setting that's advised here, `--lose 1:2:all` splits the fleet
every time.

    $ tmp/main plan --rounds 20 --goal 90 --lose all:all:2- surface surface
    2 gliders, goal 90%

    record  rounds  ceiling  all surface  disagreement  goal
    (none)  20      1        1/1          0/1           met

    use --rounds 20 --ceiling 1, which risks disagreement at most 1/1

## Time and memory
A sweep's time grows with the rounds times the ceiling, and with the cube of the gliders. With the
default ceiling, three gliders and 3,000 rounds take about a second, and 20,000 rounds take 40
seconds. A loss file can make that a few times as long, however its lines overlap or repeat.

A plan plays one dive for each record. Twenty records of 10,000 rounds for six gliders, with 30% of
the messages lost, take about two seconds.

Lines about rounds after the deadline are checked, and cost nothing more. An 11 MB log for six
gliders takes a fraction of a second to read, and about 100 MB of memory if the mission uses all of
it. A log that names many different wide ranges of a large fleet takes more: 600,000 such lines for
100 gliders take three seconds and 500 MB.

## What's proved
`stet prove` proves these of the simulation, for any number of gliders and rounds, and any ceiling,
wishes and losses, with an early glider or without:
- After every round, no two gliders' levels differ by more than one.
- No glider surfaces unless all are willing, and each one's wish has reached it when it decides.
- A sweep tries each threshold up to the ceiling once, and at most one of them splits the fleet.
- If all are willing and nothing is lost, all surface, whatever the threshold.
- Each glider's level is exactly what the delivered messages allow, as src/knowledge.stet defines
  it.
- An early glider decides at its round by the usual test, and no later loss changes its decision.
- A glider that the early decision has reached by the deadline decides the same way, and the rest
  use the usual test.
- All surface with just the thresholds that they would by the usual test alone, and following the
  early glider never splits a fleet that would have agreed.

It proves these of the commands, and each item says where its proof stops:
- **The chances.** A sweep that succeeds ends its output with the number of thresholds with which
  all surface, and the number that split the fleet, each over the ceiling. The second is at most 1.
- **The plan.** For each record, it finds the best setting that meets the goal, if there is one,
  with the counts that a sweep of that setting gives. The last line advises the best that meets the
  goal on every record, if there is one. "Best" is the highest ceiling for your `--rounds`, or with
  `--ceiling`, the shortest deadline up to `--rounds`. Writing out the first line and the rows is
  only tested.
- **The dive.** It starts from the wishes, rounds, losses, `--early` and `--threshold` that were
  given. Without a threshold, it takes a single random number, which has one possible value for each
  threshold up to the ceiling. That the system makes those values equally likely is assumed. A
  script counts 1,500 real draws, which would only show a large bias.
- **The table.** When thresholds are merged into rows, each is in exactly one row, with its own
  decisions, and no row has a threshold that wasn't tried. The word for a row's outcome fits its
  decisions. Writing the rows out, with their ranges and gliders' numbers, is only tested.
- **The losses.** A well-formed `FROM:TO:ROUNDS` loses just the messages that it names. It's
  accepted exactly if its gliders are in the fleet and it names a link between two of them. A
  message is lost exactly if it's named by a `--lose`, or by a line that was read from the loss file
  or the record being judged. Reading those lines, cutting off comments, numbers with leading zeros
  and refusing malformed losses are only tested.

The proofs are about runs that finish. Overflow, and the few indexes and preconditions that aren't
proved, are checked at run time.

## What's only tested
Besides the parts that are named above, these are tested but not proved:
- The command line is read correctly, including `GLIDER:ROUND`, and the right command is run.
- A slip in the command line is blamed on the right option or word.
- A plan that names a pipe twice is refused, since a pipe can only be read once.
- A sweep prints the right count of lost messages, and a dive prints the right text.
- The exit codes are right, including the one for output that can't be written.
- Long and overlapping loss files are handled quickly, which the test/time_*.sh scripts check.
- A log's losses take little memory.

`stet test --scripts` runs the tests, which also check the answers in three other ways:
- The simulation, and printed sweeps and dives, are compared with a separate model on random
  missions, whose losses take every form.
- The simulation is compared with that model on every loss pattern for 2 gliders with 5 rounds, and
  for 3 gliders with 2, with every choice of early glider and round.
- Printed plans are compared with the printed sweeps of every setting.

## Reading the code
The protocol is in src/glider.stet, and src/dive.stet runs it over the simulated network. The three
commands are in src/main.stet, and the top of src/main.tests says where each of their tests is.
NOTES.md has the rules that must always hold, and the smaller ones that this page leaves out.
