# Surface Together or Stay

Underwater gliders have to decide by a deadline whether to surface, over acoustic links that may
lose any message. No protocol can make them always agree. This one disagrees with a chance of at
most 1 in the number of rounds, and the simulator gives the exact chance for your loss pattern.

## What each glider does
1. Before the first round, glider 1 draws a *threshold* at random, from 1 to the round limit.
2. In each round, every glider sends every other all that it knows: wishes, levels and the threshold.
3. A glider starts at *level* 0. It reaches level n + 1 once it knows that all the others have
   reached level n.
4. At the deadline it surfaces if it knows that all are willing, and its level is at least the
   threshold. Otherwise it stays.

Levels stay within one of each other, so only one threshold can fall between them. The bound assumes
that what's lost doesn't depend on the threshold that was drawn.

## Running it
Build it with `stet build`, which writes tmp/main. Give one wish, `surface` or `stay`, for each glider.

`sweep` tries every threshold. Here glider 3 hears nothing from round 4 on:

    $ tmp/main sweep --rounds 6 --lose all:3:4- surface surface surface
    3 gliders, 6 rounds, 6 of 36 messages lost

    threshold  outcome      surface  stay
    1-3        all surface  1 2 3    -
    4          SPLIT        1 2      3
    5-6        all stay     -        1 2 3

    chance of disagreement: 1/6

`dive` follows one threshold, round by round. Without `--threshold`, it's drawn at random.

    $ tmp/main dive --rounds 4 --threshold 3 --lose all:3:3- surface surface surface
    glider 1 holds threshold 3, out of 1-4

    round 1  levels 1 1 1  lost -
    round 2  levels 2 2 2  lost -
    round 3  levels 3 3 2  lost 1:3 2:3
    round 4  levels 3 3 2  lost 1:3 2:3

    threshold  outcome  surface  stay
    3          SPLIT    1 2      3

A loss pattern is any number of `--lose FROM:TO:ROUNDS`. Gliders and rounds count from 1, and each
part is a number (`3`), a range (`2-5`), an open range (`4-`) or `all`. A loss is one way, so
`1:2:all` leaves the link from 2 to 1 working. `--loss-file FILE` reads more of them, one on each
line, where `#` starts a comment. `-` is standard input.

A sweep's time grows with the square of the rounds and the cube of the gliders. Three gliders and
3,000 rounds take about a second, and 20,000 rounds take 40 seconds. A loss file with many thousands
of lines can make that a few times as long.

## What's proved, and what's tested
Proved of the simulation, for any number of gliders and rounds, any wishes and any loss pattern:
- After every round, no two gliders' levels differ by more than one.
- No glider surfaces unless all are willing, and each one's wish has reached it.
- A sweep tries each threshold once, and at most one of them splits the fleet.
- If all are willing and nothing is lost, all surface, whatever the threshold.
- Each glider's level is exactly what the delivered messages allow, as src/knowledge.stet defines it.

Proved of the commands, with the place where each proof stops:
- **The chance.** A sweep that succeeds ends its output with the number of thresholds that split the
  fleet, over the round limit. That number is never more than 1.
- **The dive.** It starts from the wishes, rounds, losses and `--threshold` that were given. Without
  a threshold, it takes a single random number, which has one possible value for each threshold.
  That the system makes those values equally likely is assumed. A script counts 1,500 real draws,
  which would only show a large bias.
- **The table.** When thresholds are merged into rows, each is in exactly one row, with its own
  decisions, and no row has a threshold that wasn't tried. The word for a row's outcome fits its
  decisions. Writing the rows out, with their ranges and gliders' numbers, is only tested.
- **The losses.** A well-formed `FROM:TO:ROUNDS` loses just the messages that it names. It's accepted
  exactly if its gliders are in the fleet and it names a link between two of them. The network
  delivers a message unless a `--lose`, or a line that was read from the loss file, names it.
  Reading those lines, cutting off comments, numbers with leading zeros and refusing malformed
  losses are only tested.

The proofs are about runs that finish. Overflow, and the few indexes and preconditions that aren't
proved, are checked at run time.

Also only tested: reading the command line and choosing the command, the printed count of lost
messages, the text of a dive, and the exit codes, including that for output that can't be written.
Tests compare the simulation and both printed reports with a separate model, on random missions whose
losses take every form. They also compare the simulation with it on every loss pattern for 2 gliders
with 5 rounds and for 3 gliders with 2. A script checks that long loss files stay fast.
