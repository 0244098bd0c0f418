// Examples of what a sweep and a dive print with --early.
import server/scenarios { run_command }
import ../main { printed, with_tool }

test "a willing fleet surfaces with an early glider, whose round is the ceiling" with scenarios {
  (options, lost) = each(("--early 3:4", 0), ("--early 1:4 --lose all:3:4-5", 4))
  expected = """
    3 gliders, 6 rounds, {lost} of 36 messages lost

    threshold  outcome      surface  stay
    1-4        all surface  1 2 3    -

    chance that all surface: 4/4
    chance of disagreement: 0/4
    """
  with_tool(() => {
    expect run_command("sweep --rounds 6 {options} surface surface surface") == printed(expected)
  })
}

test "a ceiling may be below the early glider's round" with scenarios {
  expected = """
    3 gliders, 5 rounds, 0 of 30 messages lost

    threshold  outcome   surface  stay
    1-2        all stay  -        1 2 3

    chance that all surface: 0/2
    chance of disagreement: 0/2
    """
  with_tool(() => {
    expect run_command("sweep --rounds 5 --early 1:3 --ceiling 2 surface stay surface")
      == printed(expected)
  })
}

test "a sweep shows the decision that the early glider made at its round" with scenarios {
  expected = """
    2 gliders, 6 rounds, 4 of 12 messages lost

    threshold  outcome      surface  stay
    1-2        all surface  1 2      -
    3          SPLIT        1        2
    4          all stay     -        1 2

    chance that all surface: 2/4
    chance of disagreement: 1/4
    """
  with_tool(() => {
    expect run_command("sweep --rounds 6 --early 2:4 --lose 1:2:3-4 --lose 2:1:5- surface surface")
      == printed(expected)
  })
}

test "a dive shows the early decision, though the early glider's level goes on rising"
    with scenarios {
  expected = """
    glider 1 holds threshold 3, out of 1-4
    glider 2 decides after round 4

    round 1  levels 1 1  lost -
    round 2  levels 2 2  lost -
    round 3  levels 3 2  lost 1:2
    round 4  levels 3 2  lost 1:2
    round 5  levels 3 4  lost 2:1
    round 6  levels 3 4  lost 2:1

    threshold  outcome  surface  stay
    3          SPLIT    1        2
    """
  command = "dive --rounds 6 --early 2:4 --threshold 3 --lose 1:2:3-4 --lose 2:1:5-"
  with_tool(() => {
    expect run_command("{command} surface surface") == printed(expected)
  })
}

test "the early glider's round may be the last, and then nobody hears of its decision"
    with scenarios {
  expected = """
    glider 1 holds threshold 6, out of 1-10
    glider 2 decides after round 10

    round  1  levels  1  1  1  lost -
    round  2  levels  2  2  2  lost -
    round  3  levels  3  3  3  lost -
    round  4  levels  4  4  3  lost 1:3 2:3
    round  5  levels  4  4  3  lost 1:3 2:3
    round  6  levels  4  4  5  lost -
    round  7  levels  5  5  5  lost -
    round  8  levels  6  5  6  lost 1:2 3:2
    round  9  levels  6  5  6  lost 1:2 3:2
    round 10  levels  6  5  6  lost 1:2 3:2

    threshold  outcome  surface  stay
    6          SPLIT    1 3      2
    """
  command = "dive -r 10 --early 2:10 -t 6 -l 1-2:3:4-5 -l all:2:8-"
  with_tool(() => {
    expect run_command("{command} surface surface surface") == printed(expected)
  })
}

test "no threshold splits a fleet that has heard the early decision, however high it climbs"
    with scenarios {
  expected = """
    3 gliders, 8 rounds, 6 of 48 messages lost

    threshold  outcome      surface  stay
    1-2        all surface  1 2 3    -
    3-5        all stay     -        1 2 3

    chance that all surface: 2/5
    chance of disagreement: 0/5
    """
  with_tool(() => {
    expect run_command("sweep --rounds 8 --early 3:5 --lose all:3:3-5 surface surface surface")
      == printed(expected)
  })
}

test "gliders that hear that the early one stayed don't leave it behind" with scenarios {
  expected = """
    glider 1 holds threshold 3, out of 1-5
    glider 3 decides after round 5

    round 1  levels 1 1 1  lost -
    round 2  levels 2 2 2  lost -
    round 3  levels 3 3 2  lost 1:3 2:3
    round 4  levels 3 3 2  lost 1:3 2:3
    round 5  levels 3 3 2  lost 1:3 2:3
    round 6  levels 3 3 4  lost -
    round 7  levels 4 4 4  lost -
    round 8  levels 5 5 5  lost -

    threshold  outcome   surface  stay
    3          all stay  -        1 2 3
    """
  command = "dive --rounds 8 --early 3:5 --threshold 3 --lose all:3:3-5"
  with_tool(() => {
    expect run_command("{command} surface surface surface") == printed(expected)
  })
}

test "the early decision is passed on, one link in a round" with scenarios {
  in_time = """
    3 gliders, 7 rounds, 8 of 42 messages lost

    threshold  outcome      surface  stay
    1-2        all surface  1 2 3    -
    3-5        all stay     -        1 2 3

    chance that all surface: 2/5
    chance of disagreement: 0/5
    """
  too_late = """
    3 gliders, 6 rounds, 7 of 36 messages lost

    threshold  outcome      surface  stay
    1-2        all surface  1 2 3    -
    3          SPLIT        2        1 3
    4-5        all stay     -        1 2 3

    chance that all surface: 2/5
    chance of disagreement: 1/5
    """
  mission = "--early 3:5 --lose all:3:3-5 --lose 3:2:6- surface surface surface"
  with_tool(() => {
    expect run_command("sweep --rounds 7 {mission}") == printed(in_time)
    expect run_command("sweep --rounds 6 {mission}") == printed(too_late)
  })
}

test "a fleet that only makes contact after the early glider has stayed all stays" with scenarios {
  expected = """
    3 gliders, 8 rounds, 24 of 48 messages lost

    threshold  outcome   surface  stay
    1-4        all stay  -        1 2 3

    chance that all surface: 0/4
    chance of disagreement: 0/4
    """
  with_tool(() => {
    expect run_command("sweep --rounds 8 --early 2:4 --lose all:all:1-4 surface surface surface")
      == printed(expected)
  })
}
