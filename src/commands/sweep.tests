// Examples of what a sweep prints.
import server/scenarios { run_command }
import ../main { printed, with_tool }

test "a sweep shows which threshold splits the fleet" with scenarios {
  expected = """
    3 gliders, 6 rounds, 6 of 36 messages lost

    threshold  outcome      surface  stay
    1-3        all surface  1 2 3    -
    4          SPLIT        1 2      3
    5-6        all stay     -        1 2 3

    chance that all surface: 3/6
    chance of disagreement: 1/6
    """
  with_tool(() => {
    expect run_command("sweep --rounds 6 --lose all:3:4- surface surface surface")
      == printed(expected)
  })
}

test "a sweep tries just the thresholds up to the ceiling" with scenarios {
  expected = """
    3 gliders, 6 rounds, 6 of 36 messages lost

    threshold  outcome      surface  stay
    1-3        all surface  1 2 3    -
    4          SPLIT        1 2      3

    chance that all surface: 3/4
    chance of disagreement: 1/4
    """
  with_tool(() => {
    expect run_command("sweep --rounds 6 --ceiling 4 --lose all:3:4- surface surface surface")
      == printed(expected)
  })
}

test "one unwilling glider keeps everyone down" with scenarios {
  expected = """
    2 gliders, 1 round, 0 of 2 messages lost

    threshold  outcome   surface  stay
    1          all stay  -        1 2

    chance that all surface: 0/1
    chance of disagreement: 0/1
    """
  with_tool(() => {
    expect run_command("sweep -r 1 surface stay") == printed(expected)
  })
}
