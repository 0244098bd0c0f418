// Examples of what a dive prints.
import server/scenarios { run_command }
import ../main { printed, with_tool }

test "a dive shows each round's levels and losses" with scenarios {
  expected = """
    glider 1 holds threshold 3, out of 1-4

    round 1  levels 1 1 1  lost -
    round 2  levels 2 2 2  lost -
    round 3  levels 3 3 2  lost 1:3 2:3
    round 4  levels 3 3 2  lost 1:3 2:3

    threshold  outcome  surface  stay
    3          SPLIT    1 2      3
    """
  with_tool(() => {
    expect run_command("dive -r 4 -t 3 -l all:3:3- surface surface surface") == printed(expected)
  })
}

test "a dive of ten rounds keeps its columns in line" with scenarios {
  expected = """
    glider 1 holds threshold 10, out of 1-10

    round  1  levels  1  1  lost -
    round  2  levels  2  2  lost -
    round  3  levels  3  3  lost -
    round  4  levels  4  4  lost -
    round  5  levels  5  5  lost -
    round  6  levels  6  6  lost -
    round  7  levels  7  7  lost -
    round  8  levels  8  8  lost -
    round  9  levels  9  9  lost -
    round 10  levels 10  9  lost 1:2

    threshold  outcome  surface  stay
    10         SPLIT    1        2
    """
  with_tool(() => {
    expect run_command("dive -r 10 -t 10 -l 1:2:10 surface surface") == printed(expected)
  })
}

test "a dive plays all its rounds, whatever the ceiling" with scenarios {
  expected = """
    glider 1 holds threshold 1, out of 1-1

    round 1  levels 1 0  lost 1:2
    round 2  levels 1 0  lost 1:2
    round 3  levels 1 2  lost -

    threshold  outcome      surface  stay
    1          all surface  1 2      -
    """
  with_tool(() => {
    expect run_command("dive --rounds 3 --ceiling 1 --lose 1:2:1-2 surface surface")
      == printed(expected)
  })
}

test "a dive prints the same to a terminal, where its rounds aren't batched" with scenarios {
  command = "dive -r 4 -t 3 -l all:3:3- surface surface surface"
  with_tool(() => {
    expect run_command(command, has_terminal: true) == run_command(command)
  })
}

test "the leader draws each threshold from 1 to the ceiling, and no other" with scenarios {
  command = each(
    "dive -r 3 stay stay",
    "dive -r 5 --ceiling 3 stay stay",
    "dive -r 5 --early 2:3 stay stay",
  )
  with_tool(() => {
    var drawn = Set<Text>()
    for _ in 0..100 { drawn.add(run_command(command).stdout) }
    expect drawn == Set.of([1, 2, 3].map(chosen => run_command("{command} -t {chosen}").stdout))
  })
}
