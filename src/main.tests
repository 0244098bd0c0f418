// These tests run the real main on a simulated machine.
import server/scenarios { CommandResult, run_command, start_command, write_file }

pub fn with_tool(scene: fn()) { scenarios.run(main, autostart: false, scene) }

pub fn printed(text: Str) -> CommandResult { CommandResult { stdout: "{text}\n" } }

pub fn refused(message: Str) -> CommandResult {
  CommandResult { exit_code: 2, stderr: "gliders: {message}\n" }
}

// This is for a refusal whose exact words are std/cli's, or differ from case to case.
pub fn expect_refusal(command: Str, blamed: Str) {
  result = run_command(command)
  expect result.exit_code == 2 and result.stdout == "" and result.stderr.contains(blamed)
}

test "a sweep shows which threshold splits the fleet" with scenarios {
  expected = """
    3 gliders, 6 rounds, 6 of 36 messages lost

    threshold  outcome      surface  stay
    1-3        all surface  1 2 3    -
    4          SPLIT        1 2      3
    5-6        all stay     -        1 2 3

    chance that all surface: 3/6
    chance of disagreement: 1/6
    """
  with_tool(() => {
    expect run_command("sweep --rounds 6 --lose all:3:4- surface surface surface")
      == printed(expected)
  })
}

test "a sweep tries just the thresholds up to the ceiling" with scenarios {
  expected = """
    3 gliders, 6 rounds, 6 of 36 messages lost

    threshold  outcome      surface  stay
    1-3        all surface  1 2 3    -
    4          SPLIT        1 2      3

    chance that all surface: 3/4
    chance of disagreement: 1/4
    """
  with_tool(() => {
    expect run_command("sweep --rounds 6 --ceiling 4 --lose all:3:4- surface surface surface")
      == printed(expected)
  })
}

test "one unwilling glider keeps everyone down" with scenarios {
  expected = """
    2 gliders, 1 round, 0 of 2 messages lost

    threshold  outcome   surface  stay
    1          all stay  -        1 2

    chance that all surface: 0/1
    chance of disagreement: 0/1
    """
  with_tool(() => {
    expect run_command("sweep -r 1 surface stay") == printed(expected)
  })
}

test "a dive shows each round's levels and losses" with scenarios {
  expected = """
    glider 1 holds threshold 3, out of 1-4

    round 1  levels 1 1 1  lost -
    round 2  levels 2 2 2  lost -
    round 3  levels 3 3 2  lost 1:3 2:3
    round 4  levels 3 3 2  lost 1:3 2:3

    threshold  outcome  surface  stay
    3          SPLIT    1 2      3
    """
  with_tool(() => {
    expect run_command("dive -r 4 -t 3 -l all:3:3- surface surface surface") == printed(expected)
  })
}

test "a dive of ten rounds keeps its columns in line" with scenarios {
  expected = """
    glider 1 holds threshold 10, out of 1-10

    round  1  levels  1  1  lost -
    round  2  levels  2  2  lost -
    round  3  levels  3  3  lost -
    round  4  levels  4  4  lost -
    round  5  levels  5  5  lost -
    round  6  levels  6  6  lost -
    round  7  levels  7  7  lost -
    round  8  levels  8  8  lost -
    round  9  levels  9  9  lost -
    round 10  levels 10  9  lost 1:2

    threshold  outcome  surface  stay
    10         SPLIT    1        2
    """
  with_tool(() => {
    expect run_command("dive -r 10 -t 10 -l 1:2:10 surface surface") == printed(expected)
  })
}

test "a dive prints the same to a terminal, where its rounds aren't batched" with scenarios {
  command = "dive -r 4 -t 3 -l all:3:3- surface surface surface"
  with_tool(() => {
    expect run_command(command, has_terminal: true) == run_command(command)
  })
}

test "a dive plays all its rounds, whatever the ceiling" with scenarios {
  expected = """
    glider 1 holds threshold 1, out of 1-1

    round 1  levels 1 0  lost 1:2
    round 2  levels 1 0  lost 1:2
    round 3  levels 1 2  lost -

    threshold  outcome      surface  stay
    1          all surface  1 2      -
    """
  with_tool(() => {
    expect run_command("dive --rounds 3 --ceiling 1 --lose 1:2:1-2 surface surface")
      == printed(expected)
  })
}

test "the leader draws each threshold from 1 to the ceiling, and no other" with scenarios {
  command = each(
    "dive -r 3 stay stay",
    "dive -r 5 --ceiling 3 stay stay",
    "dive -r 5 --early 2:3 stay stay",
  )
  with_tool(() => {
    var drawn = Set<Text>()
    for _ in 0..100 { drawn.add(run_command(command).stdout) }
    expect drawn == Set.of([1, 2, 3].map(chosen => run_command("{command} -t {chosen}").stdout))
  })
}

test "a willing fleet surfaces with an early glider, whose round is the ceiling" with scenarios {
  (options, lost) = each(("--early 3:4", 0), ("--early 1:4 --lose all:3:4-5", 4))
  expected = """
    3 gliders, 6 rounds, {lost} of 36 messages lost

    threshold  outcome      surface  stay
    1-4        all surface  1 2 3    -

    chance that all surface: 4/4
    chance of disagreement: 0/4
    """
  with_tool(() => {
    expect run_command("sweep --rounds 6 {options} surface surface surface") == printed(expected)
  })
}

test "a sweep shows the decision that the early glider made at its round" with scenarios {
  expected = """
    2 gliders, 6 rounds, 4 of 12 messages lost

    threshold  outcome      surface  stay
    1-2        all surface  1 2      -
    3          SPLIT        1        2
    4          all stay     -        1 2

    chance that all surface: 2/4
    chance of disagreement: 1/4
    """
  with_tool(() => {
    expect run_command("sweep --rounds 6 --early 2:4 --lose 1:2:3-4 --lose 2:1:5- surface surface")
      == printed(expected)
  })
}

test "a dive shows the early decision, though the early glider's level goes on rising"
    with scenarios {
  expected = """
    glider 1 holds threshold 3, out of 1-4
    glider 2 decides after round 4

    round 1  levels 1 1  lost -
    round 2  levels 2 2  lost -
    round 3  levels 3 2  lost 1:2
    round 4  levels 3 2  lost 1:2
    round 5  levels 3 4  lost 2:1
    round 6  levels 3 4  lost 2:1

    threshold  outcome  surface  stay
    3          SPLIT    1        2
    """
  command = "dive --rounds 6 --early 2:4 --threshold 3 --lose 1:2:3-4 --lose 2:1:5-"
  with_tool(() => {
    expect run_command("{command} surface surface") == printed(expected)
  })
}

test "a ceiling may be below the early glider's round" with scenarios {
  expected = """
    3 gliders, 5 rounds, 0 of 30 messages lost

    threshold  outcome   surface  stay
    1-2        all stay  -        1 2 3

    chance that all surface: 0/2
    chance of disagreement: 0/2
    """
  with_tool(() => {
    expect run_command("sweep --rounds 5 --early 1:3 --ceiling 2 surface stay surface")
      == printed(expected)
  })
}

test "no threshold splits a fleet that has heard the early decision, however high it climbs"
    with scenarios {
  expected = """
    3 gliders, 8 rounds, 6 of 48 messages lost

    threshold  outcome      surface  stay
    1-2        all surface  1 2 3    -
    3-5        all stay     -        1 2 3

    chance that all surface: 2/5
    chance of disagreement: 0/5
    """
  with_tool(() => {
    expect run_command("sweep --rounds 8 --early 3:5 --lose all:3:3-5 surface surface surface")
      == printed(expected)
  })
}

test "gliders that hear that the early one stayed don't leave it behind" with scenarios {
  expected = """
    glider 1 holds threshold 3, out of 1-5
    glider 3 decides after round 5

    round 1  levels 1 1 1  lost -
    round 2  levels 2 2 2  lost -
    round 3  levels 3 3 2  lost 1:3 2:3
    round 4  levels 3 3 2  lost 1:3 2:3
    round 5  levels 3 3 2  lost 1:3 2:3
    round 6  levels 3 3 4  lost -
    round 7  levels 4 4 4  lost -
    round 8  levels 5 5 5  lost -

    threshold  outcome   surface  stay
    3          all stay  -        1 2 3
    """
  command = "dive --rounds 8 --early 3:5 --threshold 3 --lose all:3:3-5"
  with_tool(() => {
    expect run_command("{command} surface surface surface") == printed(expected)
  })
}

test "the early decision is passed on, one link in a round" with scenarios {
  in_time = """
    3 gliders, 7 rounds, 8 of 42 messages lost

    threshold  outcome      surface  stay
    1-2        all surface  1 2 3    -
    3-5        all stay     -        1 2 3

    chance that all surface: 2/5
    chance of disagreement: 0/5
    """
  too_late = """
    3 gliders, 6 rounds, 7 of 36 messages lost

    threshold  outcome      surface  stay
    1-2        all surface  1 2 3    -
    3          SPLIT        2        1 3
    4-5        all stay     -        1 2 3

    chance that all surface: 2/5
    chance of disagreement: 1/5
    """
  mission = "--early 3:5 --lose all:3:3-5 --lose 3:2:6- surface surface surface"
  with_tool(() => {
    expect run_command("sweep --rounds 7 {mission}") == printed(in_time)
    expect run_command("sweep --rounds 6 {mission}") == printed(too_late)
  })
}

test "a fleet that only makes contact after the early glider has stayed all stays" with scenarios {
  expected = """
    3 gliders, 8 rounds, 24 of 48 messages lost

    threshold  outcome   surface  stay
    1-4        all stay  -        1 2 3

    chance that all surface: 0/4
    chance of disagreement: 0/4
    """
  with_tool(() => {
    expect run_command("sweep --rounds 8 --early 2:4 --lose all:all:1-4 surface surface surface")
      == printed(expected)
  })
}

test "output that can't be written is reported, with exit code 3" with scenarios {
  command = each("sweep", "dive", "plan --goal 90")
  with_tool(() => {
    // It waits for its losses, so the reader has gone before anything is printed.
    tool = start_command("{command} -r 3 -f - stay stay")
    tool.close_output()
    tool.close_input()
    expect tool.wait_for_exit(1s) == 3
    expect tool.stderr().starts_with("gliders: the output is incomplete: ")
  })
}

test "help is printed, and isn't an error" with scenarios {
  with_tool(() => {
    help = run_command("--help")
    expect help.exit_code == 0 and help.stderr == ""
    expect help.stdout.starts_with("usage: gliders COMMAND\nSimulates underwater gliders ")
    expect run_command("dive --help").stdout.contains("--threshold N")
  })
}

test "no setting serves a fleet with an unwilling glider" with scenarios {
  expected = """
    2 gliders, goal 50%

    record  rounds  ceiling  all surface  disagreement  goal
    (none)  5       1        0/1          0/1           MISSED

    no setting meets the goal on every record
    """
  with_tool(() => {
    expect run_command("plan --rounds 5 --goal 50 surface stay") == printed(expected)
  })
}

test "a plan needs no record" with scenarios {
  expected = """
    3 gliders, goal 75%

    record  rounds  ceiling  all surface  disagreement  goal
    (none)  6       4        3/4          1/4           met

    use --rounds 6 --ceiling 4, which risks disagreement at most 1/4
    """
  with_tool(() => {
    expect run_command("plan -r 6 --goal 75 -l all:3:4- surface surface surface")
      == printed(expected)
  })
}

test "with a ceiling, a plan finds the shortest deadline" with scenarios {
  expected = """
    3 gliders, goal 90%

    record     rounds  ceiling  all surface  disagreement  goal
    calm.txt   10      10       10/10        0/10          met
    storm.txt  13      10       9/10         0/10          met

    use --rounds 13 --ceiling 10, which risks disagreement at most 1/10
    """
  command = "plan --rounds 20 --ceiling 10 --goal 90 --record calm.txt --record storm.txt"
  with_tool(() => {
    write_file("calm.txt", "# nothing lost\n")
    write_file("storm.txt", "all:all:3-6\nall:3:14-  # glider 3 goes deaf\n")
    expect run_command("{command} surface surface surface") == printed(expected)
  })
}

test "with no ceiling given, a plan finds the highest, and adds the other losses to every record"
    with scenarios {
  expected = """
    3 gliders, goal 75%

    record    rounds  ceiling  all surface  disagreement  goal
    -         12      5        4/5          0/5           met
    calm.txt  12      8        6/8          0/8           met

    use --rounds 12 --ceiling 5, which risks disagreement at most 1/5
    """
  command = "plan --rounds 12 --goal 75 --lose 1:3:all --loss-file far.txt"
  records = "--record - --record calm.txt"
  with_tool(() => {
    write_file("far.txt", "3:1:all\n")
    write_file("calm.txt", "")
    expect run_command("{command} {records} surface surface surface", input: "all:all:5-8\n")
      == printed(expected)
  })
}

test "nothing is advised if one record misses the goal, however narrowly" with scenarios {
  expected = """
    2 gliders, goal 67%

    record    rounds  ceiling  all surface  disagreement  goal
    cut.txt   8       3        2/3          1/3           MISSED
    late.txt  8       3        3/3          0/3           met

    no setting meets the goal on every record
    """
  command = "plan --rounds 8 --ceiling 3 --goal 67 --record cut.txt --record late.txt"
  with_tool(() => {
    write_file("cut.txt", "1:2:3-\n")
    write_file("late.txt", "all:all:1-5\n")
    expect run_command("{command} surface surface") == printed(expected)
  })
}

test "the advised setting may split a record whose own row shows no disagreement" with scenarios {
  expected = """
    2 gliders, goal 90%

    record    rounds  ceiling  all surface  disagreement  goal
    late.txt  10      10       9/10         0/10          met
    slow.txt  12      10       9/10         0/10          met

    use --rounds 12 --ceiling 10, which risks disagreement at most 1/10
    """
  command = "plan --rounds 20 --ceiling 10 --goal 90 --record late.txt --record slow.txt"
  with_tool(() => {
    write_file("late.txt", "all:all:10-11\n1:2:12-\n")
    write_file("slow.txt", "all:all:1-3\n")
    expect run_command("{command} surface surface") == printed(expected)

    sweep = run_command("sweep --rounds 12 --ceiling 10 --loss-file late.txt surface surface")
    expect sweep.stdout.ends_with("\nchance of disagreement: 1/10\n")
  })
}

test "a plan can advise a ceiling of 1, which puts no bound on a split" with scenarios {
  expected = """
    2 gliders, goal 90%

    record  rounds  ceiling  all surface  disagreement  goal
    (none)  20      1        1/1          0/1           met

    use --rounds 20 --ceiling 1, which risks disagreement at most 1/1
    """
  with_tool(() => {
    expect run_command("plan --rounds 20 --goal 90 --lose all:all:2- surface surface")
      == printed(expected)

    sweep = run_command("sweep --rounds 20 --ceiling 1 --lose 1:2:all surface surface")
    expect sweep.stdout.ends_with("\nchance of disagreement: 1/1\n")
  })
}

test "the early glider's round may be the last, and then nobody hears of its decision"
    with scenarios {
  expected = """
    glider 1 holds threshold 6, out of 1-10
    glider 2 decides after round 10

    round  1  levels  1  1  1  lost -
    round  2  levels  2  2  2  lost -
    round  3  levels  3  3  3  lost -
    round  4  levels  4  4  3  lost 1:3 2:3
    round  5  levels  4  4  3  lost 1:3 2:3
    round  6  levels  4  4  5  lost -
    round  7  levels  5  5  5  lost -
    round  8  levels  6  5  6  lost 1:2 3:2
    round  9  levels  6  5  6  lost 1:2 3:2
    round 10  levels  6  5  6  lost 1:2 3:2

    threshold  outcome  surface  stay
    6          SPLIT    1 3      2
    """
  command = "dive -r 10 --early 2:10 -t 6 -l 1-2:3:4-5 -l all:2:8-"
  with_tool(() => {
    expect run_command("{command} surface surface surface") == printed(expected)
  })
}
