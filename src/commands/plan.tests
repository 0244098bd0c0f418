// Examples of what a plan prints.
import server/scenarios { run_command, write_file }
import ../main { printed, with_tool }

test "a plan needs no record" with scenarios {
  expected = """
    3 gliders, goal 75%

    record  rounds  ceiling  all surface  disagreement  goal
    (none)  6       4        3/4          1/4           met

    use --rounds 6 --ceiling 4, which risks disagreement at most 1/4
    """
  with_tool(() => {
    expect run_command("plan -r 6 --goal 75 -l all:3:4- surface surface surface")
      == printed(expected)
  })
}

test "with a ceiling, a plan finds the shortest deadline" with scenarios {
  expected = """
    3 gliders, goal 90%

    record     rounds  ceiling  all surface  disagreement  goal
    calm.txt   10      10       10/10        0/10          met
    storm.txt  13      10       9/10         0/10          met

    use --rounds 13 --ceiling 10, which risks disagreement at most 1/10
    """
  command = "plan --rounds 20 --ceiling 10 --goal 90 --record calm.txt --record storm.txt"
  with_tool(() => {
    write_file("calm.txt", "# nothing lost\n")
    write_file("storm.txt", "all:all:3-6\nall:3:14-  # glider 3 goes deaf\n")
    expect run_command("{command} surface surface surface") == printed(expected)
  })
}

test "with no ceiling given, a plan finds the highest, and adds the other losses to every record"
    with scenarios {
  expected = """
    3 gliders, goal 75%

    record    rounds  ceiling  all surface  disagreement  goal
    -         12      5        4/5          0/5           met
    calm.txt  12      8        6/8          0/8           met

    use --rounds 12 --ceiling 5, which risks disagreement at most 1/5
    """
  command = "plan --rounds 12 --goal 75 --lose 1:3:all --loss-file far.txt"
  records = "--record - --record calm.txt"
  with_tool(() => {
    write_file("far.txt", "3:1:all\n")
    write_file("calm.txt", "")
    expect run_command("{command} {records} surface surface surface", input: "all:all:5-8\n")
      == printed(expected)
  })
}

test "no setting serves a fleet with an unwilling glider" with scenarios {
  expected = """
    2 gliders, goal 50%

    record  rounds  ceiling  all surface  disagreement  goal
    (none)  5       1        0/1          0/1           MISSED

    no setting meets the goal on every record
    """
  with_tool(() => {
    expect run_command("plan --rounds 5 --goal 50 surface stay") == printed(expected)
  })
}

test "nothing is advised if one record misses the goal, however narrowly" with scenarios {
  expected = """
    2 gliders, goal 67%

    record    rounds  ceiling  all surface  disagreement  goal
    cut.txt   8       3        2/3          1/3           MISSED
    late.txt  8       3        3/3          0/3           met

    no setting meets the goal on every record
    """
  command = "plan --rounds 8 --ceiling 3 --goal 67 --record cut.txt --record late.txt"
  with_tool(() => {
    write_file("cut.txt", "1:2:3-\n")
    write_file("late.txt", "all:all:1-5\n")
    expect run_command("{command} surface surface") == printed(expected)
  })
}

test "the advised setting may split a record whose own row shows no disagreement" with scenarios {
  expected = """
    2 gliders, goal 90%

    record    rounds  ceiling  all surface  disagreement  goal
    late.txt  10      10       9/10         0/10          met
    slow.txt  12      10       9/10         0/10          met

    use --rounds 12 --ceiling 10, which risks disagreement at most 1/10
    """
  command = "plan --rounds 20 --ceiling 10 --goal 90 --record late.txt --record slow.txt"
  with_tool(() => {
    write_file("late.txt", "all:all:10-11\n1:2:12-\n")
    write_file("slow.txt", "all:all:1-3\n")
    expect run_command("{command} surface surface") == printed(expected)

    sweep = run_command("sweep --rounds 12 --ceiling 10 --loss-file late.txt surface surface")
    expect sweep.stdout.ends_with("\nchance of disagreement: 1/10\n")
  })
}

test "a plan can advise a ceiling of 1, which puts no bound on a split" with scenarios {
  expected = """
    2 gliders, goal 90%

    record  rounds  ceiling  all surface  disagreement  goal
    (none)  20      1        1/1          0/1           met

    use --rounds 20 --ceiling 1, which risks disagreement at most 1/1
    """
  with_tool(() => {
    expect run_command("plan --rounds 20 --goal 90 --lose all:all:2- surface surface")
      == printed(expected)

    sweep = run_command("sweep --rounds 20 --ceiling 1 --lose 1:2:all surface surface")
    expect sweep.stdout.ends_with("\nchance of disagreement: 1/1\n")
  })
}
