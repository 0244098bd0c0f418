// Which command lines are refused, and with what message.
import server/scenarios { run_command, write_file }
import ./main { expect_refusal, refused, with_tool }

test "a mistaken mission is refused" with scenarios {
  with_tool(() => {
    expect run_command("sweep -r 3 -l 1:3:1 stay stay")
      == refused("--lose 1:3:1: it names a glider that isn't in the fleet")
    expect run_command("sweep -r 3 -l 2:2:1 stay stay")
      == refused("--lose 2:2:1: a glider sends nothing to itself")
    expect_refusal("sweep -r 3", "WISH")
    expect_refusal("sweep -r 3 stay", "WISH")
    expect_refusal("sweep -r 0 stay stay", "--rounds")
    expect_refusal("sweep stay stay", "--rounds")
    expect_refusal("sweep -r 3 stay maybe", "maybe")
    expect_refusal("sweep -r 3 -l 1:2 stay stay", "--lose")
  })
}

test "a ceiling has to be from 1 to the round limit, and given once" with scenarios {
  command = each("sweep", "dive", "plan --goal 90")
  with_tool(() => {
    expect run_command("{command} --rounds 6 --ceiling 6 surface surface").exit_code == 0
    expect run_command("{command} --rounds 6 --ceiling 7 surface surface")
      == refused("--ceiling is above --rounds (see --help)")
    expect run_command("{command} --rounds 6 --ceiling 2 --ceiling 3 surface surface")
      == refused("--ceiling was given twice (see --help)")
    for ceiling in [0, -1] {
      expect_refusal("{command} --rounds 6 --ceiling {ceiling} surface surface", "--ceiling")
    }
  })
}

test "a chosen threshold has to be one that could be drawn" with scenarios {
  with_tool(() => {
    expect run_command("dive -r 3 -t 3 stay stay").exit_code == 0
    expect_refusal("dive -r 3 -t 0 stay stay", "--threshold")
    expect run_command("dive -r 3 -t 4 stay stay")
      == refused("--threshold is above --rounds (see --help)")

    expect run_command("dive -r 3 --ceiling 2 -t 2 stay stay").exit_code == 0
    for threshold in [3, 4] {
      expect run_command("dive -r 3 --ceiling 2 -t {threshold} stay stay")
        == refused("--threshold is above --ceiling (see --help)")
    }
  })
}

test "--early takes one glider of the fleet and one round of the mission, once" with scenarios {
  command = "{each("sweep", "dive")} --rounds 6 surface surface surface --early"
  with_tool(() => {
    for early in ["1:1", "3:6", "03:06"] { expect run_command("{command} {early}").exit_code == 0 }

    expect run_command("{command} 4:3")
      == refused("--early names a glider that isn't in the fleet (see --help)")
    expect run_command("{command} 2:7")
      == refused("--early names a round after --rounds (see --help)")
    expect run_command("{command} 2:4 --early 2:4")
      == refused("--early was given twice (see --help)")

    huge = "99999999999999999999"
    for early in [
      "",
      "2",
      "2:",
      ":4",
      "2:4:1",
      "0:4",
      "2:0",
      "-1:4",
      "2:-4",
      "+2:4",
      "2:4.0",
      "1-2:4",
      "2-2:4",
      "2:3-4",
      "2:4-",
      "all:4",
      "2:all",
      "{huge}:4",
      "2:{huge}",
      "{Int.max_value()}:4",
    ] {
      expect_refusal("{command} {early}", "--early")
    }
  })
}

test "neither the ceiling nor the threshold may be above the early glider's round" with scenarios {
  mission = "--rounds 6 --early 2:4 surface surface"
  with_tool(() => {
    for command in ["sweep", "dive"] {
      expect run_command("{command} {mission} --ceiling 4").exit_code == 0
      expect run_command("{command} {mission} --ceiling 5")
        == refused("--ceiling is above the round of --early (see --help)")
    }

    expect run_command("dive {mission} -t 4").exit_code == 0
    expect run_command("dive {mission} -t 5")
      == refused("--threshold is above the ceiling, which is the round of --early (see --help)")
    expect run_command("dive {mission} --ceiling 3 -t 4")
      == refused("--threshold is above --ceiling (see --help)")
  })
}

test "a plan doesn't take --early" with scenarios {
  with_tool(() => {
    expect run_command("plan --rounds 6 --goal 90 --early 2:4 surface surface surface")
      == refused("unknown option --early (see --help)")
  })
}

test "a plan needs one goal, which is a whole percentage from 1 to 100" with scenarios {
  with_tool(() => {
    for goal in [1, 100] {
      expect run_command("plan -r 3 --goal {goal} stay stay").exit_code == 0
    }

    for goal in ["", "--goal 0", "--goal 101", "--goal 99.5", "--goal 90%", "--goal 5 --goal 6"] {
      expect_refusal("plan -r 3 {goal} stay stay", "--goal")
    }
  })
}

test "a second loss file is refused, and doesn't silently replace the first" with scenarios {
  with_tool(() => {
    write_file("losses", "1:2:1")
    expect run_command("sweep -r 3 --loss-file losses --loss-file - stay stay")
      == refused("--loss-file was given twice (see --help)")
  })
}
