import server/scenarios { CommandResult, run_command }
import ./main { refused, with_tool }

const bad_early = "--early must be GLIDER:ROUND, each a single number counting from 1 (see --help)"

test "a space in the value of --early is blamed on --early" with scenarios {
  command = "{each("sweep", "dive")} --rounds 6 --early {each("2 4", "2: 4", "2 :4")}"
  with_tool(() => {
    expect run_command("{command} surface surface surface") == refused(bad_early)
  })
}

test "an --early that takes a wish for its value is blamed on --early" with scenarios {
  with_tool(() => {
    expect run_command("sweep -r 6 --early surface surface") == refused(bad_early)
  })
}

test "a space in the value of --lose is blamed on --lose" with scenarios {
  expected = "expected FROM:TO:ROUNDS, each like 3, 2-5, 4- or all, counting from 1"
  with_tool(() => {
    expect run_command("sweep --rounds 6 --lose 1:2 3 surface surface")
      == refused("--lose 1:2: {expected}")
  })
}

// Returns a right command line's three wishes, with `words` put before the one at `place`.
fn among_wishes(words: Str, place: Int) -> Text {
  var line = List<Text>.filled(3, "surface")
  line.insert(place, words)
  line.join(" ")
}

test "wherever a space cuts an option's value, the message is that of what's left of it"
    with scenarios {
  (option, value) = each(
    ("--early ", "2:4"),
    ("--early=", "2:4"),
    ("--lose ", "1:2:3"),
    ("--lose=", "1:2:3"),
    ("-l ", "1:2:3"),
    ("-l", "1:2:3"),
  )
  command = "{each("sweep", "dive -t 2")} -r 6 -l 2:1:1"
  with_tool(() => {
    for cut in 1..value.size {
      expected = run_command("{command} {option}{value[..cut]} surface surface surface")
      expect expected.exit_code == 2 and not expected.stderr.contains("WISH")
      for place in 0..=3 {
        slip = "{option}{value[..cut]} {value[cut..]}"
        expect run_command("{command} {among_wishes(slip, place)}") == expected
      }
    }
  })
}

fn refused_wish(word: Str) -> CommandResult {
  refused("WISH has to be one of surface, stay, and not \"{word}\" (see --help)")
}

test "any stray word is quoted, wherever it is, if the options are right" with scenarios {
  command =
    each("sweep --early 3:4", "dive --early=3:4 -l1:2:3", "plan --goal 90 -l 1:3:1", "sweep")
  with_tool(() => {
    for word in ["Surface", "surfce", "stays", "4", "2:4", "-", "-3", "surface,stay", "stå"] {
      expect run_command("{command} -r 6 {word}") == refused_wish(word)
      for place in 0..=3 {
        expect run_command("{command} -r 6 {among_wishes(word, place)}") == refused_wish(word)
      }
    }
  })
}
