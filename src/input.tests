// How the commands read loss files and records: what's accepted, what's refused, and line endings.
import server/scenarios { CommandResult, run_command, write_file }
import ./main { printed, refused, with_tool }

test "outages can come from a file or standard input, and add to those of --lose" with scenarios {
  outages = "# a ship passes\r\n1:2:2-3\r\n\n  all:3:4  # and then a wave"
  command = "sweep -r 4 surface surface surface -l 2:1:1"
  with_tool(() => {
    expected = run_command("{command} -l 1:2:2-3 -l all:3:4")
    expect expected.stdout.contains(" 5 of 24 messages lost")

    write_file("losses", outages)
    expect run_command("{command} --loss-file losses") == expected
    expect run_command("{command} --loss-file -", input: outages) == expected
  })
}

test "a loss file may mix leading zeros, comments, overlaps and rounds after the deadline"
    with scenarios {
  expected = """
    10 gliders, 14 rounds, 312 of 1,260 messages lost

    threshold  outcome      surface               stay
    1-4        all surface  1 2 3 4 5 6 7 8 9 10  -
    5          SPLIT        1 2 3 4 5 6 7 8 9     10
    6-14       all stay     -                     1 2 3 4 5 6 7 8 9 10

    chance that all surface: 4/14
    chance of disagreement: 1/14
    """
  log = "# a fleet of ten\r\n01-04:05-:003-006\r\n2-6:all:5-7  # a ship passes\r\n\r\n"
    + "all:10:9-\r\n10:1-3:2\r\n1-4:5-:4-5\r\n7:8:1-400\r\nall:all:6\r\n9-:1-2:11-12\r\n3:4:50-"
  with_tool(() => {
    expect run_command("sweep --rounds 14 --loss-file -{" surface".repeat(10)}", input: log)
      == printed(expected)
  })
}

test "a loss file on standard input is added to every record" with scenarios {
  command = "plan -r 6 --goal 50 --record calm --record calm surface surface"
  with_tool(() => {
    write_file("calm", "")
    expected = run_command("{command} -l 1:2:2-")
    expect expected.stdout.count("\ncalm    6       2 ") == 2
    expect run_command("{command} -f -", input: "1:2:2-\n") == expected
  })
}

test "a record may repeat itself, go on after the deadline and be named twice" with scenarios {
  expected = """
    3 gliders, goal 75%

    record   rounds  ceiling  all surface  disagreement  goal
    log.txt  10      8        6/8          0/8           met
    log.txt  10      8        6/8          0/8           met

    use --rounds 10 --ceiling 8, which risks disagreement at most 1/8
    """
  log = "1:all:3-4\nall:1:3-4\n1:all:3-4\nall:1:4-5\n2:3:9-40\nall:all:11-\n1:2:500-531\n"
  command = "plan --rounds 10 --goal 75 --record log.txt --record log.txt"
  with_tool(() => {
    write_file("log.txt", log)
    expect run_command("{command} surface surface surface") == printed(expected)
  })
}

test "a loss file that's missing or mistaken is refused" with scenarios {
  with_tool(() => {
    expect run_command("sweep -r 3 -f losses stay stay")
      == refused("\"losses\": no such file or folder")

    write_file("losses", "1:2:1\n\n1:9:1\n")
    expect run_command("sweep -r 3 -f losses stay stay")
      == refused("losses, line 3: it names a glider that isn't in the fleet")
  })
}

test "a record that's missing or mistaken is refused, and nothing is printed" with scenarios {
  command = "plan --rounds 6 --goal 90 --record good.txt --record bad.txt surface surface"
  with_tool(() => {
    write_file("good.txt", "1:2:3\n")
    expect run_command(command) == refused("\"bad.txt\": no such file or folder")

    write_file("bad.txt", "1:2:1\n1:3:2\n")
    expect run_command(command)
      == refused("bad.txt, line 2: it names a glider that isn't in the fleet")

    write_file("bad.txt", "# from the modem's log\r1:2:3\r")
    expect run_command(command) == refused("bad.txt, line 1: a line has to end with LF or CR LF")
  })
}

test "a mistaken line is refused, even if it's about rounds after the deadline" with scenarios {
  command = each("sweep -f", "dive -f", "plan --goal 90 -f", "plan --goal 90 --record")
  with_tool(() => {
    write_file("late.txt", "1:2:3\n1:3:500-531\n")
    expect run_command("{command} late.txt --rounds 6 surface surface")
      == refused("late.txt, line 2: it names a glider that isn't in the fleet")
  })
}

fn refused_line_break(line_number: Int) -> CommandResult {
  refused("losses, line {line_number}: a line has to end with LF or CR LF")
}

test "a comment doesn't hide the rest of a file whose lines end with CR" with scenarios {
  with_tool(() => {
    write_file("losses", "# from the modem's log\r1:2:3\r")
    expect run_command("sweep -r 3 -f losses surface surface") == refused_line_break(1)
  })
}

test "a CR in a later line's comment is refused, with that line's number" with scenarios {
  with_tool(() => {
    write_file("modem.txt", "1:2:1\n# from the modem\r2:1:3\n")
    expect run_command("sweep --rounds 3 --loss-file modem.txt surface surface")
      == refused("modem.txt, line 2: a line has to end with LF or CR LF")
  })
}

test "a page break or a stray CR that hides nothing is allowed" with scenarios {
  command = "sweep -r 3 surface surface"
  with_tool(() => {
    write_file("losses", "1:2:1\r\r\n\u{c}\n2:1:3 # the last\r")
    expect run_command("{command} -f losses") == run_command("{command} -l 1:2:1 -l 2:1:3")
  })
}

// These are all the ways that Unicode has to end a line.
table Ending          | text: Str {
  lf                  | "\n"
  cr_lf               | "\r\n"
  cr                  | "\r"
  vertical_tab        | "\u{b}"
  form_feed           | "\u{c}"
  next_line           | "\u{85}"
  line_separator      | "\u{2028}"
  paragraph_separator | "\u{2029}"
}

type Content = loss | comment | loss_and_comment
type FileLines = List<(Content, Ending)> where it.size <= 6

// Each line names a round of its own, so a loss that's skipped or invented changes the report.
test "a file loses just what its lines show, or is refused" (lines: FileLines) with scenarios {
  command = "sweep -r 7 surface surface"
  var file = "", options = "-l 2:1:7"
  for at, (content, ending) in lines {
    outage = "1:2:{at + 1}"
    file.add(match content {
      :loss => outage
      :comment => "# not {outage}, says Åsa…"
      :loss_and_comment => "{outage}\t#2:1:{at + 1} # is only a guess"
    })

    file.add(ending.text)
    if content != :comment { options.add(" -l {outage}") }
  }

  file.add("2:1:7")
  with_tool(() => {
    write_file("losses", file)
    result = run_command("{command} -f losses")
    if lines.find_where(((_, ending)) => ending is not :lf | :cr_lf) is some(at) {
      expect result == refused_line_break(at + 1)
    } else {
      expect result.exit_code == 0 and result == run_command("{command} {options}")
    }
  })
}
