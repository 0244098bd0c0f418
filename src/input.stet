// Makes a mission from the options, and from the loss file or the record that they name.
import cli
import io
import ./loss { Outage, Transmission, any_covers }
import ./mission { Early, Mission }
import ./options { MissionOptions }
import ./outage_tree { OutageTree }

// A mistake of the user's, which is reported with exit code 2.
pub data BadInput { message: Text }

pub fn read_mission(options: MissionOptions, early: Early?) -> Mission {
  claim if succeeds { has_options(result, options, early) }

  claim if succeeds and options.loss_file is some(file) {
    any read_lines(opened) returned _ { identical(opened, file) }
  }

  // A message between two gliders is delivered unless a --lose or a line of the loss file covers
  // it. The simulation's claims take `delivers` as given, so this is what ties them to the user's
  // losses.
  claim if succeeds {
    every sent: Transmission {
      if is_sent(sent, options) {
        result.delivers(sent.sender - 1, sent.receiver - 1, sent.round)
          == not (options_lose(options.lose, options, sent)
            or any read_lines(_) returned lines { lines_lose(lines, options, sent) })
      }
    }
  }

  build_mission(options, gather_outages(options), early)
}

// `common` has the outages that are added to every record. A record of none adds no more.
pub fn read_record(record: cli.FileOrDash?, options: MissionOptions, common: [Outage]) -> Mission {
  claim if succeeds { has_options(result, options, none) }
  claim before read_lines(opened) { record is some(file) and identical(opened, file) }
  claim if succeeds { read_lines.calls.size == Int(record is not none) }

  // A message between two gliders is delivered unless `common` or a line of this record covers it.
  claim if succeeds {
    every sent: Transmission {
      if is_sent(sent, options) {
        result.delivers(sent.sender - 1, sent.receiver - 1, sent.round)
          == not (any_covers(common, sent)
            or any read_lines(_) returned lines { lines_lose(lines, options, sent) })
      }
    }
  }

  file = record else return build_mission(options, common)
  var outages = copy common
  add_outages_of_file(edit outages, file, options)
  build_mission(options, outages)
}

fn build_mission(options: MissionOptions, outages: [Outage], early: Early? = none) -> Mission {
  Mission {
    wishes: options.wishes,
    round_limit: options.rounds,
    ceiling: options.ceiling else early?.round else options.rounds,
    losses: OutageTree(outages, options.wishes.size),
    early,
  }
}

// Returns those of --lose and --loss-file, but may leave out any that start after the deadline.
pub fn gather_outages(options: MissionOptions) -> List<Outage> {
  var outages = List<Outage>()
  for at, text in options.lose {
    invariant every sent: Transmission {
      any_covers(outages, sent) == options_lose(options.lose[..at], options, sent)
    }

    outages.push(parse_or_refuse(text, options, "--lose {text}"))
  }

  if options.loss_file is some(file) { add_outages_of_file(edit outages, file, options) }
  outages
}

fn add_outages_of_file(edit outages: List<Outage>, file: cli.FileOrDash, options: MissionOptions) {
  lines = read_lines(file)
  for at, line in lines {
    invariant every sent: Transmission {
      if is_sent(sent, options) {
        any_covers(outages, sent)
          == (any_covers(old outages, sent) or lines_lose(lines[..at], options, sent))
      }
    }

    text = without_comment(line)
    if text.is_empty() { continue }

    // Every line is checked, but a log can go on long after the deadline, and that part isn't kept.
    outage = parse_or_refuse(text, options, place_in(file, at))
    if outage.rounds.first <= options.rounds { outages.push(outage) }
  }
}

pub spec fn has_options(mission: Mission, options: MissionOptions, early: Early?) -> Bool {
  mission.wishes == options.wishes
    and mission.round_limit == options.rounds
    and mission.ceiling == (options.ceiling else early?.round else options.rounds)
    and mission.early == early
}

spec fn is_sent(sent: Transmission, options: MissionOptions) -> Bool {
  sent.sender != sent.receiver
    and sent.is_possible(options.wishes.size)
    and sent.round <= options.rounds
}

spec fn options_lose(texts: [Text], options: MissionOptions, sent: Transmission) -> Bool {
  any text in texts { text_loses(text, options, sent) }
}

spec fn lines_lose(lines: [Text], options: MissionOptions, sent: Transmission) -> Bool {
  any line in lines {
    not without_comment(line).is_empty() and text_loses(without_comment(line), options, sent)
  }
}

spec fn text_loses(text: Str, options: MissionOptions, sent: Transmission) -> Bool {
  loss.read_outage(text, options.wishes.size) returns outage and outage.covers(sent)
}

fn without_comment(line: Str) -> Str { line.cut('#').0.trim() }

// `place` tells the user where `text` was written.
fn parse_or_refuse(text: Str, options: MissionOptions, place: Str) -> Outage {
  claim if succeeds {
    every sent: Transmission { result.covers(sent) == text_loses(text, options, sent) }
  }

  loss.read_outage(text, options.wishes.size) catch mistake {
    fail BadInput { message: "{place}: {mistake.message}" }
  }
}

fn read_lines(file: cli.FileOrDash) -> List<Text> {
  var lines = List<Text>()
  io.reader_or_stdin(file.path()).each_line(line => lines.push(line.utf8_lossy())) catch e {
    fail BadInput { message: "{e}" }
  }

  // Any other ending would leave two lines as one, and a comment on the first would hide the
  // second.
  if lines.find_where(line => line.trim().char_list().any(is_line_break)) is some(at) {
    fail BadInput { message: "{place_in(file, at)}: a line has to end with LF or CR LF" }
  }

  lines
}

fn is_line_break(char: Char) -> Bool {
  char is '\n' | '\r' | '\u{b}' | '\u{c}' | '\u{85}' | '\u{2028}' | '\u{2029}'
}

fn place_in(file: cli.FileOrDash, at: Size) -> Text { "{file.text()}, line {at + 1}" }
