// The command line: reads a mission, simulates it and prints the report.
import cli
import io
import system
import ./blame
import ./dive { Dive }
import ./forecast { Forecast }
import ./glider { Choice, Threshold }
import ./loss { Outage, Transmission }
import ./mission { Early, Mission, RoundLimit }
import ./outage_tree { any_covers }
import ./plan { Goal, Search }
import ./report
import ./sweep

// Simulates underwater gliders that try to surface together, over links that may lose anything.
// Give one wish for each glider. They're numbered from 1, and glider 1 draws the threshold.
type Command =
  | sweep(SweepOptions)  // try every threshold, and print the exact chances
  | dive(DiveOptions)    // follow one dive, round by round
  // find the highest ceiling that meets a goal, or with --ceiling the shortest deadline
  | plan(PlanOptions)

type Wishes = List<Choice> where it.size >= 2, "needs a wish for each of two or more gliders"

data MissionOptions {
  wishes: Wishes,       // surface or stay, for each glider in order
  rounds: RoundLimit,   // how many rounds of messages there are before the deadline
  ceiling: Threshold?,  // draw the threshold from 1 to N, and not from 1 to --rounds
  lose: List<Text>,     // lose these messages. Each part is like 3, 2-5, 4- or all
  // lose these too: one FROM:TO:ROUNDS on each line, and # starts a comment
  loss_file: cli.FileOrDash?,
} where (ceiling else rounds) <= rounds, "--ceiling is above --rounds"

data SweepOptions {
  mission: MissionOptions,
  early: Early?,  // this glider decides after this round, and the ceiling is at most that round
}
  where early is not some(deep) or deep.id < mission.wishes.size,
    "--early names a glider that isn't in the fleet",
    early is not some(deep) or deep.round <= mission.rounds, "--early names a round after --rounds",
    early is not some(deep) or (mission.ceiling else deep.round) <= deep.round,
    "--ceiling is above the round of --early"

// A dive plays one of a sweep's thresholds.
data DiveOptions {
  sweep: SweepOptions,
  threshold: Threshold?,  // use this threshold, and don't draw one at random
}
  where threshold is not some(chosen) or chosen <= (sweep.mission.ceiling else chosen),
    "--threshold is above --ceiling",
    threshold is not some(chosen) or chosen <= (sweep.early?.round else chosen),
    "--threshold is above the ceiling, which is the round of --early",
    threshold is not some(chosen) or chosen <= sweep.mission.rounds, "--threshold is above --rounds"

data PlanOptions {
  mission: MissionOptions,
  goal: Goal,                     // the least chance that all surface, as a percentage
  records: List<cli.FileOrDash>,  // the losses of one past deployment, written like a loss file
}

Command is cli.Cli
SweepOptions is cli.Cli { early as "--early GLIDER:ROUND" }
DiveOptions is cli.Cli { threshold as "-t --threshold N" }
PlanOptions is cli.Cli { goal as "--goal P", records as "--record FILE" }

MissionOptions is cli.Cli {
  wishes as "WISH",
  rounds as "-r --rounds N",
  ceiling as "--ceiling N",
  lose as "-l --lose FROM:TO:ROUNDS",
  loss_file as "-f --loss-file FILE"
}

type BadInput { message: Text }

fn read_mission(options: MissionOptions, early: Early?) -> Mission {
  claim if succeeds { has_options(result, options, early) }

  claim if succeeds and options.loss_file is some(file) {
    any read_lines(opened) returned _ { identical(opened, file) }
  }

  // A message between two gliders is delivered unless a --lose or a line of the loss file covers
  // it. The simulation's claims take `delivers` as given, so this is what ties them to the user's
  // losses.
  claim if succeeds {
    every sent: Transmission {
      if is_sent(sent, options) {
        result.delivers(sent.sender - 1, sent.receiver - 1, sent.round)
          == not (options_lose(options.lose, options, sent)
            or any read_lines(_) returned lines { lines_lose(lines, options, sent) })
      }
    }
  }

  build_mission(options, read_outages(options), early)
}

// `common` has the outages that are added to every record.
fn read_record(file: cli.FileOrDash, options: MissionOptions, common: [Outage]) -> Mission {
  claim if succeeds { has_options(result, options, none) }
  claim before read_lines(opened) { identical(opened, file) }

  // A message between two gliders is delivered unless `common` or a line of this record covers it.
  claim if succeeds {
    any read_lines(_) returned lines {
      every sent: Transmission {
        if is_sent(sent, options) {
          result.delivers(sent.sender - 1, sent.receiver - 1, sent.round)
            == not (any_covers(common, sent) or lines_lose(lines, options, sent))
        }
      }
    }
  }

  var outages = copy common
  add_file(edit outages, file, options)
  build_mission(options, outages)
}

fn build_mission(options: MissionOptions, outages: [Outage], early: Early? = none) -> Mission {
  Mission {
    wishes: options.wishes,
    round_limit: options.rounds,
    ceiling: options.ceiling else early?.round else options.rounds,
    losses: loss.Pattern(outages, options.wishes.size),
    early,
  }
}

// Reads those of --lose and --loss-file, which may leave out any that start after the deadline.
fn read_outages(options: MissionOptions) -> List<Outage> {
  var outages = List<Outage>()
  for at, text in options.lose {
    invariant every sent: Transmission {
      any_covers(outages, sent) == options_lose(options.lose[..at], options, sent)
    }

    outages.push(read_outage(text, options, "--lose {text}"))
  }

  if options.loss_file is some(file) { add_file(edit outages, file, options) }
  outages
}

fn add_file(edit outages: List<Outage>, file: cli.FileOrDash, options: MissionOptions) {
  lines = read_lines(file)
  for at, line in lines {
    invariant every sent: Transmission {
      if is_sent(sent, options) {
        any_covers(outages, sent)
          == (any_covers(old outages, sent) or lines_lose(lines[..at], options, sent))
      }
    }

    text = without_comment(line)
    if text.is_empty() { continue }

    // Every line is checked, but a log can go on long after the deadline, and that part isn't kept.
    outage = read_outage(text, options, place_in(file, at))
    if outage.rounds.first <= options.rounds { outages.push(outage) }
  }
}

spec fn has_options(mission: Mission, options: MissionOptions, early: Early?) -> Bool {
  mission.wishes == options.wishes
    and mission.round_limit == options.rounds
    and mission.ceiling == (options.ceiling else early?.round else options.rounds)
    and mission.early == early
}

spec fn is_sent(sent: Transmission, options: MissionOptions) -> Bool {
  sent.sender != sent.receiver
    and sent.is_possible(options.wishes.size)
    and sent.round <= options.rounds
}

spec fn options_lose(texts: [Text], options: MissionOptions, sent: Transmission) -> Bool {
  any text in texts { text_loses(text, options, sent) }
}

spec fn lines_lose(lines: [Text], options: MissionOptions, sent: Transmission) -> Bool {
  any line in lines {
    not without_comment(line).is_empty() and text_loses(without_comment(line), options, sent)
  }
}

spec fn text_loses(text: Str, options: MissionOptions, sent: Transmission) -> Bool {
  loss.read_outage(text, options.wishes.size) returns outage and outage.covers(sent)
}

fn without_comment(line: Str) -> Str { line.cut('#').0.trim() }

fn read_outage(text: Str, options: MissionOptions, place: Str) -> Outage {
  claim if succeeds {
    every sent: Transmission { result.covers(sent) == text_loses(text, options, sent) }
  }

  loss.read_outage(text, options.wishes.size) catch mistake {
    fail BadInput { message: "{place}: {mistake.message}" }
  }
}

fn read_lines(file: cli.FileOrDash) -> List<Text> {
  var lines = List<Text>()
  io.reader_or_stdin(file.path()).each_line(line => lines.push(line.utf8_lossy())) catch e {
    fail BadInput { message: "{e}" }
  }

  // Any other ending would leave two lines as one, and a comment on the first would hide the
  // second.
  if lines.find_where(line => line.trim().char_list().any(is_line_break)) is some(at) {
    fail BadInput { message: "{place_in(file, at)}: a line has to end with LF or CR LF" }
  }

  lines
}

fn is_line_break(char: Char) -> Bool {
  char is '\n' | '\r' | '\u{b}' | '\u{c}' | '\u{85}' | '\u{2028}' | '\u{2029}'
}

fn place_in(file: cli.FileOrDash, at: Size) -> Text { "{file.text()}, line {at + 1}" }

// A second reader would find a pipe empty, and take that for a network that loses nothing. This
// opens none of them, since a named pipe would wait for a writer.
fn refuse_repeated_streams(options: PlanOptions) {
  var files = copy options.records
  if options.mission.loss_file is some(file) { files.push(file) }

  if files.filter(file => is_stdin(file)) is [_, second, ..] {
    fail named_twice(second, "standard input")
  }

  var pipes = Set<(Int, Int)>()
  for file in files {
    pipe = pipe_identity(file) else continue
    if not pipes.add(pipe) { fail named_twice(file, "this pipe") }
  }
}

// Returns the device and the inode, which are the same by any name, or none if it isn't a pipe.
fn pipe_identity(file: cli.FileOrDash) -> (Int, Int)? {
  // A name that can't be looked up can't be opened either, and is refused when it's read.
  found = io.stat(file.path() else "/dev/stdin") catch _ { return none }
  if found is some(stat) and stat.kind == :pipe { (stat.device, stat.inode) } else { none }
}

fn is_stdin(file: cli.FileOrDash) -> Bool { file.text() is "-" | "/dev/stdin" | "/dev/fd/0" }

fn named_twice(file: cli.FileOrDash, what: Str) -> BadInput {
  BadInput { message: "{file.text()}: {what} is named twice, among --record and --loss-file" }
}

// All output goes through `write_stdout`, which fails if the reader has gone. The other ways to
// print would end the program there, with an exit code that isn't ours.
fn run() {
  command = cli.read<Command>("gliders", reject_repeats: true, prints_help: false) catch e {
    if e.name.unquoted() == "WISH" {
      words = Env.args().map(word => "{word}")
      stray = if e.reason == :invalid_choice { e.position } else { none }
      if blame.explain_wishes(words, stray) is some(message) { fail BadInput { message } }
    }

    if e.reason != :help { fail e }
    return io.write_stdout(e.help.map(line => "{line}\n").join(""))
  }

  match command {
    :sweep(options) => run_sweep(options)
    :dive(options) => run_dive(options)
    :plan(options) => run_plan(options)
  }
}

fn run_sweep(options: SweepOptions) {
  // The chances that are printed are the exact ones for this mission, and that of disagreement is
  // at most one in the ceiling.
  claim if succeeds {
    any read_mission(given, early) returned mission {
      identical(given, options.mission)
        and early == options.early
        and io.printed() is some(output)
        and report.gives_exact_chances(output, mission)
        and sweep.split_count(mission) <= 1
    }
  }

  mission = read_mission(options.mission, options.early)
  io.write_stdout(report.describe_sweep(mission, sweep.try_every_threshold(mission)))
}

fn run_dive(options: DiveOptions) {
  // Unless it's chosen, the threshold comes from a single draw, which has one result for each
  // threshold. Those results are equally likely, so the thresholds are too.
  claim before Dive.new(_, played) {
    if options.threshold is some(chosen) {
      played == chosen
    } else {
      Random.below.calls.size == 1
        and any Random.below(limit) returned drawn {
          limit
              == (options.sweep.mission.ceiling
                else options.sweep.early?.round
                else options.sweep.mission.rounds)
            and played == drawn + 1
        }
    }
  }

  // The one dive is of the mission that was asked for.
  claim if succeeds { Dive.new.calls.size == 1 }
  claim before Dive.new(played, _) {
    any read_mission(given, early) returned mission {
      identical(given, options.sweep.mission)
        and early == options.sweep.early
        and identical(played, mission)
    }
  }

  mission = read_mission(options.sweep.mission, options.sweep.early)
  print_dive(mission, options.threshold else (1 + Random.below(mission.ceiling)))
}

// A write for each round would slow a long dive, so they're batched unless someone is watching.
fn print_dive(mission: Mission, threshold: Threshold) {
  batch_bytes = if Terminal.is_terminal(:output) { 0 } else { 16_384 }
  var batch = ""
  report.narrate_dive(mission, threshold, text => {
    batch.add(text)
    if batch.size >= batch_bytes { io.write_stdout(replace(edit batch, "")) }
  })

  io.write_stdout(batch)
}

fn run_plan(options: PlanOptions) {
  claim if succeeds {
    any report.describe_plan(_, _, _, _) returned text { io.printed() == text.bytes }
  }

  // There's a row for each record, in order, with the best setting for that record's own losses.
  claim before report.describe_plan(_, goal, names, forecasts) {
    goal == options.goal
      and forecasts.size == max(options.records.size, 1)
      and any read_outages(given) returned common {
        identical(given, options.mission)
          and if options.records.is_empty() {
            is_best_for(forecasts[0], build_mission(options.mission, common), options)
          } else {
            every at, file in options.records {
              names[at] == file.text() and any read_record(opened, _, added) returned mission {
                identical(opened, file)
                  and added == common
                  and is_best_for(forecasts[at], mission, options)
              }
            }
          }
      }
  }

  search: Search = if options.mission.ceiling is none {
    :highest_ceiling
  } else {
    :shortest_deadline
  }

  refuse_repeated_streams(options)
  common = read_outages(options.mission)

  // Each record is dropped once it's judged, so many take no more memory than one.
  var names = List<Text>(), forecasts = List<Forecast>()
  for done, record in options.records {
    invariant names.size == done and forecasts.size == done
    invariant every at, file in options.records[..done] {
      names[at] == file.text() and any read_record(opened, _, added) returned mission {
        identical(opened, file) and added == common and is_best_for(forecasts[at], mission, options)
      }
    }

    names.push(record.text())
    forecasts.push(
      plan.best_forecast(read_record(record, options.mission, common), search, options.goal)
    )
  }

  if options.records.is_empty() {
    names.push("(none)")
    forecasts.push(plan.best_forecast(build_mission(options.mission, common), search, options.goal))
  }

  io.write_stdout(report.describe_plan(options.mission.wishes.size, options.goal, names, forecasts))
}

spec fn is_best_for(forecast: Forecast, mission: Mission, options: PlanOptions) -> Bool {
  has_options(mission, options.mission, none)
    and plan.is_best_forecast(
      forecast,
      mission,
      if options.mission.ceiling is not none { :shortest_deadline } else { :highest_ceiling },
      options.goal,
    )
}

fn main() -> u8 {
  run() catch failure {
    return match failure {
      cli.Error(e) => cli.report(e)
      BadInput(bad) => io.report(2, "gliders: {system.unquoted_line(bad.message)}")
      io.Error(e) => io.report(3, "gliders: the output is incomplete: {e}")
    }
  }

  0
}
