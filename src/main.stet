// The command line: reads a mission, simulates it and prints the report.
import cli
import io
import system
import ./dive { Dive }
import ./glider { Choice, Threshold }
import ./loss { Transmission }
import ./mission { Mission, RoundLimit }
import ./outage_tree { any_covers }
import ./report
import ./sweep

// Simulates underwater gliders that try to surface together, over links that may lose anything.
// Give one wish for each glider. They're numbered from 1, and glider 1 draws the threshold.
type Command =
  | sweep(Plan)     // try every threshold, and print the exact chance of disagreement
  | dive(DivePlan)  // follow one dive, round by round

type Wishes = List<Choice> where it.size >= 2, "needs a wish for each of two or more gliders"

data Plan {
  wishes: Wishes,      // surface or stay, for each glider in order
  rounds: RoundLimit,  // how many rounds of messages there are before the deadline
  lose: List<Text>,    // lose these messages. Each part is like 3, 2-5, 4- or all
  // lose these too: one FROM:TO:ROUNDS on each line, and # starts a comment
  loss_file: cli.FileOrDash?,
}

data DivePlan {
  plan: Plan,
  threshold: Threshold?,  // use this threshold, and don't draw one at random
} where threshold is not some(chosen) or chosen <= plan.rounds, "--threshold is above --rounds"

Command is cli.Cli
DivePlan is cli.Cli { threshold as "-t --threshold N" }

Plan is cli.Cli {
  wishes as "WISH",
  rounds as "-r --rounds N",
  lose as "-l --lose FROM:TO:ROUNDS",
  loss_file as "-f --loss-file FILE"
}

type BadInput { message: Text }

fn read_mission(plan: Plan) -> Mission {
  claim if succeeds {
    result.wishes == plan.wishes and result.round_limit == plan.rounds
  }

  claim if succeeds and plan.loss_file is some(file) {
    any read_lines(opened) returned _ { identical(opened, file) }
  }

  // A message between two gliders is delivered unless a --lose or a line of the loss file covers
  // it. The simulation's claims take `delivers` as given, so this is what ties them to the user's
  // losses.
  claim if succeeds {
    every sent: Transmission {
      if is_between_gliders(sent, plan) {
        result.delivers(sent.sender - 1, sent.receiver - 1, sent.round)
          == not (options_lose(plan.lose, plan, sent)
            or any read_lines(_) returned lines { lines_lose(lines, plan, sent) })
      }
    }
  }

  var outages = List<loss.Outage>()
  for at, text in plan.lose {
    invariant every sent: Transmission {
      any_covers(outages, sent) == options_lose(plan.lose[..at], plan, sent)
    }

    outages.push(read_outage(text, plan, "--lose {text}"))
  }

  if plan.loss_file is some(file) {
    lines = read_lines(file)
    for at, line in lines {
      invariant every sent: Transmission {
        any_covers(outages, sent)
          == (options_lose(plan.lose, plan, sent) or lines_lose(lines[..at], plan, sent))
      }

      text = without_comment(line)
      if not text.is_empty() { outages.push(read_outage(text, plan, place_in(file, at))) }
    }
  }

  Mission { wishes: plan.wishes, round_limit: plan.rounds, losses: loss.Pattern(outages) }
}

spec fn is_between_gliders(sent: Transmission, plan: Plan) -> Bool {
  sent.sender != sent.receiver
    and 1 <= sent.sender <= plan.wishes.size
    and 1 <= sent.receiver <= plan.wishes.size
}

spec fn options_lose(texts: [Text], plan: Plan, sent: Transmission) -> Bool {
  any text in texts { text_loses(text, plan, sent) }
}

spec fn lines_lose(lines: [Text], plan: Plan, sent: Transmission) -> Bool {
  any line in lines {
    not without_comment(line).is_empty() and text_loses(without_comment(line), plan, sent)
  }
}

spec fn text_loses(text: Str, plan: Plan, sent: Transmission) -> Bool {
  loss.read_outage(text, plan.wishes.size) returns outage and outage.covers(sent)
}

fn without_comment(line: Str) -> Str { line.cut('#').0.trim() }

fn read_outage(text: Str, plan: Plan, place: Str) -> loss.Outage {
  claim if succeeds {
    every sent: Transmission { result.covers(sent) == text_loses(text, plan, sent) }
  }

  loss.read_outage(text, plan.wishes.size) catch mistake {
    fail BadInput { message: "{place}: {mistake.message}" }
  }
}

fn read_lines(file: cli.FileOrDash) -> List<Text> {
  var lines = List<Text>()
  io.reader_or_stdin(file.path()).each_line(line => lines.push(line.utf8_lossy())) catch e {
    fail BadInput { message: "{e}" }
  }

  // Any other ending would leave two lines as one, and a comment on the first would hide the
  // second.
  if lines.find_where(line => line.trim().char_list().any(is_line_break)) is some(at) {
    fail BadInput { message: "{place_in(file, at)}: a line has to end with LF or CR LF" }
  }

  lines
}

fn is_line_break(char: Char) -> Bool {
  char is '\n' | '\r' | '\u{b}' | '\u{c}' | '\u{85}' | '\u{2028}' | '\u{2029}'
}

fn place_in(file: cli.FileOrDash, at: Size) -> Text { "{file.text()}, line {at + 1}" }

// All output goes through `write_stdout`, which fails if the reader has gone. The other ways to
// print would end the program there, with an exit code that isn't ours.
fn run() {
  command = cli.read<Command>("gliders", reject_repeats: true, prints_help: false) catch e {
    if e.reason != :help { fail e }
    return io.write_stdout(e.help.map(line => "{line}\n").join(""))
  }

  match command {
    :sweep(plan) => run_sweep(plan)
    :dive(options) => run_dive(options)
  }
}

fn run_sweep(plan: Plan) {
  // The chance that's printed is the exact one for this plan, and at most one in the round limit.
  claim if succeeds {
    any read_mission(given) returned mission {
      identical(given, plan)
        and io.printed() is some(output)
        and report.gives_exact_chance(output, mission)
        and sweep.split_count(mission) <= 1
    }
  }

  mission = read_mission(plan)
  io.write_stdout(report.describe_sweep(mission, sweep.try_every_threshold(mission)))
}

fn run_dive(options: DivePlan) {
  // Unless it's chosen, the threshold comes from a single draw, which has one result for each
  // threshold. Those results are equally likely, so the thresholds are too.
  claim before Dive.new(_, played) {
    if options.threshold is some(chosen) {
      played == chosen
    } else {
      Random.below.calls.size == 1
        and any Random.below(limit) returned drawn {
          limit == options.plan.rounds and played == drawn + 1
        }
    }
  }

  // The one dive is of the mission that was asked for.
  claim if succeeds { Dive.new.calls.size == 1 }
  claim before Dive.new(played, _) {
    any read_mission(given) returned mission {
      identical(given, options.plan) and identical(played, mission)
    }
  }

  mission = read_mission(options.plan)
  print_dive(mission, options.threshold else (1 + Random.below(mission.round_limit)))
}

// A write for each round would slow a long dive, so they're batched unless someone is watching.
fn print_dive(mission: Mission, threshold: Threshold) {
  batch_bytes = if Terminal.is_terminal(:output) { 0 } else { 16_384 }
  var batch = ""
  report.narrate_dive(mission, threshold, text => {
    batch.add(text)
    if batch.size >= batch_bytes { io.write_stdout(replace(edit batch, "")) }
  })

  io.write_stdout(batch)
}

fn main() -> u8 {
  run() catch failure {
    return match failure {
      cli.Error(e) => cli.report(e)
      BadInput(bad) => io.report(2, "gliders: {system.unquoted_line(bad.message)}")
      io.Error(e) => io.report(3, "gliders: the output is incomplete: {e}")
    }
  }

  0
}
