// The command line: reads a mission, simulates it and prints the report.
import cli
import io
import system
import ./glider { Choice, Threshold }
import ./loss
import ./mission { Mission, RoundLimit }
import ./report
import ./sweep

// Simulates underwater gliders that try to surface together, over links that may lose anything.
// Give one wish for each glider. They're numbered from 1, and glider 1 draws the threshold.
type Command =
  | sweep(Plan)     // try every threshold, and print the exact chance of disagreement
  | dive(DivePlan)  // follow one dive, round by round

type Wishes = List<Choice> where it.size >= 2, "needs a wish for each of two or more gliders"

data Plan {
  wishes: Wishes,      // surface or stay, for each glider in order
  rounds: RoundLimit,  // how many rounds of messages there are before the deadline
  lose: List<Text>,    // lose these messages. Each part is like 3, 2-5, 4- or all
}

data DivePlan {
  plan: Plan,
  threshold: Threshold?,  // use this threshold, and don't draw one at random
} where threshold is not some(chosen) or chosen <= plan.rounds, "--threshold is above --rounds"

Command is cli.Cli
DivePlan is cli.Cli { threshold as "-t --threshold N" }

Plan is cli.Cli {
  wishes as "WISH", rounds as "-r --rounds N", lose as "-l --lose FROM:TO:ROUNDS"
}

type BadInput { message: Text }

fn read_mission(plan: Plan) -> Mission {
  var losses = loss.Pattern()
  for text in plan.lose {
    outage = loss.read_outage(text, plan.wishes.size) catch mistake {
      fail BadInput { message: "--lose {text}: {mistake.message}" }
    }

    losses.add(outage)
  }

  Mission { wishes: plan.wishes, round_limit: plan.rounds, losses }
}

fn run(command: Command) {
  match command {
    :sweep(plan) => {
      mission = read_mission(plan)
      text = report.describe_sweep(mission, sweep.try_every_threshold(mission))
      io.with_stdout(write => write(text))
    }
    :dive(options) => {
      mission = read_mission(options.plan)
      threshold = options.threshold else (1 + Random.below(mission.round_limit))
      io.with_stdout(write => report.narrate_dive(mission, threshold, text => write(text)))
    }
  }
}

fn main() -> u8 {
  command = cli.read<Command>("gliders") catch e { return cli.report(e) }
  run(command) catch failure {
    return match failure {
      BadInput(bad) => io.report(2, "gliders: {system.unquoted_line(bad.message)}")
      io.Error(e) => io.report(3, "gliders: the output is incomplete: {e}")
    }
  }

  0
}
