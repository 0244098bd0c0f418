// The three commands. Each reads a mission, simulates it and prints the report.
import cli
import io
import system
import ./blame
import ./dive { Dive }
import ./forecast { Forecast }
import ./glider { Threshold }
import ./input { BadInput, gather_outages, has_options, read_mission, read_record }
import ./loss { Outage }
import ./mission { Mission }
import ./options { Command, DiveOptions, PlanOptions, SweepOptions }
import ./plan { Search }
import ./report
import ./streams
import ./sweep

// All output goes through `write_stdout`, which fails if the reader has gone. The other ways to
// print would end the program there, with an exit code that isn't ours.
fn run() {
  command = cli.read<Command>("gliders", reject_repeats: true, prints_help: false) catch e {
    if blame.real_mistake(e) is some(message) { fail BadInput { message } }
    if e.reason != :help { fail e }
    return io.write_stdout(e.help.map(line => "{line}\n").join(""))
  }

  match command {
    :sweep(options) => run_sweep(options)
    :dive(options) => run_dive(options)
    :plan(options) => run_plan(options)
  }
}

fn run_sweep(options: SweepOptions) {
  // The chances that are printed are the exact ones for this mission, and that of disagreement is
  // at most one in the ceiling.
  claim if succeeds {
    any read_mission(given, early) returned mission {
      identical(given, options.mission)
        and early == options.early
        and io.printed() is some(output)
        and report.gives_exact_chances(output, mission)
        and sweep.split_count(mission) <= 1
    }
  }

  mission = read_mission(options.mission, options.early)
  io.write_stdout(report.describe_sweep(mission, sweep.try_every_threshold(mission)))
}

fn run_dive(options: DiveOptions) {
  // Unless it's chosen, the threshold comes from a single draw, which has one result for each
  // threshold. Those results are equally likely, so the thresholds are too.
  claim before Dive.new(_, played) {
    if options.threshold is some(chosen) {
      played == chosen
    } else {
      Random.below.calls.size == 1
        and any Random.below(limit) returned drawn {
          limit
              == (options.sweep.mission.ceiling
                else options.sweep.early?.round
                else options.sweep.mission.rounds)
            and played == drawn + 1
        }
    }
  }

  // The one dive is of the mission that was asked for.
  claim if succeeds { Dive.new.calls.size == 1 }
  claim before Dive.new(played, _) {
    any read_mission(given, early) returned mission {
      identical(given, options.sweep.mission)
        and early == options.sweep.early
        and identical(played, mission)
    }
  }

  mission = read_mission(options.sweep.mission, options.sweep.early)
  print_dive(mission, options.threshold else (1 + Random.below(mission.ceiling)))
}

// A write for each round would slow a long dive, so they're batched unless someone is watching.
fn print_dive(mission: Mission, threshold: Threshold) {
  batch_bytes = if Terminal.is_terminal(:output) { 0 } else { 16_384 }
  var batch = ""
  report.narrate_dive(mission, threshold, text => {
    batch.add(text)
    if batch.size >= batch_bytes { io.write_stdout(replace(edit batch, "")) }
  })

  io.write_stdout(batch)
}

fn run_plan(options: PlanOptions) {
  claim if succeeds {
    any report.describe_plan(_, _, _, _) returned text { io.printed() == text.bytes }
  }

  // There's a row for each record, in order, with the best setting for that record's own losses.
  claim before report.describe_plan(_, goal, names, forecasts) {
    goal == options.goal
      and forecasts.size == max(options.records.size, 1)
      and any gather_outages(given) returned common {
        identical(given, options.mission) and every at, forecast in forecasts {
          is_row_for(options.records.get(at), names[at], forecast, common, options)
        }
      }
  }

  search: Search = if options.mission.ceiling is none {
    :highest_ceiling
  } else {
    :shortest_deadline
  }

  streams.refuse_repeats(options)
  common = gather_outages(options.mission)

  // With no --record there's still one row, whose record is none. Each record is dropped once it's
  // judged, so many take no more memory than one.
  var names = List<Text>(), forecasts = List<Forecast>()
  for row in 0..max(options.records.size, 1) {
    invariant names.size == row and forecasts.size == row

    record = options.records.get(row)
    mission = read_record(record, options.mission, common)
    names.push(record?.text() else "(none)")
    forecasts.push(plan.best_forecast(mission, search, options.goal))
  }

  io.write_stdout(report.describe_plan(options.mission.wishes.size, options.goal, names, forecasts))
}

// Whether this name and forecast are those of `record`, as it was read with the `common` outages.
spec fn is_row_for(
  record: cli.FileOrDash?,
  name: Str,
  forecast: Forecast,
  common: [Outage],
  options: PlanOptions,
) -> Bool {
  name == (record?.text() else "(none)") and any read_record(opened, _, added) returned mission {
    identical(opened, record) and added == common and is_best_for(forecast, mission, options)
  }
}

spec fn is_best_for(forecast: Forecast, mission: Mission, options: PlanOptions) -> Bool {
  has_options(mission, options.mission, none)
    and plan.is_best_forecast(
      forecast,
      mission,
      if options.mission.ceiling is not none { :shortest_deadline } else { :highest_ceiling },
      options.goal,
    )
}

fn main() -> u8 {
  run() catch failure {
    return match failure {
      cli.Error(e) => cli.report(e)
      BadInput(bad) => io.report(2, "gliders: {system.unquoted_line(bad.message)}")
      io.Error(e) => io.report(3, "gliders: the output is incomplete: {e}")
    }
  }

  0
}
