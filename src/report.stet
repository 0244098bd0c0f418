// The text that the commands print. Gliders are shown by number, which is their id plus one.
import unicode
import ./dive { Dive }
import ./forecast { Forecast, Setting }
import ./glider { Choice, Threshold }
import ./mission { Mission }
import ./plan { Goal, advise, meets }
import ./rows { are_consecutive, merge_into_rows }
import ./sweep { Outcome, is_sweep, outcomes_are_counted, split_count, surface_count }

// Whether the last two lines of `report` give the thresholds with which all surface, and those that
// split the fleet, each out of all of them.
pub spec fn gives_exact_chances(report: [u8], mission: Mission) -> Bool {
  report.ends_with(
    "\nchance that all surface: ".bytes
      + fraction(surface_count(mission), mission.ceiling)
      + "\nchance of disagreement: ".bytes
      + fraction(split_count(mission), mission.ceiling)
      + ['\n']
  )
}

spec fn fraction(count: Int, total: Int) -> [u8] {
  signed_decimal(count) + ['/'] + signed_decimal(total)
}

pub fn describe_sweep(mission: Mission, outcomes: [Outcome]) -> Text {
  proved require is_sweep(outcomes, mission)

  claim gives_exact_chances(result, mission)

  proof outcomes_are_counted(outcomes, mission)
  surfacings = outcomes.count(outcome => outcome.all_surface())
  splits = outcomes.count(outcome => outcome.is_split())
  success = "chance that all surface: {surfacings}/{outcomes.size}"
  risk = "chance of disagreement: {splits}/{outcomes.size}"
  "{describe_mission(mission)}\n\n{outcome_table(outcomes)}\n{success}\n{risk}\n"
}

// Whether the last line of `report` gives this advice.
pub spec fn gives_advice(report: [u8], advice: Setting?) -> Bool {
  if advice is some(setting) {
    report.ends_with(
      "\nuse --rounds ".bytes
        + signed_decimal(setting.round_limit)
        + " --ceiling ".bytes
        + signed_decimal(setting.ceiling)
        + ", which risks disagreement at most ".bytes
        + fraction(1, setting.ceiling)
        + ['\n']
    )
  } else {
    report.ends_with("\nno setting meets the goal on every record\n".bytes)
  }
}

// Takes each record's name and its best forecast.
pub fn describe_plan(fleet_size: Size, goal: Goal, names: [Text], forecasts: [Forecast]) -> Text {
  require names.size == forecasts.size, not forecasts.is_empty()

  claim gives_advice(result, advise(forecasts, goal))

  table = forecast_table(goal, names, forecasts)
  "{fleet_size} gliders, goal {goal}%\n\n{table}\n{describe_advice(advise(forecasts, goal))}\n"
}

fn forecast_table(goal: Goal, names: [Text], forecasts: [Forecast]) -> Text {
  var lines: List<List<Text>> = [
    ["record", "rounds", "ceiling", "all surface", "disagreement", "goal"],
  ]
  for at, forecast in forecasts {
    ceiling = forecast.setting.ceiling
    lines.push([
      names[at],
      "{forecast.setting.round_limit}",
      "{ceiling}",
      "{forecast.surfacings}/{ceiling}",
      "{forecast.splits}/{ceiling}",
      if meets(forecast, goal) { "met" } else { "MISSED" },
    ])
  }

  unicode.format_table(lines, [])
}

fn describe_advice(advice: Setting?) -> Text {
  setting = advice else return "no setting meets the goal on every record"
  options = "--rounds {setting.round_limit} --ceiling {setting.ceiling}"
  "use {options}, which risks disagreement at most 1/{setting.ceiling}"
}

// Plays one dive, and passes `write` each round as it happens, so a long one takes no more memory.
pub fn narrate_dive<E>(mission: Mission, threshold: Threshold, write: fn(Str) fails E) {
  write("glider 1 holds threshold {threshold}, out of 1-{mission.ceiling}\n")
  if mission.early is some(early) {
    write("glider {early.id + 1} decides after round {early.round}\n")
  }

  write("\n")

  var dive = Dive(mission, threshold)
  while not dive.is_over() {
    dive.play_round()
    write(describe_round(dive))
  }

  write("\n{outcome_table([Outcome { threshold, decisions: dive.decisions() }])}")
}

fn describe_round(dive: Dive) -> Text {
  width = "{dive.mission.round_limit}".size
  round = "{dive.round}".pad_start(width)
  levels = dive.levels().map(level => "{level}".pad_start(width)).join(" ")
  lost = lost_messages(dive.mission, dive.round)
    .map(((sender, receiver)) => "{sender + 1}:{receiver + 1}")
  "round {round}  levels {levels}  lost {join_or_dash(lost)}\n"
}

fn describe_mission(mission: Mission) -> Text {
  fleet_size = mission.wishes.size
  sent = fleet_size * (fleet_size - 1) * mission.round_limit
  var lost = 0
  for round in 1..=mission.round_limit { lost += lost_messages(mission, round).size }

  rounds = mission.round_limit.with_noun("round", "rounds")
  "{fleet_size} gliders, {rounds}, {lost.with_commas()} of {sent.with_commas()} messages lost"
}

// Returns the sender's and the receiver's id for each.
fn lost_messages(mission: Mission, round: Int) -> List<(Int, Int)> {
  var lost = List<(Int, Int)>()
  for sender in 0..mission.wishes.size {
    for receiver in 0..mission.wishes.size {
      if sender != receiver and not mission.delivers(sender, receiver, round) {
        lost.push((sender, receiver))
      }
    }
  }

  lost
}

fn outcome_table(outcomes: [Outcome]) -> Text {
  proved require are_consecutive(outcomes)

  var lines: List<List<Text>> = [["threshold", "outcome", "surface", "stay"]]
  for row in merge_into_rows(outcomes) {
    lines.push([
      if row.first == row.last { "{row.first}" } else { "{row.first}-{row.last}" },
      verdict(row.decisions),
      gliders_that_chose(:surface, row.decisions),
      gliders_that_chose(:stay, row.decisions),
    ])
  }

  unicode.format_table(lines, [])
}

fn verdict(decisions: [Choice]) -> Text {
  require not decisions.is_empty()

  claim (result == "all surface") == every decision in decisions { decision == :surface }
  claim (result == "all stay") == every decision in decisions { decision == :stay }
  claim (result == "SPLIT") == any a in decisions {
    any b in decisions { a != b }
  }

  if not decisions.has(:stay) { return "all surface" }
  if decisions.has(:surface) { "SPLIT" } else { "all stay" }
}

fn gliders_that_chose(choice: Choice, decisions: [Choice]) -> Text {
  var numbers = List<Text>()
  for id, decision in decisions {
    if decision == choice { numbers.push("{id + 1}") }
  }

  join_or_dash(numbers)
}

fn join_or_dash(words: [Text]) -> Text {
  if words.is_empty() { "-" } else { words.join(" ") }
}
