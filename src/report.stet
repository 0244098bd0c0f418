// The text that the commands print. Gliders are shown by number, which is their id plus one.
import unicode
import ./glider { Choice }
import ./mission { Mission }
import ./sweep { Outcome }

pub fn describe_sweep(mission: Mission, outcomes: [Outcome]) -> Text {
  splits = outcomes.count(outcome => outcome.is_split())
  chance = "chance of disagreement: {splits}/{outcomes.size}"
  "{describe_mission(mission)}\n\n{outcome_table(outcomes)}\n{chance}\n"
}

fn describe_mission(mission: Mission) -> Text {
  fleet_size = mission.wishes.size
  sent = fleet_size * (fleet_size - 1) * mission.round_limit
  var lost = 0
  for round in 1..=mission.round_limit { lost += lost_messages(mission, round).size }

  rounds = mission.round_limit.with_noun("round", "rounds")
  "{fleet_size} gliders, {rounds}, {lost.with_commas()} of {sent.with_commas()} messages lost"
}

// Returns the sender's and the receiver's id for each.
fn lost_messages(mission: Mission, round: Int) -> List<(Int, Int)> {
  var lost = List<(Int, Int)>()
  for sender in 0..mission.wishes.size {
    for receiver in 0..mission.wishes.size {
      if sender != receiver and not mission.delivers(sender, receiver, round) {
        lost.push((sender, receiver))
      }
    }
  }

  lost
}

// Neighboring thresholds that end the same way share a row.
fn outcome_table(outcomes: [Outcome]) -> Text {
  var rows: List<List<Text>> = [["threshold", "outcome", "surface", "stay"]]
  for alike in outcomes.chunks_by(outcome => outcome.decisions) {
    first = alike[0]
    last = alike[alike.size - 1]
    rows.push([
      if alike.size == 1 { "{first.threshold}" } else { "{first.threshold}-{last.threshold}" },
      if first.is_split() { "SPLIT" } else { "all {first.decisions[0].name}" },
      gliders_that_chose(:surface, first.decisions),
      gliders_that_chose(:stay, first.decisions),
    ])
  }

  unicode.format_table(rows, [])
}

fn gliders_that_chose(choice: Choice, decisions: [Choice]) -> Text {
  var numbers = List<Text>()
  for id, decision in decisions {
    if decision == choice { numbers.push("{id + 1}") }
  }

  join_or_dash(numbers)
}

fn join_or_dash(words: [Text]) -> Text {
  if words.is_empty() { "-" } else { words.join(" ") }
}
