// Runs a mission with every threshold that the leader could draw. They're equally likely, so the
// fraction that end in some way is the exact chance of that ending.
import ./dive { Dive, are_decisions, passes_usual_test, surfaces, surfacing_is_earned }
import ./glider { Choice, Threshold }
import ./knowledge {
  knows_early_decision, later_levels_bring_early_decision, levels_never_fall,
  lower_levels_are_reached, nobody_lags_by_two, perfect_links_raise_levels,
}
import ./mission { Mission }

// How one dive ended.
pub data Outcome { threshold: Threshold, decisions: List<Choice> }

pub fn Outcome.is_split(self) -> Bool {
  claim result == any a in @decisions {
    any b in @decisions { a != b }
  }

  @decisions.has(:surface) and @decisions.has(:stay)
}

pub fn Outcome.all_surface(self) -> Bool { not @decisions.has(:stay) }

// Whether, with this threshold, every glider surfaces.
pub spec fn raises_fleet(mission: Mission, threshold: Int) -> Bool {
  every id in 0..mission.wishes.size { surfaces(mission, threshold, id) }
}

// How many of the thresholds that could be drawn bring every glider to the surface.
pub spec fn surface_count(mission: Mission) -> Int {
  range_list(1, mission.ceiling + 1).count(threshold => raises_fleet(mission, threshold))
}

// Whether, with this threshold, one glider surfaces and another stays.
pub spec fn splits_fleet(mission: Mission, threshold: Int) -> Bool {
  (any id in 0..mission.wishes.size { surfaces(mission, threshold, id) })
    and any id in 0..mission.wishes.size { not surfaces(mission, threshold, id) }
}

// How many of the thresholds that could be drawn split the fleet.
pub spec fn split_count(mission: Mission) -> Int {
  range_list(1, mission.ceiling + 1).count(threshold => splits_fleet(mission, threshold))
}

// Following the early glider costs nothing. All surface with just the thresholds that they would by
// the usual test alone, and none splits the fleet that wouldn't by that test.
pub proof fn following_only_prevents_splits(mission: Mission, threshold: Int) {
  spec all_pass = every id in 0..mission.wishes.size { passes_usual_test(mission, threshold, id) }
  claim raises_fleet(mission, threshold) == all_pass
  claim if splits_fleet(mission, threshold) {
    not all_pass and any id in 0..mission.wishes.size { passes_usual_test(mission, threshold, id) }
  }

  prove every id in 0..mission.wishes.size {
    if surfaces(mission, threshold, id) { passes_usual_test(mission, threshold, id) }
  } by {
    surfacing_is_earned(mission, threshold, id)
  }
}

// Whether these are the true outcomes of all the thresholds, in order.
pub spec fn is_sweep(outcomes: [Outcome], mission: Mission) -> Bool {
  outcomes.size == mission.ceiling and every at, outcome in outcomes {
    outcome.threshold == at + 1 and are_decisions(outcome.decisions, mission, at + 1)
  }
}

pub proof fn outcomes_are_counted(outcomes: [Outcome], mission: Mission) {
  require is_sweep(outcomes, mission)

  claim outcomes.count(outcome => outcome.all_surface()) == surface_count(mission)
  claim outcomes.count(outcome => outcome.is_split()) == split_count(mission)
}

pub fn try_every_threshold(mission: Mission) -> List<Outcome> {
  claim is_sweep(result, mission)

  // For a fixed loss pattern, at most one threshold splits the fleet.
  claim result.count(outcome => outcome.is_split()) <= 1

  // A fleet that always stayed would never split, so say when it has to surface.
  claim if mission.all_are_willing() and mission.loses_nothing() {
    every outcome in result { not outcome.decisions.has(:stay) }
  } by {
    perfect_links_raise_levels(mission, mission.round_limit)
    if mission.early is some(early) { perfect_links_raise_levels(mission, early.round) }
  }

  var outcomes = List<Outcome>()
  for tried in 0..mission.ceiling {
    outcome = try_threshold(mission, tried + 1)
    prove every earlier in outcomes { not (earlier.is_split() and outcome.is_split()) } by {
      all_surface_below_a_split(mission, earlier, outcome)
    }

    outcomes.push(outcome)
  }

  outcomes
}

fn try_threshold(mission: Mission, threshold: Threshold) -> Outcome {
  claim result.threshold == threshold and are_decisions(result.decisions, mission, threshold)

  var dive = Dive(mission, threshold)
  while not dive.is_over() { dive.play_round() }

  Outcome { threshold, decisions: dive.decisions() }
}

// A glider that surfaces has reached its threshold, so the whole fleet has reached any lower one.
proof fn all_surface_below_a_split(mission: Mission, lower: Outcome, higher: Outcome) {
  require lower.threshold < higher.threshold
  require are_decisions(lower.decisions, mission, lower.threshold)
  require are_decisions(higher.decisions, mission, higher.threshold)

  claim not (lower.decisions.has(:stay) and higher.decisions.has(:surface))

  if higher.decisions.find(:surface) is some(id) and lower.decisions.find(:stay) is some(other) {
    round = mission.decision_round(id)
    surfacing_is_earned(mission, higher.threshold, id)
    nobody_lags_by_two(mission, round, id, higher.threshold, other, lower.threshold)
    levels_never_fall(mission, round, mission.round_limit, other, lower.threshold)

    // The early glider decided at most one level short of the higher threshold.
    if mission.early is some(early) {
      if not knows_early_decision(mission, mission.round_limit, id) {
        later_levels_bring_early_decision(mission, early, round, id, higher.threshold - 1)
      }

      lower_levels_are_reached(mission, early.round, higher.threshold, lower.threshold)
      lower_levels_are_reached(mission, early.round, higher.threshold - 1, lower.threshold)
    }
  }
}
