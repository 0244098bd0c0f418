import random
import ./glider { Choice }
import ./model { FleetSize, Tenths, World, all_messages, mission_of, settings_to_try }
import ./sweep { try_every_threshold }

fn best_ceiling(outages: Str, round_limit: Int, goal: Goal) -> Int {
  mission = mission_of([:surface; 2], round_limit, outages)
  best_forecast(mission, :highest_ceiling, goal).setting.ceiling
}

// Both gliders stop at level 2, and the goal is compared with no rounding.
expect best_ceiling("all:all:3-", 9, 100) == 2
expect best_ceiling("all:all:3-", 9, 67) == 2
expect best_ceiling("all:all:3-", 9, 66) == 3
expect best_ceiling("all:all:3-", 9, 50) == 4
expect best_ceiling("all:all:3-", 9, 1) == 9

test "a deadline is never below the ceiling, and the rounds after it aren't played" {
  mission = Mission { ..mission_of([:surface; 2], Int.max_value()), ceiling: 10 }
  expect best_forecast(mission, :shortest_deadline, each(1, 100)).setting
    == Setting { round_limit: 10, ceiling: 10 }
}

// This is the slow way, which plays every threshold of the setting.
fn swept(mission: Mission, setting: Setting) -> Forecast {
  outcomes = try_every_threshold(Mission {
    ..mission,
    round_limit: setting.round_limit,
    ceiling: setting.ceiling,
  })

  Forecast {
    setting,
    surfacings: outcomes.count(outcome => outcome.all_surface()),
    splits: outcomes.count(outcome => outcome.is_split()),
  }
}

fn serves(setting: Setting, mission: Mission, goal: Goal) -> Bool {
  swept(mission, setting).surfacings * 100 / setting.ceiling >= goal
}

type TwentyRounds = Int where 1 <= it <= 20
type LossRates = List<Tenths> where 1 <= it.size <= 4

test "a plan is what sweeping every setting finds" (
  fleet_size: FleetSize,
  round_limit: TwentyRounds,
  loss_rates: LossRates,
  goal: Goal,
  search: Search,
  seed: Int,
) {
  var rng = random.new(seed)
  chosen_ceiling: Int? = if search == :highest_ceiling { none } else { 1 + rng.below(round_limit) }
  missions = loss_rates.map(loss_rate => {
    lost = all_messages(fleet_size, round_limit).filter(_ => rng.below(10) < loss_rate)
    wishes = List.filled(fleet_size, Choice.surface)
    World { wishes, round_limit, lost, chosen_ceiling }.mission()
  })

  best_first = settings_to_try(round_limit, chosen_ceiling)
  forecasts = missions.map(mission => best_forecast(mission, search, goal))
  for at, mission in missions {
    best = best_first.first_where(setting => serves(setting, mission, goal))
    expect forecasts[at] == swept(mission, best else best_first[best_first.size - 1])
    expect meets(forecasts[at], goal) == (best is not none)
  }

  expect advise(forecasts, goal)
    == best_first.first_where(setting => missions.all(mission => serves(setting, mission, goal)))
}
