// Finds the best setting that meets a pilot's goal, for one record of losses and for all of them.
import ./dive { Dive, surfaces }
import ./forecast { Forecast, Reach, Setting, with_setting }
import ./glider { Threshold }
import ./knowledge { knowledge_ignores_the_future, levels_never_fall, lower_levels_are_reached }
import ./mission { Mission }
import ./sweep { raises_fleet, surface_count }

part advice

// The least chance that all surface, as a percentage.
pub type Goal = Int where 1 <= it <= 100

// Of the mission's deadline and ceiling, one is kept, and the other is the most that it may be.
pub type Search = shortest_deadline | highest_ceiling

// Whether a sweep with this setting would give a chance that all surface of at least `goal`.
pub spec fn serves(setting: Setting, mission: Mission, goal: Goal) -> Bool {
  100 * surface_count(with_setting(mission, setting)) >= goal * setting.ceiling
}

pub spec fn Search.allows(self, setting: Setting, mission: Mission) -> Bool {
  match self {
    :shortest_deadline =>
      setting.ceiling == mission.ceiling and setting.round_limit <= mission.round_limit
    :highest_ceiling =>
      setting.round_limit == mission.round_limit and setting.ceiling <= mission.ceiling
  }
}

pub spec fn is_better(setting: Setting, than: Setting) -> Bool {
  setting.round_limit < than.round_limit or setting.ceiling > than.ceiling
}

// Whether `forecast` is exact, and is for the best setting that serves the mission, or else for the
// last resort.
pub spec fn is_best_forecast(
  forecast: Forecast,
  mission: Mission,
  search: Search,
  goal: Goal,
) -> Bool {
  forecast.is_exact(mission)
    and search.allows(forecast.setting, mission)
    and (every other: Setting {
      if search.allows(other, mission) and is_better(other, forecast.setting) {
        not serves(other, mission, goal)
      }
    })
    and (serves(forecast.setting, mission, goal)
      or (forecast.setting.round_limit == mission.round_limit
        and (search == :shortest_deadline or forecast.setting.ceiling == 1)))
}

pub fn meets(forecast: Forecast, goal: Goal) -> Bool {
  100 * forecast.surfacings >= goal * forecast.setting.ceiling
}

// Forecasts the best setting that meets the goal. If none does, it forecasts the one that comes
// closest, which has the latest deadline and the lowest ceiling.
pub fn best_forecast(mission: Mission, search: Search, goal: Goal) -> Forecast {
  claim is_best_forecast(result, mission, search, goal)

  // It's shown as missing the goal only if no setting would meet it.
  claim meets(result, goal) == any setting: Setting {
    search.allows(setting, mission) and serves(setting, mission, goal)
  }

  match search {
    :shortest_deadline => shortest_deadline(mission, goal)
    :highest_ceiling => highest_ceiling(mission, goal)
  }
}

// The dives here are only played for their levels, so this could be any.
const any_threshold: Threshold = 1

fn shortest_deadline(mission: Mission, goal: Goal) -> Forecast {
  claim is_best_forecast(result, mission, :shortest_deadline, goal)

  var dive = Dive(mission, any_threshold)
  while dive.round < mission.ceiling { dive.play_round() }

  loop {
    forecast = Reach(dive).forecast(mission.ceiling)
    if meets(forecast, goal) or dive.is_over() { return forecast }
    dive.play_round()
  }
}

fn highest_ceiling(mission: Mission, goal: Goal) -> Forecast {
  claim is_best_forecast(result, mission, :highest_ceiling, goal)

  var dive = Dive(mission, any_threshold)
  while not dive.is_over() { dive.play_round() }

  reach = Reach(dive)
  var ceiling = mission.ceiling
  loop {
    forecast = reach.forecast(ceiling)
    if meets(forecast, goal) or ceiling == 1 { return forecast }
    ceiling -= 1
  }
}
