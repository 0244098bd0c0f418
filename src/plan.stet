// Finds the best setting that meets a pilot's goal, for one record of losses and for all of them.
import ./dive { Dive }
import ./forecast { Forecast, Reach, Setting }
import ./glider { Threshold }
import ./mission { Mission }

// The least chance that all surface, as a percentage.
pub type Goal = Int where 1 <= it <= 100

// Of the mission's deadline and ceiling, one is kept, and the other is the most that it may be.
pub type Search = shortest_deadline | highest_ceiling

pub fn meets(forecast: Forecast, goal: Goal) -> Bool {
  100 * forecast.surfacings >= goal * forecast.setting.ceiling
}

// Forecasts the best setting that meets the goal. If none does, it forecasts the one that comes
// closest, which has the latest deadline and the lowest ceiling.
pub fn best_forecast(mission: Mission, search: Search, goal: Goal) -> Forecast {
  match search {
    :shortest_deadline => shortest_deadline(mission, goal)
    :highest_ceiling => highest_ceiling(mission, goal)
  }
}

// The dives here are only played for their levels, so this could be any.
const any_threshold: Threshold = 1

fn shortest_deadline(mission: Mission, goal: Goal) -> Forecast {
  var dive = Dive(mission, any_threshold)
  while dive.round < mission.ceiling { dive.play_round() }

  loop {
    forecast = Reach(dive).forecast(mission.ceiling)
    if meets(forecast, goal) or dive.is_over() { return forecast }
    dive.play_round()
  }
}

fn highest_ceiling(mission: Mission, goal: Goal) -> Forecast {
  var dive = Dive(mission, any_threshold)
  while not dive.is_over() { dive.play_round() }

  reach = Reach(dive)
  var ceiling = mission.ceiling
  loop {
    forecast = reach.forecast(ceiling)
    if meets(forecast, goal) or ceiling == 1 { return forecast }
    ceiling -= 1
  }
}

// Takes each record's best forecast. A later deadline or a lower ceiling never makes it less likely
// that all surface, so the most cautious of their settings serves every record.
pub fn advise(forecasts: [Forecast], goal: Goal) -> Setting? {
  require not forecasts.is_empty()

  var advice = forecasts[0].setting
  for forecast in forecasts {
    if not meets(forecast, goal) { return none }
    advice = Setting {
      round_limit: max(advice.round_limit, forecast.setting.round_limit),
      ceiling: min(advice.ceiling, forecast.setting.ceiling),
    }
  }

  advice
}
