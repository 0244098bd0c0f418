// The one setting that's advised for all the records, and why it's the best.
part of plan

// Whether `advice` is the best setting that serves every mission, or is none because none does.
pub spec fn is_best_advice(
  advice: Setting?,
  missions: [Mission],
  search: Search,
  goal: Goal,
) -> Bool {
  if advice is some(advised) {
    serves_all(advised, missions, search, goal) and every other: Setting {
      if is_better(other, advised) { not serves_all(other, missions, search, goal) }
    }
  } else {
    every setting: Setting { not serves_all(setting, missions, search, goal) }
  }
}

pub spec fn serves_all(setting: Setting, missions: [Mission], search: Search, goal: Goal) -> Bool {
  every mission in missions {
    search.allows(setting, mission) and serves(setting, mission, goal)
  }
}

// Whether the missions share their deadline and ceiling, and these are their best forecasts.
pub spec fn are_best_forecasts(
  forecasts: [Forecast],
  missions: [Mission],
  search: Search,
  goal: Goal,
) -> Bool {
  forecasts.size == missions.size and every at, mission in missions {
    mission.round_limit == missions[0].round_limit
      and mission.ceiling == missions[0].ceiling
      and is_best_forecast(forecasts[at], mission, search, goal)
  }
}

// Takes each record's best forecast. A later deadline or a lower ceiling never makes it less likely
// that all surface, so the most cautious of their settings serves every record.
pub fn advise(forecasts: [Forecast], goal: Goal) -> Setting? {
  require not forecasts.is_empty()

  claim (result is none) == any forecast in forecasts { not meets(forecast, goal) }
  claim if result is some(advised) {
    (every forecast in forecasts { not is_better(advised, forecast.setting) })
      and (any forecast in forecasts { forecast.setting.round_limit == advised.round_limit })
      and any forecast in forecasts { forecast.setting.ceiling == advised.ceiling }
  }

  var advice = forecasts[0].setting
  for forecast in forecasts {
    if not meets(forecast, goal) { return none }
    advice = Setting {
      round_limit: max(advice.round_limit, forecast.setting.round_limit),
      ceiling: min(advice.ceiling, forecast.setting.ceiling),
    }
  }

  advice
}

pub proof fn advice_is_best(
  forecasts: [Forecast],
  missions: [Mission],
  search: Search,
  goal: Goal,
) {
  require not forecasts.is_empty(), are_best_forecasts(forecasts, missions, search, goal)

  claim is_best_advice(advise(forecasts, goal), missions, search, goal)

  if advise(forecasts, goal) is some(advised) {
    prove every at, mission in missions { serves(advised, mission, goal) } by {
      caution_still_serves(mission, goal, forecasts[at].setting, advised)
    }
  }
}

proof fn caution_still_serves(mission: Mission, goal: Goal, setting: Setting, cautious: Setting) {
  require serves(setting, mission, goal), not is_better(cautious, setting)

  claim serves(cautious, mission, goal)

  // All still surface with each threshold that they did before, if it can still be drawn.
  spec before = with_setting(mission, setting)
  spec after = with_setting(mission, cautious)
  spec kept = min(surface_count(before), cautious.ceiling)
  lowest_thresholds_raise_fleet(before, setting.ceiling)
  lowest_thresholds_raise_fleet(after, cautious.ceiling)
  prove every id in 0..mission.wishes.size { surfaces(after, kept, id) } by {
    knowledge_ignores_the_future(before, after, setting.round_limit, id, id, kept)
    levels_never_fall(after, setting.round_limit, cautious.round_limit, id, kept)
  }
}

// If all surface with some number of the thresholds up to `ceiling`, those are the lowest ones.
proof fn lowest_thresholds_raise_fleet(mission: Mission, ceiling: Int) {
  require ceiling >= 0

  spec count = range_list(1, ceiling + 1).count(threshold => raises_fleet(mission, threshold))
  claim every threshold in 1..=ceiling { raises_fleet(mission, threshold) == (threshold <= count) }

  decreases ceiling

  if ceiling > 0 {
    lowest_thresholds_raise_fleet(mission, ceiling - 1)
    lower_levels_are_reached(mission, mission.round_limit, ceiling, ceiling - 1)
    if mission.early is some(early) {
      lower_levels_are_reached(mission, early.round, ceiling, ceiling - 1)
    }
  }
}
