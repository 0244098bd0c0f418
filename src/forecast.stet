// Works out a sweep's counts without playing each threshold. Levels don't depend on the threshold,
// the ceiling or the deadline, so one dive shows how every setting would end.
import ./dive { Dive }
import ./glider { Level, Threshold }
import ./knowledge { has_reached, knowledge_ignores_the_future, lower_levels_are_reached }
import ./mission { Mission, RoundLimit }
import ./sweep { raises_fleet, split_count, splits_fleet, surface_count }

// What a pilot can choose: a deadline and a ceiling.
pub data Setting { round_limit: RoundLimit, ceiling: Threshold } where ceiling <= round_limit

// Every glider decides at the setting's deadline.
pub spec fn with_setting(mission: Mission, setting: Setting) -> Mission {
  Mission { ..mission, round_limit: setting.round_limit, ceiling: setting.ceiling, early: none }
}

// How many of a setting's thresholds bring all the gliders up, and how many split them.
pub data Forecast { setting: Setting, surfacings: Int, splits: Int }

// Whether these are the counts that a sweep prints for this setting and the mission's losses.
pub spec fn Forecast.is_exact(self, mission: Mission) -> Bool {
  @surfacings == surface_count(with_setting(mission, @setting))
    and @splits == split_count(with_setting(mission, @setting))
}

// If `round` were the deadline, all would surface with thresholds up to `all_surface`, and at least
// one would with thresholds up to `any_surfaces`.
pub data Reach { round: Int, all_surface: Level, any_surfaces: Level }
  where all_surface <= any_surfaces

// Whether its two bounds are the fleet's lowest and highest levels, or are 0 if anyone is
// unwilling.
pub spec fn Reach.matches_levels(self, mission: Mission) -> Bool {
  @round <= mission.round_limit
    and if mission.all_are_willing() {
      (every id in 0..mission.wishes.size {
        has_reached(mission, @round, id, @all_surface)
          and not has_reached(mission, @round, id, @any_surfaces + 1)
      })
        and (any id in 0..mission.wishes.size {
          not has_reached(mission, @round, id, @all_surface + 1)
        })
        and any id in 0..mission.wishes.size { has_reached(mission, @round, id, @any_surfaces) }
    } else {
      @all_surface == 0 and @any_surfaces == 0
    }
}

pub fn Reach.new(dive: Dive) -> Reach {
  claim result.round == dive.round and result.matches_levels(dive.mission)

  if dive.mission.wishes.has(:stay) {
    return Reach { round: dive.round, all_surface: 0, any_surfaces: 0 }
  }

  levels = dive.levels()
  Reach {
    round: dive.round,
    all_surface: levels.min() else panic("a fleet has gliders"),
    any_surfaces: levels.max() else panic("a fleet has gliders"),
  }
}

pub fn Reach.forecast(self, ceiling: Threshold) -> Forecast {
  require ceiling <= @round

  claim result.setting == Setting { round_limit: @round, ceiling }
  claim every mission: Mission {
    if @matches_levels(mission) { result.is_exact(mission) }
  } by {
    thresholds_are_counted(self, mission, result.setting)
  }

  surfacings = min(@all_surface, ceiling)
  Forecast {
    setting: Setting { round_limit: @round, ceiling },
    surfacings,
    splits: min(@any_surfaces, ceiling) - surfacings,
  }
}

proof fn thresholds_are_counted(reach: Reach, mission: Mission, setting: Setting) {
  require reach.matches_levels(mission), setting.round_limit == reach.round

  spec changed = with_setting(mission, setting)
  claim surface_count(changed) == min(reach.all_surface, setting.ceiling)
  claim split_count(changed)
    == min(reach.any_surfaces, setting.ceiling) - min(reach.all_surface, setting.ceiling)

  prove every threshold in 1..=setting.ceiling {
    raises_fleet(changed, threshold) == (threshold <= reach.all_surface)
      and splits_fleet(changed, threshold) == (reach.all_surface < threshold <= reach.any_surfaces)
  } by {
    reach_decides(reach, mission, setting, threshold)
  }

  count_between(
    setting.ceiling,
    0,
    reach.all_surface,
    threshold => raises_fleet(changed, threshold),
  )
  count_between(
    setting.ceiling,
    reach.all_surface,
    reach.any_surfaces,
    threshold => splits_fleet(changed, threshold),
  )
}

proof fn reach_decides(reach: Reach, mission: Mission, setting: Setting, threshold: Int) {
  require reach.matches_levels(mission), setting.round_limit == reach.round, threshold >= 1

  spec changed = with_setting(mission, setting)
  claim raises_fleet(changed, threshold) == (threshold <= reach.all_surface)
  claim splits_fleet(changed, threshold) == (reach.all_surface < threshold <= reach.any_surfaces)

  prove every id in 0..mission.wishes.size {
    has_reached(changed, reach.round, id, threshold)
      == has_reached(mission, reach.round, id, threshold)
  } by {
    knowledge_ignores_the_future(changed, mission, reach.round, id, id, threshold)
  }

  lower_levels_are_reached(mission, reach.round, reach.all_surface, threshold)
  lower_levels_are_reached(mission, reach.round, threshold, reach.all_surface + 1)
  lower_levels_are_reached(mission, reach.round, reach.any_surfaces, threshold)
  lower_levels_are_reached(mission, reach.round, threshold, reach.any_surfaces + 1)
}

proof fn count_between(ceiling: Int, low: Int, high: Int, passes: fn(Int) -> Bool) {
  require 0 <= ceiling, 0 <= low <= high
  require every threshold in 1..=ceiling { passes(threshold) == (low < threshold <= high) }

  claim range_list(1, ceiling + 1).count(passes) == min(high, ceiling) - min(low, ceiling)
  decreases ceiling

  if ceiling > 0 { count_between(ceiling - 1, low, high, passes) }
}
