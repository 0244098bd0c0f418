// Works out a sweep's counts without playing each threshold. Levels don't depend on the threshold,
// the ceiling or the deadline, so one dive shows how every setting would end.
import ./dive { Dive }
import ./glider { Level, Threshold }
import ./mission { RoundLimit }

// What a pilot can choose: a deadline and a ceiling.
pub data Setting { round_limit: RoundLimit, ceiling: Threshold } where ceiling <= round_limit

// How many of a setting's thresholds bring all the gliders up, and how many split them.
pub data Forecast { setting: Setting, surfacings: Int, splits: Int }

// If `round` were the deadline, all would surface with thresholds up to `all_surface`, and at least
// one would with thresholds up to `any_surfaces`.
pub data Reach { round: Int, all_surface: Level, any_surfaces: Level }

pub fn Reach.new(dive: Dive) -> Reach {
  if dive.mission.wishes.has(:stay) {
    return Reach { round: dive.round, all_surface: 0, any_surfaces: 0 }
  }

  levels = dive.levels()
  Reach {
    round: dive.round,
    all_surface: levels.min() else panic("a fleet has gliders"),
    any_surfaces: levels.max() else panic("a fleet has gliders"),
  }
}

pub fn Reach.forecast(self, ceiling: Threshold) -> Forecast {
  require ceiling <= @round

  surfacings = min(@all_surface, ceiling)
  Forecast {
    setting: Setting { round_limit: @round, ceiling },
    surfacings,
    splits: min(@any_surfaces, ceiling) - surfacings,
  }
}
