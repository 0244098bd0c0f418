import ./model { Recipe, World }

test "one dive forecasts every setting as the model plays it" (recipe: Recipe) {
  world = recipe.world()
  mission = world.mission()
  var dive = Dive(mission, 1)
  for round_limit in 1..=world.round_limit {
    dive.play_round()
    shorter = World { ..world, round_limit }
    var surfacings = 0, splits = 0
    for ceiling in 1..=round_limit {
      decisions = shorter.decisions(ceiling)
      if not decisions.has(:stay) {
        surfacings += 1
      } else if decisions.has(:surface) {
        splits += 1
      }

      expect Reach(dive).forecast(ceiling)
        == Forecast { setting: Setting { round_limit, ceiling }, surfacings, splits }
    }
  }
}
