import ./mission { Early }
import ./model { Recipe, World, mission_of }

fn splitting_thresholds(mission: Mission) -> List<Int> {
  try_every_threshold(mission)
    .filter(outcome => outcome.is_split())
    .map(outcome => outcome.threshold)
}

expect splitting_thresholds(mission_of([:surface; 2], 1, "1:2:1")) == [1]
expect splitting_thresholds(mission_of([:surface; 3], 6)) == []
expect splitting_thresholds(mission_of([:surface; 3], 6, "all:all:all")) == []
expect splitting_thresholds(mission_of([:surface, :stay, :surface], 6, "1:2:6")) == []

test "the network can make any one threshold the bad one" {
  round = each(1..=6)
  mission = mission_of([:surface; 3], 6, "1:2:{round} all:all:{round + 1}-")
  expect splitting_thresholds(mission) == [round]
}

// Glider 2 decides at level 0, and then both climb to level 4.
test "catching up after the early glider has decided adds no splits" {
  mission = mission_of([:surface; 2], 8, "all:all:1-4")
  early = Early { id: 1, round: 4 }
  expect splitting_thresholds(Mission { ..mission, ceiling: 4, early }) == []
}

test "at most one threshold splits the fleet, whoever decides early" (recipe: Recipe) {
  for world in recipe.world().variants() { expect splitting_thresholds(world.mission()).size <= 1 }
}

test "every threshold's outcome matches the model" (recipe: Recipe) {
  for world in recipe.world().variants() {
    expected = List.filled_by(world.ceiling(), at => {
      Outcome { threshold: at + 1, decisions: world.decisions(at + 1) }
    })

    expect try_every_threshold(world.mission()) == expected
  }
}

test "following the early glider adds no split, and all surface just as often" (recipe: Recipe) {
  for world in recipe.world().variants() {
    for outcome in try_every_threshold(world.mission()) {
      usual = Outcome { ..outcome, decisions: world.usual_decisions(outcome.threshold) }
      expect outcome.all_surface() == usual.all_surface()
      expect usual.is_split() or not outcome.is_split()
    }
  }
}

test "no loss after its round changes the early glider's decision" (recipe: Recipe) {
  for world in recipe.world().variants() {
    early = world.early else continue
    calm = World { ..world, lost: world.lost.filter(lost => lost.2 <= early.round) }
    expect try_every_threshold(world.mission()).map(outcome => outcome.decisions[early.id])
      == try_every_threshold(calm.mission()).map(outcome => outcome.decisions[early.id])
  }
}
