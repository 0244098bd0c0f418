import ./model { Recipe, World, all_messages, mission_of }

fn final_levels(mission: Mission) -> List<Int> {
  var dive = Dive(mission, 1)
  while not dive.is_over() { dive.play_round() }
  dive.gliders.map(glider => glider.level())
}

expect final_levels(mission_of([:surface; 3], 4)) == [4, 4, 4]
expect final_levels(mission_of([:surface; 3], 4, "all:all:all")) == [0, 0, 0]
expect final_levels(mission_of([:surface; 3], 4, "1:2:4")) == [4, 3, 4]
expect final_levels(mission_of([:surface; 3], 4, "3:all:all")) == [0, 0, 1]
expect final_levels(mission_of([:surface; 3], 4, "all:3:all")) == [1, 1, 0]
expect final_levels(mission_of([:surface; 3], 5, "1:3:all 3:1:all")) == [2, 3, 2]

fn compare_with_model(world: World) {
  mission = world.mission()
  levels = world.levels()
  for threshold in 1..=(world.early?.round else world.round_limit) {
    var dive = Dive(mission, threshold)
    for round in 1..=world.round_limit {
      dive.play_round()
      expect dive.gliders.map(glider => Int(glider.level())) == levels[round]
    }

    expect dive.decisions() == world.decisions(threshold)
  }
}

test "levels and decisions match the model" (recipe: Recipe) { compare_with_model(recipe.world()) }

test "a dive matches the model for every loss pattern of a small fleet, whoever decides early" {
  (fleet_size, round_limit) = each((2, 5), (3, 2))
  messages = all_messages(fleet_size, round_limit)
  for mask in 0..(1 << messages.size) {
    var world = World { wishes: List.filled(fleet_size, Choice.surface), round_limit, lost: [] }
    for bit, message in messages {
      if ((mask >> bit) & 1) == 1 { world.lost.push(message) }
    }

    for variant in world.variants() { compare_with_model(variant) }
  }
}
