import ./model { LargerFleet, all_messages, draw_request, mission_of }

// This allows long outages.
type ManyRounds = Int where 1 <= it <= 100

test "ranges, open ranges and `all` lose just what they name" (
  fleet_size: LargerFleet,
  round_limit: ManyRounds,
  seed: Int,
) {
  request = draw_request(fleet_size, round_limit, seed)
  mission = mission_of(request.world.wishes, round_limit, request.outages.join(" "))
  lost = all_messages(fleet_size, round_limit)
    .filter(((sender, receiver, round)) => not mission.delivers(sender, receiver, round))
  expect Set.of(lost) == Set.of(request.world.lost)
}
