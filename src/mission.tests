import random
import tasks
import ./model { all_messages, draw_request, mission_of }

// These reach gliders with two digits, and long outages.
type LargerFleet = Int where 2 <= it <= 12
type ManyRounds = Int where 1 <= it <= 100

test "ranges, open ranges and `all` lose just what they name" (
  fleet_size: LargerFleet,
  round_limit: ManyRounds,
  seed: Int,
) {
  request = draw_request(fleet_size, round_limit, seed)
  mission = mission_of(request.world.wishes, round_limit, request.outages.join(" "))
  lost = all_messages(fleet_size, round_limit)
    .filter(((sender, receiver, round)) => not mission.delivers(sender, receiver, round))
  expect Set.of(lost) == Set.of(request.world.lost)
}

// A log of 600,000 lines may take 180 MB, so this allows as much for each line.
fn expect_modest_memory(fleet_size: Int, round_limit: Int, lines: [Text]) {
  log = lines.join(" ")
  tasks.isolated(limits: tasks.Limits { memory: 300 * lines.size }, () => {
    _ = mission_of(List.filled(fleet_size, Choice.surface), round_limit, log)
  })
}

test "a log of 32-round outages takes little memory" {
  var lines = List<Text>()
  for start in 1..20_000 by 50 {
    for (sender, receiver, _) in all_messages(6, 1) {
      lines.push("{sender + 1}:{receiver + 1}:{start}-{start + 31}")
    }
  }

  expect expect_modest_memory(6, 20_000, lines) succeeds
}

fn draw_log(fleet_size: Int, round_limit: Int, length: Int, seed: Int) -> List<Text> {
  var rng = random.new(seed), lines = List<Text>()
  for _ in 0..10_000 {
    sender = 1 + rng.below(fleet_size - 1)
    receiver = sender + 1 + rng.below(fleet_size - sender)
    links = match rng.below(5) {
      0 => "{sender}:{receiver}"
      1 => "{sender}:all"
      2 => "all:{receiver}"
      3 => "{receiver}-:1-{sender}"
      else => "all:all"
    }

    start = 1 + rng.below(round_limit)
    lines.push("{links}:{start}-{start + length - 1}")
  }

  lines
}

type OutageLength = Int where 1 <= it <= 1_000_000

test "so does any log, whatever its outages' length and whichever links they name" (
  fleet_size: LargerFleet,
  length: OutageLength,
  seed: Int,
) {
  lines = draw_log(fleet_size, 1_000_000, length, seed)
  expect expect_modest_memory(fleet_size, 1_000_000, lines) succeeds
}

test "so do a small fleet's brief, wide outages, however sparse they are" {
  fleet_size = each(2, 4, 8)
  round_limit = each(1_000, 10_000, 40_000, 180_000, 1_000_000)
  lines = draw_log(fleet_size, round_limit, 1, 0)
  expect expect_modest_memory(fleet_size, round_limit, lines) succeeds
}
