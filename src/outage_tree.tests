import random
import tasks
import ./glider { Choice }
import ./loss { parse_outage, read_outage }
import ./model { LargerFleet, all_messages, mission_of }

// Lists what's lost among three gliders in three rounds, as (sender, receiver, round).
fn lost_by(outages: [Str]) -> List<(Int, Int, Int)> {
  tree = OutageTree(outages.map(text => parse_outage(text) else panic("a malformed outage")), 3)
  var lost = List<(Int, Int, Int)>()
  for sender in 1..=3 {
    for receiver in 1..=3 {
      for round in 1..=3 {
        if sender != receiver and tree.covers(Transmission { sender, receiver, round }) {
          lost.push((sender, receiver, round))
        }
      }
    }
  }

  lost
}

expect lost_by([]) == []
expect lost_by(["1:2:3"]) == [(1, 2, 3)]
expect lost_by(["3:all:2-"]) == [(3, 1, 2), (3, 1, 3), (3, 2, 2), (3, 2, 3)]
expect lost_by(["2:1:1-2", "1-2:3:1", "2:1:2"]) == [(1, 3, 1), (2, 1, 1), (2, 1, 2), (2, 3, 1)]
expect lost_by(["all:all:all"]).size == 18

test "an outage starts and ends where it says, even near the highest round" {
  first = each(2, Int.max_value() - 33)
  last = first + each(0, 31, 32)
  tree = OutageTree(List.filled(each(1, 20), read_outage("1:2:{first}-{last}", 2)), 2)
  for round in first - 1..=last + 1 {
    expect tree.covers(Transmission { sender: 1, receiver: 2, round }) == (first <= round <= last)
  }
}

fn compare_with_each_outage(outages: [Outage], fleet_size: Size, last_round: Int) {
  tree = OutageTree(outages, fleet_size)
  for sender in 1..=fleet_size {
    for receiver in 1..=fleet_size {
      for round in 1..=last_round {
        sent = Transmission { sender, receiver, round }
        expect tree.covers(sent) == outages.any(outage => outage.covers(sent))
      }
    }
  }
}

type Count = Int where 0 <= it <= 100

const highest = 8

// Most are narrow, so that a tree of many outages still has gaps.
fn draw_span(edit rng: random.Rng) -> Span {
  first = 1 + rng.below(highest)
  Span { first, last: if rng.below(8) == 0 { none } else { first + rng.below(2) } }
}

test "a tree covers just what one of its outages does" (count: Count, seed: Int) {
  var rng = random.new(seed), outages = List<Outage>()
  for _ in 0..count {
    outages.push(Outage {
      senders: draw_span(edit rng),
      receivers: draw_span(edit rng),
      rounds: draw_span(edit rng),
    })
  }

  compare_with_each_outage(outages, highest, highest + 2)
}

fn draw_gliders(edit rng: random.Rng, fleet_size: Int) -> Span {
  first = 1 + rng.below(fleet_size)
  Span {
    first,
    last: if rng.below(3) == 0 { none } else { first + rng.below(fleet_size - first + 1) },
  }
}

// So many name the same links that their rounds are merged, at every level of the tree.
test "a tree of many brief outages of wide groups covers just what one of them does" (
  fleet_size: LargerFleet,
  seed: Int,
) {
  var rng = random.new(seed), outages = List<Outage>()
  for _ in 0..300 {
    first = 1 + rng.below(200)
    outages.push(Outage {
      senders: draw_gliders(edit rng, fleet_size),
      receivers: draw_gliders(edit rng, fleet_size),
      rounds: Span { first, last: first + rng.below(3) },
    })
  }

  compare_with_each_outage(outages, fleet_size, 203)
}

// A log of 600,000 lines may take 180 MB, so this allows as much for each line.
fn expect_modest_memory(fleet_size: Int, round_limit: Int, lines: [Text]) {
  log = lines.join(" ")
  tasks.isolated(limits: tasks.Limits { memory: 300 * lines.size }, () => {
    _ = mission_of(List.filled(fleet_size, Choice.surface), round_limit, log)
  })
}

test "a log of 32-round outages takes little memory" {
  var lines = List<Text>()
  for start in 1..20_000 by 50 {
    for (sender, receiver, _) in all_messages(6, 1) {
      lines.push("{sender + 1}:{receiver + 1}:{start}-{start + 31}")
    }
  }

  expect expect_modest_memory(6, 20_000, lines) succeeds
}

fn draw_log(fleet_size: Int, round_limit: Int, length: Int, seed: Int) -> List<Text> {
  var rng = random.new(seed), lines = List<Text>()
  for _ in 0..10_000 {
    sender = 1 + rng.below(fleet_size - 1)
    receiver = sender + 1 + rng.below(fleet_size - sender)
    links = match rng.below(5) {
      0 => "{sender}:{receiver}"
      1 => "{sender}:all"
      2 => "all:{receiver}"
      3 => "{receiver}-:1-{sender}"
      else => "all:all"
    }

    start = 1 + rng.below(round_limit)
    lines.push("{links}:{start}-{start + length - 1}")
  }

  lines
}

type OutageLength = Int where 1 <= it <= 1_000_000

test "a log takes little memory, whatever its outages' length and whichever links they name" (
  fleet_size: LargerFleet,
  length: OutageLength,
  seed: Int,
) {
  lines = draw_log(fleet_size, 1_000_000, length, seed)
  expect expect_modest_memory(fleet_size, 1_000_000, lines) succeeds
}

test "a small fleet's brief, wide outages take little memory, however sparse they are" {
  fleet_size = each(2, 4, 8)
  round_limit = each(1_000, 10_000, 40_000, 180_000, 1_000_000)
  lines = draw_log(fleet_size, round_limit, 1, 0)
  expect expect_modest_memory(fleet_size, round_limit, lines) succeeds
}
