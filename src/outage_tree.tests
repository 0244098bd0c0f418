import random
import ./loss { parse_outage, read_outage }

// Lists what's lost among three gliders in three rounds, as (sender, receiver, round).
fn lost_by(outages: [Str]) -> List<(Int, Int, Int)> {
  tree = OutageTree(outages.map(text => parse_outage(text) else panic("a malformed outage")), 3)
  var lost = List<(Int, Int, Int)>()
  for sender in 1..=3 {
    for receiver in 1..=3 {
      for round in 1..=3 {
        if sender != receiver and tree.covers(Transmission { sender, receiver, round }) {
          lost.push((sender, receiver, round))
        }
      }
    }
  }

  lost
}

expect lost_by([]) == []
expect lost_by(["1:2:3"]) == [(1, 2, 3)]
expect lost_by(["3:all:2-"]) == [(3, 1, 2), (3, 1, 3), (3, 2, 2), (3, 2, 3)]
expect lost_by(["2:1:1-2", "1-2:3:1", "2:1:2"]) == [(1, 3, 1), (2, 1, 1), (2, 1, 2), (2, 3, 1)]
expect lost_by(["all:all:all"]).size == 18

test "an outage starts and ends where it says, even near the highest round" {
  first = each(2, Int.max_value() - 33)
  last = first + each(0, 31, 32)
  tree = OutageTree(List.filled(each(1, 20), read_outage("1:2:{first}-{last}", 2)), 2)
  for round in first - 1..=last + 1 {
    expect tree.covers(Transmission { sender: 1, receiver: 2, round }) == (first <= round <= last)
  }
}

type Count = Int where 0 <= it <= 100

const highest = 8

// Most are narrow, so that a tree of many outages still has gaps.
fn draw_span(edit rng: random.Rng) -> Span {
  first = 1 + rng.below(highest)
  Span { first, last: if rng.below(8) == 0 { none } else { first + rng.below(2) } }
}

test "a tree covers just what one of its outages does" (count: Count, seed: Int) {
  var rng = random.new(seed), outages = List<Outage>()
  for _ in 0..count {
    outages.push(Outage {
      senders: draw_span(edit rng),
      receivers: draw_span(edit rng),
      rounds: draw_span(edit rng),
    })
  }

  tree = OutageTree(outages, highest)
  for sender in 1..=highest {
    for receiver in 1..=highest {
      for round in 1..=highest + 2 {
        sent = Transmission { sender, receiver, round }
        expect tree.covers(sent) == outages.any(outage => outage.covers(sent))
      }
    }
  }
}

// These are on both sides of `max_small_fleet`.
type FleetSize = Int where 2 <= it <= 12

fn draw_gliders(edit rng: random.Rng, fleet_size: Int) -> Span {
  first = 1 + rng.below(fleet_size)
  Span {
    first,
    last: if rng.below(3) == 0 { none } else { first + rng.below(fleet_size - first + 1) },
  }
}

// So many name the same links that their rounds are merged, at every level of the tree.
test "so does a tree of many brief outages of wide groups" (fleet_size: FleetSize, seed: Int) {
  var rng = random.new(seed), outages = List<Outage>()
  for _ in 0..300 {
    first = 1 + rng.below(200)
    outages.push(Outage {
      senders: draw_gliders(edit rng, fleet_size),
      receivers: draw_gliders(edit rng, fleet_size),
      rounds: Span { first, last: first + rng.below(3) },
    })
  }

  tree = OutageTree(outages, fleet_size)
  for sender in 1..=fleet_size {
    for receiver in 1..=fleet_size {
      for round in 1..=203 {
        sent = Transmission { sender, receiver, round }
        expect tree.covers(sent) == outages.any(outage => outage.covers(sent))
      }
    }
  }
}
