import random

type Count = Int where 0 <= it <= 100

const highest = 8

// Most are narrow, so that a tree of many outages still has gaps.
fn draw_span(edit rng: random.Rng) -> Span {
  first = 1 + rng.below(highest)
  Span { first, last: if rng.below(8) == 0 { none } else { first + rng.below(2) } }
}

test "a tree covers just what one of its outages does" (count: Count, seed: Int) {
  var rng = random.new(seed), outages = List<Outage>()
  for _ in 0..count {
    outages.push(Outage {
      senders: draw_span(edit rng),
      receivers: draw_span(edit rng),
      rounds: draw_span(edit rng),
    })
  }

  tree = OutageTree(outages)
  for sender in 1..=highest {
    for receiver in 1..=highest {
      for round in 1..=highest + 2 {
        sent = Transmission { sender, receiver, round }
        expect tree.covers(sent) == outages.any(outage => outage.covers(sent))
      }
    }
  }
}
