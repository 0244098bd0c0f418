// What "knowing" means, defined from the loss pattern alone. It mentions no glider's state and no
// threshold, which is why the network can't aim its losses at the threshold that was drawn.
import ./mission { Mission }

// Whether, after `round` rounds, the glider `id` knows that `other` has reached `level`.
pub spec fn knows(mission: Mission, round: Int, id: Int, other: Int, level: Int) -> Bool {
  decreases (round, Int(id == other))

  if round < 0 or not (0 <= id < mission.wishes.size) { return false }

  // A glider reaches a level when it knows that all the others have reached the one below.
  if id == other {
    return level <= 0 or every peer in 0..mission.wishes.size {
      peer == id or knows(mission, round, id, peer, level - 1)
    }
  }

  // Of the others, it knows what it knew before, and what those it has just heard from knew.
  round > 0 and any source in 0..mission.wishes.size {
    (source == id or mission.delivers(source, id, round))
      and knows(mission, round - 1, source, other, level)
  }
}

pub spec fn has_reached(mission: Mission, round: Int, id: Int, level: Int) -> Bool {
  knows(mission, round, id, id, level)
}
