// What "knowing" means, defined from the loss pattern alone. It mentions no glider's state and no
// threshold, which is why the network can't aim its losses at the threshold that was drawn.
import ./mission { Early, Mission }

// Whether, after `round` rounds, the glider `id` knows that `other` has reached `level`.
pub spec fn knows(mission: Mission, round: Int, id: Int, other: Int, level: Int) -> Bool {
  decreases (round, Int(id == other))

  if not (0 <= round <= mission.round_limit and 0 <= id < mission.wishes.size) { return false }

  // A glider reaches a level when it knows that all the others have reached the one below.
  if id == other {
    return level <= 0 or every peer in 0..mission.wishes.size {
      peer == id or knows(mission, round, id, peer, level - 1)
    }
  }

  // Of the others, it knows what it knew before, and what those it has just heard from knew.
  round > 0 and any source in 0..mission.wishes.size {
    (source == id or mission.delivers(source, id, round))
      and knows(mission, round - 1, source, other, level)
  }
}

pub spec fn has_reached(mission: Mission, round: Int, id: Int, level: Int) -> Bool {
  knows(mission, round, id, id, level)
}

// Whether, after `round` rounds, the glider `id` knows the early decision. The early glider knows
// it first, and it travels with every later message from a glider that knows it.
pub spec fn knows_early_decision(mission: Mission, round: Int, id: Int) -> Bool {
  claim if mission.early is some(early) and id == early.id { result == (round >= early.round) }
  decreases round

  early = mission.early else return false
  if not (0 <= id < mission.wishes.size) { return false }
  if round <= early.round { return round == early.round and id == early.id }
  any source in 0..mission.wishes.size {
    (source == id or mission.delivers(source, id, round))
      and knows_early_decision(mission, round - 1, source)
  }
}

// What a glider knows of another's level is so.
pub proof fn knowledge_is_true(mission: Mission, round: Int, id: Int, other: Int, level: Int) {
  require knows(mission, round, id, other, level)

  claim has_reached(mission, round, other, level)
  decreases round

  if id != other {
    prove every source in 0..mission.wishes.size {
      if knows(mission, round - 1, source, other, level) {
        has_reached(mission, round - 1, other, level)
      }
    } by {
      knowledge_is_true(mission, round - 1, source, other, level)
    }
  }
}

pub proof fn lower_levels_are_known(
  mission: Mission,
  round: Int,
  id: Int,
  other: Int,
  level: Int,
  lower: Int,
) {
  require knows(mission, round, id, other, level), lower <= level

  claim knows(mission, round, id, other, lower)
  decreases (round, Int(id == other))

  if id == other {
    prove every peer in 0..mission.wishes.size {
      if peer != id and knows(mission, round, id, peer, level - 1) {
        knows(mission, round, id, peer, lower - 1)
      }
    } by {
      lower_levels_are_known(mission, round, id, peer, level - 1, lower - 1)
    }
  } else {
    prove every source in 0..mission.wishes.size {
      if knows(mission, round - 1, source, other, level) {
        knows(mission, round - 1, source, other, lower)
      }
    } by {
      lower_levels_are_known(mission, round - 1, source, other, level, lower)
    }
  }
}

pub proof fn lower_levels_are_reached(mission: Mission, round: Int, level: Int, lower: Int) {
  claim every id in 0..mission.wishes.size {
    if lower <= level and has_reached(mission, round, id, level) {
      has_reached(mission, round, id, lower)
    }
  } by {
    lower_levels_are_known(mission, round, id, id, level, lower)
  }
}

// Once one glider reaches a level, every glider has reached all the levels below it.
pub proof fn nobody_lags_by_two(
  mission: Mission,
  round: Int,
  id: Int,
  level: Int,
  other: Int,
  lower: Int,
) {
  require has_reached(mission, round, id, level), 0 <= other < mission.wishes.size, lower < level

  claim has_reached(mission, round, other, lower)

  if other == id {
    lower_levels_are_known(mission, round, id, id, level, lower)
  } else if lower > 0 {
    lower_levels_are_known(mission, round, id, other, level - 1, lower)
    knowledge_is_true(mission, round, id, other, lower)
  }
}

// If nothing is lost, every glider gains a level in each round.
pub proof fn perfect_links_raise_levels(mission: Mission, round: Int) {
  require mission.loses_nothing(), 0 <= round <= mission.round_limit

  claim every id in 0..mission.wishes.size {
    every level in 0..=round { has_reached(mission, round, id, level) }
  }

  decreases round

  if round > 0 { perfect_links_raise_levels(mission, round - 1) }
}

// What's known after a round depends only on the messages delivered so far. So it's the same under
// any later losses, any deadline that allows that round, and any ceiling.
pub proof fn knowledge_ignores_the_future(
  a: Mission,
  b: Mission,
  round: Int,
  id: Int,
  other: Int,
  level: Int,
) {
  require a.wishes == b.wishes, a.delivers_like(b, round)
  require round <= a.round_limit, round <= b.round_limit

  claim knows(a, round, id, other, level) == knows(b, round, id, other, level)
  decreases (round, Int(id == other))

  if round < 0 { return }
  if id == other {
    prove every peer in 0..a.wishes.size {
      if peer != id {
        knows(a, round, id, peer, level - 1) == knows(b, round, id, peer, level - 1)
      }
    } by {
      knowledge_ignores_the_future(a, b, round, id, peer, level - 1)
    }
  } else if round > 0 {
    prove every source in 0..a.wishes.size {
      knows(a, round - 1, source, other, level) == knows(b, round - 1, source, other, level)
    } by {
      knowledge_ignores_the_future(a, b, round - 1, source, other, level)
    }
  }
}

pub proof fn levels_never_fall(mission: Mission, round: Int, later: Int, id: Int, level: Int) {
  require has_reached(mission, round, id, level), round <= later <= mission.round_limit

  claim has_reached(mission, later, id, level)
  decreases later

  if round < later { levels_never_fall(mission, round, later - 1, id, level) }
}

// The early decision comes with all that the early glider knew when it decided.
proof fn early_decision_brings_knowledge(
  mission: Mission,
  early: Early,
  round: Int,
  id: Int,
  other: Int,
  level: Int,
) {
  require mission.early == early, round <= mission.round_limit, 0 <= id < mission.wishes.size
  require knows_early_decision(mission, round, id),
    knows(mission, early.round, early.id, other, level)

  claim knows(mission, round, id, other, level)
  decreases round

  if round <= early.round { return }
  if id == other {
    knowledge_is_true(mission, early.round, early.id, id, level)
    levels_never_fall(mission, early.round, round, id, level)
  } else {
    prove every source in 0..mission.wishes.size {
      if knows_early_decision(mission, round - 1, source) {
        knows(mission, round - 1, source, other, level)
      }
    } by {
      early_decision_brings_knowledge(mission, early, round - 1, source, other, level)
    }
  }
}

// So a glider that knows the early decision has reached the level at which it was made.
pub proof fn early_decision_brings_level(
  mission: Mission,
  early: Early,
  round: Int,
  id: Int,
  level: Int,
) {
  require mission.early == early, round <= mission.round_limit, 0 <= id < mission.wishes.size
  require knows_early_decision(mission, round, id),
    has_reached(mission, early.round, early.id, level)

  claim has_reached(mission, round, id, level)

  if level <= 0 { return }
  lower_levels_are_reached(mission, early.round, level, level - 1)
  prove every peer in 0..mission.wishes.size { knows(mission, round, id, peer, level - 1) } by {
    early_decision_brings_knowledge(mission, early, round, id, peer, level - 1)
  }
}

// Whoever hears of a level that the early glider reached after deciding also hears of the early
// decision.
pub proof fn later_levels_bring_early_decision(
  mission: Mission,
  early: Early,
  round: Int,
  id: Int,
  level: Int,
) {
  require mission.early == early, round >= early.round, knows(mission, round, id, early.id, level)

  claim knows_early_decision(mission, round, id)
    or has_reached(mission, early.round, early.id, level)
  decreases round

  if round == early.round {
    knowledge_is_true(mission, round, id, early.id, level)
  } else if not has_reached(mission, early.round, early.id, level) {
    prove every source in 0..mission.wishes.size {
      if knows(mission, round - 1, source, early.id, level) {
        knows_early_decision(mission, round - 1, source)
      }
    } by {
      later_levels_bring_early_decision(mission, early, round - 1, source, level)
    }
  }
}
