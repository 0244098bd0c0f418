// One run of a mission, with one threshold, over the simulated network.
import ./glider { Choice, Glider, Level, Message, Status, Threshold, leader, support }
import ./knowledge {
  early_decision_brings_level, has_reached, knowledge_ignores_the_future, knows,
  knows_early_decision, lower_levels_are_known, nobody_lags_by_two,
}
import ./mission { Early, Mission }

pub type Dive {
  pub readonly mission: read Mission,
  pub readonly threshold: Threshold,
  pub readonly round: Int,  // How many rounds have been played.
  pub readonly gliders: List<Glider>,
}
  claim 0 <= @round <= @mission.round_limit and @gliders.size == @mission.wishes.size
  claim every id, glider in @gliders { glider.id == id }
  claim every id, glider in @gliders {
    levels_match_knowledge(glider.statuses, @mission, @round, id)
  }
  claim every glider in @gliders {
    wishes_match_mission(glider.statuses, @mission)
      and threshold_matches_draw(glider.threshold, glider.statuses, @threshold)
  }
  claim every id, glider in @gliders {
    early_decision_matches_knowledge(
      glider.early_decision,
      knows_early_decision(@mission, @round, id),
      @mission,
      @threshold,
    )
  }

// Whether `statuses` has just the levels that the glider `id` can know of after `round` rounds.
pub spec fn levels_match_knowledge(
  statuses: [Status?],
  mission: Mission,
  round: Int,
  id: Int,
) -> Bool {
  statuses.size == mission.wishes.size and every other in 0..statuses.size {
    every level: Int {
      level < 0 or (level < support(statuses[other])) == knows(mission, round, id, other, level)
    }
  }
}

// Whether every wish in `statuses` is the one that its glider really has.
pub spec fn wishes_match_mission(statuses: [Status?], mission: Mission) -> Bool {
  statuses.size == mission.wishes.size and every other in 0..statuses.size {
    if statuses[other] is some(known) { known.wish == mission.wishes[other] }
  }
}

// Whether `heard` is the threshold that was drawn if `statuses` has the leader's, and else none.
pub spec fn threshold_matches_draw(
  heard: Threshold?,
  statuses: [Status?],
  drawn: Threshold,
) -> Bool {
  if statuses[leader] is none { heard is none } else { heard == drawn }
}

// Whether `heard` is what the early glider really decided if `is_known`, and else none.
pub spec fn early_decision_matches_knowledge(
  heard: Choice?,
  is_known: Bool,
  mission: Mission,
  drawn: Threshold,
) -> Bool {
  if heard is some(made) {
    is_known
      and mission.early is some(early)
      and (made == :surface) == passes_usual_test(mission, drawn, early.id)
  } else {
    not is_known
  }
}

pub fn Dive.new(mission: Mission, threshold: Threshold) -> Dive {
  claim identical(result.mission, mission) and result.threshold == threshold and result.round == 0

  var gliders = List<Glider>()
  for id, wish in mission.wishes {
    gliders.push(Glider(id, mission.wishes.size, wish, if id == leader { threshold } else { none }))
  }

  Dive { mission, threshold, round: 0, gliders }
}

pub fn Dive.is_over(self) -> Bool { @round == @mission.round_limit }

// Every glider sends before any receives, so what it knows travels one link in a round.
pub fn Dive.play_round(edit self) {
  require not @is_over()

  claim @round == old @round + 1
    and @threshold == old @threshold
    and identical(@mission, old @mission)

  messages = @gliders.map(glider => glider.message())
  for edit glider in @gliders { listen(edit glider, messages, @mission, @round, @threshold) }
  @round += 1
  if @mission.early is some(early) and early.round == @round { @gliders[early.id].decide_early() }
}

// Gives a glider those of the messages that the network delivers. They were sent after `round`.
// Only the claims use `drawn`, since a glider has to hear the threshold.
fn listen(
  edit glider: Glider,
  messages: [Message],
  mission: Mission,
  round: Int,
  drawn: Threshold,
) {
  require 0 <= round < mission.round_limit
  proved require messages.size == mission.wishes.size
  proved require every sender, message in messages {
    levels_match_knowledge(message.statuses, mission, round, sender)
      and wishes_match_mission(message.statuses, mission)
      and threshold_matches_draw(message.threshold, message.statuses, drawn)
      and early_decision_matches_knowledge(
        message.early_decision,
        knows_early_decision(mission, round, sender),
        mission,
        drawn,
      )
  }

  proved require levels_match_knowledge(glider.statuses, mission, round, glider.id)
  proved require wishes_match_mission(glider.statuses, mission)
  proved require threshold_matches_draw(glider.threshold, glider.statuses, drawn)
  proved require early_decision_matches_knowledge(
    glider.early_decision,
    knows_early_decision(mission, round, glider.id),
    mission,
    drawn,
  )

  claim glider.id == old glider.id
  claim levels_match_knowledge(glider.statuses, mission, round + 1, glider.id)
  claim wishes_match_mission(glider.statuses, mission)
  claim threshold_matches_draw(glider.threshold, glider.statuses, drawn)

  // The early decision is made at the end of its round, once the listening is over. So in that one
  // round nobody has it yet, though `knows_early_decision` is already true of the early glider.
  claim early_decision_matches_knowledge(
    glider.early_decision,
    mission.early?.round != round + 1 and knows_early_decision(mission, round + 1, glider.id),
    mission,
    drawn,
  )

  id = glider.id
  for sender, message in messages {
    // Of each other glider, it knows what it knew before, and what the senders heard so far knew.
    invariant every other in 0..messages.size {
      every level: Int {
        other == id
          or level < 0
          or (level < support(glider.statuses[other]))
            == (knows(mission, round, id, other, level) or any source in 0..sender {
              mission.delivers(source, id, round + 1)
                and knows(mission, round, source, other, level)
            })
      }
    }

    invariant early_decision_matches_knowledge(
      glider.early_decision,
      knows_early_decision(mission, round, id) or any source in 0..sender {
        mission.delivers(source, id, round + 1) and knows_early_decision(mission, round, source)
      },
      mission,
      drawn,
    )

    if mission.delivers(sender, id, round + 1) { glider.receive(message) }
  }
}

pub fn Dive.levels(self) -> List<Level> {
  claim result.size == @gliders.size
  claim every id, level in result {
    has_reached(@mission, @round, id, level) and not has_reached(@mission, @round, id, level + 1)
  }

  // No two gliders' levels ever differ by more than one.
  claim every id, level in result {
    every other, other_level in result { level <= other_level + 1 }
  } by {
    nobody_lags_by_two(@mission, @round, id, level, other, level - 1)
  }

  @gliders.map(glider => glider.level())
}

pub fn Dive.decisions(self) -> List<Choice> {
  require @is_over()

  claim are_decisions(result, @mission, @threshold)

  // No glider surfaces unless all are willing, and chains of delivered messages have told it so
  // by the time that it decides.
  claim every id, decision in result {
    every other, wish in @mission.wishes {
      decision == :stay
        or (wish == :surface and knows(@mission, @mission.decision_round(id), id, other, 0))
    }
  } by {
    surfacing_is_earned(@mission, @threshold, id)
    lower_levels_are_known(@mission, @mission.decision_round(id), id, other, @threshold - 1, 0)
  }

  // No glider parts from the early one once it has heard of the early decision.
  claim if @mission.early is some(early) {
    every id, decision in result {
      if knows_early_decision(@mission, @round, id) { decision == result[early.id] }
    }
  }

  @gliders.map(glider => glider.decide())
}

// The usual test is that all are willing, and a glider's level meets the threshold when it decides.
pub spec fn passes_usual_test(mission: Mission, threshold: Int, id: Int) -> Bool {
  mission.all_are_willing() and has_reached(mission, mission.decision_round(id), id, threshold)
}

// A glider that knows the early decision by the deadline follows it. The rest use the usual test.
pub spec fn surfaces(mission: Mission, threshold: Int, id: Int) -> Bool {
  if mission.early is some(early) and knows_early_decision(mission, mission.round_limit, id) {
    passes_usual_test(mission, threshold, early.id)
  } else {
    passes_usual_test(mission, threshold, id)
  }
}

pub spec fn are_decisions(decisions: [Choice], mission: Mission, threshold: Int) -> Bool {
  decisions.size == mission.wishes.size and every id, decision in decisions {
    (decision == :surface) == surfaces(mission, threshold, id)
  }
}

// Nothing that happens after its round changes the early glider's decision, which is the usual
// test.
pub proof fn early_decision_is_final(a: Mission, b: Mission, early: Early, threshold: Threshold) {
  require a.early == early, b.early == early, a.wishes == b.wishes, a.delivers_like(b, early.round)

  claim surfaces(a, threshold, early.id) == surfaces(b, threshold, early.id)
  claim surfaces(a, threshold, early.id) == passes_usual_test(a, threshold, early.id)

  knowledge_ignores_the_future(a, b, early.round, early.id, early.id, threshold)
}

// The early decision can hold a glider back, but never brings up one that the usual test wouldn't.
pub proof fn surfacing_is_earned(mission: Mission, threshold: Int, id: Int) {
  require 0 <= id < mission.wishes.size

  claim if surfaces(mission, threshold, id) { passes_usual_test(mission, threshold, id) }

  if mission.early is some(early)
      and knows_early_decision(mission, mission.round_limit, id)
      and has_reached(mission, early.round, early.id, threshold) {
    early_decision_brings_level(mission, early, mission.round_limit, id, threshold)
  }
}
