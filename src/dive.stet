// One run of a mission, with one threshold, over the simulated network.
import ./glider { Choice, Glider, Level, Message, News, Threshold, leader, support }
import ./knowledge {
  has_reached, knowledge_ignores_the_future, knowledge_is_true, knows, knows_decision,
  lower_levels_are_known, lower_levels_are_reached, nobody_lags_by_two,
}
import ./mission { Early, Mission }

pub type Dive {
  pub readonly mission: read Mission,
  pub readonly threshold: Threshold,
  pub readonly round: Int,  // How many rounds have been played.
  pub readonly gliders: List<Glider>,
}
  claim 0 <= @round <= @mission.round_limit and @gliders.size == @mission.wishes.size
  claim every id, glider in @gliders { glider.id == id }
  claim every id, glider in @gliders { is_current(glider.news, @mission, @round, id) }
  claim every glider in @gliders { is_true(glider.news, glider.threshold, @mission, @threshold) }
  claim every glider in @gliders { is_told(glider.news, glider.early_level, @mission, @round) }
  claim every glider in @gliders { is_decided(glider, @mission, @round, @threshold) }

// Whether `news` holds just the levels that the glider `id` can know of after `round` rounds.
pub spec fn is_current(news: [News?], mission: Mission, round: Int, id: Int) -> Bool {
  news.size == mission.wishes.size and every other in 0..news.size {
    every level: Int {
      level < 0 or (level < support(news[other])) == knows(mission, round, id, other, level)
    }
  }
}

// Whether every wish in `news` is the real one, and the threshold came along with news of the
// leader.
pub spec fn is_true(news: [News?], heard: Threshold?, mission: Mission, drawn: Threshold) -> Bool {
  news.size == mission.wishes.size
    and (every other in 0..news.size {
      if news[other] is some(known) { known.wish == mission.wishes[other] }
    })
    and if news[leader] is none { heard is none } else { heard == drawn }
}

// Whether `heard` is the level at which the early glider decided, and came along with any news of a
// higher one.
pub spec fn is_told(news: [News?], heard: Level?, mission: Mission, round: Int) -> Bool {
  if mission.early is some(early) and round >= early.round {
    news.size == mission.wishes.size and every level: Int {
      level < 0
        or if heard is some(decided_at) {
          has_reached(mission, early.round, early.id, level) == (level <= decided_at)
        } else {
          level >= support(news[early.id]) or has_reached(mission, early.round, early.id, level)
        }
    }
  } else {
    heard is none
  }
}

// Whether the glider holds its true decision if it's early and its round is over, and else none.
pub spec fn is_decided(glider: Glider, mission: Mission, round: Int, drawn: Threshold) -> Bool {
  if mission.early is some(early) and early.id == glider.id and round >= early.round {
    glider.early_level is not none
      and glider.decision is some(made)
      and (made == :surface) == surfaces(mission, drawn, glider.id)
  } else {
    glider.decision is none
  }
}

pub fn Dive.new(mission: Mission, threshold: Threshold) -> Dive {
  claim identical(result.mission, mission) and result.threshold == threshold and result.round == 0

  var gliders = List<Glider>()
  for id, wish in mission.wishes {
    gliders.push(Glider(id, mission.wishes.size, wish, if id == leader { threshold } else { none }))
  }

  Dive { mission, threshold, round: 0, gliders }
}

pub fn Dive.is_over(self) -> Bool { @round == @mission.round_limit }

// Every glider sends before any receives, so news travels one link in a round.
pub fn Dive.play_round(edit self) {
  require not @is_over()

  claim @round == old @round + 1
    and @threshold == old @threshold
    and identical(@mission, old @mission)

  messages = @gliders.map(glider => glider.message())
  for edit glider in @gliders { listen(edit glider, messages, @mission, @round, @threshold) }
  @round += 1
  if @mission.early is some(early) and early.round == @round {
    prove every id in 0..@gliders.size {
      every level: Int {
        if knows(@mission, @round, id, early.id, level) {
          has_reached(@mission, @round, early.id, level)
        }
      }
    } by {
      knowledge_is_true(@mission, @round, id, early.id, level)
    }

    @gliders[early.id].decide_early()
  }
}

// Gives a glider those of the messages that the network delivers. They were sent after `round`.
// Only the claims use `drawn`, since a glider has to hear the threshold.
fn listen(
  edit glider: Glider,
  messages: [Message],
  mission: Mission,
  round: Int,
  drawn: Threshold,
) {
  require 0 <= round < mission.round_limit
  proved require messages.size == mission.wishes.size
  proved require every sender, message in messages {
    is_current(message.news, mission, round, sender)
      and is_true(message.news, message.threshold, mission, drawn)
      and is_told(message.news, message.early_level, mission, round)
  }

  proved require is_current(glider.news, mission, round, glider.id)
  proved require is_true(glider.news, glider.threshold, mission, drawn)
  proved require is_told(glider.news, glider.early_level, mission, round)
  proved require is_decided(glider, mission, round, drawn)

  claim glider.id == old glider.id
  claim is_current(glider.news, mission, round + 1, glider.id)
  claim is_true(glider.news, glider.threshold, mission, drawn)
  claim is_told(glider.news, glider.early_level, mission, round)
  claim is_decided(glider, mission, round, drawn)

  id = glider.id
  for sender, message in messages {
    // Of each other glider, it knows what it knew before, and what the senders heard so far knew.
    invariant every other in 0..messages.size {
      every level: Int {
        other == id
          or level < 0
          or (level < support(glider.news[other]))
            == (knows(mission, round, id, other, level) or any source in 0..sender {
              mission.delivers(source, id, round + 1)
                and knows(mission, round, source, other, level)
            })
      }
    }

    if mission.delivers(sender, id, round + 1) { glider.receive(message) }
  }
}

pub fn Dive.levels(self) -> List<Level> {
  claim result.size == @gliders.size
  claim every id, level in result {
    has_reached(@mission, @round, id, level) and not has_reached(@mission, @round, id, level + 1)
  }

  // No two gliders' levels ever differ by more than one.
  claim every id, level in result {
    every other, other_level in result { level <= other_level + 1 }
  } by {
    nobody_lags_by_two(@mission, @round, id, level, other, level - 1)
  }

  @gliders.map(glider => glider.level())
}

pub fn Dive.decisions(self) -> List<Choice> {
  require @is_over()

  claim are_decisions(result, @mission, @threshold)

  // No glider surfaces unless all are willing, and chains of delivered messages have told it so
  // by the time that it decides.
  claim every id, decision in result {
    every other, wish in @mission.wishes {
      decision == :stay
        or (wish == :surface and knows(@mission, @mission.decision_round(id), id, other, 0))
    }
  } by {
    lower_levels_are_known(@mission, @mission.decision_round(id), id, other, @threshold - 1, 0)
  }

  // No glider parts from the early one once the news of its decision has reached it.
  claim if @mission.early is some(early) {
    every id, decision in result {
      if knows_decision(@mission, @round, id) { decision == result[early.id] }
    }
  }

  @gliders.map(glider => glider.decide())
}

// The usual test is that all are willing, and a glider's level meets the threshold when it decides.
pub spec fn passes_usual_test(mission: Mission, threshold: Int, id: Int) -> Bool {
  mission.all_are_willing() and has_reached(mission, mission.decision_round(id), id, threshold)
}

// A glider surfaces exactly if it passes that, and no early glider was two or more levels short.
pub spec fn surfaces(mission: Mission, threshold: Int, id: Int) -> Bool {
  passes_usual_test(mission, threshold, id)
    and if mission.early is some(early) {
      has_reached(mission, early.round, early.id, threshold - 1)
    }
}

pub spec fn are_decisions(decisions: [Choice], mission: Mission, threshold: Int) -> Bool {
  decisions.size == mission.wishes.size and every id, decision in decisions {
    (decision == :surface) == surfaces(mission, threshold, id)
  }
}

// Nothing that happens after its round changes the early glider's decision, which is the usual
// test.
pub proof fn early_decision_is_final(a: Mission, b: Mission, early: Early, threshold: Threshold) {
  require a.early == early, b.early == early, a.wishes == b.wishes, a.delivers_like(b, early.round)

  claim surfaces(a, threshold, early.id) == surfaces(b, threshold, early.id)
  claim surfaces(a, threshold, early.id) == passes_usual_test(a, threshold, early.id)

  knowledge_ignores_the_future(a, b, early.round, early.id, early.id, threshold)
  lower_levels_are_reached(a, early.round, threshold, threshold - 1)
  lower_levels_are_reached(b, early.round, threshold, threshold - 1)
}

// A glider that passes the usual test only stays if, by that test alone, both this threshold and
// the one below it would part it from the early glider.
pub proof fn only_a_second_split_is_prevented(mission: Mission, threshold: Threshold, id: Int) {
  require passes_usual_test(mission, threshold, id), not surfaces(mission, threshold, id)

  claim mission.early is some(early)
    and threshold >= 2
    and every tried in threshold - 1..=threshold {
      passes_usual_test(mission, tried, id) and not passes_usual_test(mission, tried, early.id)
    }

  lower_levels_are_reached(mission, mission.decision_round(id), threshold, threshold - 1)
  if mission.early is some(early) {
    lower_levels_are_reached(mission, early.round, threshold, threshold - 1)
  }
}
