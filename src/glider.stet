// The rules that one glider follows. It sees nothing but its own state and the messages that reach
// it. A glider's id is its position in the fleet, from 0.

// What a glider wishes to do, or what it decides.
pub type Choice = surface | stay

// Level 0 is knowing only your own wish. Level n + 1 is knowing that every other glider has reached
// level n.
pub type Level = Int where it >= 0

// The level that a glider needs in order to surface.
pub type Threshold = Int where it >= 1

// The id of the glider that chooses the threshold.
pub const leader = 0

// What's known of one glider.
pub data News { wish: Choice, level: Level }

// A glider sends all that it knows, so news also travels by way of other gliders.
pub data Message { news: List<News?>, threshold: Threshold?, decision: Choice? }

pub type Glider {
  pub readonly id: Int,
  pub readonly news: List<News?>,  // The latest of each glider, by id, including this one.
  pub readonly threshold: Threshold?,
  pub readonly decision: Choice?,  // The early glider's, if this one has made it or heard of it.
}
  claim @news.size >= 2 and 0 <= @id < @news.size
  claim @news[@id] is some(own) and is_earned(own.level, @id, @news)

// Whether `level` is the highest that the news of every other glider supports.
pub spec fn is_earned(level: Int, id: Int, news: [News?]) -> Bool {
  (every other in 0..news.size { other == id or level <= support(news[other]) })
    and any other in 0..news.size { other != id and level == support(news[other]) }
}

// The highest level that a glider can be at, given this news of another.
pub spec fn support(news: News?) -> Int {
  if news is some(known) { known.level + 1 } else { 0 }
}

pub spec fn later(kept: News?, heard: News?) -> News? {
  if support(heard) > support(kept) { heard } else { kept }
}

// Only the leader starts with a threshold. The others have to hear it.
pub fn Glider.new(id: Int, fleet_size: Size, wish: Choice, threshold: Threshold?) -> Glider {
  require fleet_size >= 2, 0 <= id < fleet_size
  require (threshold is not none) == (id == leader)

  var news = List<News?>.filled(fleet_size, none)
  news[id] = News { wish, level: 0 }
  prove support(news[if id == 0 { 1 } else { 0 }]) == 0
  Glider { id, news, threshold, decision: none }
}

fn Glider.own_news(self) -> News { @news[@id] else panic("a glider always has news of itself") }

pub fn Glider.level(self) -> Level { @own_news().level }

pub fn Glider.message(self) -> Message {
  Message { news: @news, threshold: @threshold, decision: @decision }
}

pub fn Glider.receive(edit self, message: Message) {
  require message.news.size == @news.size

  claim @id == old @id and @news.size == old @news.size
  claim @news[@id]?.wish == (old @news)[@id]?.wish
  claim every other in 0..@news.size {
    other == @id or @news[other] == later((old @news)[other], message.news[other])
  }

  claim @threshold == ((old @threshold) else message.threshold)
  claim @decision == ((old @decision) else message.decision)

  wish = @own_news().wish
  for other, heard in message.news {
    if is_later(heard, @news[other]) { @news[other] = heard }
  }

  @news[@id] = News { wish, level: earned_level(@id, @news) }
  @threshold = @threshold else message.threshold
  @decision = @decision else message.decision
}

// Levels only rise, so the news with the higher level is the later.
fn is_later(news: News?, than: News?) -> Bool {
  claim result == (support(news) > support(than))

  candidate = news else return false
  rival = than else return true
  candidate.level > rival.level
}

fn earned_level(id: Int, news: [News?]) -> Level {
  require news.size >= 2

  claim is_earned(result, id, news)

  var laggard = if id == 0 { 1 } else { 0 }
  for other, heard in news {
    if other != id and is_later(news[laggard], heard) { laggard = other }
  }

  if news[laggard] is some(known) { known.level + 1 } else { 0 }
}

// What the glider does if the deadline is now.
pub fn Glider.decide(self) -> Choice {
  claim if @decision is some(made) {
    result == made
  } else {
    (result == :surface)
      == (@threshold is some(needed)
        and @level() >= needed
        and every heard in @news { heard is some(known) and known.wish == :surface })
  }

  if @decision is some(made) { return made }
  threshold = @threshold else return :stay
  all_are_willing = @news.all(heard => heard is some(known) and known.wish == :surface)
  if all_are_willing and @level() >= threshold { :surface } else { :stay }
}

// Decides now, for good, and for all who hear of it. It goes on sending and hearing, so its level
// may still rise.
pub fn Glider.decide_early(edit self) { @decision = @decide() }
