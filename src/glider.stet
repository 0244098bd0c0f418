// The rules that one glider follows. It sees nothing but its own state and the messages that reach
// it. A glider's id is its position in the fleet, from 0.
//
// Every glider comes to a decision of its own. One of them may have to decide before the deadline,
// and what it decides is the early decision, which is the only one that messages carry.

// What a glider wishes to do, or what it decides.
pub type Choice = surface | stay

// Level 0 is knowing only your own wish. Level n + 1 is knowing that every other glider has reached
// level n.
pub type Level = Int where it >= 0

// The level that a glider needs in order to surface.
pub type Threshold = Int where it >= 1

// The id of the glider that chooses the threshold.
pub const leader = 0

// A glider's wish, and a level that it has reached.
pub data Status { wish: Choice, level: Level }

// A glider sends all that it knows, so a status also travels by way of other gliders.
pub data Message { statuses: List<Status?>, threshold: Threshold?, early_decision: Choice? }

pub type Glider {
  pub readonly id: Int,
  pub readonly statuses: List<Status?>,  // The latest of each glider, by id, including this one.
  pub readonly threshold: Threshold?,
  pub readonly early_decision: Choice?,  // It's none until this glider makes it or hears of it.
}
  claim @statuses.size >= 2 and 0 <= @id < @statuses.size
  claim @statuses[@id] is some(own) and is_earned(own.level, @id, @statuses)

// Whether `level` is the highest that every other glider's status supports.
pub spec fn is_earned(level: Int, id: Int, statuses: [Status?]) -> Bool {
  (every other in 0..statuses.size { other == id or level <= support(statuses[other]) })
    and any other in 0..statuses.size { other != id and level == support(statuses[other]) }
}

// The highest level that a glider can be at, given this status of another.
pub spec fn support(status: Status?) -> Int {
  if status is some(known) { known.level + 1 } else { 0 }
}

pub spec fn later(kept: Status?, heard: Status?) -> Status? {
  if support(heard) > support(kept) { heard } else { kept }
}

// Only the leader starts with a threshold. The others have to hear it.
pub fn Glider.new(id: Int, fleet_size: Size, wish: Choice, threshold: Threshold?) -> Glider {
  require fleet_size >= 2, 0 <= id < fleet_size
  require (threshold is not none) == (id == leader)

  var statuses = List<Status?>.filled(fleet_size, none)
  statuses[id] = Status { wish, level: 0 }
  prove support(statuses[if id == 0 { 1 } else { 0 }]) == 0
  Glider { id, statuses, threshold, early_decision: none }
}

fn Glider.own_status(self) -> Status {
  @statuses[@id] else panic("a glider always knows its own status")
}

pub fn Glider.level(self) -> Level { @own_status().level }

pub fn Glider.message(self) -> Message {
  Message { statuses: @statuses, threshold: @threshold, early_decision: @early_decision }
}

pub fn Glider.receive(edit self, message: Message) {
  require message.statuses.size == @statuses.size

  claim @id == old @id and @statuses.size == old @statuses.size
  claim @statuses[@id]?.wish == (old @statuses)[@id]?.wish
  claim every other in 0..@statuses.size {
    other == @id or @statuses[other] == later((old @statuses)[other], message.statuses[other])
  }

  claim @threshold == ((old @threshold) else message.threshold)
  claim @early_decision == ((old @early_decision) else message.early_decision)

  wish = @own_status().wish
  for other, heard in message.statuses {
    if is_later(heard, @statuses[other]) { @statuses[other] = heard }
  }

  @statuses[@id] = Status { wish, level: earned_level(@id, @statuses) }
  @threshold = @threshold else message.threshold
  @early_decision = @early_decision else message.early_decision
}

// Levels only rise, so the status with the higher level is the later.
fn is_later(status: Status?, than: Status?) -> Bool {
  claim result == (support(status) > support(than))

  candidate = status else return false
  rival = than else return true
  candidate.level > rival.level
}

fn earned_level(id: Int, statuses: [Status?]) -> Level {
  require statuses.size >= 2

  claim is_earned(result, id, statuses)

  var laggard = if id == 0 { 1 } else { 0 }
  for other, heard in statuses {
    if other != id and is_later(statuses[laggard], heard) { laggard = other }
  }

  if statuses[laggard] is some(known) { known.level + 1 } else { 0 }
}

// What the glider does if the deadline is now.
pub fn Glider.decide(self) -> Choice {
  claim if @early_decision is some(made) {
    result == made
  } else {
    (result == :surface)
      == (@threshold is some(needed)
        and @level() >= needed
        and every heard in @statuses { heard is some(known) and known.wish == :surface })
  }

  if @early_decision is some(made) { return made }
  threshold = @threshold else return :stay
  all_are_willing = @statuses.all(heard => heard is some(known) and known.wish == :surface)
  if all_are_willing and @level() >= threshold { :surface } else { :stay }
}

// Makes the early decision, for good, and for all who hear of it. The glider goes on sending and
// hearing, so its level may still rise.
pub fn Glider.decide_early(edit self) { @early_decision = @decide() }
