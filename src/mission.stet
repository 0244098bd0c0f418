// All that's fixed before the leader draws its threshold.
import ./glider { Choice, Threshold }
import ./loss { Transmission, parse_number }
import ./outage_tree { OutageTree }

pub type RoundLimit = Int where it >= 1

// The glider `id` decides at the end of `round`, and not at the deadline.
pub data Early { id: Size, round: RoundLimit }

// Users write it as GLIDER:ROUND, with the glider's number and not its id.
pub Early is Shown {
  fn text(self) -> Text { "{@id + 1}:{@round}" }
}

pub Early is FromText {
  misfit = "must be GLIDER:ROUND, each a single number counting from 1"

  fn read(text: Str) -> Early? {
    [glider, round] = text.split(':').list() else return none
    Early { id: try Size.of(try parse_number(glider) - 1), round: try parse_number(round) }
  }
}

pub data Mission {
  wishes: List<Choice>,  // One for each glider, by id.
  round_limit: RoundLimit,
  ceiling: Threshold,  // The leader draws its threshold from 1 to this.
  losses: OutageTree,
  early: Early? = none,
}
  where wishes.size >= 2 and ceiling <= round_limit,
    early is not some(deep) or (deep.id < wishes.size and ceiling <= deep.round <= round_limit)

// The round at whose end the glider `id` decides.
pub spec fn Mission.decision_round(self, id: Int) -> Int {
  if @early is some(early) and early.id == id { early.round } else { @round_limit }
}

// Whether the network delivers a message between the gliders with these ids. Rounds count from 1.
pub fn Mission.delivers(self, sender: Size, receiver: Size, round: Int) -> Bool {
  sender != receiver
    and not @losses.covers(Transmission { sender: sender + 1, receiver: receiver + 1, round })
}

// Whether the two networks deliver the same messages in the rounds up to `last`.
pub spec fn Mission.delivers_like(self, other: Mission, last: Int) -> Bool {
  every round in 1..=min(last, @round_limit) {
    every sender in 0..@wishes.size {
      every receiver in 0..@wishes.size {
        @delivers(sender, receiver, round) == other.delivers(sender, receiver, round)
      }
    }
  }
}

pub spec fn Mission.loses_nothing(self) -> Bool {
  every round in 1..=@round_limit {
    every sender in 0..@wishes.size {
      every receiver in 0..@wishes.size { sender == receiver or @delivers(sender, receiver, round) }
    }
  }
}

pub spec fn Mission.all_are_willing(self) -> Bool {
  every wish in @wishes { wish == :surface }
}
