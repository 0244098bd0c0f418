// One run of a mission, with one threshold, over the simulated network.
import ./glider { Choice, Glider, Threshold, leader }
import ./mission { Mission }

pub type Dive {
  pub readonly mission: read Mission,
  pub readonly threshold: Threshold,
  pub readonly round: Int,  // How many rounds have been played.
  pub readonly gliders: List<Glider>,
}

pub fn Dive.new(mission: Mission, threshold: Threshold) -> Dive {
  var gliders = List<Glider>()
  for id, wish in mission.wishes {
    gliders.push(Glider(id, mission.wishes.size, wish, if id == leader { threshold } else { none }))
  }

  Dive { mission, threshold, round: 0, gliders }
}

pub fn Dive.is_over(self) -> Bool { @round == @mission.round_limit }

// Every glider sends before any receives, so news travels one link in a round.
pub fn Dive.play_round(edit self) {
  require not @is_over()

  messages = @gliders.map(glider => glider.message())
  @round += 1
  for edit glider in @gliders {
    for sender, message in messages {
      if @mission.delivers(sender, glider.id, @round) { glider.receive(message) }
    }
  }
}

pub fn Dive.decisions(self) -> List<Choice> {
  require @is_over()

  @gliders.map(glider => glider.decide())
}
