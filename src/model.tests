// Missions for tests, and a slow model of the protocol. The model keeps no state for a glider and
// passes no messages. It works from which chains of messages get through.
import random
import ./forecast { Setting }
import ./glider { Choice }
import ./loss
import ./mission { Early, Mission }
import ./outage_tree { OutageTree }

pub fn mission_of(wishes: [Choice], round_limit: Int, outages: Str = "") -> Mission {
  losses = OutageTree(outages.words().map(text => loss.read_outage(text, wishes.size)), wishes.size)
  Mission { wishes, round_limit, ceiling: round_limit, losses }
}

// `lost` holds (sender's id, receiver's id, round).
pub data World {
  wishes: List<Choice>,
  round_limit: Int,
  lost: List<(Int, Int, Int)>,
  chosen_ceiling: Int? = none,
  early: Early? = none,
}

pub fn World.ceiling(self) -> Int { @chosen_ceiling else @early?.round else @round_limit }

// The same world with one glider deciding early. A ceiling that's above its round is dropped.
pub fn World.with_early(self, early: Early) -> World {
  is_kept = @chosen_ceiling is some(ceiling) and ceiling <= early.round
  World { ..self, early, chosen_ceiling: if is_kept { @chosen_ceiling } else { none } }
}

// This world, and then every way to have one of its gliders decide early.
pub fn World.variants(self) -> List<World> {
  var worlds: List<World> = [self]
  for id in 0..@wishes.size {
    for round in 1..=@round_limit { worlds.push(@with_early(Early { id, round })) }
  }

  worlds
}

pub fn all_messages(fleet_size: Int, round_limit: Int) -> List<(Int, Int, Int)> {
  var messages = List<(Int, Int, Int)>()
  for round in 1..=round_limit {
    for sender in 0..fleet_size {
      for receiver in 0..fleet_size {
        if sender != receiver { messages.push((sender, receiver, round)) }
      }
    }
  }

  messages
}

pub fn World.outages(self) -> List<Text> {
  @lost.map(((sender, receiver, round)) => "{sender + 1}:{receiver + 1}:{round}")
}

pub fn World.mission(self) -> Mission {
  Mission {
    ..mission_of(@wishes, @round_limit, @outages().join(" ")),
    ceiling: @ceiling(),
    early: @early,
  }
}

// Whether what `origin` knew after round `start` can have reached `target` after round `end`.
pub fn World.flows(self, origin: Int, start: Int, target: Int, end: Int) -> Bool {
  var reached = List.filled_by(@wishes.size, id => id == origin)
  for round in start + 1..=end {
    before = copy reached
    for (sender, receiver, _) in all_messages(@wishes.size, 1) {
      if before[sender] and not @lost.has((sender, receiver, round)) { reached[receiver] = true }
    }
  }

  reached[target]
}

// Every glider's level, at the start and after each round.
pub fn World.levels(self) -> List<List<Int>> {
  var history = List<List<Int>>()
  for round in 0..=@round_limit {
    levels = List.filled_by(@wishes.size, id => {
      var level = Int.max_value()
      for other in 0..@wishes.size {
        var best = -1
        for earlier in 0..round {
          if @flows(other, earlier, id, round) { best = max(best, history[earlier][other]) }
        }

        if other != id { level = min(level, best + 1) }
      }

      level
    })

    history.push(levels)
  }

  history
}

// Whoever a chain of messages reaches by the deadline, from the early glider after its round,
// decides as that one did. The rest use the usual test.
pub fn World.decisions(self, threshold: Int) -> List<Choice> {
  usual = @usual_decisions(threshold)
  early = @early else return usual
  List.filled_by(@wishes.size, id => {
    usual[if @flows(early.id, early.round, id, @round_limit) { early.id } else { id }]
  })
}

// What each glider would decide by the usual test, at its own round.
pub fn World.usual_decisions(self, threshold: Int) -> List<Choice> {
  history = @levels()
  List.filled_by(@wishes.size, id => {
    round = if @early is some(early) and early.id == id { early.round } else { @round_limit }
    level = history[round][id]
    if level >= threshold and not @wishes.has(:stay) { Choice.surface } else { Choice.stay }
  })
}

// The settings that a plan chooses among, with the best first. The last is the one that it shows
// for a record that none of them serves.
pub fn settings_to_try(round_limit: Int, chosen_ceiling: Int?) -> List<Setting> {
  var settings = List<Setting>()
  if chosen_ceiling is some(ceiling) {
    for deadline in ceiling..=round_limit {
      settings.push(Setting { round_limit: deadline, ceiling })
    }
  } else {
    for ceiling in reverse 1..=round_limit { settings.push(Setting { round_limit, ceiling }) }
  }

  settings
}

// This reaches gliders with two digits, and both sides of the outage tree's `max_small_fleet`.
pub type LargerFleet = Int where 2 <= it <= 12

pub type FleetSize = Int where 2 <= it <= 5
pub type FewRounds = Int where 1 <= it <= 7
pub type DozenRounds = Int where 1 <= it <= 12
pub type Tenths = Int where 0 <= it <= 10

// What a test generates. A loss rate gives both nearly silent and nearly perfect networks.
pub data Recipe {
  fleet_size: FleetSize,
  round_limit: FewRounds,
  loss_rate: Tenths,
  all_are_willing: Bool,
  seed: Int,
}

pub fn Recipe.world(self) -> World {
  var rng = random.new(@seed)
  wishes = List.filled_by(@fleet_size, _ => {
    if @all_are_willing or rng.below(3) > 0 { Choice.surface } else { Choice.stay }
  })

  lost = all_messages(@fleet_size, @round_limit).filter(_ => rng.below(10) < @loss_rate)
  World {
    wishes,
    round_limit: @round_limit,
    lost,
    chosen_ceiling: draw_ceiling(edit rng, @round_limit),
  }
}

// Half of the missions leave the ceiling to its default.
fn draw_ceiling(edit rng: random.Rng, round_limit: Int) -> Int? {
  if rng.below(2) == 0 { none } else { 1 + rng.below(round_limit) }
}

// A mission as a user would ask for it, and the world that they mean. The lost messages are worked
// out as the outages are written, and never by reading them.
pub data Request { world: World, outages: List<Text> }

pub fn Request.arguments(self) -> Text {
  var words = @world.wishes.map(wish => "{wish.name}") + @outages.map(outage => "-l {outage}")
  if @world.chosen_ceiling is some(ceiling) { words.push("--ceiling {ceiling}") }
  if @world.early is some(early) { words.push("--early {early.id + 1}:{early.round}") }
  "-r {@world.round_limit} {words.join(" ")}"
}

// The same request, with some glider deciding at some round.
pub fn Request.with_early(self, seed: Int) -> Request {
  var rng = random.new(seed)
  early = Early { id: rng.below(@world.wishes.size), round: 1 + rng.below(@world.round_limit) }
  Request { ..self, world: @world.with_early(early) }
}

// It names each lost message separately.
pub fn Recipe.request(self) -> Request {
  world = @world()
  Request { world, outages: world.outages() }
}

// One of FROM, TO and ROUNDS, and the numbers that it stands for.
data Part { text: Text, first: Int, last: Int }

fn draw_part(edit rng: random.Rng, highest: Int) -> Part {
  first = 1 + rng.below(highest)
  last = first + rng.below(highest - first + 1)
  match rng.below(4) {
    0 => Part { text: "{first}", first, last: first }
    1 => Part { text: "{first}-{last}", first, last }
    2 => Part { text: "{first}-", first, last: highest }
    else => Part { text: "all", first: 1, last: highest }
  }
}

// The outages take every form. They may overlap, and may start or end after the deadline.
pub fn draw_request(fleet_size: Int, round_limit: Int, seed: Int) -> Request {
  var rng = random.new(seed), wishes = List.filled(fleet_size, Choice.surface)
  if rng.below(8) == 0 { wishes[rng.below(fleet_size)] = :stay }

  var outages = List<Text>(), lost = Set<(Int, Int, Int)>()
  for _ in 0..=rng.below(4) {
    senders = draw_part(edit rng, fleet_size)
    receivers = draw_part(edit rng, fleet_size)
    rounds = draw_part(edit rng, round_limit + 2)
    links = all_messages(fleet_size, 1).filter(((sender, receiver, _)) => {
      senders.first <= sender + 1 <= senders.last
        and receivers.first <= receiver + 1 <= receivers.last
    })

    // The program refuses an outage of just a glider's link to itself.
    if links.is_empty() { continue }
    outages.push("{senders.text}:{receivers.text}:{rounds.text}")
    for (sender, receiver, _) in links {
      for round in rounds.first..=min(rounds.last, round_limit) {
        lost.add((sender, receiver, round))
      }
    }
  }

  chosen_ceiling = draw_ceiling(edit rng, round_limit)
  Request { world: World { wishes, round_limit, lost: lost.keys(), chosen_ceiling }, outages }
}
