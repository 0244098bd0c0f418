fn fleet_of(wishes: [Choice], threshold: Threshold) -> List<Glider> {
  List.filled_by(wishes.size, id => {
    Glider(id, wishes.size, wishes[id], if id == leader { threshold } else { none })
  })
}

fn send(edit fleet: [Glider], sender: Int, receiver: Int) {
  message = fleet[sender].message()
  fleet[receiver].receive(message)
}

test "a glider that has heard nothing stays" {
  for glider in fleet_of([:surface, :surface], 1) {
    expect glider.level() == 0
    expect glider.decide() == :stay
  }
}

test "two gliders that take turns leapfrog each other" {
  var fleet = fleet_of([:surface, :surface], 3)
  send(edit fleet, 0, 1)
  send(edit fleet, 1, 0)
  expect fleet.map(glider => glider.level()) == [2, 1]
  expect fleet.map(glider => glider.decide()) == [:stay, :stay]

  send(edit fleet, 0, 1)
  expect fleet.map(glider => glider.level()) == [2, 3]
  expect fleet.map(glider => glider.decide()) == [:stay, :surface]
}

test "wishes and the threshold are passed along" {
  wish = each(Choice.all)
  var fleet = fleet_of([wish, :surface, :surface], 1)
  send(edit fleet, 0, 1)
  send(edit fleet, 1, 2)
  expect fleet.map(glider => glider.level()) == [0, 0, 1]
  expect fleet[2].threshold == 1
  expect fleet.map(glider => glider.decide()) == [:stay, :stay, wish]
}

test "an unwilling glider stays at any level" {
  var fleet = fleet_of([:surface, :stay], 1)
  send(edit fleet, 0, 1)
  expect fleet[1].level() == 1
  expect fleet[1].decide() == :stay
}

test "a stale message changes nothing" {
  var fleet = fleet_of([:surface, :surface], 2)
  stale = fleet[1].message()
  send(edit fleet, 0, 1)
  send(edit fleet, 1, 0)
  before = fleet[0].message()
  fleet[0].receive(stale)
  expect fleet[0].message() == before
}

test "a glider that has decided early goes on hearing, but never changes its mind" {
  var fleet = fleet_of([:surface, :surface], 1)
  fleet[1].decide_early()
  send(edit fleet, 0, 1)
  expect fleet[1].level() == 1
  expect fleet[1].decide() == :stay
}

test "a glider stays if it hears, by any route, that the early one stayed" {
  threshold = each(1, 2, 3)
  var fleet = fleet_of([:surface; 3], threshold)
  fleet[2].decide_early()

  // Glider 1 only ever hears from glider 2.
  for _ in 0..4 {
    for (sender, receiver) in [(0, 1), (1, 2), (2, 1), (1, 0)] {
      send(edit fleet, sender, receiver)
    }
  }

  expect fleet.all(glider => glider.level() >= 3)
  expect fleet.map(glider => glider.decide()) == [:stay, :stay, :stay]
}
