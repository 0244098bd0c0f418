// Finds whether any of a list of outages covers a message, without looking at them all. A record
// has thousands of outages, and a sweep asks about each message once for every threshold. The tree
// divides the fleet's links, and not the outages, so a search takes few steps however they overlap.
// Its shape, and the constants that choose it, affect only time and memory, and never what's lost.
import ./loss { Interval, Outage, Span, Transmission, any_covers }
import ./round_set { RoundSet }

pub type OutageTree =
  | few(List<Outage>)
  | merged(RoundSet)  // The rounds of outages that each name every link of this tree.
  // The links whose glider on that side is up to `middle`, and then the other links.
  | halves(Side, middle: Int, OutageTree, OutageTree)
  // The wide outages, which name every glider on one side of this tree, and then the others.
  | either(OutageTree, OutageTree)

pub type Side = senders | receivers

// Every link from one of `senders` to one of `receivers`.
data Links { senders: Interval, receivers: Interval }

// This many outages are quick to try one by one, so they aren't divided any further.
const max_few = 4

// A larger fleet has too many links to repeat a wide outage for each.
const max_small_fleet = 8

// The memory that may go on repeating wide outages, however few outages there are.
const spare_bytes = 100_000

// How much more may go on it for each outage, which keeps the memory in step with a log's length.
const spare_bytes_per_outage = 64

pub spec fn OutageTree.holds(self, sent: Transmission) -> Bool {
  match self {
    :few(outages) => any_covers(outages, sent)
    :merged(rounds) => rounds.has(sent.round)
    :halves(side, middle, low, high) => if glider_on(side, sent) <= middle {
      low.holds(sent)
    } else {
      high.holds(sent)
    }
    :either(wide, rest) => wide.holds(sent) or rest.holds(sent)
  }
}

pub fn OutageTree.covers(self, sent: Transmission) -> Bool {
  claim result == @holds(sent)

  match self {
    :few(outages) => outages.any(outage => outage.covers(sent))
    :merged(rounds) => rounds.has(sent.round)
    :halves(side, middle, low, high) => if glider_on(side, sent) <= middle {
      low.covers(sent)
    } else {
      high.covers(sent)
    }
    :either(wide, rest) => wide.covers(sent) or rest.covers(sent)
  }
}

pub fn OutageTree.new(outages: [Outage], fleet_size: Size) -> OutageTree {
  claim every sent: Transmission {
    if sent.is_possible(fleet_size) { result.holds(sent) == any_covers(outages, sent) }
  }

  fleet = Interval { first: 1, last: fleet_size }
  every_outage = List<Size>.filled_by(outages.size, at => at)
  every_link = Links { senders: fleet, receivers: fleet }
  build(outages, every_outage, every_link, is_cheap_to_repeat(outages, fleet_size))
}

// A search is quickest if a wide outage is repeated for each of its links. That takes time for each
// link, and a byte or two for each link and round, up to the last round in which an outage starts.
fn is_cheap_to_repeat(outages: [Outage], fleet_size: Size) -> Bool {
  if not (1 <= fleet_size <= max_small_fleet) { return false }
  rounds = (spare_bytes + spare_bytes_per_outage * outages.size) / (fleet_size * fleet_size)
  outages.all(outage => outage.rounds.first <= rounds)
}

// `chosen` has positions in `outages`, since copies at every level would take too much memory.
// `may_repeat` says whether there's memory enough to keep a wide outage once for each of its links.
fn build(outages: [Outage], chosen: [Size], links: Links, may_repeat: Bool) -> OutageTree {
  proved require every at in chosen { at < outages.size }

  claim every sent: Transmission {
    if links.has(sent) {
      result.holds(sent) == any at in chosen { outages[at].covers(sent) }
    }
  }

  if chosen.size <= max_few { return :few(chosen.map(at => outages[at])) }
  side: Side = if not chosen.all(at => names_all(outages[at], :senders, links)) {
    :senders
  } else if not chosen.all(at => names_all(outages[at], :receivers, links)) {
    :receivers
  } else {
    return :merged(RoundSet(chosen.map(at => outages[at].rounds)))
  }

  // Halving would put a wide outage in both halves, and in the end its rounds would be kept again
  // for every link. `:either` keeps them once, which saves that memory, but costs a second search.
  if not may_repeat and chosen.any(at => names_all(outages[at], side, links)) {
    wide = chosen.filter(at => names_all(outages[at], side, links))
    rest = chosen.filter(at => not names_all(outages[at], side, links))
    return :either(build(outages, wide, links, may_repeat), build(outages, rest, links, may_repeat))
  }

  gliders = links.on(side)
  middle = best_cut(outages, chosen, side, gliders)
  low = links.with_only(side, Interval { ..gliders, last: middle })
  high = links.with_only(side, Interval { ..gliders, first: middle + 1 })
  :halves(
    side,
    middle,
    build(outages, chosen.filter(at => names_any(outages[at], side, low)), low, may_repeat),
    build(outages, chosen.filter(at => names_any(outages[at], side, high)), high, may_repeat),
  )
}

// Returns the last glider of the lower half. It's as central as it can be while still being at the
// edge of an outage, so that many lines which name the same group aren't cut to pieces.
fn best_cut(outages: [Outage], chosen: [Size], side: Side, gliders: Interval) -> Int {
  center = (gliders.first + gliders.last) / 2
  var best: Int? = none
  for at in chosen {
    span = span_on(side, outages[at])
    for cut in [span.first - 1, span.last else gliders.last] {
      if not (gliders.first <= cut < gliders.last) { continue }
      if cut == center { return cut }
      if best is not some(rival) or (cut - center).abs() < (rival - center).abs() { best = cut }
    }
  }

  best else center
}

fn names_all(outage: Outage, side: Side, links: Links) -> Bool {
  span_on(side, outage).has(links.on(side).first) and span_on(side, outage).has(links.on(side).last)
}

fn names_any(outage: Outage, side: Side, links: Links) -> Bool {
  first = max(span_on(side, outage).first, links.on(side).first)
  first <= links.on(side).last and span_on(side, outage).has(first)
}

fn span_on(side: Side, outage: Outage) -> Span {
  if side == :senders { outage.senders } else { outage.receivers }
}

fn glider_on(side: Side, sent: Transmission) -> Int {
  if side == :senders { sent.sender } else { sent.receiver }
}

fn Links.on(self, side: Side) -> Interval {
  if side == :senders { @senders } else { @receivers }
}

fn Links.with_only(self, side: Side, gliders: Interval) -> Links {
  if side == :senders {
    Links { ..self, senders: gliders }
  } else {
    Links { ..self, receivers: gliders }
  }
}

spec fn Links.has(self, sent: Transmission) -> Bool {
  @senders.first <= sent.sender <= @senders.last
    and @receivers.first <= sent.receiver <= @receivers.last
    and sent.round >= 1
}
