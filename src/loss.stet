// Loss patterns, which say what the simulated network drops. They are written by users, so here
// gliders and rounds are both numbered from 1.

// One glider's message to another, in one round.
pub data Transmission { sender: Int, receiver: Int, round: Int }

// The numbers from `first` to `last`, or from `first` onward.
pub data Span { first: Int, last: Int? }

// Loses every message from one of `senders` to one of `receivers` in one of `rounds`.
pub data Outage { senders: Span, receivers: Span, rounds: Span }

pub type Pattern { outages: List<Outage> }

pub fn Span.has(self, number: Int) -> Bool { @first <= number <= (@last else number) }

// Reads "3", "2-5", "4-" or "all".
fn parse_span(text: Str) -> Span? {
  if text == "all" { return Span { first: 1, last: none } }
  (start, rest) = text.cut('-')
  first = try parse_number(start)
  end = rest else return Span { first, last: first }
  if end.is_empty() { return Span { first, last: none } }
  last = try parse_number(end)
  if first <= last { Span { first, last } } else { none }
}

fn parse_number(text: Str) -> Int? {
  number = try text.parse_digits(10)
  if number >= 1 { Int.of(number) } else { none }
}

// Reads FROM:TO:ROUNDS, as in "1:all:4-".
pub fn parse_outage(text: Str) -> Outage? {
  [senders, receivers, rounds] = text.split(':').list() else return none
  Outage {
    senders: try parse_span(senders),
    receivers: try parse_span(receivers),
    rounds: try parse_span(rounds),
  }
}

pub fn Outage.covers(self, sent: Transmission) -> Bool {
  @rounds.has(sent.round) and @senders.has(sent.sender) and @receivers.has(sent.receiver)
}

pub fn Pattern.new() -> Pattern {
  claim every sent: Transmission { not result.loses(sent) }

  Pattern { outages: [] }
}

pub fn Pattern.add(edit self, outage: Outage) {
  claim every sent: Transmission {
    @loses(sent) == ((old self).loses(sent) or outage.covers(sent))
  }

  @outages.push(outage)
}

pub fn Pattern.loses(self, sent: Transmission) -> Bool {
  @outages.any(outage => outage.covers(sent))
}
