// Outages, which say what the simulated network drops. They are written by users, so here gliders
// and rounds are both numbered from 1.
part notation

// One glider's message to another, in one round.
pub data Transmission { sender: Int, receiver: Int, round: Int }

// Whether a fleet of this size has its two gliders, and a mission can have its round.
pub spec fn Transmission.is_possible(self, fleet_size: Int) -> Bool {
  1 <= @sender <= fleet_size and 1 <= @receiver <= fleet_size and @round >= 1
}

// The numbers from `first` to `last`, or from `first` onward, as a user wrote them. An open end
// can't be kept as a large number, since a span of gliders that's written with one is refused.
pub data Span { first: Int, last: Int? }

// The numbers from `first` to `last`, where both ends are known.
pub data Interval { first: Int, last: Int }

// Loses every message from one of `senders` to one of `receivers` in one of `rounds`.
pub data Outage { senders: Span, receivers: Span, rounds: Span }

pub table Mistake | message: Str {
  malformed       | "expected FROM:TO:ROUNDS, each like 3, 2-5, 4- or all, counting from 1"
  no_such_glider  | "it names a glider that isn't in the fleet"
  same_glider     | "a glider sends nothing to itself"
}

pub fn Span.has(self, number: Int) -> Bool { @first <= number <= (@last else number) }

// Reads "3", "2-5", "4-" or "all".
fn parse_span(text: Str) -> Span? {
  if text == "all" { return Span { first: 1, last: none } }
  (start, rest) = text.cut('-')
  first = try parse_number(start)
  end = rest else return Span { first, last: first }
  if end.is_empty() { return Span { first, last: none } }
  last = try parse_number(end)
  if first <= last { Span { first, last } } else { none }
}

// Reads a glider's number or a round's.
pub fn parse_number(text: Str) -> Int? {
  number = try text.parse_digits(10)
  if number >= 1 { Int.of(number) } else { none }
}

// Reads FROM:TO:ROUNDS, as in "1:all:4-".
pub fn parse_outage(text: Str) -> Outage? {
  [senders, receivers, rounds] = text.split(':').list() else return none
  Outage {
    senders: try parse_span(senders),
    receivers: try parse_span(receivers),
    rounds: try parse_span(rounds),
  }
}

// A mistyped glider is refused, since ignoring it would make the network look better than it is.
// Rounds aren't checked, so that one pattern can be tried against several deadlines.
pub fn read_outage(text: Str, fleet_size: Size) -> Outage {
  outage = parse_outage(text) else fail Mistake.malformed
  senders = outage.senders.ends_in(fleet_size) else fail Mistake.no_such_glider
  receivers = outage.receivers.ends_in(fleet_size) else fail Mistake.no_such_glider
  if senders == receivers and senders.0 == senders.1 { fail Mistake.same_glider }
  outage
}

// Returns the span's first and last gliders, or none if the fleet lacks either.
fn Span.ends_in(self, fleet_size: Size) -> (Int, Int)? {
  last = @last else fleet_size
  if @first <= last <= fleet_size { (@first, last) } else { none }
}

pub fn Outage.covers(self, sent: Transmission) -> Bool {
  @rounds.has(sent.round) and @senders.has(sent.sender) and @receivers.has(sent.receiver)
}

pub spec fn any_covers(outages: [Outage], sent: Transmission) -> Bool {
  any outage in outages { outage.covers(sent) }
}
