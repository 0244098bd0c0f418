// What a FROM:TO:ROUNDS means to the user who writes it, and a proof that it's read that way. The
// definitions go from meaning to text, so they share nothing with the parser.
part of loss

// The four ways to write each of FROM, TO and ROUNDS.
pub type Selection = one(Int) | range(Int, Int) | onward(Int) | all

pub spec fn Selection.spelling(self) -> [u8] {
  match self {
    :one(only) => signed_decimal(only)
    :range(first, last) => signed_decimal(first) + ['-'] + signed_decimal(last)
    :onward(first) => signed_decimal(first) + ['-']
    :all => "all".bytes
  }
}

pub spec fn Selection.names(self, number: Int) -> Bool {
  match self {
    :one(only) => number == only
    :range(first, last) => first <= number <= last
    :onward(first) => number >= first
    :all => number >= 1
  }
}

pub spec fn Selection.is_well_formed(self) -> Bool {
  match self {
    :one(first) | :onward(first) => first >= 1
    :range(first, last) => 1 <= first <= last
    :all => true
  }
}

// Whether each number that's written in it is that of a glider.
pub spec fn Selection.fits(self, fleet_size: Int) -> Bool {
  match self {
    :one(highest) | :range(_, highest) | :onward(highest) => highest <= fleet_size
    :all => true
  }
}

pub data WrittenLoss { senders: Selection, receivers: Selection, rounds: Selection }

pub spec fn WrittenLoss.is_spelled(self, text: [u8]) -> Bool {
  @senders.is_well_formed()
    and @receivers.is_well_formed()
    and @rounds.is_well_formed()
    and text == @senders.spelling() + [':'] + @receivers.spelling() + [':'] + @rounds.spelling()
}

pub spec fn WrittenLoss.names(self, sent: Transmission) -> Bool {
  @senders.names(sent.sender) and @receivers.names(sent.receiver) and @rounds.names(sent.round)
}

pub spec fn WrittenLoss.names_a_link(self, fleet_size: Int) -> Bool {
  any sender in 1..=fleet_size {
    any receiver in 1..=fleet_size {
      sender != receiver and @senders.names(sender) and @receivers.names(receiver)
    }
  }
}

spec fn Selection.span(self) -> Span {
  match self {
    :one(only) => Span { first: only, last: only }
    :range(first, last) => Span { first, last }
    :onward(first) => Span { first, last: none }
    :all => Span { first: 1, last: none }
  }
}

proof fn selection_reads_back(text: Str, selection: Selection) {
  require selection.is_well_formed(), text.bytes == selection.spelling()

  claim parse_span(text) == selection.span()
}

proof fn loss_has_three_parts(text: [u8], written: WrittenLoss) {
  require written.is_spelled(text)

  claim text.parts(':')
    == [written.senders.spelling(), written.receivers.spelling(), written.rounds.spelling()]
}

proof fn loss_reads_back(text: Str, written: WrittenLoss) {
  require written.is_spelled(text)

  claim parse_outage(text) == Outage {
    senders: written.senders.span(),
    receivers: written.receivers.span(),
    rounds: written.rounds.span(),
  }

  loss_has_three_parts(text, written)
  parts = text.split(':').list()
  selection_reads_back(parts[0], written.senders)
  selection_reads_back(parts[1], written.receivers)
  selection_reads_back(parts[2], written.rounds)
}

pub proof fn loss_is_read_as_written(text: Str, written: WrittenLoss, fleet_size: Size) {
  require written.is_spelled(text), fleet_size >= 2

  // It loses every message that it names, and no other.
  claim if read_outage(text, fleet_size) returns outage {
    every sent: Transmission { outage.covers(sent) == written.names(sent) }
  }

  // It's accepted exactly if its gliders are in the fleet, and it names a link between two.
  claim (read_outage(text, fleet_size) succeeds)
    == (written.senders.fits(fleet_size)
      and written.receivers.fits(fleet_size)
      and written.names_a_link(fleet_size))

  loss_reads_back(text, written)

  // If it names any link, it names one between the ends of its two spans.
  if written.senders.span().ends_in(fleet_size) is some((first, last)) {
    prove written.senders.names(first) and written.senders.names(last)
  }

  if written.receivers.span().ends_in(fleet_size) is some((first, last)) {
    prove written.receivers.names(first) and written.receivers.names(last)
  }
}
