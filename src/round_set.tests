type Round = Int where 1 <= it <= 30

test "a set has just the rounds of its spans, in any order" (ends: List<(Round, Round?)>) {
  spans = ends.map(((first, last)) => Span { first, last })
  rounds = RoundSet(spans)
  for round in [Int.max_value()] + List.filled_by(32, at => at) {
    expect rounds.has(round) == spans.any(span => span.has(round))
  }
}
