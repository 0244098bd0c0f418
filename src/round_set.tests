type Round = Int where 1 <= it <= 30

test "a set has just the rounds of its spans, in any order" (ends: List<(Round, Round?)>) {
  spans = ends.map(((first, last)) => Span { first, last })
  rounds = RoundSet(spans)
  for round in [Int.max_value()] + List.filled_by(32, at => at) {
    expect rounds.has(round) == spans.any(span => span.has(round))
  }
}

type Start = Int where 1 <= it <= 2000
type Length = Int where 1 <= it <= 40

test "a sparse set, whose marks stand for many rounds, has just the rounds of its spans" (
  outages: List<(Start, Length)>,
) {
  spans = outages.map(((first, length)) => Span { first, last: first + length - 1 })
  rounds = RoundSet(spans)
  for round in 1..=2040 {
    expect rounds.has(round) == spans.any(span => span.has(round))
  }
}
