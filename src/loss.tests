expect parse_span("3") == Span { first: 3, last: 3 }
expect parse_span("2-5") == Span { first: 2, last: 5 }
expect parse_span("2-2") == Span { first: 2, last: 2 }
expect parse_span("4-") == Span { first: 4, last: none }
expect parse_span("all") == Span { first: 1, last: none }

// The proof of the notation leaves these out, and a log with fixed-width numbers is full of them.
test "leading zeros change nothing" {
  (first, last) = each((1, 8), (9, 10), (10, 100))
  width = each(2, 4, 30)
  expect parse_span(first.zero_pad(width)) == Span { first, last: first }
  expect parse_span("{first.zero_pad(width)}-") == Span { first, last: none }
  expect parse_span("{first.zero_pad(width)}-{last.zero_pad(width)}") == Span { first, last }
  expect parse_span(0.zero_pad(width)) is none
}

test "a malformed span is refused" {
  text = each("", "-", "0", "0-2", "-3", "+3", "5-2", "1-2-3", "all-", " 1", "9223372036854775808")
  expect parse_span(text) is none
}

test "an outage needs exactly three spans" {
  expect parse_outage(each("", "1:2", "1:2:", "1:2:3:4", "x:2:3", "1:x:3", "1:2:x")) is none
}

test "an outage has to name a link of the fleet" {
  expect read_outage(each("4:1:1", "1:4:1", "2-4:1:1", "1:4-:1"), 3) fails :no_such_glider
  expect read_outage(each("2:2:all", "3-:3:1"), 3) fails :same_glider
  for text in ["3:1:1", "1:3-:1", "2-3:2-3:1", "all:all:99"] {
    expect read_outage(text, 3) == parse_outage(text)
  }
}
