// Finds the real mistake in a command line whose wishes were refused. They're checked first, but a
// space in an option's value adds a word to them, and a forgotten value takes one away.
import ./loss { Mistake, parse_outage }
import ./mission { Early }

// `stray` is the position in `words` of one that isn't a wish. Returns none if there's no more to
// say than that the wishes are too few.
pub fn explain_wishes(words: [Text], stray: Int?) -> Text? {
  if values_of("--early", words).any(value => Early.read(value) is none) {
    return "--early {Early.misfit} (see --help)"
  }

  for value in values_of("--lose", words) + values_of("-l", words) {
    if parse_outage(value) is none { return "--lose {value}: {Mistake.malformed.message}" }
  }

  "WISH has to be one of surface, stay, and not \"{words[try stray]}\" (see --help)"
}

// A value is the word after its option, or is joined to it, as in `--lose=1:2:3` and `-l1:2:3`.
fn values_of(option: Str, words: [Text]) -> List<Text> {
  joined = if option.starts_with("--") { "{option}=" } else { "{option}" }
  var values = List<Text>()
  for at, word in words {
    if word == "--" { break }
    if word == option {
      if words.get(at + 1) is some(value) { values.push(value) }
    } else if word.strip_prefix(joined) is some(value) {
      values.push(value)
    }
  }

  values
}
