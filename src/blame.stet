// Finds the real mistake in a command line whose wishes were refused. They're checked first, but a
// space in an option's value adds a word to them, and a forgotten value takes one away.
import cli
import ./loss { Mistake, parse_outage }
import ./mission { Early }

// Returns a message to show in place of the error's, or none if the error's own is right.
pub fn real_mistake(error: cli.Error) -> Text? {
  if error.name.unquoted() != "WISH" { return none }

  words = Env.args().map(word => "{word}")
  if values_of("--early", words).any(value => Early.read(value) is none) {
    return "--early {Early.misfit} (see --help)"
  }

  for value in values_of("--lose", words) + values_of("-l", words) {
    if parse_outage(value) is none { return "--lose {value}: {Mistake.malformed.message}" }
  }

  // The options are right, so either the wishes are too few, or one of the words isn't a wish.
  if error.reason != :invalid_choice { return none }
  "WISH has to be one of surface, stay, and not \"{words[try error.position]}\" (see --help)"
}

// A value is the word after its option, or is joined to it, as in `--lose=1:2:3` and `-l1:2:3`.
fn values_of(option: Str, words: [Text]) -> List<Text> {
  joined = if option.starts_with("--") { "{option}=" } else { "{option}" }
  var values = List<Text>()
  for at, word in words {
    if word == "--" { break }
    if word == option {
      if words.get(at + 1) is some(value) { values.push(value) }
    } else if word.strip_prefix(joined) is some(value) {
      values.push(value)
    }
  }

  values
}
