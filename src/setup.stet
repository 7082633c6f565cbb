// Reads the policy from the operator's settings.
import settings
import unicode
import ./policy { Policy }

// A quiet period has to end by the year 9999, or we couldn't send that time as RFC 3339.
const max_quiet_years = 1_000

// The quorum and the quiet period have no defaults, since the observatory has to choose them.
pub fn read_policy(scientists: [Text]) -> Policy {
  claim if succeeds {
    result.quorum <= result.scientists.size and result.quiet_period > 0s
  }

  claim if succeeds {
    every name: Text { result.scientists.has(name) == scientists.has(name) }
  }

  claim if succeeds {
    settings.int(name: "QUORUM") returned some(result.quorum)
      and settings.duration(name: "QUIET_PERIOD") returned some(result.quiet_period)
  }

  names = Set.of(scientists)

  // Votes are counted by name, so "Ann" and "ann" would let one person count twice.
  if Set.of(scientists.map(name => as_read(name))).size < names.size {
    fail settings.invalid("SCIENTIST_TOKENS", "spells one name in two ways")
  }

  quorum = settings.int("QUORUM", min: 1) else fail settings.invalid("QUORUM", "is required")
  if quorum > names.size {
    fail settings.invalid("QUORUM", "is more than the {names.size} scientists in SCIENTIST_TOKENS")
  }

  quiet_period =
    settings.duration("QUIET_PERIOD") else fail settings.invalid("QUIET_PERIOD", "is required")
  if quiet_period == 0s { fail settings.invalid("QUIET_PERIOD", "can't be zero") }
  if quiet_period > 24h * 365 * max_quiet_years {
    fail settings.invalid("QUIET_PERIOD", "is over {max_quiet_years} years")
  }

  Policy { quorum, quiet_period, scientists: names }
}

// A name without the differences that don't make it someone else's: case, spaces, the dot on an i,
// the width of its letters, and invisible characters.
fn as_read(name: Str) -> Text {
  visible = unicode.split_where(name, c => unicode.is_default_ignorable(c)).join("")
  lower_case = unicode.name_key(unicode.nfkc(visible))
  with_plain_i(unicode.words(lower_case).join(""))
}

// Turkish pairs i with İ and ı with I, so all four are one letter here. In lower case, İ is an i
// and a combining dot, which may come after the letter's other marks.
fn with_plain_i(lower_case: Str) -> Text {
  var plain = "", is_on_i = false
  for c in unicode.nfd(lower_case).replace("ı", "i").chars {
    if unicode.category(c) != :nonspacing_mark { is_on_i = c == 'i' }
    if not (is_on_i and c == '\u{307}') { plain.push_char(c) }
  }

  plain
}
