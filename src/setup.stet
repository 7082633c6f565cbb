// Reads the policy from the operator's settings.
import settings
import unicode
import ./policy { Policy }

// A quiet period has to end by the year 9999, or we couldn't send that time as RFC 3339.
const max_quiet_years = 1_000

// The quorum and the quiet period have no defaults, since the observatory has to choose them.
pub fn read_policy(scientists: [Text]) -> Policy {
  claim if succeeds {
    result.quorum <= result.scientists.size and result.quiet_period > 0s
  }

  claim if succeeds {
    every name: Text { result.scientists.has(name) == scientists.has(name) }
  }

  claim if succeeds {
    settings.int(name: "QUORUM") returned some(result.quorum)
      and settings.duration(name: "QUIET_PERIOD") returned some(result.quiet_period)
  }

  names = Set.of(scientists)

  // Votes are counted by name, so "Ann" and "ann" would let one person count twice.
  if Set.of(scientists.map(name => as_read(name))).size < names.size {
    fail settings.invalid("SCIENTIST_TOKENS", "spells one name in two ways")
  }

  quorum = settings.int("QUORUM", min: 1) else fail settings.invalid("QUORUM", "is required")
  if quorum > names.size {
    fail settings.invalid("QUORUM", "is more than the {names.size} scientists in SCIENTIST_TOKENS")
  }

  quiet_period =
    settings.duration("QUIET_PERIOD") else fail settings.invalid("QUIET_PERIOD", "is required")
  if quiet_period == 0s { fail settings.invalid("QUIET_PERIOD", "can't be zero") }
  if quiet_period > 24h * 365 * max_quiet_years {
    fail settings.invalid("QUIET_PERIOD", "is over {max_quiet_years} years")
  }

  Policy { quorum, quiet_period, scientists: names }
}

// A name without the differences that a reader wouldn't notice: case, spacing, the width of its
// letters, and invisible characters.
fn as_read(name: Str) -> Text {
  visible = unicode.split_where(name, c => unicode.is_default_ignorable(c)).join("")
  unicode.name_key(unicode.words(unicode.nfkc(visible)).join(" "))
}
