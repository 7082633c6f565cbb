import json
import system { FakeEnv }
import time
import server/scenarios { kill, listen_at, run_command, start, start_command }
import ./main
import ./observatory { cast, open_ballot, person, shown, tokens, usual_settings, with_server }

test "the server won't start with a setting that would weaken a rule" with scenarios {
  (setting, complaint) = each(
    ("QUORUM=", "QUORUM"),
    ("QUORUM=0", "QUORUM"),
    ("QUORUM=4", "more than the 3 scientists"),
    ("QUIET_PERIOD=", "QUIET_PERIOD"),
    ("QUIET_PERIOD=0", "can't be zero"),
    ("QUIET_PERIOD=9999y", "QUIET_PERIOD"),
    ("SCIENTIST_TOKENS=ann:first-0123456789ab,ann:second-0123456789ab", "more than the 1"),
    ("SCIENTIST_TOKENS=ann:first-0123456789ab,Ann:second-0123456789ab", "in two ways"),
    ("SCIENTIST_TOKENS=ann:first-0123456789ab,\u{200b}ann:second-0123456789ab", "in two ways"),
    ("OBSERVER_TOKENS=olga:ann-0123456789abcdef", "also in SCIENTIST_TOKENS"),
    ("DATA_THERE=1", "there's no observatory"),
    ("FIRST_START=maybe", "FIRST_START has to be true or false"),
  )

  scenarios.run(main.main, autostart: false, settings: usual_settings() + [setting], () => {
    ended = run_command("")
    expect ended.exit_code == 2 and ended.stderr.contains(complaint)
  })
}

fn only_scientists(first: Str, second: Str) -> Text {
  "SCIENTIST_TOKENS={first}:first-0123456789ab,{second}:second-0123456789ab"
}

test "the server won't start with one name that's written in two ways" with scenarios {
  (first, second) = each(
    ("J. Lee", "J.Lee"),
    ("山田 太郎", "山田太郎"),
    ("ann lee", "annlee"),
    ("Yılmaz", "YILMAZ"),
    ("Yılmaz", "Yilmaz"),
    ("Yilmaz", "YILMAZ"),
    ("ipek", "İPEK"),
  )

  with_server(() => {
    kill()
    server = start_command("'{only_scientists(first, second)}'")
    expect server.wait_for_exit(10s) == 2 and server.stderr().contains("in two ways")
  })
}

test "two people's names are accepted, and shown as they were given" with scenarios {
  (first, second) = each(("Jose", "José"), ("J. Lee", "J. Li"), ("Yılmaz", "İpek Kaya"))
  with_server(() => {
    start([only_scientists(first, second)])
    expect person("olga").get("/policy").json_at("scientists") == json.encode([first, second])
  })
}

test "a start that fails takes nobody's vote away" with scenarios {
  (mistake, exit_code) =
    each(("PORT=9000", 1), ("HOSTS=/", 2), ("QUORUM=3", 2), ("HOST=auto PORT=0", 2))
  with_server(() => {
    id = open_ballot("watch")
    voted = cast("ann", id)
    kill()

    listen_at("another program", 9000)
    expect run_command("{mistake} SCIENTIST_TOKENS={tokens(["bo", "cy"])}").exit_code == exit_code
    start([])
    expect shown(id).body == voted.body
  })
}

fn environment(quiet_period: Str = "24h") -> FakeEnv {
  FakeEnv { vars: Map.of_pairs([("QUORUM", "2"), ("QUIET_PERIOD", "{quiet_period}")]) }
}

// Ways to write a character that a reader wouldn't notice, or would take for the same name.
table Disguise  | before: Str | space: Str {
  plain         | ""          | " "
  zero_width    | "\u{200b}"  | "\u{a0}"
  byte_order    | "\u{feff}"  | "  "
  soft_hyphen   | "\u{ad}"    | "\t"
  right_to_left | "\u{200f}"  | "\u{2009}"
  variation     | "\u{e0100}" | "\u{202f}"
  capital       | ""          | " "
  full_width    | ""          | "\u{3000}"
}

fn Disguise.spell(self, letter: u8) -> Text {
  if letter == ' ' { return @before + @space }

  match self {
    :capital => "{Char(letter - 0x20)}"
    :full_width => "{Char.of(u32(letter) + 0xfee0) else panic("each letter has a wide form")}"
    else => "{@before}{Char(letter)}"
  }
}

test "a name that reads the same never counts as a second scientist" (disguises: [Disguise; 7])
    with Env = environment() {
  name = "ann lee"
  twin = List.filled_by(7, at => disguises[at].spell(name[at])).join("")
  expect read_policy([name, twin]) fails _
}

// Each row is the ways to write one letter.
const letters: List<List<Text>> = [
  ["i", "I", "ı", "İ", "I\u{307}", "ｉ"],
  ["í", "Í", "ı\u{301}", "İ\u{301}"],
  ["ị", "Ị", "ı\u{323}", "İ\u{323}"],
  ["e", "E", "ｅ"],
  ["é", "É", "e\u{301}"],
  ["ė", "Ė", "e\u{307}"],
  ["σ", "ς", "Σ"],
  ["ß", "ss", "SS", "s s"],
  ["山"],
  [".", "．"],
]

const gaps: List<Text> = ["", " ", "  ", "\t", "\u{a0}", "\u{3000}", "\u{200b}"]

data Style { form: u8, gap: u8 }
data Piece { letter: u8, styles: [Style; 2] }

fn write(letter: u8, style: Style) -> Text {
  forms = letters[Int(letter) % letters.size]
  gaps[Int(style.gap) % gaps.size] + forms[Int(style.form) % forms.size]
}

test "two names are one scientist just when they have the same letters" (
  shared: List<Piece>,
  last_styles: [Style; 2],
  last_letters: [u8; 2],
) with Env = environment() {
  twins =
    List.filled_by(2, at => shared.map(piece => write(piece.letter, piece.styles[at])).join(""))
  expect read_policy(twins) fails _

  names = List.filled_by(2, at => twins[at] + write(last_letters[at], last_styles[at]))
  if Int(last_letters[0]) % letters.size == Int(last_letters[1]) % letters.size {
    expect read_policy(names) fails _
  } else {
    expect read_policy(names).scientists == Set.of(names)
  }
}

test "scientists may have similar names" with Env = environment() {
  names: List<Text> = [
    "jose",
    "josé",
    "ann lee",
    "anne lee",
    "علی\u{200c}رضا",
    "علی",
    "佐藤",
    "左藤",
  ]
  expect read_policy(names).scientists == Set.of(names)
}

type Years = Int where 1 <= it <= 36_000  // A setting can't be longer.
type Century = Int where 0 <= it <= 10

test "a client can read the end of any quiet period that's accepted" (
  years: Years,
  century: Century,
) with Env = environment("{years}y") {
  policy = read_policy(["ann", "bo"]) catch _ {
    expect years > 1_000
    return
  }

  unrest = Moment.epoch() + 24h * 36_500 * century
  until = policy.blocked_until(unrest, now: unrest) else panic("the unrest has just happened")
  expect time.parse("{until}") == unrest + 24h * 365 * years
}
