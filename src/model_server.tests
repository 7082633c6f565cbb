// Compares the whole server with the plain model, so that sign-in, the settings and the JSON are
// held to it too.
import json
import server/scenarios { Reply, start, wait }
import ./model { Caller, Model, Move, Settings, Step, Summary, levels, members, names }
import ./observatory {
  cast, cast_on_challenge, challenge, now, person, post_report, propose, public_level, shown,
  shown_challenge, tokens, with_server, withdraw_ballot, withdraw_challenge,
}

fn start_with(settings: Settings) {
  start([
    "SCIENTIST_TOKENS={tokens(members(settings.on_duty).map(who => names[who][..]))}",
    "OBSERVER_TOKENS={tokens(["olga"])},{names[0]}:field-0123456789abcdef",
    "QUORUM={settings.quorum}",
    "QUIET_PERIOD={settings.quiet_minutes}m",
  ])
}

// A 5xx is neither, and would mean that a route had broken one of the store's rules.
fn is_accepted(reply: Reply) -> Bool {
  expect reply.status() is 200 | 201 | 401 | 403 | 409
  reply.status() < 400
}

fn token_of(caller: Caller) -> Text {
  if caller == :namesake { "field" } else { caller.name() }
}

// The server's id for each of the model's rows.
data Ids { reports: List<Text> = [], ballots: List<Text> = [], challenges: List<Text> = [] }

fn keep_id(edit ids: List<Text>, reply: Reply) -> Bool {
  if is_accepted(reply) { ids.push(reply.text_at("id")) }
  is_accepted(reply)
}

// Sends a step to the server, and returns whether it was accepted.
fn send(edit ids: Ids, plain: Model, step: Step) -> Bool {
  match step {
    :pass(minutes) => wait(1m * minutes)
    :restart(settings) => start_with(settings)
    :report(lead, is_unrest) => {
      reply = post_report(now() + 1m * lead, is_unrest)
      if reply.status() == 400 and reply.text_at("error") == "in_future" { return false }
      return keep_id(edit ids.reports, reply)
    }
    :propose(who, rank) => return keep_id(edit ids.ballots, propose(names[who], levels[rank]))
    :vote(who, rank, is_in_favor, slip) => {
      at = plain.latest(rank) else return false
      return is_accepted(
        cast(names[who], ids.ballots[at], is_in_favor, plain.ballots[at].poll.round + slip)
      )
    }
    :withdraw(who, rank) => {
      at = plain.latest(rank) else return false
      return is_accepted(withdraw_ballot(names[who], ids.ballots[at]))
    }
    :challenge(caller, picked) => {
      reports = plain.picked_reports(picked).map(at => ids.reports[at])
      if reports.is_empty() { return false }
      return keep_id(edit ids.challenges, challenge(token_of(caller), reports))
    }
    :vote_on_challenge(who, back, is_in_favor, slip) => {
      at = plain.picked_challenge(back) else return false
      round = plain.challenges[at].poll.round + slip
      return is_accepted(cast_on_challenge(names[who], ids.challenges[at], is_in_favor, round))
    }
    :withdraw_challenge(caller, back) => {
      at = plain.picked_challenge(back) else return false
      return is_accepted(withdraw_challenge(token_of(caller), ids.challenges[at]))
    }
  }

  true
}

fn summary(list: Str, ballot: Reply) -> Summary {
  voters = List.filled_by(ballot.int_at("votes.size"), at => {
    (ballot.text_at("votes.{at}.scientist"), ballot.json_at("votes.{at}.in_favor") == "true")
  })

  expect ballot.int_at("in_favor") == voters.count(voter => voter.1)
  expect ballot.int_at("against") == voters.count(voter => not voter.1)
  record = person("olga").get("{list}/{ballot.text_at("id")}/votes?limit=200")
  Summary {
    status: ballot.text_at("status"),
    round: ballot.int_at("round"),
    voters: voters.sorted(),
    votes_on_record: record.int_at("votes.size"),
  }
}

fn json_id(ids: [Text], at: Int?) -> Text { json.encode(at.map(index => ids[index])) }

fn compare_challenges(ids: Ids, plain: Model) {
  for at, each in plain.challenges {
    expect summary("/challenges", shown_challenge(ids.challenges[at])) == each.poll.summary()
  }

  reports = person("olga").get("/evidence")
  for at in 0..plain.reports.size {
    for (field, status) in [("challenged_by", "pending"), ("dismissed_by", "carried")] {
      expect reports.json_at("evidence.{plain.reports.size - 1 - at}.{field}")
        == json_id(ids.challenges, plain.challenge_to(at, status))
    }
  }

  expect person("olga").get("/policy").json_at("downgrades_blocked_by")
    == json_id(ids.reports, plain.blocked_by())
}

type Moves = List<Move> where it.size <= 20

test "the server agrees with a plain model" (settings: Settings, moves: Moves) with scenarios {
  set_time_limit(5m)
  with_server(() => {
    start_with(settings)
    var plain = Model { settings }, ids = Ids {}
    for move in moves {
      for step in move.steps() {
        was_accepted = send(edit ids, plain, step)
        expect was_accepted == plain.apply(step)
      }

      expect public_level() == levels[plain.rank]
      for at, ballot in plain.ballots {
        real = shown(ids.ballots[at])
        is_blocked =
          ballot.poll.status == "pending" and ballot.rank < plain.rank and not plain.is_quiet()
        expect summary("/ballots", real) == ballot.poll.summary()
        expect (real.json_at("blocked_until") != "null") == is_blocked
        expect real.json_at("blocked_by")
          == json_id(ids.reports, if is_blocked { plain.blocked_by() } else { none })
      }

      compare_challenges(ids, plain)
    }
  })
}
