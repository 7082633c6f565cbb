// Compares the whole server with the plain model, so that sign-in, the settings and the JSON are
// held to it too.
import server/scenarios { Reply, start, wait }
import ./model { Model, Move, Settings, Step, Summary, levels, members, names }
import ./observatory {
  cast, now, person, propose, public_level, report, shown, tokens, with_server,
}

fn start_with(settings: Settings) {
  start([
    "SCIENTIST_TOKENS={tokens(members(settings.on_duty).map(who => names[who][..]))}",
    "QUORUM={settings.quorum}",
    "QUIET_PERIOD={settings.quiet_minutes}m",
  ])
}

// A 5xx is neither, and would mean that a route had broken one of the store's rules.
fn is_accepted(reply: Reply) -> Bool {
  expect reply.status() is 200 | 201 | 401 | 403 | 409
  reply.status() < 400
}

// Sends a step to the server, and returns whether it was accepted. `ids` has each ballot's id.
fn send(edit ids: List<Text>, plain: Model, step: Step) -> Bool {
  match step {
    :pass(minutes) => wait(1m * minutes)
    :restart(settings) => start_with(settings)
    :report(lead, is_unrest) => return is_accepted(report(now() + 1m * lead, is_unrest))
    :propose(who, rank) => {
      reply = propose(names[who], levels[rank])
      if not is_accepted(reply) { return false }
      ids.push(reply.text_at("id"))
    }
    :vote(who, rank, is_in_favor, slip) => {
      at = plain.latest(rank) else return false
      return is_accepted(cast(names[who], ids[at], is_in_favor, plain.ballots[at].round + slip))
    }
    :withdraw(who, rank) => {
      at = plain.latest(rank) else return false
      return is_accepted(person(names[who]).post("/ballots/{ids[at]}/withdraw", ""))
    }
  }

  true
}

fn summary(ballot: Reply) -> Summary {
  voters = List.filled_by(ballot.int_at("votes.size"), at => {
    (ballot.text_at("votes.{at}.scientist"), ballot.json_at("votes.{at}.in_favor") == "true")
  })

  expect ballot.int_at("in_favor") == voters.count(voter => voter.1)
  expect ballot.int_at("against") == voters.count(voter => not voter.1)
  record = person("olga").get("/ballots/{ballot.text_at("id")}/votes?limit=200")
  Summary {
    status: ballot.text_at("status"),
    round: ballot.int_at("round"),
    voters: voters.sorted(),
    votes_on_record: record.int_at("votes.size"),
  }
}

type Moves = List<Move> where it.size <= 20

test "the server agrees with a plain model" (settings: Settings, moves: Moves) with scenarios {
  set_time_limit(5m)
  with_server(() => {
    start_with(settings)
    var plain = Model { settings }, ids = List<Text>()
    for move in moves {
      for step in move.steps() {
        was_accepted = send(edit ids, plain, step)
        expect was_accepted == plain.apply(step)
      }

      expect public_level() == levels[plain.rank]
      for at, ballot in plain.ballots {
        real = shown(ids[at])
        is_blocked =
          ballot.status == "pending" and ballot.rank < plain.rank and not plain.is_quiet()
        expect summary(real) == ballot.summary()
        expect (real.json_at("blocked_until") != "null") == is_blocked
      }
    }
  })
}
