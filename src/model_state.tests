// Compares the state with the plain model, under any settings.
import ./model { Model, Move, Settings, Step, Summary, levels, members, names }
import ./motion { Vote }
import ./policy { Level, Policy }
import ./state { Evidence, State }

fn policy_of(settings: Settings) -> Policy {
  Policy {
    quorum: settings.quorum,
    quiet_period: 1m * settings.quiet_minutes,
    scientists: Set.of(members(settings.on_duty).map(who => names[who])),
  }
}

// Takes a step on the real state, and returns whether it was accepted. The model says what time it
// is and which ballot is meant, and stands in for sign-in where the state leaves that to it.
fn apply(edit state: State, plain: Model, step: Step) -> Bool {
  now = Moment.epoch() + 1m * plain.minute
  match step {
    :pass(_) => {}
    :restart(settings) => state.adopt(policy_of(settings))
    :report(lead, is_unrest) => state.file_evidence("{state.evidence.size()}", Evidence {
      observer: "olga",
      description: "ash",
      is_unrest,
      observed_at: now + 1m * lead,
      reported_at: now,
    })
    :propose(who, rank) => {
      if not plain.settings.has(who) { return false }
      state.propose("{plain.ballots.size}", names[who], Level.all[rank], "ash", now) catch _ {
        return false
      }
    }
    :vote(who, rank, is_in_favor, slip) => {
      at = plain.latest(rank) else return false
      vote = Vote {
        scientist: names[who],
        round: plain.ballots[at].round + slip,
        is_in_favor,
        cast_at: now,
      }

      state.vote("{at}", "{state.votes.size()}", vote) catch _ { return false }
    }
    :withdraw(who, rank) => {
      at = plain.latest(rank) else return false
      if not plain.settings.has(who) { return false }
      state.withdraw("{at}", names[who], now) catch _ { return false }
    }
  }

  true
}

fn summary(state: State, id: Str) -> Summary? {
  ballot = try state.ballots.get(id)
  Summary {
    status: ballot.decision?.outcome.name else "pending",
    round: ballot.round,
    voters: ballot.votes.map((name, vote) => (name, vote.is_in_favor)).sorted(),
    votes_on_record: state.votes.count_under(id),
  }
}

fn compare(settings: Settings, moves: [Move]) {
  var state = State(), plain = Model { settings }
  state.adopt(policy_of(settings))
  for step in moves.flat_map(move => move.steps()) {
    was_accepted = apply(edit state, plain, step)
    expect was_accepted == plain.apply(step)
    expect state.level.name == levels[plain.rank] and state.ballots.size() == plain.ballots.size
    for at, ballot in plain.ballots { expect summary(state, "{at}") == ballot.summary() }
  }
}

test "the level and every ballot agree with a plain model" (settings: Settings, moves: List<Move>) {
  compare(settings, moves)
}
