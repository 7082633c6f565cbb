// Compares the state with the plain model, under any settings.
import ./access { Role }
import ./challenge { Objection, ReportIds }
import ./evidence_routes
import ./model { Caller, Model, Move, Settings, Step, Summary, levels, members, names }
import ./motion { Motion, Proposed, Vote }
import ./policy { Level, Policy }
import ./state { Evidence, State }

fn policy_of(settings: Settings) -> Policy {
  Policy {
    quorum: settings.quorum,
    quiet_period: 1m * settings.quiet_minutes,
    scientists: Set.of(members(settings.on_duty).map(who => names[who])),
  }
}

// Reports' ids sort in the order that they were filed, as the server's do.
fn report_id(at: Int) -> Text { at.zero_pad(6) }

fn role_of(caller: Caller) -> Role {
  if caller is :scientist(_) { :scientist } else { :observer }
}

// Takes a step on the real state, and returns whether it was accepted. The model says what time it
// is and which ballot is meant, and stands in for sign-in where the state leaves that to it.
fn apply(edit state: State, plain: Model, step: Step) -> Bool {
  now = Moment.epoch() + 1m * plain.minute
  match step {
    :pass(_) => {}
    :restart(settings) => state.adopt(policy_of(settings))
    :report(lead, is_unrest) => state.file_evidence(report_id(plain.reports.size), Evidence {
      observer: "olga",
      description: "ash",
      is_unrest,
      observed_at: evidence_routes.time_to_file(now + 1m * lead, is_unrest, now) catch _ {
        return false
      },
      reported_at: now,
    })
    :propose(who, rank) => {
      if not plain.settings.has(who) { return false }
      state.open_ballot("{plain.ballots.size}", names[who], Level.all[rank], "ash", now) catch _ {
        return false
      }
    }
    :vote(who, rank, is_in_favor, slip) => {
      at = plain.latest(rank) else return false
      vote = Vote {
        scientist: names[who],
        round: plain.ballots[at].poll.round + slip,
        is_in_favor,
        cast_at: now,
      }

      state.vote_on_ballot("{at}", "{state.votes.size()}", vote) catch _ { return false }
    }
    :withdraw(who, rank) => {
      at = plain.latest(rank) else return false
      if not plain.settings.has(who) { return false }
      state.withdraw_ballot("{at}", names[who], now) catch _ { return false }
    }
    :challenge(caller, picked) => {
      if not plain.has_token(caller) { return false }
      evidence =
        ReportIds.of(plain.picked_reports(picked).map(at => report_id(at))) else return false
      objection = Objection {
        evidence,
        proposer: caller.name(),
        role: role_of(caller),
        proposed_at: now,
      }

      state.open_challenge("{plain.challenges.size}", objection, "cloud") catch _ { return false }
    }
    :vote_on_challenge(who, back, is_in_favor, slip) => {
      at = plain.picked_challenge(back) else return false
      round = plain.challenges[at].poll.round + slip
      vote = Vote { scientist: names[who], round, is_in_favor, cast_at: now }
      state.vote_on_challenge("{at}", "{state.challenge_votes.size()}", vote) catch _ {
        return false
      }
    }
    :withdraw_challenge(caller, back) => {
      at = plain.picked_challenge(back) else return false
      if not plain.has_token(caller) { return false }
      state.withdraw_challenge("{at}", caller.name(), role_of(caller), now) catch _ { return false }
    }
  }

  true
}

fn summary<P: Proposed + Copy + Owned>(row: Motion<P>?, votes_on_record: Int) -> Summary? {
  motion = try row
  Summary {
    status: motion.decision?.outcome.name else "pending",
    round: motion.round,
    voters: motion.votes.map((name, vote) => (name, vote.is_in_favor)).sorted(),
    votes_on_record,
  }
}

fn compare(settings: Settings, moves: [Move]) {
  var state = State(), plain = Model { settings }
  state.adopt(policy_of(settings))
  for step in moves.flat_map(move => move.steps()) {
    was_accepted = apply(edit state, plain, step)
    expect was_accepted == plain.apply(step)
    expect state.level.name == levels[plain.rank] and state.ballots.size() == plain.ballots.size
    for at, ballot in plain.ballots {
      expect summary(state.ballots.get("{at}"), state.votes.count_under("{at}"))
        == ballot.poll.summary()
    }

    compare_challenges(state, plain)
  }
}

fn compare_challenges(state: State, plain: Model) {
  for at, challenge in plain.challenges {
    expect summary(state.challenges.get("{at}"), state.challenge_votes.count_under("{at}"))
      == challenge.poll.summary()
  }

  for at in 0..plain.reports.size {
    expect state.challenged_by(report_id(at)) == plain.challenge_to(at, "pending").map(id => "{id}")
    expect state.evidence.get(report_id(at))?.dismissed_by
      == plain.challenge_to(at, "carried").map(id => "{id}")
  }

  expect state.last_unrest
    == plain.last_standing_unrest().map(at => Moment.epoch() + 1m * plain.reports[at].minute)
  expect state.blocked_by(Moment.epoch() + 1m * plain.minute)
    == plain.blocked_by().map(at => report_id(at))
}

test "the level and every ballot agree with a plain model" (settings: Settings, moves: List<Move>) {
  compare(settings, moves)
}
