// The changes that challenge reports and dismiss them.
part of state

// The pending challenges that have a vote.
fn State.voted_challenges(self) -> List<Text> {
  claim every id in result {
    @challenges.row(id) is some(row) and row.decision is none and row.votes.size > 0
  }

  claim every id: Text {
    result.has(id)
      == (@challenges.row(id) is some(row) and row.decision is none and row.votes.size > 0)
  }

  @challenges.all_by(it => it.last_vote).keys()
}

// Those that have a vote that was cast after this time.
fn State.challenges_voted_after(self, time: Moment) -> List<Text> {
  claim every id in result {
    @challenges.row(id) is some(row) and row.has_stale_vote(time, is_unrest: false)
  }

  claim every id: Text {
    result.has(id)
      == (@challenges.row(id) is some(row) and row.has_stale_vote(time, is_unrest: false))
  }

  @challenges.all_by(it => it.last_vote).after(time).keys()
}

// Returns the pending challenge that a report is in, if there is one.
pub fn State.challenged_by(self, report_id: Str) -> Text? {
  id = try @last_challenges.get(report_id)
  if @is_pending_challenge(id) { id } else { none }
}

fn State.is_pending_challenge(self, id: Str) -> Bool {
  claim result == (@challenges.row(id) is some(challenge) and challenge.decision is none)

  @challenges.read(id, challenge => challenge.is_pending()) == true
}

// Each refusal is tried on all of the ids before the next, so their order makes no difference.
pub fn State.open_challenge(edit self, id: Str, objection: Objection, reason: Prose) {
  claim succeeds == every report_id in objection.evidence {
    @evidence.row(report_id) is some(report)
      and (objection.role == :scientist or report.observer == objection.proposer)
      and report.dismissed_by is none
      and (old self).challenged_by(report_id) is none
  }

  claim if succeeds {
    @challenges.row(id)?.proposal == objection and @challenge_reasons.row(id) == reason
  }

  claim if succeeds {
    every other: Text {
      @last_challenges.row(other)
        == if objection.evidence.has(other) { some(id) } else { (old @last_challenges).row(other) }
    }
  }

  claim identical(@challenge_votes, old @challenge_votes)  // Opening a challenge isn't a vote.

  Objection { evidence, proposer, role, .. } = objection
  if not evidence.all(each => @evidence.has(each)) { fail Refusal.not_found }
  if role == :observer and not evidence.all(each => @evidence.get(each)?.observer == proposer) {
    fail Refusal.not_your_report
  }

  if evidence.any(each => @evidence.get(each)?.dismissed_by is not none) {
    fail Refusal.already_dismissed
  }

  if evidence.any(each => @challenged_by(each) is not none) { fail Refusal.already_challenged }

  @challenges.insert(id, Challenge { proposal: objection })
  @challenge_reasons.insert(id, reason)
  for done, report_id in evidence {
    invariant every other: Text {
      @last_challenges.row(other)
        == if evidence[..done].has(other) { some(id) } else { (old @last_challenges).row(other) }
    }

    @last_challenges.put(report_id, id)
  }
}

pub fn State.vote_on_challenge(edit self, id: Str, vote_id: Str, vote: Vote) {
  claim succeeds
    == ((old @challenges).row(id) is some(challenge)
      and challenge.decision is none
      and challenge.round == vote.round
      and @policy.scientists.has(vote.scientist))
  claim if succeeds { @challenge_votes.row((id, vote_id)) == vote }

  // Only a missing quorum keeps a vote in favor from carrying it.
  claim if succeeds and @challenges.row(id) is some(challenge) {
    (challenge.decision?.outcome == :carried)
      == (vote.is_in_favor
        and challenge.votes.count((_, each) => each.is_in_favor) >= @policy.quorum)
  }

  // A vote leaves the challenge pending only if a quorum is still within reach.
  claim if succeeds and @challenges.row(id) is some(challenge) and challenge.decision is none {
    @policy.scientists.size - challenge.votes.count((_, each) => not each.is_in_favor)
      >= @policy.quorum
  }

  // Even a dismissal leaves the level, the ballots and the other challenges alone.
  claim @level == old @level and identical(@ballots, old @ballots)
  claim if succeeds { @challenges.differs_only_at(old @challenges, id) }

  var challenge = @challenges.get(id) else fail Refusal.not_found
  challenge.cast(vote, @policy, last_unrest: none)  // It doesn't wait for quiet.
  @challenges.put(id, challenge)
  @challenge_votes.insert((id, vote_id), vote)
  if challenge.has_carried() { @dismiss(challenge.proposal.evidence, id) }
}

fn State.dismiss(edit self, reports: [Text], challenge_id: Str) {
  claim every id: Text {
    is_marked((old @evidence).row(id), @evidence.row(id), reports.has(id), challenge_id)
  }

  claim @knows_last_unrest() and @accounts_for_unrest()

  for id in reports {
    _ = @evidence.update(id, report => report.dismissed_by = challenge_id)
  }

  @last_unrest = @last_unrest_id().map(id => {
    @evidence.get(id)?.observed_at else panic("an index has only its table's rows")
  })
}

pub fn State.withdraw_challenge(edit self, id: Str, name: Str, role: access.Role, now: Moment) {
  claim succeeds
    == ((old @challenges).row(id) is some(challenge)
      and challenge.decision is none
      and challenge.proposal.proposer == name
      and challenge.proposal.role == role)
  claim if succeeds { @challenges.row(id)?.decision?.outcome == :withdrawn }
  claim if succeeds { @challenges.differs_only_at(old @challenges, id) }
  claim identical(@challenge_votes, old @challenge_votes)

  var challenge = @challenges.get(id) else fail Refusal.not_found
  is_by_proposer = name == challenge.proposal.proposer and role == challenge.proposal.role
  challenge.check_withdrawal(is_by_proposer)
  challenge.decide(:withdrawn, @policy, now)
  @challenges.put(id, challenge)
  @challenge_withdrawals.put(id, now)
}

fn State.reopen_stale_challenges(edit self, report_id: Str, observed_at: Moment, is_unrest: Bool) {
  claim every id: Text {
    has_heard((old @challenges).row(id), @challenges.row(id), report_id, observed_at, is_unrest)
  }

  stale = if is_unrest { @voted_challenges() } else { @challenges_voted_after(observed_at) }
  for done, id in stale {
    invariant every other: Text {
      if stale[..done].has(other) {
        has_heard(
          (old @challenges).row(other),
          @challenges.row(other),
          report_id,
          observed_at,
          is_unrest,
        )
      } else {
        identical(@challenges.row(other), (old @challenges).row(other))
      }
    }

    _ = @challenges.update(
      id,
      challenge => challenge.reopen_if_stale(report_id, observed_at, is_unrest),
    )
  }
}

// This saves only the challenges that lose a vote (see reserve.stet).
fn State.drop_lapsed_challenge_votes(edit self) {
  claim every id: Text {
    has_lapsed((old @challenges).row(id), @challenges.row(id), @policy)
  }

  voted = @voted_challenges()
  for done, id in voted {
    invariant every other: Text {
      if voted[..done].has(other) {
        has_lapsed((old @challenges).row(other), @challenges.row(other), @policy)
      } else {
        identical(@challenges.row(other), (old @challenges).row(other))
      }
    }

    var challenge = @challenges.get(id) else panic("an index has only its table's rows")
    if challenge.votes.all((name, _) => @policy.scientists.has(name)) { continue }
    challenge.drop_lapsed_votes(@policy)
    @challenges.put(id, challenge)
  }
}
