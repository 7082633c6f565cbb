// The changes that propose a level and decide on it.
part of state

pub fn State.pending_ballots(self) -> List<Text> {
  @ballots.all_with_key(it => it.status, "pending").keys()
}

// Each level has at most one pending ballot, so that its supporters aren't split between two.
pub fn State.open_ballot(edit self, id: Str, proposer: Str, to: Level, reason: Prose, now: Moment) {
  claim succeeds == (to != @level and not (old self).has_pending_ballot_for(to))
  claim if succeeds {
    @ballots.row(id) is some(ballot)
      and ballot.proposal.to == to
      and ballot.proposal.reason == reason
  }

  claim identical(@votes, old @votes)  // Proposing a level isn't a vote for it.

  if to == @level { fail Refusal.same_level }
  if @pending_ballots().any(other => @ballots.get(other)?.proposal.to == to) {
    fail Refusal.already_proposed
  }

  proposal = Proposal { from: @level, to, proposer, reason, proposed_at: now }
  @ballots.insert(id, Ballot { proposal })
}

pub fn State.vote_on_ballot(edit self, id: Str, vote_id: Str, vote: Vote) {
  claim succeeds
    == ((old @ballots).row(id) is some(ballot)
      and ballot.decision is none
      and ballot.round == vote.round
      and @policy.scientists.has(vote.scientist))
  claim if succeeds { @votes.row((id, vote_id)) == vote }
  claim if succeeds { @votes.differs_only_at(old @votes, (id, vote_id)) }
  claim if succeeds { @votes.count_under(id) == (old @votes).count_under(id) + 1 }
  claim if succeeds and (old self).is_valid() { @is_valid() }

  // Only a missing quorum, or unrest before a downgrade, keeps a vote in favor from carrying it.
  claim if succeeds and @ballots.row(id) is some(ballot) {
    (ballot.decision?.outcome == :carried)
      == (vote.is_in_favor
        and ballot.votes.count((_, each) => each.is_in_favor) >= @policy.quorum
        and (Int(ballot.proposal.to) >= Int(ballot.proposal.from)
          or @policy.is_quiet(@last_unrest, vote.cast_at)))
  }

  // A vote leaves the ballot pending only if a quorum is still within reach.
  claim if succeeds and @ballots.row(id) is some(ballot) and ballot.decision is none {
    @policy.scientists.size - ballot.votes.count((_, each) => not each.is_in_favor)
      >= @policy.quorum
  }

  // A ballot that carries does set the level.
  claim if succeeds and @ballots.row(id) is some(ballot) and ballot.decision?.outcome == :carried {
    @level == ballot.proposal.to and @set_by == id
  }

  // The level moves only with this ballot, and with a quorum on it.
  claim if succeeds and @level != old @level {
    @ballots.row(id) is some(ballot)
      and ballot.decision?.outcome == :carried
      and ballot.votes.count((_, each) => each.is_in_favor) >= @policy.quorum
      and (not (old self).is_valid() or ballot.votes.all((name, _) => @policy.scientists.has(name)))
  }

  // Every other raise that's above the level is just as it was, whatever this vote decided.
  claim every other: Text {
    if other != id
        and (old @ballots).row(other) is some(raise)
        and is_raise_above(raise.proposal, @level) {
      identical(@ballots.row(other), some(raise))
    }
  }

  var ballot = @ballots.get(id) else fail Refusal.not_found
  ballot.cast(vote, @policy, @last_unrest)
  @ballots.put(id, ballot)
  @votes.insert((id, vote_id), vote)
  if ballot.has_carried() {
    @level = ballot.proposal.to
    @set_by = id
    @supersede_all_but_higher_raises(vote.cast_at)
  }
}

// Ends each pending ballot, except for the raises that are still above the new level.
fn State.supersede_all_but_higher_raises(edit self, now: Moment) {
  spec decision = Decision { outcome: :superseded, at: now, quorum: (old @policy).quorum }
  claim every id: Text {
    is_superseded_unless_higher_raise((old @ballots).row(id), @ballots.row(id), decision, @level)
  }

  pending = @pending_ballots()
  for done, id in pending {
    invariant every other: Text {
      if pending[done..].has(other) {
        identical(@ballots.row(other), (old @ballots).row(other))
      } else {
        is_superseded_unless_higher_raise(
          (old @ballots).row(other),
          @ballots.row(other),
          decision,
          @level,
        )
      }
    }

    if @ballots.get(id) is some(ballot) and ballot.proposal.outlasts_move_to(@level) { continue }
    _ = @ballots.update(id, each => each.decide(:superseded, @policy, now))
  }
}

pub fn State.withdraw_ballot(edit self, id: Str, scientist: Str, now: Moment) {
  claim succeeds
    == ((old @ballots).row(id) is some(ballot)
      and ballot.decision is none
      and ballot.proposal.proposer == scientist
      and (would_lower(ballot)
        or every name, vote in ballot.votes { name == scientist or not vote.is_in_favor }))
  claim if succeeds { @ballots.row(id)?.decision?.outcome == :withdrawn }
  claim if succeeds { @ballots.differs_only_at(old @ballots, id) }
  claim identical(@votes, old @votes)

  var ballot = @ballots.get(id) else fail Refusal.not_found
  ballot.check_withdrawal(is_by_proposer: scientist == ballot.proposal.proposer)
  if is_raise_with_support(ballot) { fail Refusal.has_support }
  ballot.decide(:withdrawn, @policy, now)
  @ballots.put(id, ballot)
}

// Support is a vote in favor from anyone but the proposer.
fn is_raise_with_support(ballot: Ballot) -> Bool {
  not ballot.proposal.is_downgrade()
    and ballot.votes.any((name, vote) => name != ballot.proposal.proposer and vote.is_in_favor)
}

fn State.reopen_stale_ballots(edit self, report_id: Str, observed_at: Moment, is_unrest: Bool) {
  claim every id: Text {
    has_heard((old @ballots).row(id), @ballots.row(id), report_id, observed_at, is_unrest)
  }

  pending = @pending_ballots()
  for done, id in pending {
    invariant every other: Text {
      if pending[..done].has(other) {
        has_heard((old @ballots).row(other), @ballots.row(other), report_id, observed_at, is_unrest)
      } else {
        identical(@ballots.row(other), (old @ballots).row(other))
      }
    }

    _ = @ballots.update(id, ballot => ballot.reopen_if_stale(report_id, observed_at, is_unrest))
  }
}

fn State.drop_lapsed_ballot_votes(edit self) {
  claim every id: Text {
    has_lapsed((old @ballots).row(id), @ballots.row(id), @policy)
  }

  pending = @pending_ballots()
  for done, id in pending {
    invariant every other: Text {
      if pending[..done].has(other) {
        has_lapsed((old @ballots).row(other), @ballots.row(other), @policy)
      } else {
        identical(@ballots.row(other), (old @ballots).row(other))
      }
    }

    _ = @ballots.update(id, ballot => ballot.drop_lapsed_votes(@policy))
  }
}
