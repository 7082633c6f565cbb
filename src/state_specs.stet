// Definitions that only proofs use. The first ones describe every state that the server can reach:
// a new state is proved to meet them here, and `State.rules` proves that each change keeps them.
part of state

spec fn State.is_valid(self) -> Bool {
  @knows_last_unrest() and @has_current_ballots() and @has_current_challenges()
}

spec fn is_standing_unrest(report: Evidence) -> Bool {
  report.is_unrest and report.dismissed_by is none
}

spec fn State.knows_last_unrest(self) -> Bool {
  every id: Text {
    if @evidence.row(id) is some(report) and is_standing_unrest(report) {
      @last_unrest is some(last) and report.observed_at <= last
    }
  }
}

spec fn State.has_current_ballots(self) -> Bool {
  every id: Text {
    if @ballots.row(id) is some(ballot) { is_current(ballot, @level, @policy) }
  }
}

// A pending ballot would move away from today's level, and has only the votes of today's
// scientists.
spec fn is_current(ballot: Ballot, level: Level, policy: Policy) -> Bool {
  ballot.decision is not none
    or (leads_away(ballot.proposal, level)
      and every name, _ in ballot.votes { policy.scientists.has(name) })
}

// A raise is still above the level, and a downgrade was proposed from that very level.
spec fn leads_away(proposal: Proposal, level: Level) -> Bool {
  is_raise_above(proposal, level) or (proposal.from == level and Int(proposal.to) < Int(level))
}

spec fn is_raise_above(proposal: Proposal, level: Level) -> Bool {
  Int(proposal.to) >= Int(proposal.from) and Int(proposal.to) > Int(level)
}

// A pending challenge has only the votes of today's scientists. Its reports stand, and it's the
// last challenge of each, so no other that's pending has them.
spec fn State.has_current_challenges(self) -> Bool {
  every id: Text {
    if @challenges.row(id) is some(challenge) and challenge.decision is none {
      (every name, _ in challenge.votes { @policy.scientists.has(name) })
        and every report_id in challenge.proposal.evidence {
          @evidence.row(report_id) is some(report)
            and report.dismissed_by is none
            and @last_challenges.row(report_id) == id
        }
    }
  }
}

// Each vote on a ballot is under its scientist's name, from the ballot's round, and on record.
spec fn State.counts_recorded_votes(self) -> Bool {
  every id: Text {
    if @ballots.row(id) is some(ballot) {
      every name, vote in ballot.votes {
        vote.scientist == name and vote.round == ballot.round and @has_recorded(id, vote)
      }
    }
  }
}

spec fn State.has_recorded(self, id: Str, vote: Vote) -> Bool {
  any vote_id: Text { @votes.row((id, vote_id)) == vote }
}

// The same for each vote on a challenge.
spec fn State.counts_recorded_challenge_votes(self) -> Bool {
  every id: Text {
    if @challenges.row(id) is some(challenge) {
      every name, vote in challenge.votes {
        vote.scientist == name
          and vote.round == challenge.round
          and @has_recorded_on_challenge(id, vote)
      }
    }
  }
}

spec fn State.has_recorded_on_challenge(self, id: Str, vote: Vote) -> Bool {
  any vote_id: Text { @challenge_votes.row((id, vote_id)) == vote }
}

// The level is the first one, or that of a ballot that carried with the quorum that it shows.
spec fn State.accounts_for_level(self) -> Bool {
  id = @set_by else return @level == :normal
  @ballots.row(id) is some(ballot)
    and ballot.proposal.to == @level
    and ballot.decision is some(decision)
    and decision.outcome == :carried
    and ballot.votes.count((_, vote) => vote.is_in_favor) >= decision.quorum
}

// A downgrade is never blocked by unrest that nobody reported, or that was dismissed.
spec fn State.accounts_for_unrest(self) -> Bool {
  last = @last_unrest else return true
  any id: Text {
    @evidence.row(id) is some(report) and is_standing_unrest(report) and report.observed_at == last
  }
}

pub proof fn new_state_is_valid() {
  claim State {}.is_valid() and State {}.counts_recorded_votes()
  claim State {}.counts_recorded_challenge_votes()
  claim State {}.accounts_for_level() and State {}.accounts_for_unrest()
}

// Whether a row is as it was, except that a pending ballot has this decision unless it's a raise to
// above this level.
spec fn is_superseded_unless_higher_raise(
  was: Ballot?,
  now: Ballot?,
  decision: Decision,
  level: Level,
) -> Bool {
  ballot = was else return now is none
  if is_raise_above(ballot.proposal, level) { return identical(now, was) }
  identical(now, some(Ballot { ..ballot, decision: ballot.decision else decision }))
}

spec fn State.has_pending_ballot_for(self, level: Level) -> Bool {
  any id: Text {
    @ballots.row(id) is some(ballot) and ballot.decision is none and ballot.proposal.to == level
  }
}

// Whether a report is as it was, except that it's dismissed if it was named.
spec fn is_marked(was: Evidence?, now: Evidence?, is_named: Bool, challenge_id: Str) -> Bool {
  report = was else return now is none
  now == if is_named { Evidence { ..report, dismissed_by: challenge_id } } else { report }
}

// Whether a motion is in its next round if this report outdates a vote, or else is as it was.
spec fn has_heard<P: Proposed + Copy + Owned>(
  was: Motion<P>?,
  now: Motion<P>?,
  report_id: Str,
  observed_at: Moment,
  is_unrest: Bool,
) -> Bool {
  earlier = was else return now is none
  motion = now else return false
  if not earlier.has_stale_vote(observed_at, is_unrest) { return identical(motion, earlier) }
  identical(motion.proposal, earlier.proposal)
    and motion.decision is none
    and motion.votes.size == 0
    and motion.round == earlier.round + 1
    and motion.reopened_by == report_id
}

// Whether a motion is as it was, except that a pending one has only duty scientists' votes.
spec fn has_lapsed<P: Proposed + Copy + Owned>(
  was: Motion<P>?,
  now: Motion<P>?,
  policy: Policy,
) -> Bool {
  earlier = was else return now is none
  motion = now else return false
  if earlier.decision is not none { return identical(motion, earlier) }
  identical(motion, Motion { ..earlier, votes: motion.votes }) and every name: Text {
    motion.votes.get(name)
      == if policy.scientists.has(name) { earlier.votes.get(name) } else { none }
  }
}
