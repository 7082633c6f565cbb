// A ballot as clients see it.
import json { Json }
import ./ballot { Ballot, Proposal }
import ./policy { Level }
import ./state { State }
import ./voting { VoteView, view_vote }

pub data BallotView {
  id: Text,
  status: Text,
  from_level: Level,
  level: Level,
  proposer: Text,
  reason: Text,
  proposed_at: Moment,
  round: Int,
  reopened_by: Text?,
  quorum: Int,
  in_favor: Int,
  against: Int,
  votes: List<VoteView>,
  blocked_until: Moment?,
  blocked_by: Text?,
  decided_at: Moment?,
}

pub BallotView is Json { writes_null = true }

// A decided ballot takes nothing from the state or the clock, so it always looks the same.
pub fn view(state: State, id: Str, ballot: Ballot, now: Moment) -> BallotView {
  Proposal { from, to, proposer, reason, proposed_at } = ballot.proposal
  needs_quiet = ballot.is_pending() and ballot.proposal.is_downgrade()
  BallotView {
    id,
    status: ballot.status(),
    from_level: from,
    level: to,
    proposer,
    reason,
    proposed_at,
    round: ballot.round,
    reopened_by: ballot.reopened_by,
    quorum: ballot.decision?.quorum else state.policy.quorum,
    in_favor: ballot.in_favor(),
    against: ballot.against(),
    votes: ballot.votes.map((_, vote) => view_vote(vote)),
    blocked_until: if needs_quiet {
      state.policy.blocked_until(state.last_unrest, now)
    } else {
      none
    },
    blocked_by: if needs_quiet { state.blocked_by(now) } else { none },
    decided_at: ballot.decision?.at,
  }
}
