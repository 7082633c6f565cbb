// A challenge as clients see it.
import json { Json }
import ./access { Role }
import ./challenge { Challenge, Objection }
import ./state { State }
import ./voting { VoteView, view_vote }

pub data ChallengeView {
  id: Text,
  status: Text,
  evidence: List<Text>,
  proposer: Text,
  proposer_role: Role,
  reason: Text,
  proposed_at: Moment,
  round: Int,
  reopened_by: Text?,
  quorum: Int,
  in_favor: Int,
  against: Int,
  votes: List<VoteView>,
  decided_at: Moment?,
}

pub ChallengeView is Json { writes_null = true }

pub fn view(state: State, id: Str, challenge: Challenge) -> ChallengeView {
  Objection { evidence, proposer, role, proposed_at } = challenge.proposal
  ChallengeView {
    id,
    status: challenge.status(),
    evidence,
    proposer,
    proposer_role: role,
    reason: state.challenge_reasons.get(id) else panic("a challenge is saved with its reason"),
    proposed_at,
    round: challenge.round,
    reopened_by: challenge.reopened_by,
    quorum: challenge.decision?.quorum else state.policy.quorum,
    in_favor: challenge.in_favor(),
    against: challenge.against(),
    votes: challenge.votes.map((_, vote) => view_vote(vote)),
    decided_at: challenge.decision?.at,
  }
}
