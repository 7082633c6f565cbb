// The rules about ballots.
part of state

// How a ballot starts, and what never changes in it.
inline fn ballot_proposal_rules(before: State, after: State, edit tx: Tx) {
  State { ballots, .. } = after

  ballots_are_final = ballots.all_old_rows(before.ballots, ballot => ballot.decision is none)
  kept_decided_ballots = tx.keeps_rule("a decided ballot never changes", ballots_are_final)
  proved require kept_decided_ballots

  proposals_are_fixed = ballots.all_changes(before.ballots, (_, was, now) => {
    was is none or was?.proposal == now?.proposal
  })

  kept_ballot_proposals = tx.keeps_rule("a ballot's proposal never changes", proposals_are_fixed)
  proved require kept_ballot_proposals

  ballots_are_own = ballots.all_changes(before.ballots, (_, was, now) => {
    was is not none or (now is some(ballot) and ballot_starts_rightly(before, tx, ballot))
  })

  kept_new_ballots = tx.keeps_rule("a ballot starts as a scientist's own proposal", ballots_are_own)
  proved require kept_new_ballots
}

inline fn ballot_voting_rules(before: State, after: State, edit tx: Tx) {
  State { policy, ballots, votes, .. } = after

  rounds_are_due = ballots.all_changes(before.ballots, (_, was, now) => {
    has_right_round(before, after, was, now, was is some(ballot) and would_lower(ballot))
  })

  kept_ballot_rounds =
    tx.keeps_rule("only evidence that outdates a vote starts a new round", rounds_are_due)
  proved require kept_ballot_rounds

  voting_rules(before.ballots, ballots, before.votes, votes, before.policy, policy, edit tx)
}

// How a ballot ends, and what that does to the level and to other ballots.
inline fn ballot_outcome_rules(before: State, after: State, edit tx: Tx) {
  State { level, set_by, ballots, .. } = after

  ballots_have_grounds = ballots.all_changes(before.ballots, (id, _, now) => {
    now is not some(ballot) or ballot_has_grounds(before, after, tx, id, ballot)
  })

  tx.guard_rule("a ballot is decided only on its grounds", ballots_have_grounds)
  if not tx.skips_proof {
    proved require if before.is_valid() { ballots_have_grounds }
  }

  // A change that moves the level may not so much as edit a raise that's above the new one.
  raises_are_kept = level == before.level
    or ballots.all_old_rows(
      before.ballots,
      ballot => would_lower(ballot) or Int(ballot.proposal.to) <= Int(level),
    )

  kept_raises = tx.keeps_rule("a raise outlasts a ballot for a lower level", raises_are_kept)
  proved require kept_raises

  support_is_kept = ballots.all_changes(before.ballots, (_, was, now) => {
    now?.decision?.outcome != :withdrawn
      or was is not some(ballot)
      or would_lower(ballot)
      or ballot.votes.all((name, vote) => name == tx.user_id or not vote.is_in_favor)
  })

  kept_support =
    tx.keeps_rule("a withdrawal cancels nobody else's vote for a raise", support_is_kept)
  proved require kept_support

  // The rules about unrest go by what was proposed, so a raise mustn't turn into a downgrade.
  moves_as_proposed = level == before.level
    or (set_by is some(id)
      and ballots.get(id) is some(ballot)
      and would_lower(ballot) == (Int(level) < Int(before.level)))
  tx.guard_rule("a ballot moves the level the way that it was proposed", moves_as_proposed)
  if not tx.skips_proof {
    proved require if before.is_valid() { moves_as_proposed }
  }
}

fn ballot_starts_rightly(before: State, tx: Tx, ballot: Ballot) -> Bool {
  Proposal { from, to, proposer, proposed_at, .. } = ballot.proposal
  ballot.decision is none
    and from == before.level
    and to != from
    and is_scientist(tx, proposer)
    and proposed_at == tx.now
}

// Whether a ballot that has just been added or edited is pending, or else has earned its outcome.
fn ballot_has_grounds(before: State, after: State, tx: Tx, id: Str, ballot: Ballot) -> Bool {
  decision = ballot.decision else return true
  Policy { quorum, scientists, .. } = before.policy
  has_moved = after.level != before.level
  decision.at == tx.now and decision.quorum == quorum and match decision.outcome {
    // It never carries by itself, but only with the caller's vote in favor.
    :carried => has_moved
      and after.set_by == id
      and level_was_set_by_quorum(before, after)
      and ballot.votes.get(tx.user_id) is some(vote)
      and vote.is_in_favor
      and vote.cast_at == tx.now
    :rejected => scientists.size - ballot.votes.count((_, vote) => not vote.is_in_favor) < quorum
    :superseded => has_moved
    :withdrawn => is_scientist(tx, ballot.proposal.proposer)
  }
}

fn would_lower(ballot: Ballot) -> Bool { Int(ballot.proposal.to) < Int(ballot.proposal.from) }
