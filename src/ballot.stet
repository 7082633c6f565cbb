// One ballot, from its proposal to its decision.
import ./policy { Level, Policy, Quorum }
import ./prose { Prose }
import ./refusal { Refusal }

pub data Proposal { from: Level, to: Level, proposer: Text, reason: Prose, proposed_at: Moment }

// A vote names its round, so one that was sent before a ballot reopened can't pass for a fresh one.
pub data Vote { scientist: Text, round: Int, is_in_favor: Bool, cast_at: Moment }

pub type Outcome = carried | rejected | superseded | withdrawn

// This keeps the quorum, since the policy may change later.
pub data Decision { outcome: Outcome, at: Moment, quorum: Quorum }

pub data Ballot {
  proposal: Proposal,
  round: Int = 1,
  reopened_by: Text? = none,       // The evidence that began this round.
  votes: Map<Text, Vote> = Map(),  // The votes that count, by scientist, so that each has one.
  decision: Decision? = none,
}

pub fn Ballot.is_pending(self) -> Bool { @decision is none }

pub fn Ballot.has_carried(self) -> Bool { @decision?.outcome == :carried }

pub fn Ballot.is_downgrade(self) -> Bool { @proposal.to.is_below(@proposal.from) }

pub fn Ballot.in_favor(self) -> Int { @votes.count((_, vote) => vote.is_in_favor) }

pub fn Ballot.against(self) -> Int { @votes.count((_, vote) => not vote.is_in_favor) }

pub fn Ballot.decide(edit self, outcome: Outcome, policy: Policy, now: Moment) {
  require @is_pending()

  @decision = Decision { outcome, at: now, quorum: policy.quorum }
}

// Counts the vote in place of the scientist's last one, and decides the ballot if it can. Only a
// vote in favor carries a ballot, so the level is never lowered without someone asking for it then.
pub fn Ballot.cast(edit self, vote: Vote, policy: Policy, last_unrest: Moment?) {
  // A scientist's vote in the current round is always taken, and replaces only their own.
  claim succeeds
    == (old @decision is none and policy.scientists.has(vote.scientist) and vote.round == @round)
  claim if succeeds { @votes.get(vote.scientist) == vote }
  claim every name: Text {
    if name != vote.scientist { @votes.get(name) == (old @votes).get(name) }
  }

  // Nothing but a missing quorum or recent unrest holds a ballot back from a vote in favor.
  claim if succeeds {
    (@decision?.outcome == :carried)
      == (vote.is_in_favor
        and @votes.count((_, each) => each.is_in_favor) >= policy.quorum
        and (Int(@proposal.to) >= Int(@proposal.from)
          or policy.is_quiet(last_unrest, vote.cast_at)))
  }

  if not @is_pending() { fail Refusal.decided }
  if not policy.scientists.has(vote.scientist) { fail Refusal.not_a_scientist }
  if vote.round != @round { fail Refusal.wrong_round }

  @votes[vote.scientist] = vote
  is_blocked = @is_downgrade() and not policy.is_quiet(last_unrest, vote.cast_at)
  if vote.is_in_favor and @in_favor() >= policy.quorum and not is_blocked {
    @decide(:carried, policy, vote.cast_at)
  } else if policy.scientists.size - @against() < policy.quorum {
    @decide(:rejected, policy, vote.cast_at)
  }
}

// Starts a new round if the evidence predates any vote, or if it's of unrest and this is a
// downgrade that has a vote. All the votes go, even those that it doesn't predate, since none of
// the voters had seen it.
pub fn Ballot.reopen_if_stale(edit self, evidence_id: Str, observed_at: Moment, is_unrest: Bool) {
  spec is_stale = (old self).has_stale_vote(observed_at, is_unrest)
  claim if is_stale {
    @votes.is_empty() and @round == old @round + 1 and @decision is none
  }

  claim if not is_stale { identical(self, old self) }

  is_late = @votes.any((_, vote) => observed_at < vote.cast_at)
  is_overtaken = is_unrest and @is_downgrade() and not @votes.is_empty()
  if @is_pending() and (is_late or is_overtaken) {
    @votes.clear()
    @round += 1
    @reopened_by = evidence_id
  }
}

pub spec fn Ballot.has_stale_vote(self, observed_at: Moment, is_unrest: Bool) -> Bool {
  @decision is none
    and ((any _, vote in @votes { observed_at < vote.cast_at })
      or (is_unrest and Int(@proposal.to) < Int(@proposal.from) and @votes.size > 0))
}

pub fn Ballot.withdraw(edit self, scientist: Str, policy: Policy, now: Moment) {
  if scientist != @proposal.proposer { fail Refusal.not_the_proposer }
  if not @is_pending() { fail Refusal.decided }
  @decide(:withdrawn, policy, now)
}
