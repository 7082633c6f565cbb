// The voting on one proposal, in rounds, until it's decided.
import server/store
import ./policy { Policy, Quorum }
import ./refusal { Refusal }

pub trait Proposed {
  // Whether it leads toward a lower level, so that any unrest is a reason to think again.
  eases_alert(self) -> Bool
}

// A vote names its round, so one that was sent before a motion reopened can't pass for a fresh one.
pub data Vote { scientist: Text, round: Int, is_in_favor: Bool, cast_at: Moment }

pub type Outcome = carried | rejected | superseded | withdrawn

// This keeps the quorum, since the policy may change later.
pub data Decision { outcome: Outcome, at: Moment, quorum: Quorum }

pub data Motion<P: Proposed + Copy + Owned> {
  proposal: P,
  round: Int = 1,
  reopened_by: Text? = none,  // The evidence that began this round.
  // The votes that count, by scientist, so that each has one. The boxes are needed in a full store
  // (see reserve.stet).
  votes: Map<Text, Box<Vote>> = Map(),
  decision: Decision? = none,
}

pub Motion<P: Proposed + Copy + Owned + store.Row> is store.Row {
  version = 2
  fn upgrade(take old: MotionV1<P>) -> Motion<P> {
    Motion {
      proposal: old.proposal,
      round: old.round,
      reopened_by: old.reopened_by,
      votes: Map.of_pairs(old.votes.map((name, vote) => (name, Box.of(vote)))),
      decision: old.decision,
    }
  }
}

// A motion as earlier versions saved it.
data MotionV1<P: Proposed + Copy + Owned> {
  proposal: P,
  round: Int = 1,
  reopened_by: Text? = none,
  votes: Map<Text, Vote> = Map(),
  decision: Decision? = none,
}

pub MotionV1<P: Proposed + Copy + Owned + store.Row> is store.Row

pub fn Motion.is_pending(self) -> Bool { @decision is none }

pub fn Motion.has_carried(self) -> Bool { @decision?.outcome == :carried }

pub fn Motion.status(self) -> Text { @decision?.outcome.name else "pending" }

pub fn Motion.in_favor(self) -> Int { @votes.count((_, vote) => vote.is_in_favor) }

pub fn Motion.against(self) -> Int { @votes.count((_, vote) => not vote.is_in_favor) }

pub fn Motion.last_vote_at(self) -> Moment? {
  claim (result is none) == (@votes.size == 0)
  claim if result is some(last) {
    (every _, vote in @votes { vote.cast_at <= last })
      and any _, vote in @votes { vote.cast_at == last }
  }

  @votes.map((_, vote) => vote.cast_at).max()
}

pub fn Motion.decide(edit self, outcome: Outcome, policy: Policy, now: Moment) {
  require @is_pending()

  @decision = Decision { outcome, at: now, quorum: policy.quorum }
}

// Counts the vote in place of the scientist's last one, and decides the motion if it can. Only a
// vote in favor carries a motion, so the level is never lowered without someone asking for it then.
pub fn Motion.cast(edit self, vote: Vote, policy: Policy, last_unrest: Moment?) {
  // A scientist's vote in the current round is always taken, and replaces only their own.
  claim succeeds
    == (old @decision is none and policy.scientists.has(vote.scientist) and vote.round == @round)
  claim if succeeds { @votes.get(vote.scientist)?.value == vote }
  claim every name: Text {
    if name != vote.scientist { @votes.get(name) == (old @votes).get(name) }
  }

  // Nothing but a missing quorum or recent unrest holds a motion back from a vote in favor.
  claim if succeeds {
    (@decision?.outcome == :carried)
      == (vote.is_in_favor
        and @votes.count((_, each) => each.is_in_favor) >= policy.quorum
        and (not @proposal.eases_alert() or policy.is_quiet(last_unrest, vote.cast_at)))
  }

  if not @is_pending() { fail Refusal.decided }
  if not policy.scientists.has(vote.scientist) { fail Refusal.not_a_scientist }
  if vote.round != @round { fail Refusal.wrong_round }

  @votes[vote.scientist] = Box.of(vote)
  is_blocked = @proposal.eases_alert() and not policy.is_quiet(last_unrest, vote.cast_at)
  if vote.is_in_favor and @in_favor() >= policy.quorum and not is_blocked {
    @decide(:carried, policy, vote.cast_at)
  } else if policy.scientists.size - @against() < policy.quorum {
    @decide(:rejected, policy, vote.cast_at)
  }
}

// Starts a new round if the evidence predates any vote, or if it's of unrest and there's a vote on
// easing the alert. All the votes go, even those that it doesn't predate, since none of the voters
// had seen it.
pub fn Motion.reopen_if_stale(edit self, evidence_id: Str, observed_at: Moment, is_unrest: Bool) {
  spec is_stale = (old self).has_stale_vote(observed_at, is_unrest)
  claim if is_stale {
    @votes.is_empty() and @round == old @round + 1 and @decision is none
  }

  claim if not is_stale { identical(self, old self) }

  is_late = @votes.any((_, vote) => observed_at < vote.cast_at)
  is_overtaken = is_unrest and @proposal.eases_alert() and not @votes.is_empty()
  if @is_pending() and (is_late or is_overtaken) {
    @votes.clear()
    @round += 1
    @reopened_by = evidence_id
  }
}

pub spec fn Motion.has_stale_vote(self, observed_at: Moment, is_unrest: Bool) -> Bool {
  @decision is none
    and ((any _, vote in @votes { observed_at < vote.cast_at })
      or (is_unrest and @proposal.eases_alert() and @votes.size > 0))
}

// Drops the vote of anyone who's no longer on duty.
pub fn Motion.drop_lapsed_votes(edit self, policy: Policy) {
  @votes.retain((name, _) => policy.scientists.has(name))
}

// Fails with the first of the refusals that any motion's withdrawal can get.
pub fn Motion.check_withdrawal(self, is_by_proposer: Bool) {
  claim succeeds == (is_by_proposer and @decision is none)

  if not is_by_proposer { fail Refusal.not_the_proposer }
  if not @is_pending() { fail Refusal.decided }
}
