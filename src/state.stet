// The stored data, and the changes that can be made to it.
part state_challenges
part state_rules, state_specs
part state_ballot_rules, state_challenge_rules, state_evidence_rules, state_level_rules
part state_voting_rules

import server/saved_state { Tx }
import server/store
import ./access
import ./ballot { Ballot, Proposal }
import ./challenge { Challenge, Objection }
import ./motion { Decision, Motion, Proposed, Vote }
import ./policy { Level, Policy }
import ./prose { Prose }
import ./refusal { Refusal }

pub data Evidence {
  observer: Text,
  description: Prose,
  is_unrest: Bool,
  observed_at: Moment,
  reported_at: Moment,
  dismissed_by: Text? = none,  // The challenge that dismissed it. Nothing else here ever changes.
}

pub data EvidenceIndexes { unrest: store.Index<(Text, Moment, Text)> }

// Unrest is in the order that it happened, and in a tie, the order that it was filed. A dismissed
// report keeps a key, or a full store would take a dismissal for a removal, and let it through.
pub EvidenceIndexes is store.Indexes<Text, Evidence> {
  fn add_keys(edit self, id: Text, report: Evidence) {
    status: Text = if report.dismissed_by is none { "standing" } else { "dismissed" }
    if report.is_unrest { @unrest.add((status, report.observed_at, id)) }
  }
}

pub data BallotIndexes { status: store.Index<Text> }

pub BallotIndexes is store.Indexes<Text, Ballot> {
  fn add_keys(edit self, _id: Text, ballot: Ballot) {
    @status.add(if ballot.is_pending() { "pending" } else { "decided" })
  }
}

// Ids come from `Tx.new_id`, so rows are in the order that they were added.
pub type State {
  pub readonly level: Level = :normal,
  pub readonly set_by: Text? = none,  // The ballot that carried last.
  // A copy of the settings, so that the rules can read them. Each start replaces it.
  pub readonly policy: Policy = Policy { quorum: 1, quiet_period: 0s, scientists: Set() },
  // When the latest unrest in `evidence` that still stands happened.
  pub readonly last_unrest: Moment? = none,
  pub readonly evidence: store.Table<Text, Evidence, store.InMemory, EvidenceIndexes> =
    store.Table(),
  pub readonly ballots: store.Table<Text, Ballot, store.InMemory, BallotIndexes> = store.Table(),
  // Every vote that was accepted, even if it no longer counts, by its ballot's id and its own.
  pub readonly votes: store.Table<(Text, Text), Vote> = store.Table(),
  pub readonly challenges: store.Table<Text, Challenge, store.InMemory, ChallengeIndexes> =
    store.Table(),
  // One report may reopen thousands of challenges, and that change couldn't rewrite their reasons
  // too.
  pub readonly challenge_reasons: store.Table<Text, Prose> = store.Table(),
  pub readonly challenge_votes: store.Table<(Text, Text), Vote> = store.Table(),  // Like `votes`.
  // A change that adds no row may use a full store's reserve, so a withdrawal adds one here.
  challenge_withdrawals: store.Table<Text, Moment> = store.Table(),
  // For each report that has been challenged, the id of its latest challenge.
  last_challenges: store.Table<Text, Text> = store.Table(),
}

pub State is store.Tables

pub fn State.new() -> State { State {} }

pub const database = saved_state.Database<State>.new()

// A new store has no scientists, and every policy that a start adopts has at least one.
pub fn State.has_observatory(self) -> Bool { not @policy.scientists.is_empty() }

// A pending ballot or challenge loses the vote of anyone who's no longer on duty. Otherwise a
// scientist whose name was changed in the settings could count under both names.
pub fn State.adopt(edit self, policy: Policy) {
  claim @policy == policy

  @policy = policy
  pending = @pending_ids()
  for done, id in pending {
    invariant if (old self).has_current_ballots() {
      every other: Text {
        if @ballots.row(other) is some(ballot) and ballot.decision is none {
          leads_away(ballot.proposal, @level)
            and (pending[done..].has(other) or is_current(ballot, @level, policy))
        }
      }
    }

    invariant every other: Text {
      @ballots.row(other)?.decision == (old @ballots).row(other)?.decision
    }

    _ = @ballots.update(id, ballot => ballot.votes.retain((name, _) => policy.scientists.has(name)))
  }

  @drop_lapsed_challenge_votes()
}

pub fn State.file_evidence(edit self, id: Str, report: Evidence) {
  claim succeeds and @evidence.row(id) == report and @level == old @level

  @evidence.insert(id, report)
  if report.is_unrest {
    @last_unrest = max(@last_unrest else report.observed_at, report.observed_at)
  }

  Evidence { observed_at, is_unrest, .. } = report
  @reopen_stale_ballots(id, observed_at, is_unrest)
  @reopen_stale_challenges(id, observed_at, is_unrest)
}

fn State.reopen_stale_ballots(edit self, report_id: Str, observed_at: Moment, is_unrest: Bool) {
  claim every id: Text {
    has_heard((old @ballots).row(id), @ballots.row(id), report_id, observed_at, is_unrest)
  }

  pending = @pending_ids()
  for done, id in pending {
    invariant every other: Text {
      if pending[..done].has(other) {
        has_heard((old @ballots).row(other), @ballots.row(other), report_id, observed_at, is_unrest)
      } else {
        identical(@ballots.row(other), (old @ballots).row(other))
      }
    }

    _ = @ballots.update(id, ballot => ballot.reopen_if_stale(report_id, observed_at, is_unrest))
  }
}

fn State.last_unrest_id(self) -> Text? {
  claim if result is some(id) { @evidence.row(id) is some(last) and is_standing_unrest(last) }
  claim every other: Text {
    if @evidence.row(other) is some(report) and is_standing_unrest(report) {
      result is some(id)
        and @evidence.row(id) is some(last)
        and report.observed_at <= last.observed_at
    }
  }

  @evidence.all_by(it => it.unrest).under("standing").reversed().limit(1).keys().first()
}

// Returns the report that keeps the level from being lowered now, if there is one.
pub fn State.blocked_by(self, now: Moment) -> Text? {
  if @policy.is_quiet(@last_unrest, now) { none } else { @last_unrest_id() }
}

pub fn State.pending_ids(self) -> List<Text> {
  @ballots.all_with_key(it => it.status, "pending").keys()
}

// Each level has at most one pending ballot, so that its supporters aren't split between two.
pub fn State.propose(edit self, id: Str, proposer: Str, to: Level, reason: Prose, now: Moment) {
  claim succeeds == (to != @level and not (old self).has_pending_ballot_for(to))
  claim if succeeds {
    @ballots.row(id) is some(ballot)
      and ballot.proposal.to == to
      and ballot.proposal.reason == reason
  }

  claim identical(@votes, old @votes)  // Proposing a level isn't a vote for it.

  if to == @level { fail Refusal.same_level }
  if @pending_ids().any(other => @ballots.get(other)?.proposal.to == to) {
    fail Refusal.already_proposed
  }

  proposal = Proposal { from: @level, to, proposer, reason, proposed_at: now }
  @ballots.insert(id, Ballot { proposal })
}

pub fn State.vote(edit self, id: Str, vote_id: Str, vote: Vote) {
  claim succeeds
    == ((old @ballots).row(id) is some(ballot)
      and ballot.decision is none
      and ballot.round == vote.round
      and @policy.scientists.has(vote.scientist))
  claim if succeeds { @votes.row((id, vote_id)) == vote }
  claim if succeeds { @votes.differs_only_at(old @votes, (id, vote_id)) }
  claim if succeeds { @votes.count_under(id) == (old @votes).count_under(id) + 1 }
  claim if succeeds and (old self).is_valid() { @is_valid() }

  // Only a missing quorum, or unrest before a downgrade, keeps a vote in favor from carrying it.
  claim if succeeds and @ballots.row(id) is some(ballot) {
    (ballot.decision?.outcome == :carried)
      == (vote.is_in_favor
        and ballot.votes.count((_, each) => each.is_in_favor) >= @policy.quorum
        and (Int(ballot.proposal.to) >= Int(ballot.proposal.from)
          or @policy.is_quiet(@last_unrest, vote.cast_at)))
  }

  // A vote leaves the ballot pending only if a quorum is still within reach.
  claim if succeeds and @ballots.row(id) is some(ballot) and ballot.decision is none {
    @policy.scientists.size - ballot.votes.count((_, each) => not each.is_in_favor)
      >= @policy.quorum
  }

  // A ballot that carries does set the level.
  claim if succeeds and @ballots.row(id) is some(ballot) and ballot.decision?.outcome == :carried {
    @level == ballot.proposal.to and @set_by == id
  }

  // The level moves only with this ballot, and with a quorum on it.
  claim if succeeds and @level != old @level {
    @ballots.row(id) is some(ballot)
      and ballot.decision?.outcome == :carried
      and ballot.votes.count((_, each) => each.is_in_favor) >= @policy.quorum
      and (not (old self).is_valid() or ballot.votes.all((name, _) => @policy.scientists.has(name)))
  }

  // Every other raise that's above the level is just as it was, whatever this vote decided.
  claim every other: Text {
    if other != id
        and (old @ballots).row(other) is some(raise)
        and is_raise_above(raise.proposal, @level) {
      identical(@ballots.row(other), some(raise))
    }
  }

  var ballot = @ballots.get(id) else fail Refusal.not_found
  ballot.cast(vote, @policy, @last_unrest)
  @ballots.put(id, ballot)
  @votes.insert((id, vote_id), vote)
  if ballot.has_carried() {
    @level = ballot.proposal.to
    @set_by = id
    @supersede_pending(vote.cast_at)
  }
}

pub fn State.withdraw(edit self, id: Str, scientist: Str, now: Moment) {
  claim succeeds
    == ((old @ballots).row(id) is some(ballot)
      and ballot.decision is none
      and ballot.proposal.proposer == scientist
      and (would_lower(ballot)
        or every name, vote in ballot.votes { name == scientist or not vote.is_in_favor }))
  claim if succeeds { @ballots.row(id)?.decision?.outcome == :withdrawn }
  claim if succeeds { @ballots.differs_only_at(old @ballots, id) }
  claim identical(@votes, old @votes)

  var ballot = @ballots.get(id) else fail Refusal.not_found
  ballot.withdraw(scientist == ballot.proposal.proposer, @policy, now)

  // This comes after the refusals that any motion has. So far, only a copy has been withdrawn.
  has_support = ballot.votes.any((name, vote) => name != scientist and vote.is_in_favor)
  if has_support and not ballot.proposal.is_downgrade() { fail Refusal.has_support }
  @ballots.put(id, ballot)
}

// Ends each pending ballot, except for the raises that are still above the new level.
fn State.supersede_pending(edit self, now: Moment) {
  spec decision = Decision { outcome: :superseded, at: now, quorum: (old @policy).quorum }
  claim every id: Text {
    is_closed((old @ballots).row(id), @ballots.row(id), decision, @level)
  }

  pending = @pending_ids()
  for done, id in pending {
    invariant every other: Text {
      if pending[done..].has(other) {
        identical(@ballots.row(other), (old @ballots).row(other))
      } else {
        is_closed((old @ballots).row(other), @ballots.row(other), decision, @level)
      }
    }

    if @ballots.get(id) is some(ballot) and ballot.proposal.outlasts_move_to(@level) { continue }
    _ = @ballots.update(id, each => each.decide(:superseded, @policy, now))
  }
}
