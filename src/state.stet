// The stored data. The changes to it are in state_evidence.stet, state_ballots.stet and
// state_challenges.stet, and the rules that they have to pass begin in state_rules.stet.
part state_ballots, state_challenges, state_evidence
part state_rules, state_specs
part state_ballot_rules, state_challenge_rules, state_evidence_rules, state_level_rules
part state_voting_rules

import server/saved_state { Tx }
import server/store
import ./access
import ./ballot { Ballot, Proposal }
import ./challenge { Challenge, Objection }
import ./motion { Decision, Motion, Proposed, Vote }
import ./policy { Level, Policy }
import ./prose { Prose }
import ./refusal { Refusal }

pub data Evidence {
  observer: Text,
  description: Prose,
  is_unrest: Bool,
  observed_at: Moment,
  reported_at: Moment,
  dismissed_by: Text? = none,  // The challenge that dismissed it. Nothing else here ever changes.
}

pub data EvidenceIndexes { unrest: store.Index<(Text, Moment, Text)> }

// Unrest is in the order that it happened, and in a tie, the order that it was filed. Nothing reads
// the "dismissed" keys, but they're needed (see reserve.stet).
pub EvidenceIndexes is store.Indexes<Text, Evidence> {
  fn add_keys(edit self, id: Text, report: Evidence) {
    status: Text = if report.dismissed_by is none { "standing" } else { "dismissed" }
    if report.is_unrest { @unrest.add((status, report.observed_at, id)) }
  }
}

pub data BallotIndexes { status: store.Index<Text> }

pub BallotIndexes is store.Indexes<Text, Ballot> {
  fn add_keys(edit self, _id: Text, ballot: Ballot) {
    @status.add(if ballot.is_pending() { "pending" } else { "decided" })
  }
}

// Any number of challenges may be pending, so `last_vote` lets a report visit only those that it
// reopens. Nothing reads `final_vote`, but it's needed (see reserve.stet).
pub data ChallengeIndexes {
  status: store.Index<Text>,
  last_vote: store.Index<Moment>,
  final_vote: store.Index<Moment>,
}

pub ChallengeIndexes is store.Indexes<Text, Challenge> {
  fn add_keys(edit self, _id: Text, challenge: Challenge) {
    @status.add(if challenge.is_pending() { "pending" } else { "decided" })
    if challenge.last_vote_at() is some(at) {
      if challenge.is_pending() { @last_vote.add(at) } else { @final_vote.add(at) }
    }
  }
}

// Ids come from `Tx.new_id`, so rows are in the order that they were added.
pub type State {
  pub readonly level: Level = :normal,
  pub readonly set_by: Text? = none,  // The ballot that carried last.
  // A copy of the settings, so that the rules can read them. Each start replaces it.
  pub readonly policy: Policy = Policy { quorum: 1, quiet_period: 0s, scientists: Set() },
  // When the latest unrest in `evidence` that still stands happened.
  pub readonly last_unrest: Moment? = none,
  pub readonly evidence: store.Table<Text, Evidence, store.InMemory, EvidenceIndexes> =
    store.Table(),
  pub readonly ballots: store.Table<Text, Ballot, store.InMemory, BallotIndexes> = store.Table(),
  // Every vote that was accepted, even if it no longer counts, by its ballot's id and its own.
  pub readonly votes: store.Table<(Text, Text), Vote> = store.Table(),
  pub readonly challenges: store.Table<Text, Challenge, store.InMemory, ChallengeIndexes> =
    store.Table(),
  // One report may reopen thousands of challenges, and that change couldn't rewrite their reasons
  // too.
  pub readonly challenge_reasons: store.Table<Text, Prose> = store.Table(),
  pub readonly challenge_votes: store.Table<(Text, Text), Vote> = store.Table(),  // Like `votes`.
  // Nothing reads this, but it's needed (see reserve.stet).
  challenge_withdrawals: store.Table<Text, Moment> = store.Table(),
  // For each report that has been challenged, the id of its latest challenge.
  last_challenges: store.Table<Text, Text> = store.Table(),
}

pub State is store.Tables

pub fn State.new() -> State { State {} }

pub const database = saved_state.Database<State>.new()

// A new store has no scientists, and every policy that a start adopts has at least one.
pub fn State.has_observatory(self) -> Bool { not @policy.scientists.is_empty() }

// A pending ballot or challenge loses the vote of anyone who's no longer on duty. Otherwise a
// scientist whose name was changed in the settings could count under both names.
pub fn State.adopt(edit self, policy: Policy) {
  claim @policy == policy

  @policy = policy
  @drop_lapsed_ballot_votes()
  @drop_lapsed_challenge_votes()
}
