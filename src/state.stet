// The stored data, and the rules that every change to it has to pass.
import server/saved_state { Tx }
import server/store
import ./access
import ./ballot { Ballot, Proposal, Vote }
import ./policy { Level, Policy }
import ./prose { Prose }
import ./refusal { Refusal }

pub data Evidence {
  observer: Text,
  description: Prose,
  is_unrest: Bool,
  observed_at: Moment,
  reported_at: Moment,
}

pub data BallotIndexes { status: store.Index<Text> }

pub BallotIndexes is store.Indexes<Text, Ballot> {
  fn add_keys(edit self, _id: Text, ballot: Ballot) {
    @status.add(if ballot.is_pending() { "pending" } else { "decided" })
  }
}

// Ids come from `Tx.new_id`, so rows are in the order that they were added.
pub type State {
  pub readonly level: Level = :normal,
  pub readonly set_by: Text? = none,  // The ballot that carried last.
  // A copy of the settings, so that the rules can read them. Each start replaces it.
  pub readonly policy: Policy = Policy { quorum: 1, quiet_period: 0s, scientists: Set() },
  // When the latest unrest in `evidence` happened.
  pub readonly last_unrest: Moment? = none,
  pub readonly evidence: store.Table<Text, Evidence> = store.Table(),
  pub readonly ballots: store.Table<Text, Ballot, store.InMemory, BallotIndexes> = store.Table(),
  // Every vote that was accepted, even if it no longer counts, by its ballot's id and its own.
  pub readonly votes: store.Table<(Text, Text), Vote> = store.Table(),
}

pub State is store.Tables

pub fn State.new() -> State { State {} }

pub const database = saved_state.Database<State>.new()

// A pending ballot loses the vote of anyone who's no longer on duty. Otherwise a scientist whose
// name was changed in the settings could count under both names.
pub fn State.adopt(edit self, policy: Policy) {
  @policy = policy
  for id in @pending_ids() {
    _ = @ballots.update(id, ballot => ballot.votes.retain((name, _) => policy.scientists.has(name)))
  }
}

pub fn State.file_evidence(edit self, id: Str, report: Evidence) {
  @evidence.insert(id, report)
  if report.is_unrest {
    @last_unrest = max(@last_unrest else report.observed_at, report.observed_at)
  }

  for ballot_id in @pending_ids() {
    _ = @ballots.update(ballot_id, ballot => ballot.reopen_if_late(id, report.observed_at))
  }
}

pub fn State.pending_ids(self) -> List<Text> {
  @ballots.all_with_key(it => it.status, "pending").keys()
}

// Each level has at most one pending ballot, so that its supporters aren't split between two.
pub fn State.propose(edit self, id: Str, proposer: Str, to: Level, reason: Prose, now: Moment) {
  if to == @level { fail Refusal.same_level }
  if @pending_ids().any(other => @ballots.get(other)?.proposal.to == to) {
    fail Refusal.already_proposed
  }

  proposal = Proposal { from: @level, to, proposer, reason, proposed_at: now }
  @ballots.insert(id, Ballot { proposal })
}

pub fn State.vote(edit self, id: Str, vote_id: Str, vote: Vote) {
  var ballot = @ballots.get(id) else fail Refusal.not_found
  ballot.cast(vote, @policy, @last_unrest)
  @ballots.put(id, ballot)
  @votes.insert((id, vote_id), vote)
  if ballot.has_carried() {
    @level = ballot.proposal.to
    @set_by = id
    @supersede_pending(vote.cast_at)
  }
}

pub fn State.withdraw(edit self, id: Str, scientist: Str, now: Moment) {
  var ballot = @ballots.get(id) else fail Refusal.not_found
  ballot.withdraw(scientist, @policy, now)
  @ballots.put(id, ballot)
}

// These were proposed from a level that no longer holds, so what was a raise may now be a
// downgrade.
fn State.supersede_pending(edit self, now: Moment) {
  for id in @pending_ids() {
    _ = @ballots.update(id, ballot => ballot.decide(:superseded, @policy, now))
  }
}

pub State is saved_state.Stored {
  fn rules(before: State, after: State, edit tx: Tx) {
    // A new field won't compile until it's listed here.
    State { level, set_by: _, policy: _, last_unrest, evidence, ballots, votes } = after

    has_quorum = level == before.level or was_carried_by_quorum(before, after)
    tx.guard_rule("the level changes only with a quorum", has_quorum)

    own_votes = ballots.all_changes(before.ballots, (_, was, now) => {
      has_only_own_votes(was, now, tx.user_id)
    })

    tx.guard_rule("a vote is cast by the scientist that it counts for", own_votes)

    was_quiet = not level.is_below(before.level)
      or not (last_unrest is some(unrest) and tx.now - unrest < before.policy.quiet_period)
    tx.guard_rule("the level is lowered only after a quiet period", was_quiet)

    votes_are_fresh = evidence.all_new_values(
      before.evidence,
      report => report.observed_at,
      observed_at => not has_pending_vote_since(after, observed_at),
    )

    tx.guard_rule("new evidence leaves no pending vote that it predates", votes_are_fresh)

    decided_is_final = ballots.all_old_rows(before.ballots, ballot => ballot.decision is none)
    tx.guard_rule("a decided ballot never changes", decided_is_final)

    tx.guard_rule("evidence stays on record", evidence.all_old_rows(before.evidence, _ => false))
    tx.guard_rule("votes stay on record", votes.all_old_rows(before.votes, _ => false))

    own_reports = evidence.all_new_values(
      before.evidence,
      report => report.observer,
      name => name == tx.user_id and tx.role == access.observer_role,
    )

    tx.guard_rule("evidence is filed by the observer that it names", own_reports)
  }
}

// The rules do their own counting, so that a slip in ballot.stet isn't repeated here.
fn was_carried_by_quorum(before: State, after: State) -> Bool {
  id = after.set_by else return false
  was = before.ballots.get(id) else return false
  now = after.ballots.get(id) else return false
  was.decision is none
    and now.decision?.outcome == :carried
    and was.proposal.to == after.level
    and now.votes.count((_, vote) => vote.is_in_favor) >= before.policy.quorum
    and now.votes.all((name, _) => before.policy.scientists.has(name))
}

// Whether each vote on a ballot was there before, or is this user's own.
fn has_only_own_votes(was: Ballot?, now: Ballot?, user: Str) -> Bool {
  ballot = now else return true
  ballot.votes.all(
    (name, vote) => name == user or (was is some(earlier) and earlier.votes.get(name) == vote)
  )
}

fn has_pending_vote_since(state: State, time: Moment) -> Bool {
  pending = state.ballots.all_with_key(it => it.status, "pending").values()
  pending.any(ballot => ballot.votes.any((_, vote) => vote.cast_at > time))
}
