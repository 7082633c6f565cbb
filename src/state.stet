// The stored data, and the rules that every change to it has to pass.
import server/saved_state { Tx }
import server/store
import ./access
import ./ballot { Ballot, Proposal }
import ./policy { Level, Policy }
import ./prose { Prose }
import ./refusal { Refusal }

pub data Evidence {
  observer: Text,
  description: Prose,
  is_unrest: Bool,
  observed_at: Moment,
  reported_at: Moment,
}

// Ids come from `Tx.new_id`, so rows are in the order that they were added.
pub type State {
  pub readonly level: Level = :normal,
  // A copy of the settings, so that the rules can read them. Each start replaces it.
  pub readonly policy: Policy = Policy { quorum: 1, quiet_period: 0s, scientists: Set() },
  // When the latest unrest in `evidence` happened.
  pub readonly last_unrest: Moment? = none,
  pub readonly evidence: store.Table<Text, Evidence> = store.Table(),
  pub readonly ballots: store.Table<Text, Ballot> = store.Table(),
}

pub State is store.Tables

pub const database = saved_state.Database<State>.new()

pub fn State.adopt(edit self, policy: Policy) { @policy = policy }

pub fn State.file_evidence(edit self, id: Str, report: Evidence) {
  @evidence.insert(id, report)
  if report.is_unrest {
    @last_unrest = max(@last_unrest else report.observed_at, report.observed_at)
  }
}

fn State.pending_ids(self) -> List<Text> { @ballots.all().keys() }

// Each level has at most one pending ballot, so that its supporters aren't split between two.
pub fn State.propose(edit self, id: Str, proposer: Str, to: Level, reason: Prose, now: Moment) {
  if to == @level { fail Refusal.same_level }
  if @pending_ids().any(other => @ballots.get(other)?.proposal.to == to) {
    fail Refusal.already_proposed
  }

  proposal = Proposal { from: @level, to, proposer, reason, proposed_at: now }
  @ballots.insert(id, Ballot { proposal })
}

pub State is saved_state.Stored {
  fn rules(before: State, after: State, edit tx: Tx) {
    // A new field won't compile until it's listed here.
    State { level: _, policy: _, last_unrest: _, evidence, ballots: _ } = after

    tx.guard_rule("evidence stays on record", evidence.all_old_rows(before.evidence, _ => false))

    own_reports = evidence.all_new_values(
      before.evidence,
      report => report.observer,
      name => name == tx.user_id and tx.role == access.observer_role,
    )

    tx.guard_rule("evidence is filed by the observer that it names", own_reports)
  }
}
