// The stored data, and the rules that every change to it has to pass.
import server/saved_state { Tx }
import server/store
import ./access

pub type Prose = Text
  where not it.is_blank() and it.size <= 4_000, "must be 1 to 4,000 bytes, and not blank"

pub data Evidence {
  observer: Text,
  description: Prose,
  is_unrest: Bool,
  observed_at: Moment,
  reported_at: Moment,
}

// Ids come from `Tx.new_id`, so rows are in the order that they were added.
pub type State { pub readonly evidence: store.Table<Text, Evidence> = store.Table() }
pub State is store.Tables

pub const database = saved_state.Database<State>.new()

pub fn State.file_evidence(edit self, id: Str, report: Evidence) { @evidence.insert(id, report) }

pub State is saved_state.Stored {
  fn rules(before: State, after: State, edit tx: Tx) {
    State { evidence } = after  // A new field won't compile until it's listed here.

    tx.guard_rule("evidence stays on record", evidence.all_old_rows(before.evidence, _ => false))

    own_reports = evidence.all_new_values(
      before.evidence,
      report => report.observer,
      name => name == tx.user_id and tx.role == access.observer_role,
    )

    tx.guard_rule("evidence is filed by the observer that it names", own_reports)
  }
}
