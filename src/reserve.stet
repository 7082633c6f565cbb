// What may use a full store's reserve, and how everything else is kept out of it.
//
// Once memory or the disk is nearly full, the store refuses most changes with 507, and keeps a
// small reserve. We open that to two things, by the functions below:
// - A start, so that the level can still be shown.
// - Proposing a raise or voting on one, so that a flood of reports can't hold the alert down.
//
// Proposing a downgrade or voting on one mustn't get it, since reports of unrest are then being
// refused. Nor may any change to a challenge, since it would use up the room that a raise needs.
//
// Not asking for the reserve isn't enough, because the store also gives it to a change that looks
// like a removal: one that adds no row, or that takes a key out of an index. So we save three
// things that nothing reads, each to keep a change to a challenge from looking like one:
// - The table `challenge_withdrawals`. Withdrawing a challenge would otherwise add no row.
// - The index `final_vote`. A challenge that's decided loses its key in `last_vote`, so it gets one
//   here instead.
// - The "dismissed" keys in the index `unrest`. A report that's dismissed loses its "standing" key,
//   so it gets one of these instead.
//
// Withdrawing a ballot has no such trick, and doesn't ask for the reserve, so the store decides.
//
// The reserve takes only small changes, so two more tricks keep ours small:
// - `Motion.votes` holds each vote in a Box. A Map's memory grows in steps, and the boxes keep each
//   step small enough, up to 128 votes.
// - A start saves only the challenges that lose a vote, since any number may be pending.
//
// test/full_store.py tries the reserve in a store that really is full.
import server/saved_state { Tx }
import ./state { State }

pub fn allow_start(edit tx: Tx) { tx.allow_when_full() }

// Call this once the change has saved the ballot.
pub fn allow_if_raise(state: State, edit tx: Tx, id: Str) {
  claim before Tx.allow_when_full(_) {
    state.ballots.row(id) is some(row) and Int(row.proposal.to) >= Int(row.proposal.from)
  }

  ballot = state.ballots.get(id) else panic("the change has just saved this ballot")
  if not ballot.proposal.is_downgrade() { tx.allow_when_full() }
}
