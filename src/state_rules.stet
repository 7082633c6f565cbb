// The rules that every change to the stored data has to pass, whichever route makes it. Each
// subject's are in a file of its own, such as state_ballot_rules.stet. They do their own counting
// and comparing, so that a slip in the code that makes a change isn't repeated in them.
//
// Every rule is both tested before a change is saved, and proved. It takes one of two forms:
// - `keeps_rule` is for a rule that can be proved whatever was stored before the change.
// - `guard_rule` is for one whose proof needs that data to be valid, as state_specs.stet defines
//   it. Nothing can test that at run time, so the proof is a separate line, just below the rule.
//
// `if not tx.skips_proof` leaves out only the tests that break a rule on purpose, since
// package.stet lets nothing in the server skip a proof.
part of state

pub State is saved_state.Stored {
  fn rules(before: State, after: State, edit tx: Tx) {
    // A new field won't compile until it's listed here. Give it rules as you add it.
    State {
      level: _,
      set_by: _,
      policy: _,
      last_unrest: _,
      evidence: _,
      ballots: _,
      votes: _,
      challenges: _,
      challenge_reasons: _,
      challenge_votes: _,
      challenge_withdrawals: _,
      last_challenges: _,
    } = after

    policy_rules(before, after, edit tx)
    level_rules(before, after, edit tx)

    evidence_rules(before, after, edit tx)
    stale_vote_rules(before, after, edit tx)

    ballot_proposal_rules(before, after, edit tx)
    ballot_voting_rules(before, after, edit tx)
    ballot_outcome_rules(before, after, edit tx)

    challenge_proposal_rules(before, after, edit tx)
    challenge_outcome_rules(before, after, edit tx)
    challenge_voting_rules(before, after, edit tx)

    // What's true of a new state stays true, and so holds in every state that the server can reach.
    if not tx.skips_proof {
      proved require if before.is_valid() { after.is_valid() }
      proved require if before.counts_recorded_votes() { after.counts_recorded_votes() }
      proved require if before.counts_recorded_challenge_votes() {
        after.counts_recorded_challenge_votes()
      }

      proved require if before.accounts_for_level() { after.accounts_for_level() }
      proved require if before.accounts_for_unrest() { after.accounts_for_unrest() }
    }
  }
}

// An observer may have a scientist's name, so the role matters too.
fn is_scientist(tx: Tx, name: Str) -> Bool {
  name == tx.user_id and tx.role == access.scientist_role
}
