// The rules about the level, and about the policy that says what it takes to move it.
part of state

inline fn policy_rules(before: State, after: State, edit tx: Tx) {
  State { policy, .. } = after

  // Any route could make a change that has no caller, but it couldn't act for the operator too.
  is_operator = tx.caller_id == "" and tx.user_id == access.operator_name
  policy_is_fixed = is_operator or policy == before.policy
  kept_policy = tx.keeps_rule("only the operator changes the policy", policy_is_fixed)
  proved require kept_policy
}

inline fn level_rules(before: State, after: State, edit tx: Tx) {
  State { level, set_by, last_unrest, evidence, .. } = after

  has_quorum =
    (level == before.level and set_by == before.set_by) or level_was_set_by_quorum(before, after)
  tx.guard_rule("the level changes only with a quorum", has_quorum)
  if not tx.skips_proof {
    proved require if before.is_valid() { has_quorum }
  }

  was_quiet = not level.is_below(before.level)
    or not (last_unrest is some(unrest) and tx.now - unrest < before.policy.quiet_period)
  tx.guard_rule("the level is lowered only after a quiet period", was_quiet)
  if not tx.skips_proof {
    proved require if before.is_valid() { was_quiet }

    // The harm itself, which is about the reports and doesn't trust `last_unrest`.
    proved require if before.is_valid() and Int(level) < Int(before.level) {
      every id: Text {
        if evidence.row(id) is some(report) and is_standing_unrest(report) {
          report.observed_at.micros() + before.policy.quiet_period.micros() <= tx.now.micros()
        }
      }
    }
  }
}

fn level_was_set_by_quorum(before: State, after: State) -> Bool {
  id = after.set_by else return false
  was = before.ballots.get(id) else return false
  now = after.ballots.get(id) else return false
  was.decision is none
    and now.decision?.outcome == :carried
    and was.proposal.to == after.level
    and now.votes.count((_, vote) => vote.is_in_favor) >= before.policy.quorum
    and now.votes.all((name, _) => before.policy.scientists.has(name))
}
