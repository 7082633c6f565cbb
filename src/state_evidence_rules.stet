// The rules about reports, and about the votes that a new report outdates.
part of state

inline fn evidence_rules(before: State, after: State, edit tx: Tx) {
  State { evidence, .. } = after

  evidence_is_fixed = evidence.all_changes(before.evidence, (_, was, now) => {
    was is not some(filed)
      or (now is some(report) and Evidence { ..report, dismissed_by: filed.dismissed_by } == filed)
  })

  kept_evidence = tx.keeps_rule("evidence stays on record", evidence_is_fixed)
  proved require kept_evidence

  own_reports = evidence.all_new_values(
    before.evidence,
    report => report.observer,
    name => name == tx.user_id and tx.role == access.observer_role,
  )

  kept_reports = tx.keeps_rule("evidence is filed by the observer that it names", own_reports)
  proved require kept_reports

  reports_are_dated = evidence.all_new_values(
    before.evidence,
    report => (report.observed_at, report.reported_at),
    ((observed_at, reported_at)) => reported_at == tx.now and observed_at <= tx.now + 5m,
  )

  kept_report_dates = tx.keeps_rule("a report is dated by the clock", reports_are_dated)
  proved require kept_report_dates
}

inline fn stale_vote_rules(before: State, after: State, edit tx: Tx) {
  State { level, evidence, challenges, .. } = after

  votes_are_fresh = evidence.all_new_values(
    before.evidence,
    report => report.observed_at,
    observed_at => not has_pending_vote_since(after, observed_at)
      and after.challenges_voted_after(observed_at).is_empty(),
  )

  kept_fresh =
    tx.keeps_rule("new evidence leaves no pending vote that it predates", votes_are_fresh)
  proved require kept_fresh

  // This goes by the order of the changes and not by any date, so no clock can get around it.
  unrest_is_heeded = evidence.all_new_values(
    before.evidence,
    report => report.is_unrest,
    is_unrest => not is_unrest or not (level.is_below(before.level) or has_vote_on_lowering(after)),
  )

  kept_heeded =
    tx.keeps_rule("no vote from before a report of unrest lowers the level", unrest_is_heeded)
  proved require kept_heeded

  unrest_voids_doubt = evidence.all_new_values(
    before.evidence,
    report => report.is_unrest,
    is_unrest => not is_unrest
      or (after.voted_challenges().is_empty() and not decides_a_challenge(before, after)),
  )

  kept_voided =
    tx.keeps_rule("no vote from before a report of unrest dismisses anything", unrest_voids_doubt)
  proved require kept_voided

  if not tx.skips_proof {
    // The harm itself, which doesn't trust the index: a vote outlasts a report of unrest, and
    // could go on to dismiss something.
    proved require every report_id: Text {
      if before.evidence.row(report_id) is none and evidence.row(report_id)?.is_unrest == true {
        every id: Text {
          if challenges.row(id) is some(challenge) and challenge.decision is none {
            challenge.votes.size == 0
          }
        }
      }
    }
  }
}

fn has_pending_vote_since(state: State, time: Moment) -> Bool {
  pending = state.ballots.all_with_key(it => it.status, "pending").values()
  pending.any(ballot => ballot.votes.any((_, vote) => vote.cast_at > time))
}

fn has_vote_on_lowering(state: State) -> Bool {
  pending = state.ballots.all_with_key(it => it.status, "pending").values()
  pending.any(ballot => would_lower(ballot) and not ballot.votes.is_empty())
}

fn decides_a_challenge(before: State, after: State) -> Bool {
  not after.challenges.all_changes(before.challenges, (_, _, now) => now?.decision is none)
}
