// The change that files a report, and finding the report that blocks a downgrade.
part of state

pub fn State.file_evidence(edit self, id: Str, report: Evidence) {
  claim succeeds and @evidence.row(id) == report and @level == old @level

  @evidence.insert(id, report)
  if report.is_unrest {
    @last_unrest = max(@last_unrest else report.observed_at, report.observed_at)
  }

  Evidence { observed_at, is_unrest, .. } = report
  @reopen_stale_ballots(id, observed_at, is_unrest)
  @reopen_stale_challenges(id, observed_at, is_unrest)
}

fn State.last_unrest_id(self) -> Text? {
  claim if result is some(id) { @evidence.row(id) is some(last) and is_standing_unrest(last) }
  claim every other: Text {
    if @evidence.row(other) is some(report) and is_standing_unrest(report) {
      result is some(id)
        and @evidence.row(id) is some(last)
        and report.observed_at <= last.observed_at
    }
  }

  @evidence.all_by(it => it.unrest).under("standing").reversed().limit(1).keys().first()
}

// Returns the report that keeps the level from being lowered now, if there is one.
pub fn State.blocked_by(self, now: Moment) -> Text? {
  if @policy.is_quiet(@last_unrest, now) { none } else { @last_unrest_id() }
}
