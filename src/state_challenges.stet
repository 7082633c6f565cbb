// The changes that challenge reports and dismiss them.
part of state

pub data ChallengeIndexes { status: store.Index<Text> }

pub ChallengeIndexes is store.Indexes<Text, Challenge> {
  fn add_keys(edit self, _id: Text, challenge: Challenge) {
    @status.add(if challenge.is_pending() { "pending" } else { "decided" })
  }
}

// Returns the pending challenge that a report is in, if there is one.
pub fn State.challenged_by(self, report_id: Str) -> Text? {
  id = try @last_challenges.get(report_id)
  if @is_pending_challenge(id) { id } else { none }
}

fn State.is_pending_challenge(self, id: Str) -> Bool {
  @challenges.read(id, challenge => challenge.is_pending()) == true
}

// Each refusal is tried on all of the ids before the next, so their order makes no difference.
pub fn State.open_challenge(edit self, id: Str, objection: Objection, reason: Prose) {
  Objection { evidence, proposer, role, .. } = objection
  if not evidence.all(each => @evidence.has(each)) { fail Refusal.not_found }
  if role == :observer and not evidence.all(each => @evidence.get(each)?.observer == proposer) {
    fail Refusal.not_your_report
  }

  if evidence.any(each => @challenged_by(each) is not none) { fail Refusal.already_challenged }

  @challenges.insert(id, Challenge { proposal: objection })
  @challenge_reasons.insert(id, reason)
  for report_id in evidence { @last_challenges.put(report_id, id) }
}
