// The changes that challenge reports and dismiss them.
part of state

// Any number of challenges may be pending, so `last_vote` lets a report visit only those that it
// reopens. A decided one keeps a key there, for the same reason as a dismissed report does.
pub data ChallengeIndexes { status: store.Index<Text>, last_vote: store.Index<(Text, Moment)> }

pub ChallengeIndexes is store.Indexes<Text, Challenge> {
  fn add_keys(edit self, _id: Text, challenge: Challenge) {
    status: Text = if challenge.is_pending() { "pending" } else { "decided" }
    @status.add(status)
    if challenge.last_vote_at() is some(at) { @last_vote.add((status, at)) }
  }
}

// The pending challenges that have a vote.
fn State.voted_challenges(self) -> List<Text> {
  @challenges.all_by(it => it.last_vote).under("pending").keys()
}

// Those that have a vote that was cast after this time.
fn State.challenges_voted_after(self, time: Moment) -> List<Text> {
  @challenges.all_by(it => it.last_vote).under("pending").after(("pending", time)).keys()
}

// Returns the pending challenge that a report is in, if there is one.
pub fn State.challenged_by(self, report_id: Str) -> Text? {
  id = try @last_challenges.get(report_id)
  if @is_pending_challenge(id) { id } else { none }
}

fn State.is_pending_challenge(self, id: Str) -> Bool {
  @challenges.read(id, challenge => challenge.is_pending()) == true
}

// Each refusal is tried on all of the ids before the next, so their order makes no difference.
pub fn State.open_challenge(edit self, id: Str, objection: Objection, reason: Prose) {
  Objection { evidence, proposer, role, .. } = objection
  if not evidence.all(each => @evidence.has(each)) { fail Refusal.not_found }
  if role == :observer and not evidence.all(each => @evidence.get(each)?.observer == proposer) {
    fail Refusal.not_your_report
  }

  if evidence.any(each => @evidence.get(each)?.dismissed_by is not none) {
    fail Refusal.already_dismissed
  }

  if evidence.any(each => @challenged_by(each) is not none) { fail Refusal.already_challenged }

  @challenges.insert(id, Challenge { proposal: objection })
  @challenge_reasons.insert(id, reason)
  for report_id in evidence { @last_challenges.put(report_id, id) }
}

pub fn State.vote_on_challenge(edit self, id: Str, vote_id: Str, vote: Vote) {
  var challenge = @challenges.get(id) else fail Refusal.not_found
  challenge.cast(vote, @policy, last_unrest: none)  // It doesn't wait for quiet.
  @challenges.put(id, challenge)
  @challenge_votes.insert((id, vote_id), vote)
  if challenge.has_carried() { @dismiss(challenge.proposal.evidence, id) }
}

fn State.dismiss(edit self, reports: [Text], challenge_id: Str) {
  for id in reports {
    _ = @evidence.update(id, report => report.dismissed_by = challenge_id)
  }

  @last_unrest = @last_unrest_id().map(id => {
    @evidence.get(id)?.observed_at else panic("an index has only its table's rows")
  })
}

pub fn State.withdraw_challenge(edit self, id: Str, name: Str, role: access.Role, now: Moment) {
  var challenge = @challenges.get(id) else fail Refusal.not_found
  is_by_proposer = name == challenge.proposal.proposer and role == challenge.proposal.role
  challenge.withdraw(is_by_proposer, @policy, now)
  @challenges.put(id, challenge)
  @challenge_withdrawals.put(id, now)
}

fn State.reopen_stale_challenges(edit self, report_id: Str, observed_at: Moment, is_unrest: Bool) {
  stale = if is_unrest { @voted_challenges() } else { @challenges_voted_after(observed_at) }
  for id in stale {
    _ = @challenges.update(
      id,
      challenge => challenge.reopen_if_stale(report_id, observed_at, is_unrest),
    )
  }
}

// This saves only the challenges that lose a vote, so that a full store can still start.
fn State.drop_lapsed_challenge_votes(edit self) {
  for id in @voted_challenges() {
    var challenge = @challenges.get(id) else panic("an index has only its table's rows")
    if challenge.votes.all((name, _) => @policy.scientists.has(name)) { continue }
    challenge.votes.retain((name, _) => @policy.scientists.has(name))
    @challenges.put(id, challenge)
  }
}
