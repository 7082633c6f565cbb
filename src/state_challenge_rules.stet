// The rules about challenges, and the dismissals that they lead to.
part of state

// How a challenge starts, and what never changes in it.
inline fn challenge_proposal_rules(before: State, after: State, edit tx: Tx) {
  State { challenges, challenge_reasons, last_challenges, .. } = after

  proposals_are_fixed = challenges.all_changes(before.challenges, (_, was, now) => {
    was is none or was?.proposal == now?.proposal
  }) and challenge_reasons.all_old_rows(before.challenge_reasons, _ => false)

  kept_challenge_proposals =
    tx.keeps_rule("a challenge's proposal never changes", proposals_are_fixed)
  proved require kept_challenge_proposals

  challenges_are_own = challenges.all_changes(before.challenges, (_, was, now) => {
    was is not none or (now is some(challenge) and challenge_starts_rightly(before, tx, challenge))
  })

  kept_new_challenges =
    tx.keeps_rule("a challenge is opened by someone who may", challenges_are_own)
  proved require kept_new_challenges

  // A new challenge becomes the last one of each of its reports, and stays so while it's pending.
  is_exclusive = challenges.all_changes(before.challenges, (id, was, now) => {
    was is not none
      or (now is some(challenge)
        and challenge.proposal.evidence.all(report_id => last_challenges.get(report_id) == id))
  })
    and last_challenges.all_old_rows(
      before.last_challenges,
      id => not before.is_pending_challenge(id),
    )

  kept_exclusive = tx.keeps_rule("a report is in one pending challenge at most", is_exclusive)
  proved require kept_exclusive

  challenges_are_final =
    challenges.all_old_rows(before.challenges, challenge => challenge.decision is none)
  kept_decided_challenges = tx.keeps_rule("a decided challenge never changes", challenges_are_final)
  proved require kept_decided_challenges
}

// How a challenge ends, and what that does to its reports.
inline fn challenge_outcome_rules(before: State, after: State, edit tx: Tx) {
  State { evidence, challenges, .. } = after

  dismissals_are_final =
    evidence.all_old_rows(before.evidence, report => report.dismissed_by is none)
  tx.guard_rule("a dismissal is final", dismissals_are_final)
  if not tx.skips_proof {
    proved require if before.is_valid() { dismissals_are_final }
  }

  dismissals_have_quorum = evidence.all_changes(before.evidence, (id, _, now) => {
    now?.dismissed_by is not some(challenge_id)
      or report_was_dismissed_by_quorum(before, after, id, challenge_id)
  })

  tx.guard_rule("a report is dismissed only by a quorum", dismissals_have_quorum)
  if not tx.skips_proof {
    proved require if before.is_valid() { dismissals_have_quorum }
  }

  challenges_have_grounds = challenges.all_changes(before.challenges, (id, _, now) => {
    now is not some(challenge) or challenge_has_grounds(before, after, tx, id, challenge)
  })

  tx.guard_rule("a challenge is decided only on its grounds", challenges_have_grounds)
  if not tx.skips_proof {
    proved require if before.is_valid() { challenges_have_grounds }
  }
}

inline fn challenge_voting_rules(before: State, after: State, edit tx: Tx) {
  State { policy, challenges, challenge_votes, .. } = after

  rounds_are_due = challenges.all_changes(before.challenges, (_, was, now) => {
    has_right_round(before, after, was, now, yields_to_unrest: true)
  })

  kept_challenge_rounds =
    tx.keeps_rule("only evidence that outdates a vote starts a new round", rounds_are_due)
  proved require kept_challenge_rounds

  voting_rules(
    before.challenges,
    challenges,
    before.challenge_votes,
    challenge_votes,
    before.policy,
    policy,
    edit tx,
  )
}

fn challenge_starts_rightly(before: State, tx: Tx, challenge: Challenge) -> Bool {
  Objection { evidence, proposer, role, proposed_at } = challenge.proposal
  challenge.decision is none
    and is_challenger(tx, challenge.proposal)
    and proposed_at == tx.now
    and evidence.all(id => {
      before.evidence.get(id) is some(report)
        and (role == :scientist or report.observer == proposer)
    })
}

// Whether a challenge that has just been added or edited is pending, or else has earned its
// outcome. One that carries has dismissed every report that it names.
fn challenge_has_grounds(
  before: State,
  after: State,
  tx: Tx,
  id: Str,
  challenge: Challenge,
) -> Bool {
  decision = challenge.decision else return true
  Policy { quorum, scientists, .. } = before.policy
  decision.at == tx.now and decision.quorum == quorum and match decision.outcome {
    :carried => challenge.votes.count((_, vote) => vote.is_in_favor) >= quorum
      and challenge.votes.get(tx.user_id) is some(vote)
      and vote.is_in_favor
      and vote.cast_at == tx.now
      and challenge.proposal.evidence.all(
        report_id => after.evidence.get(report_id)?.dismissed_by == id
      )
    :rejected => scientists.size - challenge.votes.count((_, vote) => not vote.is_in_favor) < quorum
    :superseded => false
    :withdrawn => is_challenger(tx, challenge.proposal)
  }
}

// Whether this change carries the challenge, and the challenge names this very report.
fn report_was_dismissed_by_quorum(before: State, after: State, report_id: Str, id: Str) -> Bool {
  was = before.challenges.get(id) else return false
  now = after.challenges.get(id) else return false
  was.decision is none
    and now.decision?.outcome == :carried
    and was.proposal.evidence.has(report_id)
    and now.votes.count((_, vote) => vote.is_in_favor) >= before.policy.quorum
    and now.votes.all((name, _) => before.policy.scientists.has(name))
}

fn is_challenger(tx: Tx, objection: Objection) -> Bool {
  objection.proposer == tx.user_id
    and tx.role == match objection.role {
      :observer => access.observer_role
      :scientist => access.scientist_role
    }
}
