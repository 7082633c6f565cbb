// The rules that every change to the stored data has to pass, whichever route makes it.
part of state

pub State is saved_state.Stored {
  fn rules(before: State, after: State, edit tx: Tx) {
    // A new field won't compile until it's listed here.
    State {
      level,
      set_by,
      policy,
      last_unrest,
      evidence,
      ballots,
      votes,
      challenges,
      challenge_reasons,
      challenge_votes,
      challenge_withdrawals: _,
      last_challenges,
    } = after

    // The policy and the level

    // Any route could make a change that has no caller, but it couldn't act for the operator too.
    is_operator = tx.caller_id == "" and tx.user_id == access.operator_name
    policy_is_fixed = is_operator or policy == before.policy
    kept_policy = tx.keeps_rule("only the operator changes the policy", policy_is_fixed)
    proved require kept_policy

    has_quorum =
      (level == before.level and set_by == before.set_by) or was_carried_by_quorum(before, after)
    tx.guard_rule("the level changes only with a quorum", has_quorum)

    was_quiet = not level.is_below(before.level)
      or not (last_unrest is some(unrest) and tx.now - unrest < before.policy.quiet_period)
    tx.guard_rule("the level is lowered only after a quiet period", was_quiet)

    // Evidence

    evidence_is_fixed = evidence.all_changes(before.evidence, (_, was, now) => {
      was is not some(filed)
        or (now is some(report)
          and Evidence { ..report, dismissed_by: filed.dismissed_by } == filed)
    })

    kept_evidence = tx.keeps_rule("evidence stays on record", evidence_is_fixed)
    proved require kept_evidence

    own_reports = evidence.all_new_values(
      before.evidence,
      report => report.observer,
      name => name == tx.user_id and tx.role == access.observer_role,
    )

    kept_reports = tx.keeps_rule("evidence is filed by the observer that it names", own_reports)
    proved require kept_reports

    reports_are_dated = evidence.all_new_values(
      before.evidence,
      report => (report.observed_at, report.reported_at),
      ((observed_at, reported_at)) => reported_at == tx.now and observed_at <= tx.now + 5m,
    )

    kept_report_dates = tx.keeps_rule("a report is dated by the clock", reports_are_dated)
    proved require kept_report_dates

    votes_are_fresh = evidence.all_new_values(
      before.evidence,
      report => report.observed_at,
      observed_at => not has_pending_vote_since(after, observed_at)
        and after.challenges_voted_after(observed_at).is_empty(),
    )

    kept_fresh =
      tx.keeps_rule("new evidence leaves no pending vote that it predates", votes_are_fresh)
    proved require kept_fresh

    // This goes by the order of the changes and not by any date, so no clock can get around it.
    unrest_is_heeded = evidence.all_new_values(
      before.evidence,
      report => report.is_unrest,
      is_unrest => not is_unrest
        or not (level.is_below(before.level) or has_vote_on_lowering(after)),
    )

    kept_heeded =
      tx.keeps_rule("no vote from before a report of unrest lowers the level", unrest_is_heeded)
    proved require kept_heeded

    unrest_voids_doubt = evidence.all_new_values(
      before.evidence,
      report => report.is_unrest,
      is_unrest => not is_unrest
        or (after.voted_challenges().is_empty() and not decides_a_challenge(before, after)),
    )

    kept_voided =
      tx.keeps_rule("no vote from before a report of unrest dismisses anything", unrest_voids_doubt)
    proved require kept_voided

    // Ballots

    decided_is_final = ballots.all_old_rows(before.ballots, ballot => ballot.decision is none)
    kept_final = tx.keeps_rule("a decided ballot never changes", decided_is_final)
    proved require kept_final

    proposals_are_fixed = ballots.all_changes(before.ballots, (_, was, now) => {
      was is none or was?.proposal == now?.proposal
    })

    kept_proposals = tx.keeps_rule("a ballot's proposal never changes", proposals_are_fixed)
    proved require kept_proposals

    proposals_are_own = ballots.all_changes(before.ballots, (_, was, now) => {
      was is not none or (now is some(ballot) and is_proposed_rightly(before, tx, ballot))
    })

    kept_new = tx.keeps_rule("a ballot starts as a scientist's own proposal", proposals_are_own)
    proved require kept_new

    rounds_are_due = ballots.all_changes(before.ballots, (_, was, now) => {
      has_right_round(before, after, was, now, was is some(ballot) and would_lower(ballot))
    })
      and challenges.all_changes(before.challenges, (_, was, now) => {
        has_right_round(before, after, was, now, yields_to_unrest: true)
      })

    kept_rounds =
      tx.keeps_rule("only evidence that outdates a vote starts a new round", rounds_are_due)
    proved require kept_rounds

    voting_rules(before.ballots, ballots, before.votes, votes, before.policy, policy, edit tx)

    has_grounds = ballots.all_changes(before.ballots, (id, _, now) => {
      now is not some(ballot) or is_decided_rightly(before, after, tx, id, ballot)
    })

    tx.guard_rule("a ballot is decided only on its grounds", has_grounds)

    // A change that moves the level may not so much as edit a raise that's above the new one.
    raises_are_kept = level == before.level
      or ballots.all_old_rows(
        before.ballots,
        ballot => would_lower(ballot) or Int(ballot.proposal.to) <= Int(level),
      )

    kept_raises = tx.keeps_rule("a raise outlasts a ballot for a lower level", raises_are_kept)
    proved require kept_raises

    support_is_kept = ballots.all_changes(before.ballots, (_, was, now) => {
      now?.decision?.outcome != :withdrawn
        or was is not some(ballot)
        or would_lower(ballot)
        or ballot.votes.all((name, vote) => name == tx.user_id or not vote.is_in_favor)
    })

    kept_support =
      tx.keeps_rule("a withdrawal cancels nobody else's vote for a raise", support_is_kept)
    proved require kept_support

    // The rules about unrest go by what was proposed, so a raise mustn't turn into a downgrade.
    moves_as_proposed = level == before.level
      or (set_by is some(id)
        and ballots.get(id) is some(ballot)
        and would_lower(ballot) == (Int(level) < Int(before.level)))
    tx.guard_rule("a ballot moves the level the way that it was proposed", moves_as_proposed)

    // Challenges

    objections_are_fixed = challenges.all_changes(before.challenges, (_, was, now) => {
      was is none or was?.proposal == now?.proposal
    }) and challenge_reasons.all_old_rows(before.challenge_reasons, _ => false)

    kept_objections = tx.keeps_rule("a challenge's proposal never changes", objections_are_fixed)
    proved require kept_objections

    objections_are_own = challenges.all_changes(before.challenges, (_, was, now) => {
      was is not none or (now is some(challenge) and is_opened_rightly(before, tx, challenge))
    })

    kept_opened = tx.keeps_rule("a challenge is opened by someone who may", objections_are_own)
    proved require kept_opened

    // A new challenge becomes the last one of each of its reports, and stays so while it's pending.
    is_exclusive = challenges.all_changes(before.challenges, (id, was, now) => {
      was is not none
        or (now is some(challenge)
          and challenge.proposal.evidence.all(report_id => last_challenges.get(report_id) == id))
    })
      and last_challenges.all_old_rows(
        before.last_challenges,
        id => not before.is_pending_challenge(id),
      )

    kept_exclusive = tx.keeps_rule("a report is in one pending challenge at most", is_exclusive)
    proved require kept_exclusive

    challenges_are_final =
      challenges.all_old_rows(before.challenges, challenge => challenge.decision is none)
    kept_decided = tx.keeps_rule("a decided challenge never changes", challenges_are_final)
    proved require kept_decided

    dismissals_are_final =
      evidence.all_old_rows(before.evidence, report => report.dismissed_by is none)
    tx.guard_rule("a dismissal is final", dismissals_are_final)

    dismissals_have_quorum = evidence.all_changes(before.evidence, (id, _, now) => {
      now?.dismissed_by is not some(challenge_id)
        or was_dismissed_by_quorum(before, after, id, challenge_id)
    })

    tx.guard_rule("a report is dismissed only by a quorum", dismissals_have_quorum)

    challenges_have_grounds = challenges.all_changes(before.challenges, (id, _, now) => {
      now is not some(challenge) or is_settled_rightly(before, after, tx, id, challenge)
    })

    tx.guard_rule("a challenge is decided only on its grounds", challenges_have_grounds)

    voting_rules(
      before.challenges,
      challenges,
      before.challenge_votes,
      challenge_votes,
      before.policy,
      policy,
      edit tx,
    )

    // The `guard_rule`s are proved too, for every state that the server can reach.
    if not tx.skips_proof {
      // The harm itself, which is about the reports and doesn't trust `last_unrest`.
      proved require if before.is_valid() and Int(level) < Int(before.level) {
        every id: Text {
          if evidence.row(id) is some(report) and is_standing_unrest(report) {
            report.observed_at.micros() + before.policy.quiet_period.micros() <= tx.now.micros()
          }
        }
      }

      // The other harm, which doesn't trust the index: a vote outlasts a report of unrest, and
      // could go on to dismiss something.
      proved require every report_id: Text {
        if before.evidence.row(report_id) is none and evidence.row(report_id)?.is_unrest == true {
          every id: Text {
            if challenges.row(id) is some(challenge) and challenge.decision is none {
              challenge.votes.size == 0
            }
          }
        }
      }

      proved require if before.is_valid() { after.is_valid() }
      proved require if before.counts_recorded_votes() { after.counts_recorded_votes() }
      proved require if before.counts_recorded_challenge_votes() {
        after.counts_recorded_challenge_votes()
      }

      proved require if before.is_valid() { has_quorum }
      proved require if before.is_valid() { was_quiet }
      proved require if before.is_valid() { has_grounds }
      proved require if before.is_valid() { moves_as_proposed }
      proved require if before.is_valid() { dismissals_are_final }
      proved require if before.is_valid() { dismissals_have_quorum }
      proved require if before.is_valid() { challenges_have_grounds }
      proved require if before.accounts_for_level() { after.accounts_for_level() }
      proved require if before.accounts_for_unrest() { after.accounts_for_unrest() }
    }
  }
}

// The rules do their own counting, so that a slip in motion.stet isn't repeated here.
fn was_carried_by_quorum(before: State, after: State) -> Bool {
  id = after.set_by else return false
  was = before.ballots.get(id) else return false
  now = after.ballots.get(id) else return false
  was.decision is none
    and now.decision?.outcome == :carried
    and was.proposal.to == after.level
    and now.votes.count((_, vote) => vote.is_in_favor) >= before.policy.quorum
    and now.votes.all((name, _) => before.policy.scientists.has(name))
}

// Whether this change carries the challenge, and the challenge names this very report.
fn was_dismissed_by_quorum(before: State, after: State, report_id: Str, id: Str) -> Bool {
  was = before.challenges.get(id) else return false
  now = after.challenges.get(id) else return false
  was.decision is none
    and now.decision?.outcome == :carried
    and was.proposal.evidence.has(report_id)
    and now.votes.count((_, vote) => vote.is_in_favor) >= before.policy.quorum
    and now.votes.all((name, _) => before.policy.scientists.has(name))
}

// Whether a ballot that has just been added or edited is pending, or else has earned its outcome.
fn is_decided_rightly(before: State, after: State, tx: Tx, id: Str, ballot: Ballot) -> Bool {
  decision = ballot.decision else return true
  Policy { quorum, scientists, .. } = before.policy
  has_moved = after.level != before.level
  decision.at == tx.now and decision.quorum == quorum and match decision.outcome {
    // It never carries by itself, but only with the caller's vote in favor.
    :carried => has_moved
      and after.set_by == id
      and was_carried_by_quorum(before, after)
      and ballot.votes.get(tx.user_id) is some(vote)
      and vote.is_in_favor
      and vote.cast_at == tx.now
    :rejected => scientists.size - ballot.votes.count((_, vote) => not vote.is_in_favor) < quorum
    :superseded => has_moved
    :withdrawn => is_scientist(tx, ballot.proposal.proposer)
  }
}

// The same for a challenge. One that carries has dismissed every report that it names.
fn is_settled_rightly(before: State, after: State, tx: Tx, id: Str, challenge: Challenge) -> Bool {
  decision = challenge.decision else return true
  Policy { quorum, scientists, .. } = before.policy
  decision.at == tx.now and decision.quorum == quorum and match decision.outcome {
    :carried => challenge.votes.count((_, vote) => vote.is_in_favor) >= quorum
      and challenge.votes.get(tx.user_id) is some(vote)
      and vote.is_in_favor
      and vote.cast_at == tx.now
      and challenge.proposal.evidence.all(
        report_id => after.evidence.get(report_id)?.dismissed_by == id
      )
    :rejected => scientists.size - challenge.votes.count((_, vote) => not vote.is_in_favor) < quorum
    :superseded => false
    :withdrawn => is_proposer(tx, challenge.proposal)
  }
}

fn is_proposed_rightly(before: State, tx: Tx, ballot: Ballot) -> Bool {
  Proposal { from, to, proposer, proposed_at, .. } = ballot.proposal
  ballot.decision is none
    and from == before.level
    and to != from
    and is_scientist(tx, proposer)
    and proposed_at == tx.now
}

fn is_opened_rightly(before: State, tx: Tx, challenge: Challenge) -> Bool {
  Objection { evidence, proposer, role, proposed_at } = challenge.proposal
  challenge.decision is none
    and is_proposer(tx, challenge.proposal)
    and proposed_at == tx.now
    and evidence.all(id => {
      before.evidence.get(id) is some(report)
        and (role == :scientist or report.observer == proposer)
    })
}

fn is_proposer(tx: Tx, objection: Objection) -> Bool {
  objection.proposer == tx.user_id
    and tx.role == match objection.role {
      :observer => access.observer_role
      :scientist => access.scientist_role
    }
}

// An observer may have a scientist's name, so the role matters too.
fn is_scientist(tx: Tx, name: Str) -> Bool {
  name == tx.user_id and tx.role == access.scientist_role
}

// A new round begins with no votes, and names a new report. That either predates one of the last
// round's votes, or is of unrest and came after a vote on a downgrade or a challenge.
fn has_right_round<P: Proposed + Copy + Owned>(
  before: State,
  after: State,
  was: Motion<P>?,
  now: Motion<P>?,
  yields_to_unrest: Bool,
) -> Bool {
  motion = now else return true
  earlier = was else return motion.round == 1 and motion.reopened_by is none
  if motion.round == earlier.round { return motion.reopened_by == earlier.reopened_by }

  id = motion.reopened_by else return false
  report = after.evidence.get(id) else return false
  motion.round == earlier.round + 1
    and motion.votes.is_empty()
    and not before.evidence.has(id)
    and (earlier.votes.any((_, vote) => report.observed_at < vote.cast_at)
      or (report.is_unrest and yields_to_unrest and not earlier.votes.is_empty()))
}

fn has_pending_vote_since(state: State, time: Moment) -> Bool {
  pending = state.ballots.all_with_key(it => it.status, "pending").values()
  pending.any(ballot => ballot.votes.any((_, vote) => vote.cast_at > time))
}

fn has_vote_on_lowering(state: State) -> Bool {
  pending = state.ballots.all_with_key(it => it.status, "pending").values()
  pending.any(ballot => would_lower(ballot) and not ballot.votes.is_empty())
}

fn decides_a_challenge(before: State, after: State) -> Bool {
  not after.challenges.all_changes(before.challenges, (_, _, now) => now?.decision is none)
}

fn would_lower(ballot: Ballot) -> Bool { Int(ballot.proposal.to) < Int(ballot.proposal.from) }
