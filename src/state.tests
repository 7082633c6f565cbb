// These tests break each rule in `State.rules` on purpose. The routes never do, so nothing else
// would notice if a rule were weakened or removed.
import ./motion { Outcome }
import ./policy { Quorum }

const noon = Moment.from_seconds(1_800_014_400)
const no_grounds = "a ballot is decided only on its grounds"

// ---- Helpers that try an edit against the rules ----

// Returns the name of the rule that an edit at noon breaks, or "" if it's allowed.
fn broken_rule(before: State, user: Str, role: Int, make_edit: fn(edit State)) -> Text {
  var tx = saved_state.fake_tx(user, noon, role)
  broken_in(edit tx, before, make_edit)
}

fn broken_in(edit tx: Tx, before: State, make_edit: fn(edit State)) -> Text {
  var after = copy before
  make_edit(edit after)
  saved_state.run_rules(before, after, edit tx)
  if tx.broken_rule is some(broken) { "{broken.text()}" } else { "" }
}

fn as_operator(before: State, make_edit: fn(edit State)) -> Text {
  var tx = saved_state.fake_tx("", noon)
  saved_state.act_as(edit tx, access.operator_name)
  broken_in(edit tx, before, make_edit)
}

fn as_olga(before: State, make_edit: fn(edit State)) -> Text {
  broken_rule(before, "olga", access.observer_role, make_edit)
}

fn as_bo(before: State, make_edit: fn(edit State)) -> Text {
  broken_rule(before, "bo", access.scientist_role, make_edit)
}

// ---- Helpers that make rows, and the states to start from ----

fn seen(observed_at: Moment, is_unrest: Bool) -> Evidence {
  Evidence { observer: "olga", description: "steam", is_unrest, observed_at, reported_at: noon }
}

fn yes(scientist: Str) -> Vote {
  Vote { scientist, round: 1, is_in_favor: true, cast_at: noon }
}

fn doubt(proposer: Str, role: access.Role, report: Str = "first") -> Objection {
  Objection { evidence: [report], proposer, role, proposed_at: noon }
}

// The level is watch, and ballot "b" has one of the two votes that it needs.
fn half_way(to: Level, unrest: Moment = noon - 100h) -> State {
  var state = State { level: :watch }
  state.adopt(Policy { quorum: 2, quiet_period: 24h, scientists: Set.of(["ann", "bo", "cy"]) })
  state.file_evidence("first", seen(unrest, true))
  state.open_ballot("b", "ann", to, "tremor", noon)
  state.vote_on_ballot("b", "v1", yes("ann"))
  state
}

// As `half_way` to normal, and Olga has challenged her report "first" in challenge "c".
fn challenged() -> State {
  var state = half_way(:normal, unrest: noon - 1h)
  state.open_challenge("c", doubt("olga", :observer), "cloud")
  state
}

// As `challenged`, and the challenge has one of the two votes that it needs.
fn half_dismissed() -> State {
  var state = challenged()
  state.vote_on_challenge("c", "v1", yes("ann"))
  state
}

// ---- Helpers that edit a state as no route would ----

fn edit_ballot(edit state: State, change: fn(edit Ballot)) { _ = state.ballots.update("b", change) }

// Carries ballot "b" with these further votes, whatever they add up to.
fn force(edit state: State, to: Level, votes: [Vote]) {
  _ = state.ballots.update("b", ballot => {
    for vote in votes { ballot.votes[vote.scientist] = Box.of(vote) }
    ballot.decision = Decision { outcome: :carried, at: noon, quorum: 2 }
  })

  for vote in votes { state.votes.insert(("b", vote.scientist), vote) }
  state.level = to
  state.set_by = "b"
}

// Puts a vote on ballot "b" and in the record, without asking whether it should be taken.
fn stuff(edit state: State, counted: Vote, recorded: Vote) {
  edit_ballot(edit state, ballot => ballot.votes[counted.scientist] = Box.of(counted))
  state.votes.insert(("b", "v2"), recorded)
}

// Starts this round of ballot "b", and blames that on a report.
fn reopen(edit state: State, round: Int, report: Str) {
  edit_ballot(edit state, ballot => ballot = Ballot {
    proposal: ballot.proposal,
    round,
    reopened_by: report,
  })
}

fn close(edit state: State, outcome: Outcome, at: Moment = noon, quorum: Quorum = 2) {
  edit_ballot(edit state, ballot => ballot.decision = Decision { outcome, at, quorum })
}

fn edit_challenge(edit state: State, change: fn(edit Challenge)) {
  _ = state.challenges.update("c", change)
}

fn mark_dismissed(edit state: State, report_id: Str, challenge_id: Text?) {
  _ = state.evidence.update(report_id, report => report.dismissed_by = challenge_id)
}

// Carries challenge "c" with these further votes, whatever they add up to.
fn force_dismissal(edit state: State, votes: [Vote]) {
  edit_challenge(edit state, challenge => {
    for vote in votes { challenge.votes[vote.scientist] = Box.of(vote) }
    challenge.decision = Decision { outcome: :carried, at: noon, quorum: 2 }
  })

  for vote in votes { state.challenge_votes.insert(("c", vote.scientist), vote) }
  state.dismiss(["first"], "c")
}

// ---- The policy and the level (state_level_rules.stet) ----

test "only the operator changes the policy" {
  before = half_way(:warning)
  weaker = each(
    Policy { ..before.policy, quorum: 1 },
    Policy { ..before.policy, quiet_period: 0s },
    Policy { ..before.policy, scientists: Set.of(["ann", "bo", "cy", "olga"]) },
  )

  // These are a scientist, a change with no caller, and someone who has the operator's name.
  user = each("bo", "", access.operator_name)
  expect as_operator(before, state => state.adopt(weaker)) == ""
  expect broken_rule(before, user, access.scientist_role, state => state.adopt(weaker))
    == "only the operator changes the policy"
}

test "the level changes only with a quorum" {
  (before, rule) = (half_way(:warning), "the level changes only with a quorum")
  against = Vote { ..yes("bo"), is_in_favor: false }
  expect as_bo(before, state => force(edit state, :warning, [yes("bo")])) == ""
  expect as_bo(before, state => state.level = :warning) == rule
  expect as_bo(before, state => force(edit state, :warning, [against])) == rule
  expect as_bo(before, state => force(edit state, :normal, [yes("bo")])) == rule
  expect as_olga(before, state => force(edit state, :warning, [yes("olga")])) == rule
}

test "the ballot that set the level changes only with the level" {
  expect as_bo(half_way(:warning), state => state.set_by = "b")
    == "the level changes only with a quorum"
}

test "the level is lowered only after a quiet period" {
  (age, rule) = each((24h, ""), (24h - 1us, "the level is lowered only after a quiet period"))
  before = half_way(:normal, unrest: noon - age)
  expect as_bo(before, state => force(edit state, :normal, [yes("bo")])) == rule
}

// ---- Reports, and the votes that they outdate (state_evidence_rules.stet) ----

test "evidence stays on record" {
  var before = State {}
  before.file_evidence("e", seen(noon, true))
  rule = "evidence stays on record"
  expect as_olga(before, state => state.evidence.remove("e")) == rule
  expect as_olga(before, state => state.evidence.put("e", seen(noon, false))) == rule
}

test "evidence is filed by the observer that it names" {
  (name, role) = each(("omar", access.observer_role), ("olga", access.scientist_role))
  expect as_olga(State {}, state => state.file_evidence("e", seen(noon, true))) == ""
  expect broken_rule(State {}, name, role, state => state.file_evidence("e", seen(noon, true)))
    == "evidence is filed by the observer that it names"
}

test "a report is dated by the clock" {
  rule = "a report is dated by the clock"
  misdated =
    each(seen(noon + 5m + 1us, true), Evidence { ..seen(noon, true), reported_at: noon - 1us })
  expect as_olga(State {}, state => state.file_evidence("e", seen(noon + 5m, true))) == ""
  expect as_olga(State {}, state => state.file_evidence("e", misdated)) == rule
}

test "new evidence leaves no pending vote that it predates" {
  (before, late) = (half_way(:warning), seen(noon - 1us, false))
  expect as_olga(before, state => state.file_evidence("e", late)) == ""
  expect as_olga(before, state => state.evidence.insert("e", late))
    == "new evidence leaves no pending vote that it predates"
}

test "no vote from before a report of unrest lowers the level" {
  rule = "no vote from before a report of unrest lowers the level"
  (to, is_unrest, broken) =
    each((Level.normal, true, rule), (Level.normal, false, ""), (Level.warning, true, ""))
  report = seen(noon + each(0s, 5m), is_unrest)
  expect as_olga(half_way(to), state => state.evidence.insert("e", report)) == broken
}

test "a change that files unrest can't lower the level too" {
  expect as_olga(half_way(:normal), state => {
    state.evidence.insert("e", seen(noon - 100h, true))
    force(edit state, :normal, [yes("bo")])
  }) == "no vote from before a report of unrest lowers the level"
}

// These reports are filed without reopening anything. Ballot "b" is out of the way.
test "evidence leaves no stale vote on a challenge" {
  (report, broken) = each(
    (seen(noon, false), ""),
    (seen(noon - 1us, false), "new evidence leaves no pending vote that it predates"),
    (seen(noon + 5m, true), "no vote from before a report of unrest dismisses anything"),
  )

  var before = half_dismissed()
  before.withdraw_ballot("b", "ann", noon)
  expect as_olga(before, state => state.file_evidence("e", report)) == ""
  expect as_olga(before, state => state.evidence.insert("e", report)) == broken
}

test "a change that files unrest can't carry a challenge too" {
  var before = half_dismissed()
  before.withdraw_ballot("b", "ann", noon)
  expect as_olga(before, state => {
    state.evidence.insert("e", seen(noon, true))
    force_dismissal(edit state, [yes("bo")])
  }) == "no vote from before a report of unrest dismisses anything"
}

// ---- How a ballot starts and ends (state_ballot_rules.stet) ----

test "a ballot starts as a scientist's own proposal" {
  rule = "a ballot starts as a scientist's own proposal"
  fair = Proposal { from: :normal, to: :watch, proposer: "bo", reason: "tremor", proposed_at: noon }
  (proposal, role, broken) = each(
    (fair, access.scientist_role, ""),
    (fair, access.observer_role, rule),
    (Proposal { ..fair, proposer: "ann" }, access.scientist_role, rule),
    (Proposal { ..fair, from: :warning }, access.scientist_role, rule),
    (Proposal { ..fair, to: :normal }, access.scientist_role, rule),
    (Proposal { ..fair, proposed_at: noon - 1h }, access.scientist_role, rule),
  )

  expect broken_rule(State {}, "bo", role, state => state.ballots.insert("b", Ballot { proposal }))
    == broken
}

test "a ballot's proposal never changes" {
  expect as_bo(half_way(:warning), state => {
    _ = state.ballots.update("b", ballot => ballot.proposal.to = :normal)
  }) == "a ballot's proposal never changes"
}

test "a decided ballot never changes" {
  var before = half_way(:warning)
  before.vote_on_ballot("b", "v2", yes("bo"))
  rule = "a decided ballot never changes"
  expect as_bo(before, state => state.ballots.remove("b")) == rule
  expect as_bo(before, state => {
    _ = state.ballots.update("b", ballot => ballot.votes.clear())
  }) == rule
}

test "a ballot isn't decided without grounds" {
  expect as_bo(half_way(:warning), state => close(edit state, each(Outcome.all))) == no_grounds
}

test "a ballot with a quorum can't be marked as carried without setting the level" {
  expect as_bo(half_way(:warning), state => {
    stuff(edit state, yes("bo"), yes("bo"))
    close(edit state, :carried)
  }) == no_grounds
}

test "a ballot can't carry along with another, or on a vote that isn't the caller's" {
  var before = half_way(:warning)
  before.open_ballot("other", "ann", :advisory, "tremor", noon)
  expect as_bo(before, state => {
    force(edit state, :warning, [yes("bo")])
    _ = state.ballots.update("other", ballot => ballot.decide(:carried, before.policy, noon))
  }) == no_grounds

  stuff(edit before, yes("cy"), yes("cy"))
  expect as_bo(before, state => force(edit state, :warning, [])) == no_grounds
}

test "a raise outlasts a ballot for a lower level" {
  rule = "a raise outlasts a ballot for a lower level"
  (other, broken) = each((Level.warning, rule), (Level.advisory, ""))
  var before = half_way(:normal)
  before.open_ballot("other", "ann", other, "tremor", noon)
  expect as_bo(before, state => state.vote_on_ballot("b", "v2", yes("bo")) catch _ {}) == ""
  expect as_bo(before, state => {
    force(edit state, :normal, [yes("bo")])
    _ = state.ballots.update("other", ballot => ballot.decide(:superseded, before.policy, noon))
  }) == broken
}

// Ballot "b" is left pending here though the level has passed it, as no route leaves one.
test "a ballot moves the level the way that it was proposed" {
  (from, level) = each((Level.normal, Level.watch), (Level.watch, Level.normal))
  var before = half_way(:advisory)
  edit_ballot(edit before, ballot => ballot.proposal.from = from)
  before.level = level
  expect as_bo(before, state => force(edit state, :advisory, [yes("bo")]))
    == "a ballot moves the level the way that it was proposed"
}

test "a withdrawal is the proposing scientist's, and has the time and the quorum" {
  (role, at, quorum, broken) = each(
    (access.scientist_role, noon, 2, ""),
    (access.observer_role, noon, 2, no_grounds),
    (access.scientist_role, noon - 1h, 2, no_grounds),
    (access.scientist_role, noon, 1, no_grounds),
  )

  expect broken_rule(
    half_way(:warning),
    "ann",
    role,
    state => close(edit state, :withdrawn, at, quorum),
  ) == broken
}

test "a withdrawal cancels nobody else's vote for a raise" {
  (to, is_in_favor) = (each(Level.normal, Level.warning), each(true, false))
  var before = half_way(to)
  vote = Vote { ..yes("bo"), is_in_favor }
  stuff(edit before, vote, vote)
  rule = "a withdrawal cancels nobody else's vote for a raise"
  expect broken_rule(before, "ann", access.scientist_role, state => close(edit state, :withdrawn))
    == if to == :warning and is_in_favor { rule } else { "" }
}

// ---- How a challenge starts and ends (state_challenge_rules.stet) ----

test "a challenge is opened by someone who may" {
  (observer, scientist) = (access.observer_role, access.scientist_role)
  (user, role, proposal, is_allowed) = each(
    ("olga", observer, doubt("olga", :observer), true),
    ("bo", scientist, doubt("bo", :scientist), true),
    ("omar", observer, doubt("omar", :observer), false),
    ("omar", observer, doubt("olga", :observer), false),
    ("omar", observer, doubt("omar", :scientist), false),
    ("bo", scientist, doubt("bo", :scientist, report: "missing"), false),
    ("bo", scientist, Objection { ..doubt("bo", :scientist), proposed_at: noon - 1h }, false),
  )

  expect broken_rule(half_way(:normal), user, role, state => {
    state.challenges.insert("c", Challenge { proposal })
    state.last_challenges.put(proposal.evidence[0], "c")
  }) == if is_allowed { "" } else { "a challenge is opened by someone who may" }
}

test "a challenge's proposal never changes" {
  (before, rule) = (challenged(), "a challenge's proposal never changes")
  expect as_bo(before, state => state.challenges.remove("c")) == rule
  expect as_bo(before, state => state.challenge_reasons.put("c", "fog")) == rule
  expect as_bo(before, state => {
    edit_challenge(edit state, challenge => challenge.proposal.evidence = ["other"])
  }) == rule
}

test "a report is in one pending challenge at most" {
  (before, rule) = (challenged(), "a report is in one pending challenge at most")
  takes_over = each(true, false)
  expect as_bo(before, state => {
    state.challenges.insert("d", Challenge { proposal: doubt("bo", :scientist) })
    if takes_over { state.last_challenges.put("first", "d") }
  }) == rule
}

test "a decided challenge never changes" {
  var before = challenged()
  before.withdraw_challenge("c", "olga", :observer, noon)
  expect as_olga(before, state => {
    edit_challenge(edit state, challenge => challenge.decision = none)
  }) == "a decided challenge never changes"
}

test "a challenge is decided only on its grounds" {
  (before, rule) = (half_dismissed(), "a challenge is decided only on its grounds")
  (outcome, role) = (each(Outcome.all), each(access.observer_role, access.scientist_role))
  expect broken_rule(before, "olga", role, state => {
    edit_challenge(edit state, challenge => challenge.decide(outcome, before.policy, noon))
  }) == if outcome == :withdrawn and role == access.observer_role { "" } else { rule }

  expect as_bo(before, state => {
    force_dismissal(edit state, [yes("bo")])
    mark_dismissed(edit state, "first", none)
  }) == rule
}

test "a report is dismissed only by a quorum" {
  (before, rule) = (half_dismissed(), "a report is dismissed only by a quorum")
  against = Vote { ..yes("bo"), is_in_favor: false }
  expect as_bo(before, state => force_dismissal(edit state, [yes("bo")])) == ""
  expect as_bo(before, state => force_dismissal(edit state, [against])) == rule
  expect as_olga(before, state => force_dismissal(edit state, [yes("olga")])) == rule
  expect as_bo(before, state => mark_dismissed(edit state, "first", each("c", "b"))) == rule
  expect as_olga(State {}, state => {
    state.evidence.insert("e", Evidence { ..seen(noon, true), dismissed_by: "c" })
  }) == rule
}

test "a quorum dismisses only the reports that it voted on" {
  var before = half_dismissed()
  before.evidence.insert("other", seen(noon - 2h, true))
  expect as_bo(before, state => {
    force_dismissal(edit state, [yes("bo")])
    mark_dismissed(edit state, "other", "c")
  }) == "a report is dismissed only by a quorum"
}

test "a dismissal is final, and changes nothing else in a report" {
  var before = half_dismissed()
  expect as_bo(before, state => {
    force_dismissal(edit state, [yes("bo")])
    _ = state.evidence.update("first", report => report.description = "a cloud")
  }) == "evidence stays on record"

  force_dismissal(edit before, [yes("bo")])
  expect as_bo(before, state => mark_dismissed(edit state, "first", none)) == "a dismissal is final"
}

// ---- Votes and rounds on a ballot (state_voting_rules.stet) ----

test "votes stay on record" {
  (before, rule) = (half_way(:warning), "votes stay on record")
  expect as_bo(before, state => state.votes.remove(("b", "v1"))) == rule
  expect as_bo(before, state => state.votes.put(("b", "v1"), yes("bo"))) == rule
}

test "a vote is cast by the scientist that it counts for" {
  expect as_bo(half_way(:warning), state => force(edit state, :warning, [yes("cy")]))
    == "a vote is cast by the scientist that it counts for"
}

test "a recorded vote is the duty scientist's own" {
  (user, role, name) = each(
    ("cy", access.scientist_role, "bo"),
    ("bo", access.observer_role, "bo"),
    ("di", access.scientist_role, "di"),
  )

  expect broken_rule(half_way(:warning), user, role, state => {
    state.votes.insert(("b", "v2"), yes(name))
  }) == "a recorded vote is the duty scientist's own"
}

test "a vote is dated by the clock" {
  (before, rule) = (half_way(:warning), "a vote is dated by the clock")
  misdated = Vote { ..yes("bo"), cast_at: noon + each(-1h, -1us, 1us) }
  expect as_bo(before, state => state.vote_on_ballot("b", "v2", yes("bo")) catch _ {}) == ""
  expect as_bo(before, state => state.vote_on_ballot("b", "v2", misdated) catch _ {}) == rule
}

test "a vote that counts is on record" {
  expect as_bo(half_way(:warning), state => {
    edit_ballot(edit state, ballot => ballot.votes["bo"] = Box.of(yes("bo")))
  }) == "a vote that counts is on record"
}

test "a vote is recorded as it counts, in the current round" {
  (before, rule) = (half_way(:warning), "a vote is recorded as it counts, in the current round")
  other = each(Vote { ..yes("bo"), is_in_favor: false }, Vote { ..yes("bo"), cast_at: noon - 1h })
  misplaced = Vote { ..yes("bo"), round: each(0, 2) }
  expect as_bo(before, state => stuff(edit state, yes("bo"), yes("bo"))) == ""
  expect as_bo(before, state => stuff(edit state, counted: other, recorded: yes("bo"))) == rule
  expect as_bo(before, state => stuff(edit state, misplaced, misplaced)) == rule
  expect as_bo(before, state => state.votes.insert((each("b", "x"), "v2"), yes("bo"))) == rule
}

test "nobody's vote is dropped within a round" {
  (before, rule) = (half_way(:warning), "nobody's vote is dropped within a round")
  expect broken_rule(before, each("ann", "bo"), access.scientist_role, state => {
    edit_ballot(edit state, ballot => ballot.votes.clear())
  }) == rule

  without_ann = Policy { ..before.policy, scientists: Set.of(["bo", "cy"]) }
  expect as_operator(before, state => state.adopt(without_ann)) == ""
  expect as_operator(before, state => edit_ballot(edit state, ballot => ballot.votes.clear()))
    == rule
}

test "only evidence that outdates a vote starts a new round" {
  (before, rule) = (half_way(:warning), "only evidence that outdates a vote starts a new round")
  (observed_at, round, report, broken) = each(
    (noon - 1us, 2, "e", ""),
    (noon, 2, "e", rule),
    (noon - 1us, 3, "e", rule),
    (noon - 1us, 2, "first", rule),  // That one was on record before the vote.
    (noon - 1us, 2, "missing", rule),
  )

  expect as_olga(before, state => {
    state.evidence.insert("e", seen(observed_at, false))
    reopen(edit state, round, report)
  }) == broken

  expect as_bo(before, state => edit_ballot(edit state, ballot => ballot.reopened_by = "first"))
    == rule
}

test "evidence that isn't late starts a round only if it's unrest, on a downgrade with a vote" {
  (to, is_unrest, has_vote) =
    (each(Level.normal, Level.warning), each(true, false), each(true, false))
  var before = half_way(to)
  if not has_vote { edit_ballot(edit before, ballot => ballot.votes.clear()) }
  is_due = to == :normal and is_unrest and has_vote
  expect as_olga(before, state => {
    state.evidence.insert("e", seen(noon, is_unrest))
    reopen(edit state, 2, "e")
  }) == if is_due { "" } else { "only evidence that outdates a vote starts a new round" }
}

test "a new round keeps no vote, even one that the evidence doesn't predate" {
  var before = half_way(:warning)
  before.vote_on_ballot("b", "v2", Vote { ..yes("cy"), is_in_favor: false, cast_at: noon - 2h })
  expect as_olga(before, state => {
    state.file_evidence("e", seen(noon - 1h, false))
    kept = before.votes.get(("b", "v2")) else panic("Cy has voted")
    edit_ballot(edit state, ballot => ballot.votes["cy"] = Box.of(kept))
  }) == "only evidence that outdates a vote starts a new round"
}

// ---- Votes and rounds on a challenge (state_voting_rules.stet) ----

test "votes on a challenge stay on record" {
  var before = challenged()
  before.vote_on_challenge("c", "v1", yes("ann"))
  rule = "votes stay on record"
  expect as_bo(before, state => state.challenge_votes.remove(("c", "v1"))) == rule
  expect as_bo(before, state => state.challenge_votes.put(("c", "v1"), yes("bo"))) == rule
}

test "a vote on a challenge is held to the rules for one on a ballot" {
  (counted, recorded, broken) = each<(Vote, Vote?, Str)>(
    (yes("bo"), some(yes("bo")), ""),
    (yes("cy"), some(yes("bo")), "a vote is cast by the scientist that it counts for"),
    (yes("bo"), some(yes("cy")), "a recorded vote is the duty scientist's own"),
    (yes("bo"), some(Vote { ..yes("bo"), cast_at: noon - 1us }), "a vote is dated by the clock"),
    (yes("bo"), none, "a vote that counts is on record"),
    (
      yes("bo"),
      some(Vote { ..yes("bo"), round: 2 }),
      "a vote is recorded as it counts, in the current round",
    ),
  )

  expect as_bo(half_dismissed(), state => {
    edit_challenge(edit state, challenge => challenge.votes[counted.scientist] = Box.of(counted))
    if recorded is some(vote) { state.challenge_votes.insert(("c", "v2"), vote) }
  }) == broken
}

test "nobody's vote on a challenge is dropped within a round" {
  expect as_bo(half_dismissed(), state => {
    edit_challenge(edit state, challenge => challenge.votes.clear())
  }) == "nobody's vote is dropped within a round"
}

test "only evidence that outdates a vote reopens a challenge" {
  expect as_olga(half_dismissed(), state => {
    state.evidence.insert("e", seen(noon, false))
    edit_challenge(edit state, challenge => challenge.reopen_if_stale("e", noon, is_unrest: true))
  }) == "only evidence that outdates a vote starts a new round"
}
