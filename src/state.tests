// These tests break each rule in `State.rules` on purpose. The routes never do, so nothing else
// would notice if a rule were weakened or removed.

const noon = Moment.from_seconds(1_800_014_400)

// Returns the name of the rule that an edit at noon breaks, or "" if it's allowed.
fn broken_rule(before: State, user: Str, role: Int, make_edit: fn(edit State)) -> Text {
  var after = copy before, tx = saved_state.fake_tx(user, noon, role)
  make_edit(edit after)
  saved_state.run_rules(before, after, edit tx)
  if tx.broken_rule is some(broken) { "{broken.text()}" } else { "" }
}

fn as_olga(before: State, make_edit: fn(edit State)) -> Text {
  broken_rule(before, "olga", access.observer_role, make_edit)
}

fn seen(observed_at: Moment, is_unrest: Bool) -> Evidence {
  Evidence { observer: "olga", description: "steam", is_unrest, observed_at, reported_at: noon }
}

test "evidence stays on record" {
  var before = State {}
  before.file_evidence("e", seen(noon, true))
  rule = "evidence stays on record"
  expect as_olga(before, state => state.evidence.remove("e")) == rule
  expect as_olga(before, state => state.evidence.put("e", seen(noon, false))) == rule
}

test "evidence is filed by the observer that it names" {
  (name, role) = each(("omar", access.observer_role), ("olga", access.scientist_role))
  expect as_olga(State {}, state => state.file_evidence("e", seen(noon, true))) == ""
  expect broken_rule(State {}, name, role, state => state.file_evidence("e", seen(noon, true)))
    == "evidence is filed by the observer that it names"
}
