// What happens to the pending ballots when another carries.
import server/scenarios { anonymous, start, wait }
import ./observatory {
  cast, move_to, now, open_ballot, person, propose, public_level, refusal, shown, tally, unrest,
  with_server,
}

with scenarios

// Runs a scene with a quiet period of an hour.
fn with_short_quiet(scene: fn()) {
  with_server(() => {
    start(["QUIET_PERIOD=1h"])
    scene()
  })
}

fn carry(id: Str) {
  _ = cast("ann", id)
  expect cast("bo", id).text_at("status") == "carried"
}

fn pending_ids() -> List<Text> {
  pending = person("olga").get("/ballots/pending")
  List.filled_by(pending.int_at("ballots.size"), at => pending.text_at("ballots.{at}.id"))
}

// Ann proposes advisory, and Cy proposes warning and votes for it. Five minutes later, advisory
// carries. Returns the two ids.
fn carry_advisory_first() -> (Text, Text) {
  (advisory, warning) = (open_ballot("advisory"), propose("cy", "warning").text_at("id"))
  was = cast("cy", warning).body
  wait(5m)
  carry(advisory)
  expect shown(warning).body == was
  (advisory, warning)
}

test "a raise stays open with its votes when a lower one carries" {
  with_short_quiet(() => {
    (_, warning) = carry_advisory_first()
    kept = shown(warning)
    expect pending_ids() == [warning] and tally(kept) == "pending in round 1, 1 to 0"
    expect kept.text_at("from_level") == "normal" and kept.json_at("decided_at") == "null"

    wait(5m)
    expect tally(cast("bo", warning)) == "carried in round 1, 2 to 0"
    expect public_level() == "warning" and anonymous().get("/level").is_time_near("since", 0s)
  })
}

test "a raise outlasts several ballots, and their votes don't count toward it" {
  with_short_quiet(() => {
    (advisory, watch, warning) =
      (open_ballot("advisory"), open_ballot("watch"), open_ballot("warning"))
    for id in [watch, warning] { _ = cast("cy", id) }
    carry(advisory)
    expect pending_ids() == [warning, watch]

    expect cast("ann", watch).text_at("status") == "carried" and public_level() == "watch"
    expect tally(shown(warning)) == "pending in round 1, 1 to 0"
    expect shown(warning).text_at("votes.0.scientist") == "cy"
    expect tally(cast("cy", warning)) == "pending in round 1, 1 to 0"
    expect cast("ann", warning).text_at("status") == "carried" and public_level() == "warning"
  })
}

test "a downgrade that carries supersedes another downgrade, and leaves a raise open" {
  with_short_quiet(() => {
    _ = move_to("watch")
    (normal, advisory, warning) =
      (open_ballot("normal"), open_ballot("advisory"), open_ballot("warning"))
    for id in [advisory, warning] { _ = cast("cy", id) }
    carry(normal)
    expect shown(advisory).text_at("status") == "superseded"
    kept = shown(warning)
    expect tally(kept) == "pending in round 1, 1 to 0" and kept.text_at("from_level") == "watch"
    expect kept.text_at("votes.0.scientist") == "cy" and public_level() == "normal"
    expect cast("bo", warning).text_at("status") == "carried" and public_level() == "warning"
  })
}

test "a raise that the level has passed can't lower it during unrest" {
  with_short_quiet(() => {
    (watch, warning) = (open_ballot("watch"), open_ballot("warning"))
    _ = cast("cy", watch)
    _ = move_to("advisory")
    wait(5m)
    _ = unrest(now())
    carry(warning)
    expect shown(watch).text_at("status") == "superseded"
    expect refusal(cast("bo", watch)) == "409 decided" and public_level() == "warning"

    downgrade = open_ballot("watch")
    _ = cast("cy", downgrade)
    expect tally(cast("bo", downgrade)) == "pending in round 1, 2 to 0"
  })
}
