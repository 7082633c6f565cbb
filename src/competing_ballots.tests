// What happens to the pending ballots when another carries.
import server/scenarios { anonymous, start, wait }
import ./observatory {
  carry, cast, file_calm, file_unrest, listed, move_to, now, open_ballot, person, propose,
  public_level, refusal, shown, tally, tokens, with_short_quiet, withdraw_ballot,
}

with scenarios

fn pending_ballots() -> List<Text> {
  listed(person("olga").get("/ballots/pending"), "ballots", "id")
}

// Ann proposes advisory, and Cy proposes warning and votes for it. Five minutes later, advisory
// carries. Returns the two ids.
fn carry_advisory_first() -> (Text, Text) {
  (advisory, warning) = (open_ballot("advisory"), propose("cy", "warning").text_at("id"))
  was = cast("cy", warning).body
  wait(5m)
  carry(advisory)
  expect shown(warning).body == was
  (advisory, warning)
}

test "a raise stays open with its votes when a lower one carries" {
  with_short_quiet("normal", () => {
    (_, warning) = carry_advisory_first()
    kept = shown(warning)
    expect pending_ballots() == [warning] and tally(kept) == "pending in round 1, 1 to 0"
    expect kept.text_at("from_level") == "normal" and kept.json_at("decided_at") == "null"

    wait(5m)
    expect tally(cast("bo", warning)) == "carried in round 1, 2 to 0"
    expect public_level() == "warning" and anonymous().get("/level").is_time_near("since", 0s)
  })
}

test "a raise outlasts several ballots, and their votes don't count toward it" {
  with_short_quiet("normal", () => {
    (advisory, watch, warning) =
      (open_ballot("advisory"), open_ballot("watch"), open_ballot("warning"))
    for id in [watch, warning] { _ = cast("cy", id) }
    carry(advisory)
    expect pending_ballots() == [warning, watch]

    expect cast("ann", watch).text_at("status") == "carried" and public_level() == "watch"
    expect tally(shown(warning)) == "pending in round 1, 1 to 0"
    expect shown(warning).text_at("votes.0.scientist") == "cy"
    expect tally(cast("cy", warning)) == "pending in round 1, 1 to 0"
    expect cast("ann", warning).text_at("status") == "carried" and public_level() == "warning"
  })
}

test "a downgrade that carries supersedes another downgrade, and leaves a raise open" {
  with_short_quiet("watch", () => {
    (normal, advisory, warning) =
      (open_ballot("normal"), open_ballot("advisory"), open_ballot("warning"))
    for id in [advisory, warning] { _ = cast("cy", id) }
    carry(normal)
    expect shown(advisory).text_at("status") == "superseded"
    kept = shown(warning)
    expect tally(kept) == "pending in round 1, 1 to 0" and kept.text_at("from_level") == "watch"
    expect kept.text_at("votes.0.scientist") == "cy" and public_level() == "normal"
    expect cast("bo", warning).text_at("status") == "carried" and public_level() == "warning"
  })
}

test "a raise that the level has passed can't lower it during unrest" {
  with_short_quiet("normal", () => {
    (watch, warning) = (open_ballot("watch"), open_ballot("warning"))
    _ = cast("cy", watch)
    _ = move_to("advisory")
    wait(5m)
    _ = file_unrest(now())
    carry(warning)
    expect shown(watch).text_at("status") == "superseded"
    expect refusal(cast("bo", watch)) == "409 decided" and public_level() == "warning"

    downgrade = open_ballot("watch")
    _ = cast("cy", downgrade)
    expect tally(cast("bo", downgrade)) == "pending in round 1, 2 to 0"
  })
}

test "only evidence that predates a vote reopens a raise that stayed open" {
  with_short_quiet("normal", () => {
    ten = now()
    (advisory, warning) = carry_advisory_first()
    decided = shown(advisory).body
    wait(5m)
    _ = file_unrest(ten + 2m)
    kept = shown(warning)
    expect tally(kept) == "pending in round 1, 1 to 0"
    expect kept.json_at("blocked_until") == "null" and kept.json_at("blocked_by") == "null"

    wait(5m)
    late = file_calm(ten - 5m)
    expect tally(shown(warning)) == "pending in round 2, 0 to 0"
    expect shown(warning).text_at("reopened_by") == late and shown(advisory).body == decided

    wait(5m)
    _ = cast("cy", warning, round: 2)
    expect tally(cast("bo", warning, round: 2)) == "carried in round 2, 2 to 0"
    expect public_level() == "warning"
  })
}

test "a raise that was reopened keeps its round, and the report that began it" {
  with_short_quiet("normal", () => {
    warning = open_ballot("warning")
    _ = cast("cy", warning)
    late = file_unrest(now() - 5m)
    was = cast("cy", warning, round: 2)
    expect was.text_at("reopened_by") == late
    _ = move_to("advisory")
    expect shown(warning).body == was.body
    expect refusal(cast("bo", warning, round: 1)) == "409 wrong_round"
  })
}

test "a raise that stayed open holds its level until its proposer withdraws it" {
  with_short_quiet("normal", () => {
    (_, warning) = carry_advisory_first()
    expect refusal(propose("bo", "warning")) == "409 already_proposed"
    expect refusal(withdraw_ballot("bo", warning)) == "403 not_the_proposer"
    expect withdraw_ballot("cy", warning).text_at("status") == "withdrawn"

    again = propose("bo", "warning")
    expect again.status() == 201 and again.text_at("from_level") == "advisory"
    expect again.int_at("votes.size") == 0
  })
}

test "a raise that stays open keeps its votes against, and can be rejected" {
  with_short_quiet("normal", () => {
    (advisory, warning) = (open_ballot("advisory"), open_ballot("warning"))
    _ = cast("ann", warning, in_favor: false)
    carry(advisory)
    expect tally(shown(warning)) == "pending in round 1, 0 to 1"
    expect cast("bo", warning, in_favor: false).text_at("status") == "rejected"
    expect public_level() == "advisory"
  })
}

test "a raise stays open across restarts, and loses the vote of a scientist who goes off duty" {
  with_short_quiet("normal", () => {
    (_, warning) = carry_advisory_first()
    start([])
    expect tally(shown(warning)) == "pending in round 1, 1 to 0"

    start(["SCIENTIST_TOKENS={tokens(["ann", "bo"])}"])
    expect tally(shown(warning)) == "pending in round 1, 0 to 0"
    record = person("olga").get("/ballots/{warning}/votes")
    expect record.int_at("votes.size") == 1 and record.text_at("votes.0.scientist") == "cy"
    expect cast("ann", warning).text_at("status") == "pending"
    expect cast("bo", warning).text_at("status") == "carried" and public_level() == "warning"
  })
}

test "a raise doesn't carry along with another, even if it has the votes for a new quorum" {
  with_short_quiet("normal", () => {
    (advisory, warning) = (open_ballot("advisory"), open_ballot("warning"))
    _ = cast("cy", warning)
    start(["QUORUM=1"])
    expect cast("ann", advisory).text_at("status") == "carried" and public_level() == "advisory"
    expect tally(shown(warning)) == "pending in round 1, 1 to 0"
    expect cast("cy", warning).text_at("status") == "carried" and public_level() == "warning"
  })
}

test "a raise outlasts moves both ways, even a raise to below where it was proposed from" {
  with_short_quiet("watch", () => {
    warning = open_ballot("warning")
    was = cast("cy", warning).body
    for level in ["normal", "advisory", "watch", "advisory"] {
      _ = move_to(level)
      expect shown(warning).body == was
    }

    _ = file_unrest(now())
    expect tally(cast("bo", warning)) == "carried in round 1, 2 to 0"
  })
}
