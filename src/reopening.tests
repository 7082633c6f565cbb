// What a report does to the ballots that were there before it.
import time
import server/scenarios { start, wait }
import ./observatory {
  cast, evidence_body, file_calm, file_unrest, move_to, now, open_ballot, person, post_report,
  public_level, refusal, shown, tally, with_server, with_short_quiet,
}

with scenarios

test "late evidence of either kind reopens every pending ballot for fresh votes" {
  unrest = each(true, false)
  with_server(() => {
    ids = [open_ballot("watch"), open_ballot("warning")]
    for id in ids { _ = cast("ann", id) }
    wait(10m)
    late = post_report(now() - 1h, unrest).text_at("id")
    for id in ids {
      reopened = shown(id)
      expect reopened.int_at("round") == 2 and reopened.text_at("reopened_by") == late
      expect reopened.int_at("votes.size") == 0
    }

    expect refusal(cast("bo", ids[0], round: 1)) == "409 wrong_round"
    expect cast("bo", ids[0], round: 2).text_at("status") == "pending"
    expect cast("ann", ids[0], round: 2).text_at("status") == "carried"
  })
}

test "unrest that's reported late blocks a pending downgrade" {
  with_server(() => {
    _ = move_to("watch")
    id = open_ballot("advisory")
    _ = cast("ann", id)
    _ = file_unrest(now() - 23h)
    for name in ["ann", "bo", "cy"] {
      expect cast(name, id, round: 2).text_at("status") == "pending"
    }

    expect public_level() == "watch"
  })
}

test "a vote from before an eruption doesn't lower the level" {
  with_short_quiet("warning", () => {
    id = open_ballot("normal")
    _ = cast("ann", id)
    wait(10m)
    erupted_at = now() - 5m
    eruption = file_unrest(erupted_at)
    reopened = shown(id)
    expect tally(reopened) == "pending in round 2, 0 to 0"
    expect reopened.text_at("reopened_by") == eruption
    expect reopened.text_at("blocked_until") == "{erupted_at + 1h}"

    wait(56m)
    expect refusal(cast("bo", id, round: 1)) == "409 wrong_round"
    expect tally(cast("bo", id, round: 2)) == "pending in round 2, 1 to 0"
    expect public_level() == "warning"
    expect cast("ann", id, round: 2).text_at("status") == "carried" and public_level() == "normal"
    expect person("olga").get("/ballots/{id}/votes").int_at("votes.size") == 3
  })
}

test "unrest reopens each downgrade that has a vote for or against, and leaves a raise alone" {
  with_server(() => {
    _ = move_to("watch")
    (normal, advisory) = (open_ballot("normal"), open_ballot("advisory"))
    warning = open_ballot("warning")
    _ = cast("ann", normal)
    _ = cast("bo", advisory, in_favor: false)
    _ = cast("cy", warning)
    wait(10m)
    _ = file_unrest(now() - 5m)
    for id in [normal, advisory] { expect tally(shown(id)) == "pending in round 2, 0 to 0" }
    expect tally(shown(warning)) == "pending in round 1, 1 to 0"
    expect tally(cast("ann", warning)) == "carried in round 1, 2 to 0"
  })
}

test "a later report of no unrest leaves a downgrade's votes standing" {
  with_short_quiet("warning", () => {
    id = open_ballot("normal")
    _ = cast("ann", id)
    wait(10m)
    _ = file_calm(now() - 5m)
    expect tally(cast("bo", id)) == "carried in round 1, 2 to 0"
  })
}

test "unrest adds no round to a downgrade without votes, and only one if it's late too" {
  with_short_quiet("warning", () => {
    id = open_ballot("normal")
    _ = file_unrest(now())
    expect tally(shown(id)) == "pending in round 1, 0 to 0"

    wait(20m)
    for name in ["ann", "bo"] { _ = cast(name, id) }
    expect tally(shown(id)) == "pending in round 1, 2 to 0"

    wait(10m)
    _ = file_unrest(now() - 20m)
    expect tally(shown(id)) == "pending in round 2, 0 to 0"

    wait(10m)
    for name in ["ann", "bo"] {
      expect cast(name, id, round: 2).text_at("status") == "pending"
    }

    wait(30m)
    expect tally(cast("bo", id, round: 2)) == "carried in round 2, 2 to 0"
  })
}

test "unrest that's dated ahead voids the votes before it was filed, and not those after" {
  with_short_quiet("warning", () => {
    id = open_ballot("normal")
    _ = cast("ann", id)
    wait(1m)
    _ = file_unrest(now() + 3m)
    expect tally(shown(id)) == "pending in round 2, 0 to 0"
    start([])
    expect tally(shown(id)) == "pending in round 2, 0 to 0"

    wait(1m)
    _ = cast("ann", id, round: 2)
    wait(62m)
    expect tally(cast("bo", id, round: 2)) == "carried in round 2, 2 to 0"
  })
}

test "unrest from a clock that's six minutes fast stops a downgrade, and leaves a raise alone" {
  with_short_quiet("watch", () => {
    (normal, warning) = (open_ballot("normal"), open_ballot("warning"))
    for id in [normal, warning] { _ = cast("ann", id) }

    wait(5m)
    filed = post_report(now() + 6m, unrest: true)
    expect filed.status() == 201 and filed.is_time_near("reported_at", 0s)
    arrived_at = time.parse(filed.text_at("reported_at")) else panic("that's a time")
    expect filed.text_at("observed_at") == "{arrived_at}"
    expect tally(shown(warning)) == "pending in round 1, 1 to 0"

    reopened = shown(normal)
    expect tally(reopened) == "pending in round 2, 0 to 0"
    expect reopened.text_at("blocked_until") == "{arrived_at + 1h}"
    for field in ["reopened_by", "blocked_by"] {
      expect reopened.text_at(field) == filed.text_at("id")
    }

    wait(5m)
    for name in ["ann", "bo"] {
      expect cast(name, normal, round: 2).text_at("status") == "pending"
    }

    wait(55m)
    expect tally(cast("bo", normal, round: 2)) == "carried in round 2, 2 to 0"
  })
}

test "a retried report of unrest doesn't reopen a downgrade again" {
  with_short_quiet("warning", () => {
    id = open_ballot("normal")
    olga = person("olga").with_header("idempotency-key", "k")
    body = evidence_body(now(), unrest: true)
    for round in 1..=2 {
      _ = cast("ann", id, round: round)
      expect olga.post("/evidence", body).status() == 201
    }

    expect tally(shown(id)) == "pending in round 2, 1 to 0"
  })
}

test "late evidence leaves a decided ballot alone, and counts against the next" {
  with_server(() => {
    _ = move_to("warning")
    decided = move_to("watch")
    was = shown(decided).body
    _ = file_unrest(now() - 1h)
    expect shown(decided).body == was and public_level() == "watch"

    next = open_ballot("normal")
    for name in ["ann", "bo"] { expect cast(name, next).text_at("status") == "pending" }
  })
}
