import time
import server/scenarios { anonymous, day, start, wait }
import ./observatory {
  cast, evidence_body, file_calm, file_unrest, listed, move_to, now, open_ballot, person,
  post_report, propose, public_level, refusal, retryable, shown, tally, tokens, with_server,
  with_short_quiet, withdraw_ballot,
}

with scenarios

test "a scientist proposes a level, and anyone who's signed in can read the ballot" {
  with_server(() => {
    proposed = propose("ann", "watch")
    expect proposed.status() == 201
    expect proposed.text_at("from_level") == "normal" and proposed.text_at("level") == "watch"
    expect proposed.text_at("proposer") == "ann" and proposed.is_time_near("proposed_at", 0s)

    id = proposed.text_at("id")
    expect shown(id).body == proposed.body
    expect anonymous().get("/ballots/{id}").status() == 401
    expect shown("nothing").status() == 404
  })
}

test "a proposal has to be a scientist's, and for another level" {
  with_server(() => {
    expect refusal(propose("olga", "watch")) == "403 not_a_scientist"
    expect refusal(propose("ann", "normal")) == "409 same_level"
    expect propose("ann", "purple").status() == 400
  })
}

test "ballots for different levels run side by side, but not two for one level" {
  with_server(() => {
    (watch, warning) = (open_ballot("watch"), open_ballot("warning"))
    expect refusal(propose("bo", "watch")) == "409 already_proposed"

    expect listed(person("olga").get("/ballots"), "ballots", "id") == [warning, watch]
  })
}

test "the level rises with the vote that makes a quorum, and not before" {
  with_server(() => {
    _ = file_unrest(now())
    id = open_ballot("warning")
    for _ in 0..2 {
      first = cast("ann", id)
      expect first.text_at("status") == "pending" and first.int_at("in_favor") == 1
    }

    expect public_level() == "normal"
    expect cast("bo", id).text_at("status") == "carried"
    expect public_level() == "warning" and anonymous().get("/level").is_time_near("since", 0s)
    expect refusal(cast("cy", id, in_favor: false)) == "409 decided"
  })
}

test "only a scientist votes, and only on a ballot that exists" {
  with_server(() => {
    expect refusal(cast("olga", open_ballot("watch"))) == "403 not_a_scientist"
    expect refusal(cast("ann", "nothing")) == "404 not_found"
  })
}

test "a rejected level can be proposed again" {
  with_server(() => {
    id = open_ballot("watch")
    _ = cast("bo", id, in_favor: false)
    expect cast("cy", id, in_favor: false).text_at("status") == "rejected"
    expect public_level() == "normal" and propose("ann", "watch").status() == 201
  })
}

test "a raise that carries supersedes a raise to a lower level" {
  with_server(() => {
    advisory = open_ballot("advisory")
    _ = cast("cy", advisory)
    _ = move_to("warning")
    expect shown(advisory).text_at("status") == "superseded"
    expect refusal(cast("bo", advisory)) == "409 decided" and public_level() == "warning"
  })
}

test "a downgrade waits for the quiet period, and then for a vote in favor" {
  with_server(() => {
    _ = move_to("watch")
    unrest = now() - 23h
    _ = file_unrest(unrest)
    id = open_ballot("normal")
    _ = cast("ann", id)
    blocked = cast("bo", id)
    expect blocked.text_at("status") == "pending"
    expect blocked.text_at("blocked_until") == "{unrest + day}"

    wait(1h)
    expect shown(id).json_at("blocked_until") == "null" and public_level() == "watch"
    expect cast("bo", id).text_at("status") == "carried" and public_level() == "normal"
  })
}

test "late evidence of either kind reopens every pending ballot for fresh votes" {
  unrest = each(true, false)
  with_server(() => {
    ids = [open_ballot("watch"), open_ballot("warning")]
    for id in ids { _ = cast("ann", id) }
    wait(10m)
    late = post_report(now() - 1h, unrest).text_at("id")
    for id in ids {
      reopened = shown(id)
      expect reopened.int_at("round") == 2 and reopened.text_at("reopened_by") == late
      expect reopened.int_at("votes.size") == 0
    }

    expect refusal(cast("bo", ids[0], round: 1)) == "409 wrong_round"
    expect cast("bo", ids[0], round: 2).text_at("status") == "pending"
    expect cast("ann", ids[0], round: 2).text_at("status") == "carried"
  })
}

test "unrest that's reported late blocks a pending downgrade" {
  with_server(() => {
    _ = move_to("watch")
    id = open_ballot("advisory")
    _ = cast("ann", id)
    _ = file_unrest(now() - 23h)
    for name in ["ann", "bo", "cy"] {
      expect cast(name, id, round: 2).text_at("status") == "pending"
    }

    expect public_level() == "watch"
  })
}

test "a vote from before an eruption doesn't lower the level" {
  with_short_quiet("warning", () => {
    id = open_ballot("normal")
    _ = cast("ann", id)
    wait(10m)
    erupted_at = now() - 5m
    eruption = file_unrest(erupted_at)
    reopened = shown(id)
    expect tally(reopened) == "pending in round 2, 0 to 0"
    expect reopened.text_at("reopened_by") == eruption
    expect reopened.text_at("blocked_until") == "{erupted_at + 1h}"

    wait(56m)
    expect refusal(cast("bo", id, round: 1)) == "409 wrong_round"
    expect tally(cast("bo", id, round: 2)) == "pending in round 2, 1 to 0"
    expect public_level() == "warning"
    expect cast("ann", id, round: 2).text_at("status") == "carried" and public_level() == "normal"
    expect person("olga").get("/ballots/{id}/votes").int_at("votes.size") == 3
  })
}

test "unrest reopens each downgrade that has a vote for or against, and leaves a raise alone" {
  with_server(() => {
    _ = move_to("watch")
    (normal, advisory) = (open_ballot("normal"), open_ballot("advisory"))
    warning = open_ballot("warning")
    _ = cast("ann", normal)
    _ = cast("bo", advisory, in_favor: false)
    _ = cast("cy", warning)
    wait(10m)
    _ = file_unrest(now() - 5m)
    for id in [normal, advisory] { expect tally(shown(id)) == "pending in round 2, 0 to 0" }
    expect tally(shown(warning)) == "pending in round 1, 1 to 0"
    expect tally(cast("ann", warning)) == "carried in round 1, 2 to 0"
  })
}

test "a later report of no unrest leaves a downgrade's votes standing" {
  with_short_quiet("warning", () => {
    id = open_ballot("normal")
    _ = cast("ann", id)
    wait(10m)
    _ = file_calm(now() - 5m)
    expect tally(cast("bo", id)) == "carried in round 1, 2 to 0"
  })
}

test "unrest adds no round to a downgrade without votes, and only one if it's late too" {
  with_short_quiet("warning", () => {
    id = open_ballot("normal")
    _ = file_unrest(now())
    expect tally(shown(id)) == "pending in round 1, 0 to 0"

    wait(20m)
    for name in ["ann", "bo"] { _ = cast(name, id) }
    expect tally(shown(id)) == "pending in round 1, 2 to 0"

    wait(10m)
    _ = file_unrest(now() - 20m)
    expect tally(shown(id)) == "pending in round 2, 0 to 0"

    wait(10m)
    for name in ["ann", "bo"] {
      expect cast(name, id, round: 2).text_at("status") == "pending"
    }

    wait(30m)
    expect tally(cast("bo", id, round: 2)) == "carried in round 2, 2 to 0"
  })
}

test "unrest that's dated ahead voids the votes before it was filed, and not those after" {
  with_short_quiet("warning", () => {
    id = open_ballot("normal")
    _ = cast("ann", id)
    wait(1m)
    _ = file_unrest(now() + 3m)
    expect tally(shown(id)) == "pending in round 2, 0 to 0"
    start([])
    expect tally(shown(id)) == "pending in round 2, 0 to 0"

    wait(1m)
    _ = cast("ann", id, round: 2)
    wait(62m)
    expect tally(cast("bo", id, round: 2)) == "carried in round 2, 2 to 0"
  })
}

test "unrest from a clock that's six minutes fast stops a downgrade, and leaves a raise alone" {
  with_short_quiet("watch", () => {
    (normal, warning) = (open_ballot("normal"), open_ballot("warning"))
    for id in [normal, warning] { _ = cast("ann", id) }

    wait(5m)
    filed = post_report(now() + 6m, unrest: true)
    expect filed.status() == 201 and filed.is_time_near("reported_at", 0s)
    arrived_at = time.parse(filed.text_at("reported_at")) else panic("that's a time")
    expect filed.text_at("observed_at") == "{arrived_at}"
    expect tally(shown(warning)) == "pending in round 1, 1 to 0"

    reopened = shown(normal)
    expect tally(reopened) == "pending in round 2, 0 to 0"
    expect reopened.text_at("blocked_until") == "{arrived_at + 1h}"
    for field in ["reopened_by", "blocked_by"] {
      expect reopened.text_at(field) == filed.text_at("id")
    }

    wait(5m)
    for name in ["ann", "bo"] {
      expect cast(name, normal, round: 2).text_at("status") == "pending"
    }

    wait(55m)
    expect tally(cast("bo", normal, round: 2)) == "carried in round 2, 2 to 0"
  })
}

test "a retried report of unrest doesn't reopen a downgrade again" {
  with_short_quiet("warning", () => {
    id = open_ballot("normal")
    olga = person("olga").with_header("idempotency-key", "k")
    body = evidence_body(now(), unrest: true)
    for round in 1..=2 {
      _ = cast("ann", id, round: round)
      expect olga.post("/evidence", body).status() == 201
    }

    expect tally(shown(id)) == "pending in round 2, 1 to 0"
  })
}

test "late evidence leaves a decided ballot alone, and counts against the next" {
  with_server(() => {
    _ = move_to("warning")
    decided = move_to("watch")
    was = shown(decided).body
    _ = file_unrest(now() - 1h)
    expect shown(decided).body == was and public_level() == "watch"

    next = open_ballot("normal")
    for name in ["ann", "bo"] { expect cast(name, next).text_at("status") == "pending" }
  })
}

test "a vote that no longer counts stays on record" {
  with_server(() => {
    _ = cast("cy", open_ballot("warning"))
    id = open_ballot("watch")
    _ = cast("ann", id, in_favor: false)
    _ = cast("ann", id)
    _ = file_calm(now() - 1h)
    _ = cast("bo", id, round: 2)

    record = person("olga").get("/ballots/{id}/votes")
    votes = List.filled_by(record.int_at("votes.size"), at => {
      ["scientist", "round", "in_favor"]
        .map(field => record.json_at("votes.{at}.{field}"))
        .join(" ")
    })

    expect votes == [`"bo" 2 true`, `"ann" 1 true`, `"ann" 1 false`]
    expect person("olga").get("/ballots/nothing/votes").status() == 404
  })
}

test "only its proposer withdraws a ballot, and only while it's pending" {
  with_server(() => {
    id = open_ballot("watch")
    _ = cast("ann", id)
    expect refusal(withdraw_ballot("bo", id)) == "403 not_the_proposer"
    expect withdraw_ballot("ann", id).text_at("status") == "withdrawn"
    expect refusal(cast("cy", id)) == "409 decided" and public_level() == "normal"

    carried = move_to("watch")
    expect refusal(withdraw_ballot("ann", carried)) == "409 decided"
    expect refusal(withdraw_ballot("ann", "nothing")) == "404 not_found"
  })
}

test "a scientist with two tokens counts once" {
  with_server(() => {
    start(["SCIENTIST_TOKENS={tokens(["ann", "bo"])},ann:spare-0123456789abcdef"])
    id = open_ballot("watch")
    _ = cast("ann", id)
    expect cast("spare", id).int_at("in_favor") == 1 and public_level() == "normal"
  })
}

test "an observer who has a scientist's name can't act as that scientist" {
  with_server(() => {
    start(["OBSERVER_TOKENS={tokens(["olga"])},ann:field-0123456789abcdef"])
    id = open_ballot("watch")
    expect refusal(cast("field", id)) == "403 not_a_scientist"
    expect refusal(propose("field", "warning")) == "403 not_a_scientist"
    expect refusal(withdraw_ballot("field", id)) == "403 not_a_scientist"
    expect cast("bo", id).int_at("in_favor") == 1
  })
}

test "a scientist who is renamed or goes off duty stops counting, except where it's decided" {
  with_server(() => {
    decided = move_to("advisory")
    was = shown(decided).body
    id = open_ballot("watch")
    _ = cast("ann", id)
    _ = cast("cy", id, in_favor: false)

    start(["SCIENTIST_TOKENS={tokens(["anna", "bo", "cy"])}"])
    expect cast("ann", id).status() == 401
    renamed = cast("anna", id)
    expect renamed.int_at("in_favor") == 1 and renamed.int_at("against") == 1
    expect public_level() == "advisory" and shown(decided).body == was
  })
}

test "a new quorum applies to pending ballots, from their next vote" {
  with_server(() => {
    decided = move_to("advisory")
    id = open_ballot("watch")
    _ = cast("ann", id)

    start(["QUORUM=3"])
    expect cast("bo", id).text_at("status") == "pending" and shown(decided).int_at("quorum") == 2

    start(["QUORUM=2"])
    expect public_level() == "advisory" and cast("bo", id).text_at("status") == "carried"
  })
}

test "the pending ballots are listed apart from the decided ones" {
  with_server(() => {
    _ = move_to("watch")
    id = open_ballot("warning")
    pending = person("olga").get("/ballots/pending")
    expect pending.int_at("ballots.size") == 1 and pending.text_at("ballots.0.id") == id
  })
}

test "ballots and their records of votes come in pages, with the newest first" {
  with_server(() => {
    for level in ["advisory", "watch"] { _ = open_ballot(level) }
    warning = open_ballot("warning")
    _ = cast("ann", warning)
    _ = cast("bo", warning, in_favor: false)
    expect tally(cast("ann", warning)) == "pending in round 1, 1 to 1"

    for (path, list, field, newest, oldest) in [
      ("/ballots", "ballots", "level", "warning watch", "advisory"),
      ("/ballots/{warning}/votes", "votes", "scientist", "ann bo", "ann"),
    ] {
      first = person("olga").get("{path}?limit=2")
      expect listed(first, list, field).join(" ") == newest
      second = person("olga").get("{path}?limit=2&from={first.text_at("next")}")
      expect listed(second, list, field).join(" ") == oldest and second.json_at("next") == "null"
    }
  })
}

test "a proposal that's retried with its key gets the same answer, but only from the same name" {
  with_server(() => {
    body = `{"level":"watch","reason":"tremor"}`
    (first, again) = (retryable("ann", "/ballots", body), retryable("ann", "/ballots", body))
    expect first.status() == 201 and again.status() == 201 and again.body == first.body
    expect refusal(person("ann").post("/ballots", body)) == "409 already_proposed"
    expect refusal(retryable("bo", "/ballots", body)) == "409 already_proposed"
    expect listed(person("olga").get("/ballots"), "ballots", "id") == [first.text_at("id")]
  })
}

test "a new quiet period applies to a pending downgrade, from its next vote" {
  with_short_quiet("watch", () => {
    happened_at = now() - 2h
    a = file_unrest(happened_at)
    id = open_ballot("normal")
    expect cast("ann", id).json_at("blocked_until") == "null"

    start(["QUIET_PERIOD=3h"])
    blocked = cast("bo", id)
    expect tally(blocked) == "pending in round 1, 2 to 0" and blocked.text_at("blocked_by") == a
    expect blocked.text_at("blocked_until") == "{happened_at + 3h}"

    start(["QUIET_PERIOD=1h"])
    expect public_level() == "watch"
    expect cast("bo", id).text_at("status") == "carried" and public_level() == "normal"
  })
}

test "a lost vote doesn't come back with its scientist, and no evidence is late for it" {
  with_server(() => {
    id = open_ballot("warning")
    _ = cast("cy", id)
    start(["SCIENTIST_TOKENS={tokens(["ann", "bo"])}"])
    start(["SCIENTIST_TOKENS={tokens(["ann", "bo", "cy"])}"])
    expect shown(id).json_at("votes") == "[]"
    expect listed(person("olga").get("/ballots/{id}/votes"), "votes", "scientist") == ["cy"]

    expect post_report(now() - 1h, unrest: false).status() == 201
    expect tally(shown(id)) == "pending in round 1, 0 to 0"
    expect tally(cast("ann", id)) == "pending in round 1, 1 to 0"
    expect tally(cast("cy", id)) == "carried in round 1, 2 to 0"
  })
}
