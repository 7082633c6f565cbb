import server/scenarios { anonymous, day, start, wait }
import ./observatory {
  cast, file_calm, file_unrest, listed, move_to, now, open_ballot, person, propose, public_level,
  refusal, retryable, shown, tally, tokens, with_server, withdraw_ballot,
}

with scenarios

test "a scientist proposes a level, and anyone who's signed in can read the ballot" {
  with_server(() => {
    proposed = propose("ann", "watch")
    expect proposed.status() == 201
    expect proposed.text_at("from_level") == "normal" and proposed.text_at("level") == "watch"
    expect proposed.text_at("proposer") == "ann" and proposed.is_time_near("proposed_at", 0s)

    id = proposed.text_at("id")
    expect shown(id).body == proposed.body
    expect anonymous().get("/ballots/{id}").status() == 401
    expect shown("nothing").status() == 404
  })
}

test "a proposal has to be a scientist's, and for another level" {
  with_server(() => {
    expect refusal(propose("olga", "watch")) == "403 not_a_scientist"
    expect refusal(propose("ann", "normal")) == "409 same_level"
    expect propose("ann", "purple").status() == 400
  })
}

test "ballots for different levels run side by side, but not two for one level" {
  with_server(() => {
    (watch, warning) = (open_ballot("watch"), open_ballot("warning"))
    expect refusal(propose("bo", "watch")) == "409 already_proposed"

    expect listed(person("olga").get("/ballots"), "ballots", "id") == [warning, watch]
  })
}

test "the level rises with the vote that makes a quorum, and not before" {
  with_server(() => {
    _ = file_unrest(now())
    id = open_ballot("warning")
    for _ in 0..2 {
      first = cast("ann", id)
      expect first.text_at("status") == "pending" and first.int_at("in_favor") == 1
    }

    expect public_level() == "normal"
    expect cast("bo", id).text_at("status") == "carried"
    expect public_level() == "warning" and anonymous().get("/level").is_time_near("since", 0s)
    expect refusal(cast("cy", id, in_favor: false)) == "409 decided"
  })
}

test "only a scientist votes, and only on a ballot that exists" {
  with_server(() => {
    expect refusal(cast("olga", open_ballot("watch"))) == "403 not_a_scientist"
    expect refusal(cast("ann", "nothing")) == "404 not_found"
  })
}

test "a rejected level can be proposed again" {
  with_server(() => {
    id = open_ballot("watch")
    _ = cast("bo", id, in_favor: false)
    expect cast("cy", id, in_favor: false).text_at("status") == "rejected"
    expect public_level() == "normal" and propose("ann", "watch").status() == 201
  })
}

test "a raise that carries supersedes a raise to a lower level" {
  with_server(() => {
    advisory = open_ballot("advisory")
    _ = cast("cy", advisory)
    _ = move_to("warning")
    expect shown(advisory).text_at("status") == "superseded"
    expect refusal(cast("bo", advisory)) == "409 decided" and public_level() == "warning"
  })
}

test "a downgrade waits for the quiet period, and then for a vote in favor" {
  with_server(() => {
    _ = move_to("watch")
    unrest = now() - 23h
    _ = file_unrest(unrest)
    id = open_ballot("normal")
    _ = cast("ann", id)
    blocked = cast("bo", id)
    expect blocked.text_at("status") == "pending"
    expect blocked.text_at("blocked_until") == "{unrest + day}"

    wait(1h)
    expect shown(id).json_at("blocked_until") == "null" and public_level() == "watch"
    expect cast("bo", id).text_at("status") == "carried" and public_level() == "normal"
  })
}

test "a vote that no longer counts stays on record" {
  with_server(() => {
    _ = cast("cy", open_ballot("warning"))
    id = open_ballot("watch")
    _ = cast("ann", id, in_favor: false)
    _ = cast("ann", id)
    _ = file_calm(now() - 1h)
    _ = cast("bo", id, round: 2)

    record = person("olga").get("/ballots/{id}/votes")
    votes = List.filled_by(record.int_at("votes.size"), at => {
      ["scientist", "round", "in_favor"]
        .map(field => record.json_at("votes.{at}.{field}"))
        .join(" ")
    })

    expect votes == [`"bo" 2 true`, `"ann" 1 true`, `"ann" 1 false`]
    expect person("olga").get("/ballots/nothing/votes").status() == 404
  })
}

test "a scientist with two tokens counts once" {
  with_server(() => {
    start(["SCIENTIST_TOKENS={tokens(["ann", "bo"])},ann:spare-0123456789abcdef"])
    id = open_ballot("watch")
    _ = cast("ann", id)
    expect cast("spare", id).int_at("in_favor") == 1 and public_level() == "normal"
  })
}

test "an observer who has a scientist's name can't act as that scientist" {
  with_server(() => {
    start(["OBSERVER_TOKENS={tokens(["olga"])},ann:field-0123456789abcdef"])
    id = open_ballot("watch")
    expect refusal(cast("field", id)) == "403 not_a_scientist"
    expect refusal(propose("field", "warning")) == "403 not_a_scientist"
    expect refusal(withdraw_ballot("field", id)) == "403 not_a_scientist"
    expect cast("bo", id).int_at("in_favor") == 1
  })
}

test "the pending ballots are listed apart from the decided ones" {
  with_server(() => {
    _ = move_to("watch")
    id = open_ballot("warning")
    pending = person("olga").get("/ballots/pending")
    expect pending.int_at("ballots.size") == 1 and pending.text_at("ballots.0.id") == id
  })
}

test "ballots and their records of votes come in pages, with the newest first" {
  with_server(() => {
    for level in ["advisory", "watch"] { _ = open_ballot(level) }
    warning = open_ballot("warning")
    _ = cast("ann", warning)
    _ = cast("bo", warning, in_favor: false)
    expect tally(cast("ann", warning)) == "pending in round 1, 1 to 1"

    for (path, list, field, newest, oldest) in [
      ("/ballots", "ballots", "level", "warning watch", "advisory"),
      ("/ballots/{warning}/votes", "votes", "scientist", "ann bo", "ann"),
    ] {
      first = person("olga").get("{path}?limit=2")
      expect listed(first, list, field).join(" ") == newest
      second = person("olga").get("{path}?limit=2&from={first.text_at("next")}")
      expect listed(second, list, field).join(" ") == oldest and second.json_at("next") == "null"
    }
  })
}

test "a proposal that's retried with its key gets the same answer, but only from the same name" {
  with_server(() => {
    body = `{"level":"watch","reason":"tremor"}`
    (first, again) = (retryable("ann", "/ballots", body), retryable("ann", "/ballots", body))
    expect first.status() == 201 and again.status() == 201 and again.body == first.body
    expect refusal(person("ann").post("/ballots", body)) == "409 already_proposed"
    expect refusal(retryable("bo", "/ballots", body)) == "409 already_proposed"
    expect listed(person("olga").get("/ballots"), "ballots", "id") == [first.text_at("id")]
  })
}
