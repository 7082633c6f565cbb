import json
import time
import server/scenarios { anonymous, start, wait }
import ./observatory {
  cast, cast_on_challenge, challenge, challenge_body, dismiss, file_calm, file_unrest, now,
  open_ballot, open_challenge, person, refusal, shown, shown_challenge, standing, tally, tokens,
  with_server, withdraw_challenge,
}

with scenarios

test "a challenge shows who doubts which reports, and opening it isn't a vote" {
  (name, role) = each(("olga", "observer"), ("ann", "scientist"))
  with_server(() => {
    (a, b) = (file_unrest(now()), file_calm(now()))
    opened = challenge(name, [b, a])
    expect opened.status() == 201 and tally(opened) == "pending in round 1, 0 to 0"
    expect opened.json_at("evidence") == json.encode([b, a]) and opened.text_at("reason") == "cloud"
    expect opened.text_at("proposer") == name and opened.text_at("proposer_role") == role
    expect opened.is_time_near("proposed_at", 0s) and opened.int_at("quorum") == 2
    expect opened.json_at("reopened_by") == "null" and opened.json_at("decided_at") == "null"
    expect opened.json_at("votes") == "[]"

    id = opened.text_at("id")
    expect shown_challenge(id).body == opened.body and shown_challenge("nothing").status() == 404
    expect anonymous().get("/challenges/{id}").status() == 401
    expect standing(a) == "challenged by {id}" and standing(b) == "challenged by {id}"
    expect person("ann").get("/evidence").text_at("evidence.0.challenged_by") == id
    expect person("ann").get("/policy").text_at("downgrades_blocked_by") == a
  })
}

test "a challenge names up to 200 reports, and has a ballot's limits on its reason" {
  with_server(() => {
    ids = List.filled_by(201, _ => file_unrest(now()))
    expect challenge("olga", ids).status() == 400
    for (reason, status) in [(" ", 400), ("a".repeat(4_001), 400), ("a".repeat(4_000), 201)] {
      expect person("olga").post("/challenges", challenge_body(ids[..200], reason)).status()
        == status
    }

    expect standing(ids[200]) == "standing"
  })
}

test "an id that no report could have is unknown" {
  with_server(() => {
    for id in ["", "a".repeat(40_000)] { expect refusal(challenge("ann", [id])) == "404 not_found" }
  })
}

test "challenges are listed in pages, and apart from ballots" {
  path = each("/challenges", "/challenges/pending")
  with_server(() => {
    ids = List.filled_by(3, _ => open_challenge([file_unrest(now())]))
    first = person("omar").get("{path}?limit=2")
    expect first.int_at("challenges.size") == 2
    expect first.text_at("challenges.0.id") == ids[2] and first.text_at("challenges.1.id") == ids[1]

    second = person("ann").get("{path}?limit=2&from={first.text_at("next")}")
    expect second.text_at("challenges.0.id") == ids[0] and second.json_at("next") == "null"
    expect anonymous().get(path).status() == 401
    for ballots in ["/ballots", "/ballots/pending"] {
      expect person("ann").get(ballots).int_at("ballots.size") == 0
    }
  })
}

test "a challenge gets the first refusal that applies to any of its ids, and changes nothing" {
  with_server(() => {
    (a, b, c) = (file_unrest(now()), file_unrest(now()), file_unrest(now(), observer: "omar"))
    _ = dismiss([a])
    pending = open_challenge([b])
    expect challenge("olga", []).status() == 400 and challenge("olga", [b, b]).status() == 400
    expect refusal(challenge("olga", [c, "nothing"])) == "404 not_found"
    expect refusal(challenge("olga", [a, c])) == "403 not_your_report"
    expect refusal(challenge("ann", [b, a])) == "409 already_dismissed"
    expect refusal(challenge("ann", [c, b])) == "409 already_challenged"
    expect standing(c) == "standing"
      and person("ann").get("/challenges").int_at("challenges.size") == 2
    expect refusal(cast_on_challenge("olga", pending)) == "403 not_a_scientist"
    expect challenge("omar", [c]).status() == 201
  })
}

test "evidence reopens a challenge if it's of unrest, or predates a vote" {
  with_server(() => {
    id = open_challenge([file_unrest(now())])
    wait(5m)
    _ = cast_on_challenge("ann", id)
    wait(5m)
    _ = file_calm(now() - 2m, observer: "omar")
    expect tally(shown_challenge(id)) == "pending in round 1, 1 to 0"

    wait(5m)
    c = file_unrest(now() - 3m, observer: "omar")
    expect tally(shown_challenge(id)) == "pending in round 2, 0 to 0"
    expect shown_challenge(id).text_at("reopened_by") == c
    expect refusal(cast_on_challenge("bo", id, round: 1)) == "409 wrong_round"

    wait(5m)
    _ = cast_on_challenge("ann", id, round: 2)
    wait(5m)
    _ = file_calm(now() - 7m, observer: "omar")
    expect tally(shown_challenge(id)) == "pending in round 3, 0 to 0"
    expect person("olga").get("/challenges/{id}/votes").int_at("votes.size") == 2
  })
}

test "a report reopens each challenge whose latest vote it predates, and none without votes" {
  with_server(() => {
    ids = List.filled_by(3, _ => open_challenge([file_unrest(now())]))
    for id in ids[..2] { _ = cast_on_challenge("ann", id) }
    wait(10m)
    latest = cast_on_challenge("bo", ids[0], in_favor: false).text_at("votes.1.cast_at")
    voted_at = time.parse(latest) else panic("a vote has a time")
    _ = file_calm(voted_at, observer: "omar")
    expect ids.map(id => shown_challenge(id).int_at("round")) == [1, 1, 1]
    _ = file_calm(voted_at - 1us, observer: "omar")
    expect ids.map(id => shown_challenge(id).int_at("round")) == [2, 1, 1]
    _ = file_unrest(now() + 5m)
    expect ids.map(id => shown_challenge(id).int_at("round")) == [2, 2, 1]
  })
}

test "a report still blocks once its challenge is rejected, and can be challenged again" {
  with_server(() => {
    a = file_unrest(now())
    first = open_challenge([a])
    for _ in 0..2 {
      expect tally(cast_on_challenge("ann", first)) == "pending in round 1, 1 to 0"
    }

    _ = cast_on_challenge("bo", first, in_favor: false)
    expect tally(cast_on_challenge("cy", first, in_favor: false)) == "rejected in round 1, 1 to 2"
    expect standing(a) == "standing"
    expect person("ann").get("/policy").text_at("downgrades_blocked_by") == a

    second = open_challenge([a])
    pending = person("ann").get("/challenges/pending")
    expect pending.int_at("challenges.size") == 1 and pending.text_at("challenges.0.id") == second
    expect refusal(withdraw_challenge("ann", second)) == "403 not_the_proposer"
    expect withdraw_challenge("olga", second).text_at("status") == "withdrawn"
    expect refusal(cast_on_challenge("bo", second)) == "409 decided"
    expect refusal(withdraw_challenge("olga", second)) == "409 decided"
    expect standing(a) == "standing" and challenge("olga", [a]).status() == 201
  })
}

test "a challenge is withdrawn in the role that it was opened in" {
  (proposer, namesake) = each(("ann", "field"), ("field", "ann"))
  with_server(() => {
    start(["OBSERVER_TOKENS={tokens(["olga"])},ann:field-0123456789abcdef"])
    id = challenge(proposer, [file_unrest(now(), observer: "field")]).text_at("id")
    expect refusal(cast_on_challenge("field", id)) == "403 not_a_scientist"
    expect refusal(withdraw_challenge(namesake, id)) == "403 not_the_proposer"
    expect withdraw_challenge(proposer, id).text_at("status") == "withdrawn"
  })
}

test "a ballot's id isn't a challenge's, or the other way around" {
  with_server(() => {
    (ballot, id) = (open_ballot("watch"), open_challenge([file_unrest(now())]))
    expect refusal(cast_on_challenge("ann", ballot)) == "404 not_found"
    expect withdraw_challenge("ann", ballot).text_at("message") == "There is no such challenge."
    expect person("ann").get("/challenges/{ballot}/votes").status() == 404
    expect cast("ann", id).text_at("message") == "There is no such ballot."
    expect shown(id).status() == 404
  })
}

test "new settings apply to a pending challenge from its next vote, and never to a decided one" {
  with_server(() => {
    (decided, id) = (open_challenge([file_unrest(now())]), open_challenge([file_unrest(now())]))
    for voted in [decided, id] { _ = cast_on_challenge("cy", voted) }
    was = withdraw_challenge("olga", decided).body
    _ = cast_on_challenge("ann", id, in_favor: false)

    start(["SCIENTIST_TOKENS={tokens(["ann", "bo", "di"])}", "QUORUM=3"])
    expect tally(shown_challenge(id)) == "pending in round 1, 0 to 1"
    expect tally(cast_on_challenge("bo", id)) == "rejected in round 1, 1 to 1"
    _ = file_unrest(now() - 1h)
    expect shown_challenge(decided).body == was
  })
}
