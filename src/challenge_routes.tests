import json
import server/scenarios { anonymous }
import ./observatory {
  challenge, challenge_body, filed, now, open_challenge, person, refusal, shown_challenge, standing,
  tally, unrest, with_server,
}

with scenarios

test "a challenge shows who doubts which reports, and opening it isn't a vote" {
  (name, role) = each(("olga", "observer"), ("ann", "scientist"))
  with_server(() => {
    (a, b) = (unrest(now()), filed("olga", now(), unrest: false))
    opened = challenge(name, [b, a])
    expect opened.status() == 201 and tally(opened) == "pending in round 1, 0 to 0"
    expect opened.json_at("evidence") == json.encode([b, a]) and opened.text_at("reason") == "cloud"
    expect opened.text_at("proposer") == name and opened.text_at("proposer_role") == role
    expect opened.is_time_near("proposed_at", 0s) and opened.int_at("quorum") == 2
    expect opened.json_at("reopened_by") == "null" and opened.json_at("decided_at") == "null"
    expect opened.json_at("votes") == "[]"

    id = opened.text_at("id")
    expect shown_challenge(id).body == opened.body and shown_challenge("nothing").status() == 404
    expect anonymous().get("/challenges/{id}").status() == 401
    expect standing(a) == "challenged by {id}" and standing(b) == "challenged by {id}"
    expect person("ann").get("/evidence").text_at("evidence.0.challenged_by") == id
    expect person("ann").get("/policy").text_at("downgrades_blocked_by") == a
  })
}

test "a challenge names up to 200 reports, and has a ballot's limits on its reason" {
  with_server(() => {
    ids = List.filled_by(201, _ => unrest(now()))
    expect challenge("olga", ids).status() == 400
    for (reason, status) in [(" ", 400), ("a".repeat(4_001), 400), ("a".repeat(4_000), 201)] {
      expect person("olga").post("/challenges", challenge_body(ids[..200], reason)).status()
        == status
    }

    expect standing(ids[200]) == "standing"
  })
}

test "an id that no report could have is unknown" {
  with_server(() => {
    for id in ["", "a".repeat(40_000)] { expect refusal(challenge("ann", [id])) == "404 not_found" }
  })
}

test "challenges are listed in pages, and apart from ballots" {
  path = each("/challenges", "/challenges/pending")
  with_server(() => {
    ids = List.filled_by(3, _ => open_challenge([unrest(now())]))
    first = person("omar").get("{path}?limit=2")
    expect first.int_at("challenges.size") == 2
    expect first.text_at("challenges.0.id") == ids[2] and first.text_at("challenges.1.id") == ids[1]

    second = person("ann").get("{path}?limit=2&from={first.text_at("next")}")
    expect second.text_at("challenges.0.id") == ids[0] and second.json_at("next") == "null"
    expect anonymous().get(path).status() == 401
    for ballots in ["/ballots", "/ballots/pending"] {
      expect person("ann").get(ballots).int_at("ballots.size") == 0
    }
  })
}

test "an observer challenges only their own reports, and nobody one that's being challenged" {
  with_server(() => {
    (a, b) = (unrest(now()), filed("omar", now(), unrest: true))
    _ = open_challenge([a])
    expect refusal(challenge("olga", [a, b])) == "403 not_your_report"
    expect refusal(challenge("ann", [b, a])) == "409 already_challenged"
    expect standing(b) == "standing" and challenge("omar", [b]).status() == 201
  })
}
