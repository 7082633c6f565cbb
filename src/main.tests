// Tests of the whole server: callers who act at once, faults, and requests that nobody planned.
import tasks
import server/access_test { Customer }
import server/request_search
import server/scenarios { Reply, anonymous, set_disk_fault, start }
import server/two_worlds
import ./observatory {
  cast, evidence_body, move_to, now, open_ballot, person, propose, public_level, report, shown,
  cast_on_challenge, dismiss, withdraw_challenge, open_challenge, unrest, with_server,
}

with scenarios

test "when two scientists propose one level at once, there's one ballot" {
  with_server(() => {
    statuses =
      simulate(only: [], () => tasks.map(["ann", "bo"], name => propose(name, "watch").status()))
    expect statuses.sorted() == [201, 409]
  })
}

test "a scientist who votes several times at once counts once" {
  with_server(() => {
    id = open_ballot("watch")
    _ = simulate(only: [], () => tasks.map_index(3, _ => cast("ann", id).status()))
    expect shown(id).int_at("in_favor") == 1 and public_level() == "normal"
  })
}

test "when two ballots get their last vote at once, only one carries" {
  with_server(() => {
    ids = [open_ballot("watch"), open_ballot("warning")]
    for id in ids { _ = cast("ann", id) }
    statuses =
      simulate(only: [], () => tasks.map_index(2, i => cast(["bo", "cy"][i], ids[i]).status()))
    winner = if statuses[0] == 200 { 0 } else { 1 }
    expect statuses.sorted() == [200, 409]
    expect public_level() == ["watch", "warning"][winner]
    expect shown(ids[1 - winner]).text_at("status") == "superseded"
  })
}

test "when unrest races a downgrade's last vote, whichever is first wins outright" {
  lead = each(-1h, 1m)
  with_server(() => {
    _ = move_to("watch")
    id = open_ballot("normal")
    _ = cast("ann", id)
    observed_at = now() + lead
    (voted, filed) =
      simulate(only: [], () => tasks.all(() => cast("bo", id), () => report(observed_at, true)))
    expect filed.status() == 201
    ballot = shown(id)
    seen = (voted.status(), ballot.text_at("status"), ballot.int_at("round"), public_level())
    expect seen == (200, "carried", 1, "normal") or seen == (409, "pending", 2, "watch")
  })
}

fn retryable(name: Str, path: Str, body: Str) -> Reply {
  person(name).with_header("idempotency-key", "key").post(path, body)
}

test "whatever fails, the level and its ballot agree, and a retried vote is saved once" {
  with_server(() => {
    id = open_ballot("watch")
    (path, body) = ("/ballots/{id}/votes", `{"round":1,"in_favor":true}`)
    replies = simulate(() => tasks.map(["ann", "bo"], name => retryable(name, path, body)))

    ballot = shown(id)
    expect ballot.int_at("in_favor") >= replies.count(reply => reply.end is :status(200))
    expect (ballot.text_at("status"), public_level())
      == if ballot.int_at("in_favor") == 2 { ("carried", "watch") } else { ("pending", "normal") }

    for name in ["ann", "bo"] { expect retryable(name, path, body).status() == 200 }
    expect public_level() == "watch" and person("olga").get(path).int_at("votes.size") == 2
  })
}

test "whatever fails, late unrest is saved together with its effects, or not at all" {
  with_server(() => {
    _ = move_to("watch")
    id = open_ballot("normal")
    _ = cast("ann", id)
    body = evidence_body(now() - 1h, unrest: true)
    reply = simulate(() => retryable("olga", "/evidence", body))

    saved = person("ann").get("/evidence").int_at("evidence.size")
    if reply.end is :status(201) { expect saved == 1 }
    expect shown(id).int_at("round") == 1 + saved
    expect (shown(id).json_at("blocked_until") == "null") == (saved == 0)
  })
}

// Everyone shares one observatory's records, so each "customer" is the same people. This passes
// through a raise, a reopening, a downgrade and a withdrawal, for the searches below to vary.
fn set_up(name: Str) -> Customer {
  (ann, olga) = (person("ann"), person("olga"))
  _ = move_to("advisory")
  id = open_ballot("normal")
  _ = cast("bo", id)
  _ = olga.post("/evidence", evidence_body(now() - 30h, unrest: true, description: name))
  for voter in ["ann", "bo"] { _ = cast(voter, id, round: 2) }
  _ = ann.post("/ballots/{open_ballot("watch")}/withdraw", "")
  _ = open_ballot("warning")
  _ = dismiss([unrest(now())])
  doubted = unrest(now() - 30h)
  _ = withdraw_challenge("olga", open_challenge([doubted]))
  _ = cast_on_challenge("ann", open_challenge([doubted]))
  Customer {
    people: [ann, person("bo"), person("cy"), olga],
    refused: [
      (olga, "POST /ballots/*"),
      (olga, "POST /challenges/:id/votes"),
      (ann, "POST /evidence"),
    ],
  }
}

test "each route refuses strangers and the wrong role" {
  set_time_limit(5m)
  access_test.run(with_server, set_up, [
    :shared("/*"),
    :untested("POST /ballots"),
    :untested("POST /ballots/:id/withdraw"),
  ])
}

// The test above has to repeat each request, and a level can be proposed only once at a time.
test "proposing and withdrawing refuse strangers and observers" {
  with_server(() => {
    id = open_ballot("watch")
    for (client, status) in [(anonymous(), 401), (person("stranger"), 401), (person("olga"), 403)] {
      expect client.post("/ballots", `{"level":"warning","reason":"ash"}`).status() == status
      expect client.post("/ballots/{id}/withdraw", "").status() == status
    }
  })
}

test "no sequence of requests breaks a rule" (seed: request_search.Seed) {
  request_search.run(with_server, seed, set_up)
}

test "without a token, nobody can tell that there's evidence or a pending ballot" {
  two_worlds.run(with_server, worlds => {
    _ = move_to("watch")
    _ = worlds.secretly(owner: person("ann"), outsiders: [anonymous(), person("stranger")], () => {
      _ = report(now() - 1h, unrest: true)
      cast("ann", open_ballot("normal"))
    })
  })
}

test "the server still starts, and shows the level, when the disk is full" {
  with_server(() => {
    _ = move_to("watch")
    set_disk_fault(:full)
    start([])
    expect public_level() == "watch"
  })
}
