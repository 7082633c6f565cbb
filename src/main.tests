// Tests of the whole server: callers who act at once, faults, and requests that nobody planned.
import tasks
import server/access_test { Customer }
import server/request_search
import server/scenarios { Reply, anonymous, set_disk_fault, start }
import server/two_worlds
import ./observatory {
  cast, cast_on_challenge, challenge, dismiss, evidence_body, file_unrest, move_to, now,
  open_ballot, open_challenge, person, post_report, propose, public_level, retryable, shown,
  shown_challenge, standing, tally, with_server, withdraw_ballot, withdraw_challenge,
}

with scenarios

test "when two scientists propose one level at once, there's one ballot" {
  with_server(() => {
    statuses =
      simulate(only: [], () => tasks.map(["ann", "bo"], name => propose(name, "watch").status()))
    expect statuses.sorted() == [201, 409]
  })
}

test "a scientist who votes several times at once counts once" {
  with_server(() => {
    id = open_ballot("watch")
    _ = simulate(only: [], () => tasks.map_index(3, _ => cast("ann", id).status()))
    expect shown(id).int_at("in_favor") == 1 and public_level() == "normal"
  })
}

test "when two raises get their last vote at once, the higher one sets the level" {
  with_server(() => {
    ids = [open_ballot("watch"), open_ballot("warning")]
    for id in ids { _ = cast("ann", id) }
    statuses =
      simulate(only: [], () => tasks.map_index(2, i => cast(["bo", "cy"][i], ids[i]).status()))
    expect statuses[1] == 200 and public_level() == "warning"
    expect (statuses[0], shown(ids[0]).text_at("status")) is (200, "carried") | (409, "superseded")
  })
}

test "when two downgrades get their last vote at once, only one carries" {
  with_server(() => {
    _ = move_to("warning")
    ids = [open_ballot("normal"), open_ballot("watch")]
    for id in ids { _ = cast("ann", id) }
    statuses =
      simulate(only: [], () => tasks.map_index(2, i => cast(["bo", "cy"][i], ids[i]).status()))
    winner = if statuses[0] == 200 { 0 } else { 1 }
    expect statuses.sorted() == [200, 409]
    expect public_level() == ["normal", "watch"][winner]
    expect shown(ids[1 - winner]).text_at("status") == "superseded"
  })
}

test "when a downgrade and a raise get their last vote at once, the raise sets the level" {
  with_server(() => {
    _ = move_to("watch")
    ids = [open_ballot("normal"), open_ballot("warning")]
    for id in ids { _ = cast("ann", id) }
    statuses =
      simulate(only: [], () => tasks.map_index(2, i => cast(["bo", "cy"][i], ids[i]).status()))
    expect statuses[1] == 200 and public_level() == "warning"
    expect (statuses[0], shown(ids[0]).text_at("status")) is (200, "carried") | (409, "superseded")
  })
}

test "when unrest races a downgrade's last vote, whichever is first wins outright" {
  lead = each(-1h, 1m)
  with_server(() => {
    _ = move_to("watch")
    id = open_ballot("normal")
    _ = cast("ann", id)
    observed_at = now() + lead
    (voted, filed) = simulate(
      only: [],
      () => tasks.all(() => cast("bo", id), () => post_report(observed_at, true)),
    )
    expect filed.status() == 201
    ballot = shown(id)
    seen = (voted.status(), ballot.text_at("status"), ballot.int_at("round"), public_level())
    expect seen == (200, "carried", 1, "normal") or seen == (409, "pending", 2, "watch")
  })
}

test "when two people challenge one report at once, there's one challenge" {
  with_server(() => {
    a = file_unrest(now())
    statuses =
      simulate(only: [], () => tasks.map(["olga", "ann"], name => challenge(name, [a]).status()))
    expect statuses.sorted() == [201, 409]
  })
}

test "when unrest or a withdrawal races a challenge's last vote, whichever is first wins outright" {
  is_withdrawal = each(true, false)
  with_server(() => {
    a = file_unrest(now())
    id = open_challenge([a])
    _ = cast_on_challenge("ann", id)
    observed_at = now() + 1m
    (voted, other) = simulate(
      only: [],
      () => tasks.all(
        () => cast_on_challenge("bo", id),
        () => if is_withdrawal {
          withdraw_challenge("olga", id)
        } else {
          post_report(observed_at, true)
        },
      ),
    )

    seen = (voted.status(), other.status(), tally(shown_challenge(id)), standing(a))
    if is_withdrawal {
      expect seen == (200, 409, "carried in round 1, 2 to 0", "dismissed by {id}")
        or seen == (409, 200, "withdrawn in round 1, 1 to 0", "standing")
    } else {
      expect seen == (200, 201, "carried in round 1, 2 to 0", "dismissed by {id}")
        or seen == (409, 201, "pending in round 2, 0 to 0", "challenged by {id}")
      expect person("ann").get("/policy").text_at("downgrades_blocked_by") == other.text_at("id")
    }
  })
}

test "whatever fails, the level and its ballot agree, and a retried vote is saved once" {
  with_server(() => {
    id = open_ballot("watch")
    (path, body) = ("/ballots/{id}/votes", `{"round":1,"in_favor":true}`)
    replies = simulate(() => tasks.map(["ann", "bo"], name => retryable(name, path, body)))

    ballot = shown(id)
    expect ballot.int_at("in_favor") >= replies.count(reply => reply.end is :status(200))
    expect (ballot.text_at("status"), public_level())
      == if ballot.int_at("in_favor") == 2 { ("carried", "watch") } else { ("pending", "normal") }

    for name in ["ann", "bo"] { expect retryable(name, path, body).status() == 200 }
    expect public_level() == "watch" and person("olga").get(path).int_at("votes.size") == 2
  })
}

test "whatever fails as a ballot carries, a higher raise is kept, and a lower one ends with it" {
  with_server(() => {
    (advisory, watch, warning) =
      (open_ballot("advisory"), open_ballot("watch"), open_ballot("warning"))
    was = cast("cy", warning).body
    _ = cast("ann", watch)
    reply = simulate(() => retryable("bo", "/ballots/{watch}/votes", `{"round":1,"in_favor":true}`))

    seen = (public_level(), shown(advisory).text_at("status"))
    if reply.end is :status(200) { expect seen.0 == "watch" }
    expect seen == ("watch", "superseded") or seen == ("normal", "pending")
    expect shown(warning).body == was
  })
}

test "whatever fails, late unrest is saved together with its effects, or not at all" {
  with_server(() => {
    _ = move_to("watch")
    id = open_ballot("normal")
    _ = cast("ann", id)
    body = evidence_body(now() - 1h, unrest: true)
    reply = simulate(() => retryable("olga", "/evidence", body))

    saved = person("ann").get("/evidence").int_at("evidence.size")
    if reply.end is :status(201) { expect saved == 1 }
    expect shown(id).int_at("round") == 1 + saved
    expect (shown(id).json_at("blocked_until") == "null") == (saved == 0)
  })
}

test "whatever fails, a challenge dismisses all of its reports or none" {
  with_server(() => {
    reports = [file_unrest(now()), file_unrest(now() - 1h)]
    id = open_challenge(reports)
    _ = cast_on_challenge("ann", id)
    (path, body) = ("/challenges/{id}/votes", `{"round":1,"in_favor":true}`)
    reply = simulate(() => retryable("bo", path, body))

    has_carried = shown_challenge(id).text_at("status") == "carried"
    if reply.end is :status(200) { expect has_carried }
    for each_id in reports {
      expect standing(each_id)
        == if has_carried { "dismissed by {id}" } else { "challenged by {id}" }
    }

    expect (person("ann").get("/policy").json_at("last_unrest") == "null") == has_carried
    expect retryable("bo", path, body).status() == 200
    expect person("olga").get(path).int_at("votes.size") == 2
  })
}

// Everyone shares one observatory's records, so each "customer" is the same people. This passes
// through a raise that leaves another open, a reopening, a downgrade, a withdrawal and some
// challenges, for the searches below to vary.
fn set_up(name: Str) -> Customer {
  (ann, olga) = (person("ann"), person("olga"))
  warning = open_ballot("warning")
  _ = move_to("watch")
  id = open_ballot("normal")
  _ = cast("bo", id)
  _ = olga.post("/evidence", evidence_body(now() - 30h, unrest: true, description: name))
  for voter in ["ann", "bo"] { _ = cast(voter, id, round: 2) }
  _ = withdraw_ballot("ann", warning)
  _ = open_ballot("advisory")  // The next customer's raise supersedes this.
  _ = dismiss([file_unrest(now())])
  doubted = file_unrest(now() - 30h)
  _ = withdraw_challenge("olga", open_challenge([doubted]))
  _ = cast_on_challenge("ann", open_challenge([doubted]))
  Customer {
    people: [ann, person("bo"), person("cy"), olga],
    refused: [
      (olga, "POST /ballots/*"),
      (olga, "POST /challenges/:id/votes"),
      (ann, "POST /evidence"),
    ],
  }
}

test "each route refuses strangers and the wrong role" {
  set_time_limit(5m)
  access_test.run(with_server, set_up, [
    :shared("/*"),
    :untested("POST /ballots"),
    :untested("POST /ballots/:id/withdraw"),
  ])
}

// The test above has to repeat each request, and a level can be proposed only once at a time.
test "proposing and withdrawing refuse strangers and observers" {
  with_server(() => {
    id = open_ballot("watch")
    for (name, status) in [("stranger", 401), ("olga", 403)] {
      expect propose(name, "warning").status() == status
        and withdraw_ballot(name, id).status() == status
    }

    expect anonymous().post("/ballots", `{"level":"warning","reason":"ash"}`).status() == 401
    expect anonymous().post("/ballots/{id}/withdraw", "").status() == 401
  })
}

test "no sequence of requests breaks a rule" (seed: request_search.Seed) {
  request_search.run(with_server, seed, set_up)
}

test "without a token, nobody can tell that there's evidence or a pending ballot" {
  two_worlds.run(with_server, worlds => {
    _ = move_to("watch")
    _ = worlds.secretly(owner: person("ann"), outsiders: [anonymous(), person("stranger")], () => {
      _ = cast_on_challenge("bo", open_challenge([file_unrest(now() - 1h)]))
      cast("ann", open_ballot("normal"))
    })
  })
}

test "the server still starts, and shows the level, when the disk is full" {
  with_server(() => {
    _ = move_to("watch")
    set_disk_fault(:full)
    start([])
    expect public_level() == "watch"
  })
}

test "the health check needs no token" {
  with_server(() => { expect anonymous().get("/healthz").status() == 200 })
}
