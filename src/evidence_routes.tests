import server/scenarios { anonymous, day, power_loss, start, wait }
import ./observatory {
  evidence_body, file_calm, listed, now, person, post_report, refusal, with_server,
}

with scenarios

test "a report says who saw what, when it happened and when it arrived" {
  with_server(() => {
    observed_at = now() - day * 400
    reply = post_report(observed_at, unrest: true)
    expect reply.status() == 201
    expect reply.text_at("observer") == "olga" and reply.text_at("description") == "steam"
    expect reply.json_at("unrest") == "true"
    expect reply.text_at("observed_at") == "{observed_at}"
    expect reply.is_time_near("reported_at", 0s)
  })
}

test "only an observer files evidence" {
  with_server(() => {
    body = evidence_body(now(), unrest: false)
    expect anonymous().post("/evidence", body).status() == 401
    expect person("stranger").post("/evidence", body).status() == 401
    expect refusal(person("ann").post("/evidence", body)) == "403 not_an_observer"
  })
}

test "a report keeps a time that's up to five minutes ahead" {
  unrest = each(true, false)
  with_server(() => {
    observed_at = now() + 5m
    filed = post_report(observed_at, unrest)
    expect filed.status() == 201 and filed.text_at("observed_at") == "{observed_at}"
  })
}

test "a report of no unrest can't be dated further ahead" {
  lead = each(6m, day * 365)
  with_server(() => {
    expect refusal(post_report(now() + lead, unrest: false)) == "400 in_future"
    expect person("ann").get("/evidence").int_at("evidence.size") == 0
  })
}

test "unrest that's dated further ahead is filed as having happened when it arrived" {
  with_server(() => {
    for given in ["{now() + 6m}", "{now() + day * 365}", "9999-12-31T23:59:59-23:59"] {
      sent_at = now()
      body = evidence_body(sent_at, unrest: true).replace("{sent_at}", given)
      filed = person("olga").post("/evidence", body)
      expect filed.status() == 201
      arrived_at = filed.text_at("reported_at")
      expect "{sent_at}" <= arrived_at <= "{now()}" and filed.text_at("observed_at") == arrived_at

      wait(10m)
      start([])
      expect person("ann").get("/evidence/{filed.text_at("id")}").body == filed.body
      expect person("ann").get("/policy").text_at("last_unrest") == arrived_at
    }
  })
}

test "a date is too far ahead from just over five minutes" {
  arrived_at = Moment.epoch()
  expect time_to_file(arrived_at + 5m, each(true, false), arrived_at) == arrived_at + 5m
  expect time_to_file(arrived_at + 5m + 1us, true, arrived_at) == arrived_at
  expect time_to_file(arrived_at + 5m + 1us, false, arrived_at) fails _
}

test "a report can't have a date that would make the list unreadable" {
  (time, status) = each(("0000-01-01T00:00:00Z", 201), ("0000-01-01T00:00:00+23:00", 400))
  with_server(() => {
    body = evidence_body(now(), unrest: true).replace("{now()}", time)
    expect person("olga").post("/evidence", body).status() == status
  })
}

test "a report has to be complete" {
  with_server(() => {
    for body in [
      `{"description":"ash","observed_at":"2027-03-01T08:00:00Z"}`,
      `{"description":"ash","unrest":true}`,
      `{"description":"ash","unrest":true,"observed_at":"2027-03-01T08:00:00"}`,
      `{"description":" ","unrest":true,"observed_at":"2027-03-01T08:00:00Z"}`,
    ] {
      expect person("olga").post("/evidence", body).status() == 400
    }

    expect person("olga").post("/evidence", evidence_body(now(), true, "a".repeat(4_001))).status()
      == 400
  })
}

test "evidence is listed in pages, and the last to arrive is first" {
  with_server(() => {
    ids = [1h, 2h, 3h].map(age => file_calm(now() - age))
    first = person("ann").get("/evidence?limit=2")
    expect first.int_at("evidence.size") == 2
    expect first.text_at("evidence.0.id") == ids[2] and first.text_at("evidence.1.id") == ids[1]

    second = person("omar").get("/evidence?limit=2&from={first.text_at("next")}")
    expect second.text_at("evidence.0.id") == ids[0] and second.json_at("next") == "null"
    expect anonymous().get("/evidence").status() == 401
  })
}

test "a report is saved once for each idempotency key, and outlasts a power failure" {
  with_server(() => {
    olga = person("olga").with_header("idempotency-key", "k")
    body = evidence_body(now(), unrest: true)
    filed = olga.post("/evidence", body)
    power_loss()
    start([])
    expect olga.post("/evidence", body).body == filed.body
    expect person("ann").get("/evidence").int_at("evidence.size") == 1
    expect person("ann").get("/evidence/{filed.text_at("id")}").body == filed.body
    expect person("ann").get("/evidence/nothing").status() == 404
  })
}

test "a page has 50 reports unless it's asked for 1 to 200, and a bad cursor gives the first" {
  with_server(() => {
    ids = List.filled_by(51, _ => file_calm(now()))
    olga = person("olga")
    first = olga.get("/evidence")
    expect listed(first, "evidence", "id") == ids[1..].reversed()

    second = olga.get("/evidence?from={first.text_at("next")}")
    expect listed(second, "evidence", "id") == [ids[0]] and second.json_at("next") == "null"
    expect olga.get("/evidence?from=nonsense").body == first.body
    for (limit, status) in [(200, 200), (0, 400), (201, 400)] {
      expect olga.get("/evidence?limit={limit}").status() == status
    }
  })
}

test "a description's limit is in bytes, and a time comes back in UTC" {
  with_server(() => {
    body = `{"description":"TEXT","unrest":true,"observed_at":"2020-01-05T05:00:00+09:00"}`
    longest = "\u{e9}".repeat(2_000)
    reply = person("olga").post("/evidence", body.replace("TEXT", longest))
    expect reply.status() == 201 and reply.text_at("description") == longest
    expect reply.text_at("observed_at") == "2020-01-04T20:00:00.000Z"

    expect person("olga").post("/evidence", body.replace("TEXT", "{longest}\u{e9}")).status() == 400
    expect listed(person("olga").get("/evidence"), "evidence", "id") == [reply.text_at("id")]
  })
}
