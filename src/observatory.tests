// The observatory that the scenes run: its settings, its people and the requests that they send.
import json
import server/scenarios { Reply, TestClient, anonymous, as_user, checkpoint, run_command, start }
import ./main

fn token(name: Str) -> Text { "{name}-0123456789abcdef" }

pub fn tokens(names: [Str]) -> Text { names.map(name => "{name}:{token(name)}").join(",") }

pub fn usual_settings() -> List<Text> {
  [
    "OBSERVER_TOKENS={tokens(["olga", "omar"])}",
    "SCIENTIST_TOKENS={tokens(["ann", "bo", "cy"])}",
    "QUORUM=2",
    "QUIET_PERIOD=24h",
  ]
}

pub fn with_empty_disk(scene: fn()) {
  settings = usual_settings()
  scenarios.run(main.main, autostart: false, settings: settings.map(setting => setting[..]), scene)
}

pub fn with_server(scene: fn()) {
  with_empty_disk(() => {
    expect run_command("FIRST_START=1").exit_code == 0
    start([])
    scene()
  })
}

// Runs a scene that begins at this level, with a quiet period of an hour.
pub fn with_short_quiet(level: Str, scene: fn()) {
  with_server(() => {
    start(["QUIET_PERIOD=1h"])
    if level != "normal" { _ = move_to(level) }
    scene()
  })
}

pub fn person(name: Str) -> TestClient {
  as_user(name).with_header("authorization", "Bearer {token(name)}")
}

// Posts with an idempotency key, which is always the same one.
pub fn retryable(name: Str, path: Str, body: Str) -> Reply {
  person(name).with_header("idempotency-key", "key").post(path, body)
}

pub fn now() -> Moment { Moment.from_ms(checkpoint().at) }

pub fn evidence_body(observed_at: Moment, unrest: Bool, description: Str = "steam") -> Text {
  json.object()
    .put("description", description)
    .put("unrest", unrest)
    .put("observed_at", "{observed_at}")
    .finish()
}

pub fn post_report(observed_at: Moment, unrest: Bool, observer: Str = "olga") -> Reply {
  person(observer).post("/evidence", evidence_body(observed_at, unrest))
}

// These two post a report that has to be accepted, and return its id.
pub fn file_unrest(observed_at: Moment, observer: Str = "olga") -> Text {
  post_report(observed_at, unrest: true, observer).text_at("id")
}

pub fn file_calm(observed_at: Moment, observer: Str = "olga") -> Text {
  post_report(observed_at, unrest: false, observer).text_at("id")
}

pub fn propose(name: Str, level: Str) -> Reply {
  person(name).post("/ballots", json.object().put("level", level).put("reason", "tremor").finish())
}

// Has Ann propose a level, and returns the ballot's id.
pub fn open_ballot(level: Str) -> Text { propose("ann", level).text_at("id") }

pub fn shown(id: Str) -> Reply { person("olga").get("/ballots/{id}") }

pub fn cast(name: Str, id: Str, in_favor: Bool = true, round: Int = 1) -> Reply {
  person(name).post(
    "/ballots/{id}/votes",
    json.object().put("round", round).put("in_favor", in_favor).finish(),
  )
}

pub fn withdraw_ballot(name: Str, id: Str) -> Reply {
  person(name).post("/ballots/{id}/withdraw", "")
}

// Has Ann and Bo vote for a ballot, which has to carry.
pub fn carry(id: Str) {
  _ = cast("ann", id)
  expect cast("bo", id).text_at("status") == "carried"
}

// Proposes a level and carries it, and returns the ballot's id.
pub fn move_to(level: Str) -> Text {
  id = open_ballot(level)
  carry(id)
  id
}

pub fn challenge_body(reports: [Text], reason: Str = "cloud") -> Text {
  json.object().put("evidence", copy reports).put("reason", reason).finish()
}

pub fn challenge(name: Str, reports: [Text]) -> Reply {
  person(name).post("/challenges", challenge_body(reports))
}

// Has Olga challenge her reports, and returns the challenge's id.
pub fn open_challenge(reports: [Text]) -> Text { challenge("olga", reports).text_at("id") }

pub fn shown_challenge(id: Str) -> Reply { person("olga").get("/challenges/{id}") }

pub fn cast_on_challenge(name: Str, id: Str, in_favor: Bool = true, round: Int = 1) -> Reply {
  person(name).post(
    "/challenges/{id}/votes",
    json.object().put("round", round).put("in_favor", in_favor).finish(),
  )
}

pub fn withdraw_challenge(name: Str, id: Str) -> Reply {
  person(name).post("/challenges/{id}/withdraw", "")
}

// Has Olga challenge her reports and Ann and Bo carry that, and returns the challenge's id.
pub fn dismiss(reports: [Text]) -> Text {
  id = open_challenge(reports)
  _ = cast_on_challenge("ann", id)
  expect cast_on_challenge("bo", id).text_at("status") == "carried"
  id
}

// What a report shows of its challenges: "standing", or "challenged by" or "dismissed by" and an
// id.
pub fn standing(id: Str) -> Text {
  reply = person("olga").get("/evidence/{id}")
  marks = ["challenged", "dismissed"].filter(mark => reply.json_at("{mark}_by") != "null")
  if marks.is_empty() { return "standing" }
  marks.map(mark => "{mark} by {reply.text_at("{mark}_by")}").join(" and ")
}

// Where a ballot or a challenge stands, with its votes for and against, as in "pending in round 2,
// 1 to 0".
pub fn tally(ballot: Reply) -> Text {
  votes = "{ballot.int_at("in_favor")} to {ballot.int_at("against")}"
  "{ballot.text_at("status")} in round {ballot.int_at("round")}, {votes}"
}

pub fn public_level() -> Text { anonymous().get("/level").text_at("level") }

// The status and the error code, as in "409 decided".
pub fn refusal(reply: Reply) -> Text { "{reply.status()} {reply.text_at("error")}" }

// One field of each item in a reply's list, such as the "id" of each of its "ballots".
pub fn listed(reply: Reply, list: Str, field: Str) -> List<Text> {
  List.filled_by(reply.int_at("{list}.size"), at => reply.text_at("{list}.{at}.{field}"))
}
