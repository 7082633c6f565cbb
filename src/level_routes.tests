import server/scenarios { anonymous, day, start, wait }
import ./observatory { now, person, report, with_server }

with scenarios

test "the level starts at normal, and anyone may see it" {
  with_server(() => {
    expect anonymous().get("/level").text_at("level") == "normal"
  })
}

test "the policy follows the settings" {
  with_server(() => {
    expect anonymous().get("/policy").status() == 401
    policy = person("olga").get("/policy")
    expect policy.json_at("levels") == `["normal","advisory","watch","warning"]`
    expect policy.json_at("scientists") == `["ann","bo","cy"]`
    expect policy.int_at("quorum") == 2 and policy.int_at("quiet_period_seconds") == 86_400

    start(["QUORUM=3", "QUIET_PERIOD=1h"])
    changed = person("olga").get("/policy")
    expect changed.int_at("quorum") == 3 and changed.int_at("quiet_period_seconds") == 3_600
  })
}

test "the quiet period runs from the latest unrest, in whatever order it was reported" {
  with_server(() => {
    expect person("ann").get("/policy").json_at("last_unrest") == "null"
    latest = now() - 2h
    _ = report(latest, unrest: true)
    _ = report(latest - 1h, unrest: true)
    _ = report(latest + 1h, unrest: false)
    policy = person("ann").get("/policy")
    expect policy.text_at("last_unrest") == "{latest}"
    expect policy.text_at("downgrades_blocked_until") == "{latest + day}"

    wait(22h)
    expect person("ann").get("/policy").json_at("downgrades_blocked_until") == "null"
  })
}
