import server/scenarios { anonymous, day, start, wait }
import ./observatory {
  file_calm, file_unrest, move_to, now, open_ballot, person, shown, with_server,
}

with scenarios

test "the level starts at normal, and anyone may see it" {
  with_server(() => {
    expect anonymous().get("/level").text_at("level") == "normal"
  })
}

test "the policy follows the settings" {
  with_server(() => {
    expect anonymous().get("/policy").status() == 401
    policy = person("olga").get("/policy")
    expect policy.json_at("levels") == `["normal","advisory","watch","warning"]`
    expect policy.json_at("scientists") == `["ann","bo","cy"]`
    expect policy.int_at("quorum") == 2 and policy.int_at("quiet_period_seconds") == 86_400

    start(["QUORUM=3", "QUIET_PERIOD=1h"])
    changed = person("olga").get("/policy")
    expect changed.int_at("quorum") == 3 and changed.int_at("quiet_period_seconds") == 3_600
  })
}

test "the quiet period runs from the latest unrest, in whatever order it was reported" {
  with_server(() => {
    expect person("ann").get("/policy").json_at("last_unrest") == "null"
    latest = now() - 2h
    _ = file_unrest(latest)
    _ = file_unrest(latest - 1h)
    _ = file_calm(latest + 1h)
    policy = person("ann").get("/policy")
    expect policy.text_at("last_unrest") == "{latest}"
    expect policy.text_at("downgrades_blocked_until") == "{latest + day}"

    wait(22h)
    expect person("ann").get("/policy").json_at("downgrades_blocked_until") == "null"
  })
}

test "what blocks is the unrest that happened last, or in a tie, was filed last" {
  with_server(() => {
    expect person("ann").get("/policy").json_at("downgrades_blocked_by") == "null"
    decided = move_to("watch")
    (downgrade, raise) = (open_ballot("normal"), open_ballot("warning"))
    latest = now() - 2h
    ids = [latest, latest, latest - 1us, latest - day * 365 * 100].map(
      observed_at => file_unrest(observed_at)
    )
    _ = file_calm(latest + 1h)
    expect person("ann").get("/policy").text_at("downgrades_blocked_by") == ids[1]
    expect shown(downgrade).text_at("blocked_by") == ids[1]
    for id in [decided, raise] { expect shown(id).json_at("blocked_by") == "null" }

    wait(22h)
    expect person("ann").get("/policy").json_at("downgrades_blocked_by") == "null"
    expect shown(downgrade).json_at("blocked_by") == "null"
  })
}
