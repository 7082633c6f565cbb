// What a restart with new settings does to the ballots that are already there.
import server/scenarios { start }
import ./observatory {
  cast, file_unrest, listed, move_to, now, open_ballot, person, post_report, public_level, shown,
  tally, tokens, with_server, with_short_quiet,
}

with scenarios

test "a scientist who is renamed or goes off duty stops counting, except where it's decided" {
  with_server(() => {
    decided = move_to("advisory")
    was = shown(decided).body
    id = open_ballot("watch")
    _ = cast("ann", id)
    _ = cast("cy", id, in_favor: false)

    start(["SCIENTIST_TOKENS={tokens(["anna", "bo", "cy"])}"])
    expect cast("ann", id).status() == 401
    renamed = cast("anna", id)
    expect renamed.int_at("in_favor") == 1 and renamed.int_at("against") == 1
    expect public_level() == "advisory" and shown(decided).body == was
  })
}

test "a lost vote doesn't come back with its scientist, and no evidence is late for it" {
  with_server(() => {
    id = open_ballot("warning")
    _ = cast("cy", id)
    start(["SCIENTIST_TOKENS={tokens(["ann", "bo"])}"])
    start(["SCIENTIST_TOKENS={tokens(["ann", "bo", "cy"])}"])
    expect shown(id).json_at("votes") == "[]"
    expect listed(person("olga").get("/ballots/{id}/votes"), "votes", "scientist") == ["cy"]

    expect post_report(now() - 1h, unrest: false).status() == 201
    expect tally(shown(id)) == "pending in round 1, 0 to 0"
    expect tally(cast("ann", id)) == "pending in round 1, 1 to 0"
    expect tally(cast("cy", id)) == "carried in round 1, 2 to 0"
  })
}

test "a new quorum applies to pending ballots, from their next vote" {
  with_server(() => {
    decided = move_to("advisory")
    id = open_ballot("watch")
    _ = cast("ann", id)

    start(["QUORUM=3"])
    expect cast("bo", id).text_at("status") == "pending" and shown(decided).int_at("quorum") == 2

    start(["QUORUM=2"])
    expect public_level() == "advisory" and cast("bo", id).text_at("status") == "carried"
  })
}

test "a new quiet period applies to a pending downgrade, from its next vote" {
  with_short_quiet("watch", () => {
    happened_at = now() - 2h
    a = file_unrest(happened_at)
    id = open_ballot("normal")
    expect cast("ann", id).json_at("blocked_until") == "null"

    start(["QUIET_PERIOD=3h"])
    blocked = cast("bo", id)
    expect tally(blocked) == "pending in round 1, 2 to 0" and blocked.text_at("blocked_by") == a
    expect blocked.text_at("blocked_until") == "{happened_at + 3h}"

    start(["QUIET_PERIOD=1h"])
    expect public_level() == "watch"
    expect cast("bo", id).text_at("status") == "carried" and public_level() == "normal"
  })
}
