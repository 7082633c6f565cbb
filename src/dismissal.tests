// What a challenge does once it carries.
import json
import runtime
import server/scenarios { Reply, start, wait }
import ./observatory {
  cast, cast_on_challenge, challenge, dismiss, file_calm, file_unrest, move_to, now, open_ballot,
  open_challenge, person, public_level, shown, shown_challenge, standing, tally, tokens,
  with_short_quiet, withdraw_challenge,
}

with scenarios

fn block(reply: Reply, prefix: Str = "") -> Text {
  "{reply.json_at("{prefix}blocked_by")} until {reply.json_at("{prefix}blocked_until")}".replace(
    `"`,
    "",
  )
}

fn policy() -> Reply { person("olga").get("/policy") }

fn downgrades_block() -> Text { block(policy(), "downgrades_") }

test "a dismissal shortens the wait, and the downgrade still needs a vote after that" {
  with_short_quiet("warning", () => {
    ten = now()
    (a, b) = (file_unrest(ten - 30m), file_unrest(ten))
    wait(5m)
    ballot = open_ballot("normal")
    for name in ["ann", "bo"] { _ = cast(name, ballot) }
    was = shown(ballot)
    expect block(was) == "{b} until {ten + 1h}"

    id = open_challenge([b])
    _ = cast_on_challenge("ann", id)
    expect standing(b) == "challenged by {id}" and shown(ballot).body == was.body

    wait(5m)
    carried = cast_on_challenge("bo", id)
    expect tally(carried) == "carried in round 1, 2 to 0" and carried.is_time_near("decided_at", 0s)
    expect standing(b) == "dismissed by {id}" and standing(a) == "standing"
    expect tally(shown(ballot)) == "pending in round 1, 2 to 0"
    expect block(shown(ballot)) == "{a} until {ten + 30m}"

    wait(19m)
    expect cast("bo", ballot).text_at("status") == "pending"
    wait(1m)
    expect cast("bo", ballot).text_at("status") == "carried" and public_level() == "normal"
  })
}

test "votes that a dismissed report cleared don't come back" {
  with_short_quiet("warning", () => {
    ten = now()
    ballot = open_ballot("normal")
    _ = cast("ann", ballot)
    wait(10m)
    (a, b) = (file_unrest(ten + 5m), file_unrest(ten + 6m))
    id = challenge("cy", [a, b]).text_at("id")
    wait(5m)
    for name in ["cy", "bo"] { _ = cast_on_challenge(name, id) }
    expect policy().json_at("last_unrest") == "null" and downgrades_block() == "null until null"
    expect public_level() == "warning" and tally(shown(ballot)) == "pending in round 2, 0 to 0"
    expect shown(ballot).text_at("reopened_by") == a

    wait(5m)
    expect cast("bo", ballot, round: 2).text_at("status") == "pending"
    expect cast("ann", ballot, round: 2).text_at("status") == "carried"
  })
}

test "reports that tie are dismissed one by one, and one that's filed again counts again" {
  with_short_quiet("warning", () => {
    ten = now()
    (a, b) = (file_unrest(ten), file_unrest(ten, observer: "omar"))
    expect downgrades_block() == "{b} until {ten + 1h}"
    id = challenge("omar", [b]).text_at("id")
    for name in ["ann", "bo"] { _ = cast_on_challenge(name, id) }
    expect downgrades_block() == "{a} until {ten + 1h}"
    _ = dismiss([a])
    expect downgrades_block() == "null until null"

    wait(30m)
    c = file_unrest(ten)
    expect downgrades_block() == "{c} until {ten + 1h}"
  })
}

test "a challenge outlasts a ballot and a change of scientists, and a dismissal outlasts a restart" {
  with_short_quiet("watch", () => {
    ten = now()
    a = file_unrest(ten)
    id = open_challenge([a])
    voted = cast_on_challenge("cy", id)
    _ = move_to("warning")
    expect shown_challenge(id).body == voted.body

    start(["SCIENTIST_TOKENS={tokens(["ann", "bo"])}"])
    expect tally(shown_challenge(id)) == "pending in round 1, 0 to 0"
    expect person("olga").get("/challenges/{id}/votes").text_at("votes.0.scientist") == "cy"
    expect cast_on_challenge("ann", id).text_at("status") == "pending"
    expect cast_on_challenge("bo", id).text_at("status") == "carried"

    start([])
    expect standing(a) == "dismissed by {id}" and public_level() == "warning"
    expect downgrades_block() == "null until null"
  })
}

test "a dismissal erases nothing, and leaves ballots and other challenges as they were" {
  with_short_quiet("watch", () => {
    ten = now()
    (early, a, b) = (file_unrest(ten - 2h), file_unrest(ten), file_calm(ten))
    (downgrade, raise, other) =
      (open_ballot("normal"), open_ballot("warning"), open_challenge([early]))
    for name in ["ann", "bo"] { _ = cast(name, downgrade) }
    was = (cast("cy", raise).body, cast_on_challenge("cy", other).body)
    reports = person("ann").get("/evidence").body

    id = dismiss([a, b])
    expect (shown(raise).body, shown_challenge(other).body) == was
    expect person("ann").get("/evidence").body.replace(json.quote(id), "null") == reports
    expect policy().text_at("last_unrest") == "{ten - 2h}"
    expect tally(shown(downgrade)) == "pending in round 1, 2 to 0" and public_level() == "watch"
    expect block(shown(downgrade)) == "null until null"
  })
}

// This shortage leaves no reserve even for a raise, so test/full_store.py tries a real one too.
test "a full store doesn't take a change to a challenge for a removal" {
  size = each(1, 200)
  with_short_quiet("watch", () => {
    ten = now()
    ids = List.filled_by(size + 2, _ => file_unrest(ten))
    (id, unvoted) = (open_challenge(ids[2..]), open_challenge([ids[1]]))
    _ = cast_on_challenge("ann", id)
    runtime.simulate_memory_shortage(true)
    expect challenge("ann", [ids[0]]).status() == 507
    for in_favor in [false, true] { expect cast_on_challenge("bo", id, in_favor).status() == 507 }
    for pending in [id, unvoted] { expect withdraw_challenge("olga", pending).status() == 507 }
  })
}
