// Who may withdraw a proposal, and when others' votes prevent it.
import tasks
import server/scenarios { start }
import ./observatory {
  cast, cast_on_challenge, challenge, file_calm, file_unrest, move_to, now, open_ballot, propose,
  public_level, refusal, shown, tally, tokens, with_server, withdraw_ballot, withdraw_challenge,
}

with scenarios

test "only its proposer withdraws a ballot, and only while it's pending" {
  with_server(() => {
    id = open_ballot("watch")
    _ = cast("ann", id)
    expect refusal(withdraw_ballot("bo", id)) == "403 not_the_proposer"
    expect withdraw_ballot("ann", id).text_at("status") == "withdrawn"
    expect refusal(cast("cy", id)) == "409 decided" and public_level() == "normal"

    carried = move_to("watch")
    expect refusal(withdraw_ballot("ann", carried)) == "409 decided"
    expect refusal(withdraw_ballot("ann", "nothing")) == "404 not_found"
  })
}

test "a proposer can't take away another scientist's vote for a raise" {
  with_server(() => {
    id = propose("cy", "warning").text_at("id")
    was = cast("ann", id).body
    expect refusal(withdraw_ballot("bo", id)) == "403 not_the_proposer"
    expect refusal(withdraw_ballot("cy", id)) == "409 has_support" and shown(id).body == was

    _ = cast("cy", id, in_favor: false)
    expect refusal(withdraw_ballot("cy", id)) == "409 has_support"
    expect tally(cast("bo", id)) == "carried in round 1, 2 to 1" and public_level() == "warning"
    expect refusal(withdraw_ballot("cy", id)) == "409 decided"
  })
}

type NoSupport = own_vote | changed_mind | reopened | off_duty

test "a raise can be withdrawn if nobody else's vote in favor counts on it" {
  why = each(NoSupport.all)
  with_server(() => {
    id = propose("cy", "warning").text_at("id")
    _ = cast(if why == :own_vote { "cy" } else { "ann" }, id)
    match why {
      :own_vote => {}
      :changed_mind => _ = cast("ann", id, in_favor: false)
      :reopened => _ = file_calm(now() - 1h)
      :off_duty => start(["SCIENTIST_TOKENS={tokens(["bo", "cy"])}"])
    }

    expect withdraw_ballot("cy", id).text_at("status") == "withdrawn"
  })
}

test "a downgrade or a challenge can be withdrawn though others are in favor" {
  with_server(() => {
    _ = move_to("watch")
    doubt = challenge("cy", [file_unrest(now())]).text_at("id")
    downgrade = propose("cy", "normal").text_at("id")
    _ = cast_on_challenge("ann", doubt)
    _ = cast("ann", downgrade)
    expect tally(withdraw_challenge("cy", doubt)) == "withdrawn in round 1, 1 to 0"
    expect tally(withdraw_ballot("cy", downgrade)) == "withdrawn in round 1, 1 to 0"
  })
}

test "when a withdrawal races a vote for a raise, a vote that's accepted still counts" {
  with_server(() => {
    id = propose("cy", "warning").text_at("id")
    (voted, withdrawn) =
      simulate(only: [], () => tasks.all(() => cast("ann", id), () => withdraw_ballot("cy", id)))
    seen = (voted.status(), withdrawn.status(), tally(shown(id)))
    expect seen == (200, 409, "pending in round 1, 1 to 0")
      or seen == (409, 200, "withdrawn in round 1, 0 to 0")
  })
}

test "a raise keeps its support through another ballot and a restart" {
  with_server(() => {
    id = propose("cy", "warning").text_at("id")
    _ = cast("ann", id)
    _ = move_to("advisory")
    start([])
    expect refusal(withdraw_ballot("cy", id)) == "409 has_support"
    expect tally(cast("bo", id)) == "carried in round 1, 2 to 0" and public_level() == "warning"
  })
}
