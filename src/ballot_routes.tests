import server/scenarios { anonymous }
import ./observatory { open_ballot, person, propose, refusal, shown, with_server }

with scenarios

test "a scientist proposes a level, and anyone who's signed in can read the ballot" {
  with_server(() => {
    proposed = propose("ann", "watch")
    expect proposed.status() == 201
    expect proposed.text_at("from_level") == "normal" and proposed.text_at("level") == "watch"
    expect proposed.text_at("proposer") == "ann" and proposed.is_time_near("proposed_at", 0s)

    id = proposed.text_at("id")
    expect shown(id).body == proposed.body
    expect anonymous().get("/ballots/{id}").status() == 401
    expect shown("nothing").status() == 404
  })
}

test "a proposal has to be a scientist's, and for another level" {
  with_server(() => {
    expect refusal(propose("olga", "watch")) == "403 not_a_scientist"
    expect refusal(propose("ann", "normal")) == "409 same_level"
    expect propose("ann", "purple").status() == 400
  })
}

test "ballots for different levels run side by side, but not two for one level" {
  with_server(() => {
    (watch, warning) = (open_ballot("watch"), open_ballot("warning"))
    expect refusal(propose("bo", "watch")) == "409 already_proposed"

    listed = person("olga").get("/ballots")
    expect listed.int_at("ballots.size") == 2
    expect listed.text_at("ballots.0.id") == warning and listed.text_at("ballots.1.id") == watch
  })
}
