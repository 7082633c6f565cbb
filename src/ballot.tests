import ./motion { Outcome, Vote }
import ./policy { Policy }

const noon = Moment.from_seconds(1_800_014_400)

const two_of_four = Policy {
  quorum: 2,
  quiet_period: 24h,
  scientists: Set.of(["ann", "bo", "cy", "di"]),
}

fn proposed(from: Level, to: Level) -> Ballot {
  Ballot { proposal: Proposal { from, to, proposer: "ann", reason: "tremor", proposed_at: noon } }
}

fn yes(scientist: Str, cast_at: Moment = noon) -> Vote {
  Vote { scientist, round: 1, is_in_favor: true, cast_at }
}

fn no(scientist: Str, cast_at: Moment = noon) -> Vote {
  Vote { scientist, round: 1, is_in_favor: false, cast_at }
}

// Casts the votes on a new ballot, when the last unrest was at noon.
fn outcome(from: Level, to: Level, votes: [Vote]) -> Outcome? {
  var ballot = proposed(from, to)
  for vote in votes { ballot.cast(vote, two_of_four, last_unrest: noon) }
  ballot.decision?.outcome
}

test "a raise takes a quorum, whatever unrest or votes against there are" {
  expect outcome(:normal, :warning, [yes("ann")]) is none
  expect outcome(:normal, :warning, [yes("ann"), yes("bo")]) == :carried
  expect outcome(:normal, :warning, [no("cy"), no("di"), yes("ann"), yes("bo")]) == :carried
}

test "only a scientist's last vote counts" {
  expect outcome(:normal, :watch, [yes("ann"), yes("ann")]) is none
  expect outcome(:normal, :watch, [yes("ann"), no("ann"), yes("bo")]) is none
  expect outcome(:normal, :watch, [no("ann"), yes("ann"), yes("bo")]) == :carried
}

test "a ballot is rejected once a quorum is out of reach" {
  expect outcome(:normal, :watch, [no("ann"), no("bo"), no("bo")]) is none
  expect outcome(:normal, :watch, [no("ann"), no("bo"), no("cy")]) == :rejected
}

test "a downgrade takes a quorum, and a vote in favor after the quiet period" {
  quiet = noon + 24h
  expect outcome(:watch, :normal, [yes("ann", quiet)]) is none
  expect outcome(:watch, :normal, [yes("ann"), yes("bo", quiet - 1ms)]) is none
  expect outcome(:watch, :normal, [yes("ann"), yes("bo"), no("cy", quiet)]) is none
  expect outcome(:watch, :normal, [yes("ann"), yes("bo"), yes("bo", quiet)]) == :carried
}

test "a stranger can't vote, and nobody can once it's decided" {
  expect outcome(:normal, :watch, [yes("olga")]) fails :not_a_scientist
  expect outcome(:normal, :watch, [yes("ann"), yes("bo"), no("ann")]) fails :decided
}

test "evidence reopens a raise only if it predates a vote" {
  (observed_at, round, votes_left) =
    each((noon - 1us, 2, 0), (noon + 1h - 1us, 2, 0), (noon + 1h, 1, 2))
  var ballot = proposed(:normal, :watch)
  for vote in [yes("ann"), no("bo", noon + 1h)] { ballot.cast(vote, two_of_four, none) }
  ballot.reopen_if_stale("e", observed_at, is_unrest: each(true, false))
  expect ballot.round == round and ballot.votes.size == votes_left
}

test "a ballot with no votes has nothing to reopen" {
  to = each(Level.normal, Level.warning)
  var ballot = proposed(:watch, to)
  ballot.reopen_if_stale("e", noon - 1h, is_unrest: each(true, false))
  expect ballot == proposed(:watch, to)
}
