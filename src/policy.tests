const noon = Moment.from_seconds(1_800_014_400)
const policy = Policy { quorum: 1, quiet_period: 72h, scientists: Set() }

test "unrest blocks for exactly the quiet period" {
  expect policy.blocked_until(noon, now: noon) == noon + 72h
  expect policy.blocked_until(noon, now: noon + 72h - 1us) == noon + 72h
  expect policy.blocked_until(noon, now: noon + 72h) is none
}

test "it's quiet with no unrest on record, but not with unrest that's dated ahead" {
  expect policy.is_quiet(none, noon)
  expect not policy.is_quiet(noon + each(1m, 1_000h), noon)
}
