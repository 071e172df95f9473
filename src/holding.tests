const sampled = Moment.from_seconds(1_800_000_030)

test "seconds over the limit don't count" {
  expect fault(sampled, sampled + 48h + 59s, 2880) is none
  expect fault(sampled, sampled + 48h + 60s, 2880) == :late(2881, 2880)
}

test "an analysis can't come before the sampling, even with no limit" {
  expect fault(sampled, sampled - 30s, 0) is none
  expect fault(sampled, sampled - 2h, none) == :before_sampling(120)
  expect fault(sampled, sampled + 9000h, none) is none
}
