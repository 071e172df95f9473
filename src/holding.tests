import time

const sampled = Moment.from_seconds(1_800_000_030)

test "seconds over the limit don't count" {
  expect fault(:full(sampled), :full(sampled + 48h + 59s), 2880) is none
  expect fault(:full(sampled), :full(sampled + 48h + 60s), 2880) == :late(2881, 2880)
}

test "an analysis can't come before the sampling, even with no limit" {
  expect fault(:full(sampled), :full(sampled - 30s), 0) is none
  expect fault(:full(sampled), :full(sampled - 2h), none) == :before_sampling(120)
  expect fault(:full(sampled), :full(sampled + 9000h), none) is none
}

fn january(day: Int) -> time.Date {
  time.Date.of(2027, 1, day) else panic("January has this day")
}

fn on(day: Int) -> Time { :date(january(day)) }

fn at(day: Int, since_midnight: Duration) -> Time {
  :full(january(day).start_of_day() + since_midnight)
}

test "a date alone is late only if every time of that day would be" {
  (sampled_at, last_prompt, first_late) = each(
    (on(4), on(7), on(8)),
    (on(4), at(7, 59s), at(7, 1m)),
    (at(4, 9h), on(6), on(7)),
    (at(4, 24h - 1m), on(6), on(7)),
    (at(4, 24h - 59s), on(7), on(8)),
  )
  expect fault(sampled_at, last_prompt, 2880) is none
  expect fault(sampled_at, first_late, 2880) is some(:late(_, 2880))
}

test "a date alone meets any limit on the day of the sampling" {
  expect fault(each(on(4), at(4, 0s), at(4, 24h - 1s)), on(4), 0) is none
  expect fault(on(4), each(at(4, 0s), at(4, 24h - 1s)), 0) is none
}

test "with a date alone, the day before the sampling is too early" {
  (sampled_at, analyzed_at) = each((on(4), on(3)), (at(4, 0s), on(3)), (on(4), at(3, 24h - 1s)))
  expect fault(sampled_at, analyzed_at, none) is some(:before_sampling(_))
}

test "a result may be late once the longest wait is a whole minute over its limit" {
  (sampled_at, last_prompt, first_unsure) =
    each((on(4), on(5), on(6)), (on(4), at(6, 59s), at(6, 1m)), (at(4, 24h - 61s), on(5), on(6)))
  expect not may_be_late(sampled_at, last_prompt, 2880)
  expect may_be_late(sampled_at, first_unsure, 2880)
  expect not may_be_late(at(4, 24h - 1m), on(6), 2880)
}

test "the day of the sampling may be late for a limit of under a day" {
  expect may_be_late(on(4), on(4), each(0, 15, 1438))
  expect not may_be_late(on(4), on(4), each(1439, 1440, Int.max_value(), none))
}

test "a result that fails, or has two full times, isn't one that may be late" {
  expect not may_be_late(on(4), each(on(3), on(8)), 2880)
  expect not may_be_late(at(4, 0s), at(6, each(59s, 1m)), 2880)
}
