import ./readings { Number }

fn mg(value: Str) -> Reading { Reading.parse(value, :milligrams_per_liter, none) }
fn ug(value: Str) -> Reading { Reading.parse(value, :micrograms_per_liter, none) }
fn exactly(value: Int) -> Span { Span { low: value, high: value } }

test "a dissolved amount may reach its total and the margin, but no more" {
  expect not exceeds_total(mg("0.3"), ug("300"), 0)
  expect exceeds_total(mg("0.300000001"), ug("300"), 0)
  expect not exceeds_total(mg("1.1"), mg("1"), 10)
  expect exceeds_total(mg("1.100000001"), mg("1"), 10)
}

test "a total below the detection limit may be as large as that limit" {
  expect not exceeds_total(mg("0.05"), mg("<0.05"), 0)
  expect exceeds_total(mg("0.051"), mg("<0.05"), 0)
  expect not exceeds_total(mg("<5"), mg("0.01"), 0)
}

test "a pair is measured against its mean, in either order" {
  expect not disagree(mg("9"), mg("11"), 20)
  expect disagree(mg("9"), mg("11.001"), 20)
  expect disagree(mg("11.001"), mg("9"), 20)
  expect not disagree(mg("0"), mg("0"), 0)
}

test "a pair with one result below the limit is measured from the nearest value" {
  expect not disagree(mg("<9"), mg(each("0.001", "9", "11")), 20)
  expect disagree(mg("<9"), mg("11.001"), 20)
}

fn near(value: Str, limit: Number) -> Reading { Reading.parse(value, :micrograms_per_liter, limit) }

test "an allowance is counted in the lower limit, and may be reached" {
  expect are_within_allowance(near("6", 5), near("9", 2), 1.5)
  expect are_within_allowance(near("9", 2), near("6", 5), 1.5)
  expect not are_within_allowance(near("6", 5), near("9.000000001", 2), 1.5)
  expect not are_within_allowance(near("9.000000001", 2), near("6", 5), 1.5)
}

test "an allowance is measured from the nearest value below a limit" {
  expect are_within_allowance(mg("<0.001"), near("3", 2), 2)
  expect not are_within_allowance(mg("<0.001"), near("3.001", 2), 2)
}

test "there's no allowance unless both results have a limit" {
  expect not are_within_allowance(near("1", 1), each(ug("1.001"), near("1.001", 0)), 10)
}

test "a balance is measured against the sum of both sides" {
  expect not is_unbalanced(exactly(1100), exactly(900), 10)
  expect is_unbalanced(exactly(1101), exactly(900), 10)
  expect is_unbalanced(exactly(900), exactly(1101), 10)
  expect not is_unbalanced(Span { low: 0, high: 900 }, exactly(1100), 10)
  expect not is_unbalanced(exactly(0), exactly(0), 0)
}
