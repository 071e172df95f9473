fn parsed(value: Str, limit: Number? = none) -> Text {
  "{Reading.parse(value, :milligrams_per_liter, limit)}"
}

test "units are read in any case, and with either micro sign" {
  expect Unit.parse(each("ug/L", "UG/L", "\u{b5}g/l", "\u{3bc}g/L")) == :micrograms_per_liter
  expect Unit.parse(each("", "mg", "mg/kg", "mmol/L")) is none
}

test "an amount is the same in every unit" {
  (value, symbol) = each(("0.0015", "g/L"), ("1.5", "mg/L"), ("1500", "ug/L"), ("1.5e6", "ng/L"))
  unit = Unit.parse(symbol) else panic("that's a unit")
  expect Reading.parse(value, unit, none).amount() == 1_500_000_000_000_000
}

test "each way to write a result below the detection limit" {
  expect parsed(each("<0.05", "< 0.050")) == "<0.05 mg/L"
  expect parsed(each("ND", "nd", "0.049", "0", "<0.05"), 0.05) == "<0.05 mg/L"
}

test "a result at the detection limit is detected" {
  expect parsed("0.05", 0.05) == "0.05 mg/L"
  expect parsed("100", 100) == "100 mg/L"
}

test "only a bare number between zero and the limit is marked as hidden" {
  expect hides_number(each("0.049999999", "1e-9", "+0.01"))
  expect not hides_number(each("0.05", "0", "-0.000", "-0.01", "ND", "<0.01"))
}

fn hides_number(value: Str) -> Bool {
  Reading.parse(value, :milligrams_per_liter, 0.05).detection is :hidden_number
}

test "of two limits, the larger counts" {
  expect parsed("<0.05", 0.01) == "<0.05 mg/L"
  expect parsed("<0.01", 0.05) == "<0.05 mg/L"
}

test "a result keeps its row's limit, or the number after < if that's larger" {
  expect limit_of(each("3", "0.5", "0.2", "-0.2", "ND", "<0.2"), 0.5) == 0.5
  expect limit_of("<0.7", each(0.5, none)) == 0.7
  expect limit_of("3", each(0, none)) == 0
}

fn limit_of(value: Str, limit: Number?) -> Number {
  Reading.parse(value, :milligrams_per_liter, limit).limit
}

test "a limit is in its value's unit" {
  expect Reading.parse("250", :nanograms_per_liter, 100).limit_amount()
    == Reading.parse("0.1", :micrograms_per_liter, none).amount()
}

test "a value that isn't an amount is refused" {
  expect parsed(each("", "-", "<", "<-1", ">5", "1,5", "1e30", "1e-10")) fails :not_a_number
  expect parsed(each("ND", "<0", "-1")) fails :no_limit
}

test "a negative value may be as far below zero as its limit is above" {
  expect parsed(each("-0.000000001", "-0.5", "-5e-1"), 0.5) == "<0.5 mg/L"
  expect parsed(each("-0.500000001", "-9999", "-9223372036.854775808"), 0.5) fails :too_negative
  expect parsed("-0.002", 0) fails :no_limit
  expect parsed("<-0.5", 0.5) fails :not_a_number
}

test "zero with a minus sign is zero, and needs no limit" {
  expect parsed(each("-0", "-0.000")) == "0 mg/L"
}
