// What the laboratory wrote for one result, and the amounts that it stands for.
import unicode

pub type Figure = Decimal(9)
pub type Number = Figure where it >= 0

// A concentration in billionths of a nanogram per liter. Any Number in any Unit is a whole number
// of these, so comparing results in different units never rounds.
pub type Amount = i128 where 0 <= it <= 10_000_000_000_000_000_000_000_000_000

pub table Unit         | symbol: Str | nanograms: u32 {
  nanograms_per_liter  | "ng/L"      | 1
  micrograms_per_liter | "ug/L"      | 1_000
  milligrams_per_liter | "mg/L"      | 1_000_000
  grams_per_liter      | "g/L"       | 1_000_000_000
}

pub fn Unit.parse(text: Str) -> Unit? {
  // The micro sign and the Greek letter mu look alike, and laboratories use both.
  spelled = text.replace("\u{b5}", "u").replace("\u{3bc}", "u")
  Unit.all.first_where(unit => unit.symbol.equals_no_case_ascii(spelled))
}

// Returns the units that are 1,000 times smaller or larger.
pub fn Unit.neighbors(self) -> List<Unit> {
  Unit.all.filter(other => (Int(other) - Int(self)).abs() == 1)
}

// All that's known of a quantity: it's somewhere from `low` to `high`, including both.
pub data Span { low: i128, high: i128 } where 0 <= low <= high

pub spec fn Span.holds(self, value: i128) -> Bool { @low <= value <= @high }

pub type Detection =
  | detected
  | not_detected   // such as "ND" or "<0.05"
  | hidden_number  // a number above zero, which is taken as not detected since it's under its limit

// `number` is the amount that was detected, or else the detection limit. `limit` is zero if there's
// none. Both are in `unit`.
pub data Reading { number: Number, limit: Number, unit: Unit, detection: Detection }
  where limit <= number

pub fn Reading.is_detected(self) -> Bool { @detection is :detected }

pub Reading is Shown {
  fn text(self) -> Text {
    sign = if @is_detected() { "" } else { "<" }
    "{sign}{@number.text().without_trailing_zeros()} {@unit.symbol}"
  }
}

// Returns the amount that was detected, or else the detection limit.
pub fn Reading.amount(self) -> Amount {
  // **Units.** Each is 1,000 times the one before it.
  claim result == @number.units * scale(@unit)

  i128(@number.units) * @unit.nanograms
}

pub fn Reading.limit_amount(self) -> Amount {
  claim result == @limit.units * scale(@unit)

  i128(@limit.units) * @unit.nanograms
}

spec fn scale(unit: Unit) -> Int {
  match unit {
    :nanograms_per_liter => 1
    :micrograms_per_liter => 1000
    :milligrams_per_liter => 1000 * 1000
    :grams_per_liter => 1000 * 1000 * 1000
  }
}

pub fn Reading.span(self) -> Span {
  // **Detection limits.** A result below the limit is anything from zero to that limit.
  claim if not @is_detected() { result.low == 0 and result.high == @amount() }
  claim if @is_detected() { result.low == @amount() and result.high == @amount() }

  Span { low: if @is_detected() { @amount() } else { 0 }, high: @amount() }
}

pub fn parse_number(text: Str) -> Number? { Number.of(try Figure.read(text)) }

pub table BadValue | expected: Str {
  not_a_number     | "a number such as 1.5 or <0.01, from 0 to 9 billion with up to 9 decimal places"
  no_limit         | "given with a detection limit above zero"
  too_negative     | "no further below zero than its detection limit"
}

// The number in a value that doesn't say that it's below a limit.
spec fn bare_figure(value: Str) -> Figure? {
  if value.equals_no_case_ascii("ND") or value.starts_with("<") { none } else { Figure.read(value) }
}

spec fn bare_number(value: Str) -> Number? { Number.of(try bare_figure(value)) }

// The number in a value of any form, which is zero for "ND" and for a slightly negative one.
spec fn written_number(value: Str, limit: Number) -> Number? {
  if value.equals_no_case_ascii("ND") { return 0 }
  if bare_figure(value) is some(figure) and -limit.units <= figure.units < 0 { return 0 }
  if value.strip_prefix("<") is some(rest) {
    parse_number(unicode.trim(rest))
  } else {
    parse_number(value)
  }
}

// Reads a value such as "1.5", "<0.01", "-0.002" or "ND". The detection limit is in the same unit.
pub fn Reading.parse(value: Str, unit: Unit, detection_limit: Number?) -> Reading {
  // **Under the limit.** A result is detected exactly when it's a bare number that reaches it.
  spec stated_limit = detection_limit else 0
  spec bare = bare_number(value)
  claim if succeeds {
    result.is_detected() == (bare is some(number) and number >= stated_limit)
  }

  // **Hidden numbers.** An amount above zero is either detected or marked, and nothing else is
  // marked.
  claim if succeeds {
    (result.detection is :hidden_number)
      == (bare is some(number) and number > 0 and not result.is_detected())
  }

  // It's read as the largest amount that its row allows, in the unit that its row gives.
  spec written = written_number(value, stated_limit)
  claim if succeeds {
    written is some(number) and result.number == max(number, stated_limit) and result.unit == unit
  }

  // **Its limit.** That's its row's, or the number after "<" if that's larger.
  claim if succeeds and written is some(number) {
    result.limit == if value.starts_with("<") { max(number, stated_limit) } else { stated_limit }
  }

  // It's refused only if it has no number, is too negative, or is said to be below a limit of zero.
  claim succeeds
    == (written is some(number) and (bare is not none or max(number, stated_limit) > 0))

  // **Negative values.** One within its limit of zero is read as "ND" is. Any other is refused.
  claim if bare_figure(value) is some(figure) and figure < 0 {
    if figure.units + stated_limit.units >= 0 {
      succeeds
        and result
          == Reading { number: stated_limit, limit: stated_limit, unit, detection: :not_detected }
    } else {
      fails
    }
  }

  limit = detection_limit else 0
  if value.equals_no_case_ascii("ND") { return below(limit, unit) }

  if value.strip_prefix("<") is some(rest) {
    written_limit = parse_number(unicode.trim(rest)) else fail BadValue.not_a_number
    return below(max(written_limit, limit), unit)
  }

  figure = Figure.read(value) else fail BadValue.not_a_number

  // Clean water can measure a little below zero, but a value such as -9999 may be a code.
  if limit > 0 and figure < -limit { fail BadValue.too_negative }
  number = Number.of(figure) else return below(limit, unit)
  if number >= limit { return Reading { number, limit, unit, detection: :detected } }
  if number == 0 { return below(limit, unit) }
  Reading { number: limit, limit, unit, detection: :hidden_number }
}

fn below(limit: Number, unit: Unit) -> Reading {
  if limit == 0 { fail BadValue.no_limit }
  Reading { number: limit, limit, unit, detection: :not_detected }
}
