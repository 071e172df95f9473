// The ways to compare amounts. Each rule is first stated for exact values, and the code is
// claimed to object only when that rule is broken by every value that the spans allow.
import ./readings { Reading, Span }

pub type Hundredths = Decimal(2)
pub type Percent = Hundredths where 0 <= it <= 200, "must be a percentage from 0 to 200"

// A number of detection limits.
pub type Allowance = Hundredths where 0 <= it <= 10, "must be from 0 to 10"

// 100%, in the units of a Percent.
const whole = 10_000

pub spec fn is_within_total(dissolved: i128, total: i128, margin: Percent) -> Bool {
  (dissolved - total) * 10_000 <= total * margin.units
}

pub fn exceeds_total(dissolved: Reading, total: Reading, margin: Percent) -> Bool {
  // **Dissolved within total.**
  claim result == every d: i128, t: i128 {
    if dissolved.span().holds(d) and total.span().holds(t) { not is_within_total(d, t, margin) }
  }

  // A dissolved amount that wasn't detected is never too large, however high its limit is.
  claim if not dissolved.is_detected() { not result }

  least = dissolved.span().low
  most = total.span().high
  prove dissolved.span().holds(least) and total.span().holds(most)
  least * whole > most * (whole + margin.units)
}

// The difference is measured against the mean, which laboratories call relative percent difference.
pub spec fn are_close(a: i128, b: i128, tolerance: Percent) -> Bool {
  2 * (max(a, b) - min(a, b)) * 10_000 <= (a + b) * tolerance.units
}

pub fn disagree(first: Reading, second: Reading, tolerance: Percent) -> Bool {
  // **Paired samples.**
  claim result == every a: i128, b: i128 {
    if first.span().holds(a) and second.span().holds(b) { not are_close(a, b, tolerance) }
  }

  // Two results below their detection limits always agree, whatever those limits are.
  claim if not first.is_detected() and not second.is_detected() { not result }

  // The rule is easiest to meet for the two values that are nearest to each other.
  spec near_first = nearest(first.span(), second.span().low)
  spec near_second = nearest(second.span(), near_first)
  prove first.span().holds(near_first) and second.span().holds(near_second)
  Gap.between(first.span(), second.span()) is some(gap)
    and 2 * gap.width() * whole > gap.sum() * tolerance.units
}

pub spec fn are_balanced(positive: i128, negative: i128, tolerance: Percent) -> Bool {
  (max(positive, negative) - min(positive, negative)) * 10_000
    <= (positive + negative) * tolerance.units
}

pub fn is_unbalanced(positive: Span, negative: Span, tolerance: Percent) -> Bool {
  // **Ion balance.**
  claim result == every p: i128, n: i128 {
    if positive.holds(p) and negative.holds(n) { not are_balanced(p, n, tolerance) }
  }

  spec near_positive = nearest(positive, negative.low)
  spec near_negative = nearest(negative, near_positive)
  prove positive.holds(near_positive) and negative.holds(near_negative)
  is_far = Gap.between(positive, negative) is some(gap)
    and gap.width() * whole > gap.sum() * tolerance.units
  prove is_far == not are_balanced(near_positive, near_negative, tolerance)
  is_far
}

// `a` and `b` are amounts that the two results may stand for.
pub spec fn differ_by_noise(a: i128, b: i128, limits: (i128, i128), allowance: Allowance) -> Bool {
  (max(a, b) - min(a, b)) * 100 <= min(limits.0, limits.1) * allowance.units
}

pub fn are_within_allowance(first: Reading, second: Reading, allowance: Allowance) -> Bool {
  // **The allowance.** It's counted in the lower limit, and the smallest difference counts.
  spec limits = (first.limit_amount(), second.limit_amount())
  claim result == any a: i128, b: i128 {
    first.span().holds(a) and second.span().holds(b) and differ_by_noise(a, b, limits, allowance)
  }

  // With no limit or no allowance, it's no help to results that can't be equal.
  claim if result and (first.limit == 0 or second.limit == 0 or allowance == 0) {
    first.span().low <= second.span().high and second.span().low <= first.span().high
  }

  // It never hides a large error, such as a wrong unit, however high the limits are.
  claim if result {
    first.span().low <= 11 * second.span().high and second.span().low <= 11 * first.span().high
  }

  spec near_first = nearest(first.span(), second.span().low)
  spec near_second = nearest(second.span(), near_first)
  prove first.span().holds(near_first) and second.span().holds(near_second)
  gap = Gap.between(first.span(), second.span()) else return true
  gap.width() * 100 <= min(first.limit_amount(), second.limit_amount()) * allowance.units
}

spec fn nearest(span: Span, target: i128) -> i128 { min(max(target, span.low), span.high) }

// The nearest ends of two spans that have no value in common.
pub data Gap { below: i128, above: i128 } where 0 <= below < above

pub fn Gap.between(a: Span, b: Span) -> Gap? {
  below = min(a.high, b.high)
  above = max(a.low, b.low)
  if below < above { Gap { below, above } } else { none }
}

pub fn Gap.width(self) -> i128 { @above - @below }
pub fn Gap.sum(self) -> i128 { @above + @below }
