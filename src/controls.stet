// A control is one test of the results. It holds all that's needed to judge it.
import ./blanks
import ./comparisons { Allowance, Percent }
import ./holding
import ./ions { Balance }
import ./month { Measurement, Substance }

// These apply to every substance, apart from what `by_substance` replaces.
pub data Tolerances {
  balance: Percent,
  dissolved: Percent,
  duplicate: Percent,
  blank_factor: blanks.Factor,
  allowance: Allowance = 0,
  by_substance: Map<Text, Overrides> = Map(),
}

pub data Overrides {
  dissolved: Percent? = none,
  duplicate: Percent? = none,
  blank_factor: blanks.Factor? = none,
  allowance: Allowance? = none,
}

// What one substance's controls are judged by.
pub data Applied {
  dissolved: Percent,
  duplicate: Percent,
  blank_factor: blanks.Factor,
  allowance: Allowance,
}

pub fn Tolerances.applied_to(self, substance: Substance) -> Applied {
  // **A substance's own tolerances.** Any that's given counts, even if it's stricter or zero.
  spec row = @by_substance.get(substance.name)
  claim result.dissolved == (row?.dissolved else @dissolved)
    and result.duplicate == (row?.duplicate else @duplicate)
    and result.blank_factor == (row?.blank_factor else @blank_factor)
    and result.allowance == (row?.allowance else @allowance)

  own = @by_substance.get(substance.name) else Overrides {}
  Applied {
    dissolved: own.dissolved else @dissolved,
    duplicate: own.duplicate else @duplicate,
    blank_factor: own.blank_factor else @blank_factor,
    allowance: own.allowance else @allowance,
  }
}

pub const defaults = Tolerances { balance: 10, dissolved: 0, duplicate: 20, blank_factor: 10 }

pub type Control =
  | balance(Balance)
  | fractions(dissolved: Measurement, total: Measurement)
  | pair(original: Measurement, duplicate: Measurement)
  | blank(blank: Measurement, run_with: Frozen<List<Measurement>>)
  | holding_time(Measurement)

// The rule for each control: it's met if any values that its results allow would meet it.
pub spec fn Control.can_be_met(self, tolerances: Tolerances) -> Bool {
  match self {
    :balance(balance) => any p: i128, n: i128 {
      balance.allows_sums(p, n) and comparisons.are_balanced(p, n, tolerances.balance)
    }
    :fractions(dissolved, total) => {
      own = tolerances.applied_to(dissolved.substance)
      any d: i128, t: i128 {
        dissolved.reading.span().holds(d)
          and total.reading.span().holds(t)
          and (comparisons.is_within_total(d, t, own.dissolved)
            or comparisons.differ_by_noise(d, t, limits_of(dissolved, total), own.allowance))
      }
    }
    :pair(original, duplicate) => {
      own = tolerances.applied_to(original.substance)
      any a: i128, b: i128 {
        original.reading.span().holds(a)
          and duplicate.reading.span().holds(b)
          and (comparisons.are_close(a, b, own.duplicate)
            or comparisons.differ_by_noise(a, b, limits_of(original, duplicate), own.allowance))
      }
    }
    :blank(blank, _) => blank.reading.span().holds(0)
    :holding_time(measurement) => is_on_time(measurement)
  }
}

spec fn limits_of(first: Measurement, second: Measurement) -> (i128, i128) {
  (first.reading.limit_amount(), second.reading.limit_amount())
}

spec fn is_on_time(measurement: Measurement) -> Bool {
  sampled_at = measurement.sample.sampled_at else return true
  analyzed_at = measurement.batch.analyzed_at
  any s: Moment, a: Moment {
    sampled_at.allows(s)
      and analyzed_at.allows(a)
      and not holding.is_early(a.micros() - s.micros(), sampled_at, analyzed_at)
      and not holding.is_late(a.micros() - s.micros(), measurement.substance.holding_time)
  }
}

pub fn Control.has_failed(self, tolerances: Tolerances) -> Bool {
  // **Each control has its own rule and its own tolerance.**
  claim result == not @can_be_met(tolerances)

  @would_fail(tolerances) and not @is_within_allowance(tolerances)
}

// Returns true if the control passes, but only by its allowance.
pub fn Control.is_excused(self, tolerances: Tolerances) -> Bool {
  // Balances, blanks and holding times get no allowance.
  claim if result { self is :fractions(_, _) | :pair(_, _) }

  @is_within_allowance(tolerances) and @would_fail(tolerances)
}

fn Control.is_within_allowance(self, tolerances: Tolerances) -> Bool {
  :fractions(first, second) | :pair(first, second) = self else return false
  allowance = tolerances.applied_to(first.substance).allowance
  comparisons.are_within_allowance(first.reading, second.reading, allowance)
}

// Returns true if the control would fail with no allowance.
fn Control.would_fail(self, tolerances: Tolerances) -> Bool {
  match self {
    :balance(balance) => balance.has_failed(tolerances.balance)
    :fractions(dissolved, total) => {
      margin = tolerances.applied_to(dissolved.substance).dissolved
      comparisons.exceeds_total(dissolved.reading, total.reading, margin)
    }
    :pair(original, duplicate) => {
      tolerance = tolerances.applied_to(original.substance).duplicate
      comparisons.disagree(original.reading, duplicate.reading, tolerance)
    }
    :blank(blank, _) => blanks.is_contaminated(blank.reading)
    :holding_time(measurement) => holding_fault(measurement) is not none
  }
}

// `strict` is `given` with every allowance at 0.
pub spec fn is_without_allowances(strict: Tolerances, given: Tolerances) -> Bool {
  strict.balance == given.balance and every substance: Substance {
    strict.applied_to(substance) == Applied { ..given.applied_to(substance), allowance: 0 }
  }
}

pub proof fn allowances_only_excuse(control: Control, given: Tolerances, strict: Tolerances) {
  require is_without_allowances(strict, given)

  // **An allowance only excuses.** What would fail without one either still fails or is excused.
  claim control.has_failed(strict) == (control.has_failed(given) or control.is_excused(given))
  claim not (control.has_failed(given) and control.is_excused(given))
}

// Returns the results whose amounts are set against each other.
pub fn Control.compares(self) -> List<Measurement> {
  match self {
    :balance(balance) => balance.terms.map(term => term.measurement)
    :fractions(first, second) | :pair(first, second) => [first, second]
    :blank(_, _) | :holding_time(_) => []
  }
}

// The rule for which results are in doubt if this control has failed.
pub spec fn Control.reaches(self, measurement: Measurement, tolerances: Tolerances) -> Bool {
  match self {
    :balance(balance) => any term in balance.terms { term.measurement == measurement }
    :fractions(first, second) | :pair(first, second) =>
      measurement == first or measurement == second
    :blank(blank, run_with) => run_with.has(measurement)
      and blanks.weakens(blank, measurement, tolerances.applied_to(blank.substance).blank_factor)
    :holding_time(held) => measurement == held
  }
}

// Returns the results that are in doubt if this control has failed. A comparison can't tell which
// of its results is wrong, so it weakens them all.
pub fn Control.weakens(self, tolerances: Tolerances) -> List<Measurement> {
  claim every measurement: Measurement {
    result.has(measurement) == @reaches(measurement, tolerances)
  }

  match self {
    :balance(_) | :fractions(_, _) | :pair(_, _) => @compares()
    :blank(blank, run_with) =>
      blanks.weakened_by(blank, run_with, tolerances.applied_to(blank.substance).blank_factor)
    :holding_time(measurement) => [measurement]
  }
}

pub fn holding_fault(measurement: Measurement) -> holding.Fault? {
  sampled_at = try measurement.sample.sampled_at
  holding.fault(sampled_at, measurement.batch.analyzed_at, measurement.substance.holding_time)
}

// `after` is `before` with the row for the substance `name` added, changed or removed.
spec fn differ_only_for(name: Text, before: Tolerances, after: Tolerances) -> Bool {
  Tolerances { ..before, by_substance: after.by_substance } == after and every other: Text {
    if other != name {
      before.by_substance.get(other) == after.by_substance.get(other)
    }
  }
}

pub proof fn substances_are_independent(
  control: Control,
  name: Text,
  before: Tolerances,
  after: Tolerances,
) {
  require differ_only_for(name, before, after)
  require match control {
    :fractions(first, _) | :pair(first, _) | :blank(first, _) => first.substance.name != name
    :balance(_) | :holding_time(_) => true
  }

  // **One substance's tolerances** change no balance, and nothing about another's controls.
  claim control.has_failed(before) == control.has_failed(after)
  claim control.is_excused(before) == control.is_excused(after)
  claim every each: Measurement {
    control.reaches(each, before) == control.reaches(each, after)
  }
}
