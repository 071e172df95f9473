// A control is one test of the results. It holds all that's needed to judge it.
import ./blanks
import ./comparisons { Percent }
import ./holding
import ./ions { Balance }
import ./month { Measurement }

pub data Tolerances {
  balance: Percent,
  dissolved: Percent,
  duplicate: Percent,
  blank_factor: blanks.Factor,
}

pub const defaults = Tolerances { balance: 10, dissolved: 0, duplicate: 20, blank_factor: 10 }

pub type Control =
  | balance(Balance)
  | fractions(dissolved: Measurement, total: Measurement)
  | pair(original: Measurement, duplicate: Measurement)
  | blank(blank: Measurement, run_with: Frozen<List<Measurement>>)
  | holding_time(Measurement)

pub fn Control.has_failed(self, tolerances: Tolerances) -> Bool {
  match self {
    :balance(balance) => balance.has_failed(tolerances.balance)
    :fractions(dissolved, total) =>
      comparisons.exceeds_total(dissolved.reading, total.reading, tolerances.dissolved)
    :pair(original, duplicate) =>
      comparisons.disagree(original.reading, duplicate.reading, tolerances.duplicate)
    :blank(blank, _) => blanks.is_contaminated(blank.reading)
    :holding_time(measurement) => holding_fault(measurement) is not none
  }
}

// Returns the results whose amounts are set against each other.
pub fn Control.compares(self) -> List<Measurement> {
  match self {
    :balance(balance) => balance.terms.map(term => term.measurement)
    :fractions(first, second) | :pair(first, second) => [first, second]
    :blank(_, _) | :holding_time(_) => []
  }
}

// Returns the results that are in doubt if this control has failed. A comparison can't tell which
// of its results is wrong, so it weakens them all.
pub fn Control.weakens(self, tolerances: Tolerances) -> List<Measurement> {
  match self {
    :balance(_) | :fractions(_, _) | :pair(_, _) => @compares()
    :blank(blank, run_with) => blanks.weakened_by(blank, run_with, tolerances.blank_factor)
    :holding_time(measurement) => [measurement]
  }
}

pub fn holding_fault(measurement: Measurement) -> holding.Fault? {
  sampled_at = try measurement.sample.sampled_at
  holding.fault(sampled_at, measurement.batch.analyzed_at, measurement.substance.holding_time)
}
