// A control is one test of the results. It holds all that's needed to judge it.
import ./comparisons { Percent }
import ./holding
import ./month { Measurement }

pub data Tolerances { dissolved: Percent, duplicate: Percent }

pub const defaults = Tolerances { dissolved: 0, duplicate: 20 }

pub type Control =
  | fractions(dissolved: Measurement, total: Measurement)
  | pair(original: Measurement, duplicate: Measurement)
  | holding_time(Measurement)

pub fn Control.has_failed(self, tolerances: Tolerances) -> Bool {
  match self {
    :fractions(dissolved, total) =>
      comparisons.exceeds_total(dissolved.reading, total.reading, tolerances.dissolved)
    :pair(original, duplicate) =>
      comparisons.disagree(original.reading, duplicate.reading, tolerances.duplicate)
    :holding_time(measurement) => holding_fault(measurement) is not none
  }
}

// Returns the results that are in doubt if this control has failed. A comparison can't tell which
// of its results is wrong, so it weakens them all.
pub fn Control.weakens(self) -> List<Measurement> {
  match self {
    :fractions(first, second) | :pair(first, second) => [first, second]
    :holding_time(measurement) => [measurement]
  }
}

pub fn holding_fault(measurement: Measurement) -> holding.Fault? {
  sampled_at = try measurement.sample.sampled_at
  holding.fault(sampled_at, measurement.batch.analyzed_at, measurement.substance.holding_time)
}
