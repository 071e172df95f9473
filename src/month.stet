// One month's samples and results, with each name in the tables resolved to what it names.
import time
import ./readings { Reading }

pub type Grams = Decimal(6)
pub type MolarMass = Grams where it >= 1  // Nothing is lighter than hydrogen.
pub type Charge = i8 where it != 0
pub type Minutes = Int where it >= 0
pub type PhScale = Decimal(6)
pub type Ph = PhScale where -4 <= it <= 15  // Mine water has been measured at pH -3.6.

// A sample's ions are only balanced if it has a result for every major one.
pub data Ion { molar_mass: MolarMass, charge: Charge, is_major: Bool }
pub data Substance { name: Text, ion: Ion?, holding_time: Minutes? }

pub type Kind = stream | blank | duplicate(original: Text)

// When a sample was taken or analyzed. A date is on the same clock as the month's full times.
pub type Time = full(Moment) | date(time.Date)

// A date alone may be any time of that day.
pub spec fn Time.allows(self, moment: Moment) -> Bool {
  match self {
    :full(given) => moment == given
    :date(date) => 0 <= moment.micros() - date.start_of_day().micros() < 86_400_000_000
  }
}

pub fn Time.earliest(self) -> Moment {
  match self {
    :full(moment) => moment
    :date(date) => date.start_of_day()
  }
}

pub fn Time.latest(self) -> Moment {
  match self {
    :full(moment) => moment
    :date(date) => date.start_of_day() + (24h - 1us)
  }
}

pub fn Time.day(self) -> time.Date { time.date(@earliest()) }

// Only a blank may lack a sampling time, since it can be made in the laboratory.
pub data Sample { name: Text, kind: Kind, sampled_at: Time?, ph: Ph? }
pub data Batch { name: Text, analyzed_at: Time }
pub type Fraction = dissolved | total

// One result. Its line in the table of results identifies it.
pub data Measurement {
  line: Int,
  sample: Frozen<Sample>,
  substance: Frozen<Substance>,
  fraction: Fraction,
  batch: Frozen<Batch>,
  reading: Reading,
}

// Each list is in the order of its table.
pub data Month {
  substances: List<Frozen<Substance>>,
  samples: List<Frozen<Sample>>,
  measurements: List<Measurement>,
}

// No two results share a line, and a stream sample has one result for each substance and fraction.
pub spec fn are_unambiguous(measurements: [Measurement]) -> Bool {
  every a in measurements {
    every b in measurements {
      if a.line == b.line or are_same_analysis(a, b) { a == b }
    }
  }
}

pub spec fn are_same_analysis(a: Measurement, b: Measurement) -> Bool {
  a.sample.kind is not :blank
    and b.sample.kind is not :blank
    and a.sample.name == b.sample.name
    and a.substance.name == b.substance.name
    and a.fraction == b.fraction
}
