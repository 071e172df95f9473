// Finds the controls that a month's results allow, and those that can't be run.
import ./controls { Control }
import ./ions { Balance, Term }
import ./month { Fraction, Measurement, Month, Sample, Substance }

// A check that couldn't be made. It's reported so that nobody takes it for one that passed.
pub type Omission =
  | missing_ions(sample: Text, ions: List<Text>)
  | one_sided(sample: Text)
  | no_original(duplicate: Measurement, original: Text)
  | no_blank(batch: Text, substances: List<Text>)
  | no_holding_time(substance: Text)
  | no_results(sample: Text)

pub data Plan { controls: List<Control> = [], omissions: List<Omission> = [] }

// Results by their sample, substance and fraction.
type Index = Map<(Text, Text, Fraction), Measurement>

pub fn Plan.of(month: Month) -> Plan {
  from_streams = month.measurements.filter(each => each.sample.kind is not :blank)
  index: Index =
    Map.of(from_streams, each => ((each.sample.name, each.substance.name, each.fraction), each))

  var plan = Plan {}
  measured = Set.of(month.measurements.map(each => each.sample.name))
  for sample in month.samples {
    if not measured.has(sample.name) {
      plan.omissions.push(:no_results(sample.name))
    } else if sample.kind is not :blank {
      plan.add_balance(sample, month.substances, index)
    }
  }

  plan.add_fractions(index)
  plan.add_pairs(index)
  plan.add_blanks(month.measurements.filter(each => each.sample.kind is :blank), from_streams)
  plan.add_holding_times(month)
  plan
}

fn Plan.add_balance(
  edit self,
  sample: Frozen<Sample>,
  substances: [Frozen<Substance>],
  index: Index,
) {
  var terms = List<Term>(), missing = List<Text>()
  for substance in substances {
    ion = substance.ion else continue

    // Only what's dissolved carries charge, but anions are often reported with no fraction.
    found = index.get((sample.name, substance.name, :dissolved))
      else index.get((sample.name, substance.name, :total))
    match found {
      some(measurement) => terms.push(Term { ion, measurement })
      none => if ion.is_major { missing.push(substance.name) }
    }
  }

  if not missing.is_empty() {
    @omissions.push(:missing_ions(sample.name, missing))
  } else if terms.all(term => term.ion.charge > 0) or terms.all(term => term.ion.charge < 0) {
    @omissions.push(:one_sided(sample.name))
  } else {
    @controls.push(:balance(Balance { sample, terms }))
  }
}

fn Plan.add_fractions(edit self, index: Index) {
  for (sample, substance, fraction), measurement in index {
    if fraction is :dissolved and index.get((sample, substance, :total)) is some(total) {
      @controls.push(:fractions(measurement, total))
    }
  }
}

fn Plan.add_pairs(edit self, index: Index) {
  for (_, substance, fraction), duplicate in index {
    :duplicate(sample) = duplicate.sample.kind else continue
    match index.get((sample, substance, fraction)) {
      some(original) => @controls.push(:pair(original, duplicate))
      none => @omissions.push(:no_original(duplicate, sample))
    }
  }
}

fn Plan.add_blanks(edit self, from_blanks: [Measurement], from_streams: [Measurement]) {
  var runs = Map<Run, Frozen<List<Measurement>>>()
  for run, measurements in from_streams.group_by(run_of) { runs[run] = Frozen.of(measurements) }
  for blank in from_blanks {
    @controls.push(:blank(blank, runs.get(run_of(blank)) else Frozen.of(List<Measurement>())))
  }

  covered = Set.of(from_blanks.map(run_of))
  uncovered = runs.keys().filter(run => not covered.has(run))
  for batch, missing in uncovered.group_by(run => run.batch) {
    @omissions.push(:no_blank(batch, missing.map(run => run.substance)))
  }
}

// The results for one substance in one batch, which is as far as a blank reaches.
data Run { batch: Text, substance: Text }

fn run_of(measurement: Measurement) -> Run {
  Run { batch: measurement.batch.name, substance: measurement.substance.name }
}

fn Plan.add_holding_times(edit self, month: Month) {
  var unlimited = Set<Text>()
  for measurement in month.measurements {
    if measurement.sample.sampled_at is none { continue }

    // Even with no limit, the two times have to be in order.
    @controls.push(:holding_time(measurement))
    substance = measurement.substance
    if substance.holding_time is none and unlimited.add(substance.name) {
      @omissions.push(:no_holding_time(substance.name))
    }
  }
}
