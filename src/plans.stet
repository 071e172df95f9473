// Finds the controls that a month's results allow, and the caveats on what those can show.
import ./blanks
import ./controls { Control, Tolerances }
import ./holding
import ./ions { Balance, Term }
import ./month { Fraction, Measurement, Minutes, Month, Sample, Substance, Time, are_unambiguous }

// A line under "Not checked": a control that can't be run, or one that runs but may pass a bad
// result. It's reported so that nobody takes the silence for a clean result.
pub type Caveat =
  | missing_ions(sample: Text, ions: List<Text>)
  | one_sided(sample: Text)
  | no_original(duplicate: Measurement, original: Text)
  | no_blank(batch: Text, substances: List<Text>)
  | no_sensitive_blank(batch: Text, substances: List<Text>)
  | no_holding_time(substance: Text)
  | no_results(sample: Text)
  | may_be_late(measurement: Measurement, sampled_at: Time, limit: Minutes)
  | hidden_numbers(batch: Text, substances: List<Text>)

pub data Plan { controls: List<Control> = [], caveats: List<Caveat> = [] }

// Results by their sample, substance and fraction.
type Index = Map<(Text, Text, Fraction), Measurement>

// The rule for which controls a month allows.
pub spec fn is_due(control: Control, month: Month) -> Bool {
  match control {
    :balance(balance) => month.samples.has(balance.sample) and is_balance_due(balance, month)
    :fractions(dissolved, total) => are_fractions(dissolved, total, month)
    :pair(original, duplicate) => are_paired(original, duplicate, month)
    :blank(blank, run_with) => is_blank_due(blank, run_with, month)
    :holding_time(measurement) =>
      month.measurements.has(measurement) and measurement.sample.sampled_at is not none
  }
}

spec fn is_from_stream(measurement: Measurement, month: Month) -> Bool {
  month.measurements.has(measurement) and measurement.sample.kind is not :blank
}

spec fn are_fractions(dissolved: Measurement, total: Measurement, month: Month) -> Bool {
  is_from_stream(dissolved, month)
    and is_from_stream(total, month)
    and dissolved.sample.name == total.sample.name
    and dissolved.substance.name == total.substance.name
    and dissolved.fraction is :dissolved
    and total.fraction is :total
}

spec fn are_paired(original: Measurement, duplicate: Measurement, month: Month) -> Bool {
  is_from_stream(original, month)
    and is_from_stream(duplicate, month)
    and duplicate.sample.kind is :duplicate(name)
    and original.sample.name == name
    and original.substance.name == duplicate.substance.name
    and original.fraction == duplicate.fraction
}

spec fn is_blank_due(blank: Measurement, run_with: [Measurement], month: Month) -> Bool {
  month.measurements.has(blank)
    and blank.sample.kind is :blank
    and run_with == results_beside(blank, month.measurements)
}

spec fn results_beside(blank: Measurement, measurements: [Measurement]) -> [Measurement] {
  measurements.filter(
    other => other.sample.kind is not :blank
      and other.batch.name == blank.batch.name
      and other.substance.name == blank.substance.name
  )
}

// A balance has one term for each ion that was measured, and needs every major ion and both signs.
spec fn is_balance_due(balance: Balance, month: Month) -> Bool {
  balance.sample.kind is not :blank
    and balance.terms
      == month.substances.filter_map(each => term_for(balance.sample.name, each, month))
    and (every each in month.substances {
      if each.ion is some(ion) and ion.is_major {
        term_for(balance.sample.name, each, month) is not none
      }
    })
    and balance.terms.any(term => term.ion.charge > 0)
    and balance.terms.any(term => term.ion.charge < 0)
}

spec fn term_for(sample: Str, substance: Substance, month: Month) -> Term? {
  ion = try substance.ion
  measurement = try (result_for(sample, substance.name, :dissolved, month)
    else result_for(sample, substance.name, :total, month))
  Term { ion, measurement }
}

spec fn result_for(sample: Str, substance: Str, fraction: Fraction, month: Month) -> Measurement? {
  month.measurements.first_where(
    each => each.sample.kind is not :blank
      and each.sample.name == sample
      and each.substance.name == substance
      and each.fraction == fraction
  )
}

pub proof fn reaches_only_the_month(control: Control, month: Month, tolerances: Tolerances) {
  require is_due(control, month)
  claim every each: Measurement {
    if control.reaches(each, tolerances) { month.measurements.has(each) }
  }
}

spec fn key_of(measurement: Measurement) -> (Text, Text, Fraction) {
  (measurement.sample.name, measurement.substance.name, measurement.fraction)
}

spec fn is_index_of(index: Index, month: Month) -> Bool {
  (every key, each in index { is_from_stream(each, month) and key_of(each) == key })
    and every each in month.measurements {
      if each.sample.kind is not :blank { index.get(key_of(each)) == each }
    }
}

pub fn Plan.of(month: Month) -> Plan {
  proved require are_unambiguous(month.measurements)

  // **The plan.** It has every control that the month allows, and no other.
  claim every control: Control { result.controls.has(control) == is_due(control, month) }

  claim every each in month.measurements { is_listed_if_may_be_late(each, result.caveats) }

  from_streams = month.measurements.filter(each => each.sample.kind is not :blank)
  index: Index =
    Map.of(from_streams, each => ((each.sample.name, each.substance.name, each.fraction), each))

  // The report keeps the order in which controls and caveats are added.
  var plan = Plan {}
  measured = Set.of(month.measurements.map(each => each.sample.name))
  for at, sample in month.samples {
    invariant every control: Control {
      plan.controls.has(control)
        == (control is :balance(balance)
          and month.samples[..at].has(balance.sample)
          and is_balance_due(balance, month))
    }

    if not measured.has(sample.name) {
      plan.caveats.push(:no_results(sample.name))
    } else if sample.kind is not :blank {
      plan.add_balance(sample, month, index)
    }
  }

  plan.add_fractions(month, index)
  plan.add_pairs(month, index)
  plan.add_blanks(month, from_streams)
  plan.add_holding_times(month)
  plan.add_results_that_may_be_late(month)
  plan.add_hidden_numbers(month)
  plan
}

fn Plan.add_balance(edit self, sample: Frozen<Sample>, month: Month, index: Index) {
  proved require is_index_of(index, month) and sample.kind is not :blank
  claim every control: Control {
    @controls.has(control)
      == ((old @controls).has(control)
        or (control is :balance(balance)
          and balance.sample == sample
          and is_balance_due(balance, month)))
  }

  var terms = List<Term>(), missing = List<Text>()
  for at, substance in month.substances {
    invariant terms == month.substances[..at].filter_map(each => term_for(sample.name, each, month))
    invariant missing.is_empty() == every each in month.substances[..at] {
      if each.ion is some(ion) and ion.is_major { term_for(sample.name, each, month) is not none }
    }

    ion = substance.ion else continue

    // Only what's dissolved carries charge, but anions are often reported with no fraction.
    found = index.get((sample.name, substance.name, :dissolved))
      else index.get((sample.name, substance.name, :total))

    // The index finds what a search of the month would. Saying so keeps the proof quick.
    prove every fraction: Fraction {
      index.get((sample.name, substance.name, fraction))
        == result_for(sample.name, substance.name, fraction, month)
    }

    match found {
      some(measurement) => terms.push(Term { ion, measurement })
      none => if ion.is_major { missing.push(substance.name) }
    }
  }

  if not missing.is_empty() {
    @caveats.push(:missing_ions(sample.name, missing))
  } else if terms.all(term => term.ion.charge > 0) or terms.all(term => term.ion.charge < 0) {
    @caveats.push(:one_sided(sample.name))
  } else {
    @controls.push(:balance(Balance { sample, terms }))
  }
}

fn Plan.add_fractions(edit self, month: Month, index: Index) {
  proved require is_index_of(index, month)
  claim every control: Control {
    @controls.has(control)
      == ((old @controls).has(control) or (control is :fractions(_, _) and is_due(control, month)))
  }

  for (sample, substance, fraction), measurement in index {
    invariant every control: Control {
      @controls.has(control)
        == ((old @controls).has(control)
          or (control is :fractions(dissolved, _)
            and is_due(control, month)
            and not _rest.has(key_of(dissolved))))
    }

    if fraction is :dissolved and index.get((sample, substance, :total)) is some(total) {
      @controls.push(:fractions(measurement, total))
    }
  }
}

fn Plan.add_pairs(edit self, month: Month, index: Index) {
  proved require is_index_of(index, month)
  claim every control: Control {
    @controls.has(control)
      == ((old @controls).has(control) or (control is :pair(_, _) and is_due(control, month)))
  }

  for (_, substance, fraction), duplicate in index {
    invariant every control: Control {
      @controls.has(control)
        == ((old @controls).has(control)
          or (control is :pair(_, second)
            and is_due(control, month)
            and not _rest.has(key_of(second))))
    }

    :duplicate(sample) = duplicate.sample.kind else continue
    match index.get((sample, substance, fraction)) {
      some(original) => @controls.push(:pair(original, duplicate))
      none => @caveats.push(:no_original(duplicate, sample))
    }
  }
}

fn Plan.add_blanks(edit self, month: Month, from_streams: [Measurement]) {
  proved require from_streams == month.measurements.filter(each => each.sample.kind is not :blank)
  claim every control: Control {
    @controls.has(control)
      == ((old @controls).has(control) or (control is :blank(_, _) and is_due(control, month)))
  }

  from_blanks = month.measurements.filter(each => each.sample.kind is :blank)
  runs = group_by_run(from_streams)
  for at, blank in from_blanks {
    invariant every control: Control {
      @controls.has(control)
        == ((old @controls).has(control)
          or (control is :blank(done, _)
            and is_due(control, month)
            and from_blanks[..at].has(done)))
    }

    run_with = runs.get(run_of(blank)) else Frozen.of(List<Measurement>())
    proof run_is_beside(blank, month.measurements)
    @controls.push(:blank(blank, run_with))
  }

  blanks_by_run = from_blanks.group_by(run_of)
  uncovered = runs.keys().filter(run => not blanks_by_run.has(run))
  for batch, substances in substances_by_batch(uncovered) {
    @caveats.push(:no_blank(batch, substances))
  }

  coarse = runs.keys().filter(
    run => blanks_by_run.get(run) is some(found) and blanks.are_too_coarse(found, runs[run])
  )
  for batch, substances in substances_by_batch(coarse) {
    @caveats.push(:no_sensitive_blank(batch, substances))
  }
}

// The results for one substance in one batch, which is as far as a blank reaches.
data Run { batch: Text, substance: Text }

fn run_of(measurement: Measurement) -> Run {
  Run { batch: measurement.batch.name, substance: measurement.substance.name }
}

// Batches, and the substances in each, keep the order of `runs`.
fn substances_by_batch(runs: [Run]) -> Map<Text, List<Text>> {
  var substances = Map<Text, List<Text>>()
  for run in runs { substances.get_or_insert(run.batch, []).push(run.substance) }
  substances
}

fn group_by_run(measurements: [Measurement]) -> Map<Run, Frozen<List<Measurement>>> {
  claim every each in measurements { result.has(run_of(each)) }
  claim every run, group in result {
    group.value == measurements.filter(each => run_of(each) == run)
  }

  var runs = Map<Run, Frozen<List<Measurement>>>()
  for run, group in measurements.group_by(run_of) { runs[run] = Frozen.of(group) }
  runs
}

proof fn run_is_beside(blank: Measurement, measurements: [Measurement]) {
  claim results_beside(blank, measurements)
    == measurements
      .filter(each => each.sample.kind is not :blank)
      .filter(each => run_of(each) == run_of(blank))
}

fn Plan.add_holding_times(edit self, month: Month) {
  claim every control: Control {
    @controls.has(control)
      == ((old @controls).has(control) or (control is :holding_time(_) and is_due(control, month)))
  }

  var unlimited = Set<Text>()
  for measurement in month.measurements {
    if measurement.sample.sampled_at is none { continue }

    // Even with no limit, the two times have to be in order.
    @controls.push(:holding_time(measurement))
    substance = measurement.substance
    if substance.holding_time is none and unlimited.add(substance.name) {
      @caveats.push(:no_holding_time(substance.name))
    }
  }
}

fn Plan.add_results_that_may_be_late(edit self, month: Month) {
  claim every each in month.measurements { is_listed_if_may_be_late(each, @caveats) }

  for measurement in month.measurements {
    sampled_at = measurement.sample.sampled_at else continue
    limit = measurement.substance.holding_time else continue
    if holding.may_be_late(sampled_at, measurement.batch.analyzed_at, limit) {
      @caveats.push(:may_be_late(measurement, sampled_at, limit))
    }
  }
}

spec fn is_listed_if_may_be_late(measurement: Measurement, caveats: [Caveat]) -> Bool {
  if measurement.sample.sampled_at is some(sampled_at)
      and measurement.substance.holding_time is some(limit)
      and holding.may_be_late(sampled_at, measurement.batch.analyzed_at, limit) {
    caveats.has(:may_be_late(measurement, sampled_at, limit))
  }
}

// A detection limit in the wrong unit can put every number under it, and then any control passes.
fn Plan.add_hidden_numbers(edit self, month: Month) {
  claim every caveat in old @caveats { @caveats.has(caveat) }

  hidden = month.measurements.filter(each => each.reading.detection is :hidden_number)
  for batch, substances in substances_by_batch(Set.of(hidden.map(run_of)).keys()) {
    @caveats.push(:hidden_numbers(batch, substances))
  }
}
