// A guess that some results were labeled with the wrong unit, and its effect on a control.
import ./controls { Control, Tolerances }
import ./ions { Balance, Term }
import ./month { Measurement }
import ./readings { Reading, Unit }

// A wrong label may be on one row, on both fractions of a sample, or on a whole batch.
pub type Scope = line(Int) | sample(Text) | batch(Text)

pub data Rereading { substance: Text, scope: Scope, written: Unit, meant: Unit }

// Returns the ways to give this result another unit, with the narrowest first.
fn into_unit(measurement: Measurement, meant: Unit) -> List<Rereading> {
  claim every rereading: Rereading {
    result.has(rereading) == (rereading.covers(measurement) and rereading.meant == meant)
  }

  scopes: List<Scope> = [
    :line(measurement.line),
    :sample(measurement.sample.name),
    :batch(measurement.batch.name),
  ]
  substance = measurement.substance.name
  scopes.map(scope => Rereading { substance, scope, written: measurement.reading.unit, meant })
}

pub fn Rereading.covers(self, measurement: Measurement) -> Bool {
  is_in_scope = match @scope {
    :line(line) => measurement.line == line
    :sample(name) => measurement.sample.name == name
    :batch(name) => measurement.batch.name == name
  }

  is_in_scope and measurement.substance.name == @substance and measurement.reading.unit == @written
}

pub fn Rereading.passes(self, control: Control, tolerances: Tolerances) -> Bool {
  // It can't change the verdict of a control that compares none of the results that it covers.
  claim if control.compares().all(each => not @covers(each)) {
    result == not control.has_failed(tolerances)
  }

  not @apply_to_control(control).has_failed(tolerances)
}

fn Rereading.apply(self, measurement: Measurement) -> Measurement {
  if not @covers(measurement) { return measurement }
  Measurement { ..measurement, reading: Reading { ..measurement.reading, unit: @meant } }
}

fn Rereading.apply_to_control(self, control: Control) -> Control {
  claim if control.compares().all(each => not @covers(each)) { result == control }

  match control {
    :balance(balance) => {
      terms = balance.terms.map(term => Term { ..term, measurement: @apply(term.measurement) })
      :balance(Balance { sample: balance.sample, terms })
    }
    :fractions(dissolved, total) => :fractions(@apply(dissolved), @apply(total))
    :pair(original, duplicate) => :pair(@apply(original), @apply(duplicate))
    :blank(_, _) | :holding_time(_) => control  // No unit changes these verdicts.
  }
}

pub spec fn is_one_step(rereading: Rereading) -> Bool {
  rereading.meant.nanograms == rereading.written.nanograms * 1000
    or rereading.written.nanograms == rereading.meant.nanograms * 1000
}

// Returns every way to make this result 1,000 times larger or smaller.
pub fn covering(measurement: Measurement) -> List<Rereading> {
  claim every rereading: Rereading {
    result.has(rereading) == (rereading.covers(measurement) and is_one_step(rereading))
  }

  measurement.reading.unit.neighbors().flat_map(unit => into_unit(measurement, unit))
}
