// Finds the other results that a suggested unit has to bring a result nearer to.
import ./controls { Control }
import ./month { Measurement }
import ./rereadings { Rereading }

// Two amounts that differ by this factor are nearer to being 1,000 times apart than to being equal.
const telling_factor = 32

pub fn moves_toward(
  rereading: Rereading,
  measurement: Measurement,
  yardstick: Measurement,
) -> Bool {
  written = measurement.reading.amount()
  expected = yardstick.reading.amount()
  if rereading.meant.nanograms > rereading.written.nanograms {
    written * telling_factor <= expected
  } else {
    written >= expected * telling_factor
  }
}

// Other results that show roughly how large a result should be.
pub type Yardsticks {
  pub readonly total_by_dissolved_line: Map<Int, Measurement>,
  middling_by_substance: Map<Text, Middling>,
}

// A substance's median result. For each rereading that would change it, `stand_ins` has the next
// result that's left alone, if any. That's found just once, since a batch may be most of a month.
data Middling { median: Measurement, stand_ins: Map<Rereading, Measurement> }

fn Middling.of(results: [Measurement]) -> Middling {
  rising = results.sorted_by(each => each.reading.amount())
  middle = rising.size / 2
  var stand_ins = Map<Rereading, Measurement>()
  for rereading in rereadings.covering(rising[middle]) {
    stand_in = rising[middle..].first_where(other => not rereading.covers(other))
      else rising[..middle].last_where(other => not rereading.covers(other))
    if stand_in is some(other) { stand_ins[rereading] = other }
  }

  Middling { median: rising[middle], stand_ins }
}

pub fn Yardsticks.of(measurements: [Measurement], planned: [Control]) -> Yardsticks {
  claim every line, total in result.total_by_dissolved_line {
    any control in planned {
      control is :fractions(dissolved, whole) and dissolved.line == line and whole == total
    }
  }

  var totals = Map<Int, Measurement>()
  for control in planned {
    if control is :fractions(dissolved, total) { totals[dissolved.line] = total }
  }

  from_streams = measurements.filter(each => each.sample.kind is not :blank)
  var middling = Map<Text, Middling>()
  for substance, results in from_streams.group_by(each => each.substance.name) {
    middling[substance] = Middling.of(results)
  }

  Yardsticks { total_by_dissolved_line: totals, middling_by_substance: middling }
}

// Returns the result's partner in the control, or else its total if the rereading leaves that
// alone.
pub fn Yardsticks.in_same_water(
  self,
  measurement: Measurement,
  rereading: Rereading,
  failed: Control,
) -> Measurement? {
  if failed is :fractions(first, second) | :pair(first, second) {
    return if first.line == measurement.line { second } else { first }
  }

  total = try @total_by_dissolved_line.get(measurement.line)
  if rereading.covers(total) { none } else { total }
}

// Returns a middling result for the substance, of those that the rereading leaves alone.
pub fn Yardsticks.middling(self, measurement: Measurement, rereading: Rereading) -> Measurement? {
  middling = @middling_by_substance[measurement.substance.name]
  if rereading.covers(middling.median) {
    middling.stand_ins.get(rereading)
  } else {
    middling.median
  }
}
