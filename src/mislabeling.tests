// Plants a wrong unit in a month that's otherwise clean, so that the right advice is known.
import ./controls
import ./fixtures { sample_tables }
import ./month { Measurement, Month }
import ./readings { Unit }
import ./reviews { Review }

table Fractions | names: List<Str> {
  both          | ["dissolved", "total"]
  dissolved     | ["dissolved"]
  total         | ["total"]
}

type Reach = line | sample | batch
type Size1To9 = Int where 1 <= it <= 9

// One stream's water, which its duplicate shares. Each size is in milliequivalents per liter.
data Stream { calcium: Size1To9, sodium: Size1To9, has_duplicate: Bool, is_second_batch: [Bool; 2] }

data Planting {
  streams: [Stream; 3],
  fractions: [Fractions; 3],
  target: u8,
  reach: Reach,
  is_too_large: Bool,
}

fn Planting.clean_month(self) -> Month {
  var samples = "sample,kind,sampled_at,duplicate_of,ph", rows = ""
  for site, stream in @streams {
    for bottle in 0..if stream.has_duplicate { 2 } else { 1 } {
      name = "S{site}-{bottle}"
      samples += if bottle == 0 {
        "\n{name},stream,2027-01-04 09:00,,"
      } else {
        "\n{name},duplicate,2027-01-04 09:00,S{site}-0,"
      }

      batch = if stream.is_second_batch[bottle] { "B2" } else { "B1" }
      rows += "{name},SO4,,{48 * (stream.calcium + stream.sodium)},mg/L,,{batch}\n"
      metals = [
        ("Ca", 20 * stream.calcium, "mg/L"),
        ("Na", 23 * stream.sodium, "mg/L"),
        ("Zn", 5, "ug/L"),
      ]
      for at, (metal, value, unit) in metals {
        for fraction in @fractions[at].names {
          rows += "{name},{metal},{fraction},{value},{unit},,{batch}\n"
        }
      }
    }
  }

  var given = sample_tables(rows)
  given.samples.text = samples
  given.read()
}

fn Planting.target_in(self, clean: Month) -> Measurement {
  clean.measurements[@target % clean.measurements.size]
}

fn Planting.wrong_unit(self, right: Unit) -> Unit {
  Unit.all[Int(right) + if @is_too_large { 1 } else { -1 }]
}

fn Planting.is_mislabeled(self, measurement: Measurement, clean: Month) -> Bool {
  target = @target_in(clean)
  measurement.substance == target.substance and match @reach {
    :line => measurement.line == target.line
    :sample => measurement.sample == target.sample
    :batch => measurement.batch == target.batch
  }
}

// Gives the wrong unit to the results that `is_chosen` picks, and reviews that month.
fn Planting.review(self, take clean: Month, is_chosen: fn(Measurement) -> Bool) -> Review {
  for edit measurement in clean.measurements {
    if is_chosen(measurement) {
      measurement.reading.unit = @wrong_unit(measurement.reading.unit)
    }
  }

  Review.of(clean, controls.defaults)
}

// A piece of advice, and whether it gives its result the unit that the clean month has.
data Advice { is_right: Bool, is_likely: Bool }

fn advice_in(found: Review, clean: Month) -> List<Advice> {
  clean.measurements.filter_map(right => {
    mistake = try found.mistakes_by_line.get(right.line)
    Advice { is_right: mistake.rereading.meant == right.reading.unit, is_likely: mistake.is_likely }
  })
}

test "one wrong label never makes a right result a likely mistake" (planting: Planting) {
  clean = planting.clean_month()
  expect Review.of(clean, controls.defaults).failures.is_empty()

  found = planting.review(clean, each => planting.is_mislabeled(each, clean))
  advice = advice_in(found, clean)
  expect advice.all(each => each.is_right or not each.is_likely)

  // Silence would meet that too, so the true mistake has to be among the suggestions.
  expect advice.any(each => each.is_right) or found.failures.is_empty()
}

test "a whole bottle's wrong unit never makes a right result a likely mistake" (
  planting: Planting,
) {
  clean = planting.clean_month()
  bottle = planting.target_in(clean).sample
  found = planting.review(clean, each => each.sample == bottle)
  expect advice_in(found, clean).all(each => each.is_right or not each.is_likely)
}
