// Reads the tables, and refuses whatever can't be understood.
import time
import zone
import ./blanks { Factor }
import ./comparisons { Allowance, Hundredths, Percent }
import ./controls { Overrides }
import ./month {
  Batch, Fraction, Ion, Kind, Measurement, Month, Sample, Substance, Time, Charge, Grams, Minutes,
  MolarMass, Ph, PhScale,
}
import ./readings { Number, Reading, Unit }
import ./sheets { BadRow, Row, Sheet }

pub data Tables { constants: Sheet, samples: Sheet, batches: Sheet, results: Sheet }

pub fn Tables.read(self) -> Month {
  // **One result for each analysis.** A second one is refused, so neither can hide the other.
  claim if succeeds { month.are_unambiguous(result.measurements) }

  claim if succeeds { not result.measurements.is_empty() }

  // A balance is planned from the samples and the substances, so none may be missing there.
  claim if succeeds {
    every each in result.measurements {
      result.samples.has(each.sample) and result.substances.has(each.substance)
    }
  }

  var times = TimeReader {}
  substances = read_substances(@constants)
  samples = read_samples(@samples, edit times)
  batches = read_batches(@batches, edit times)

  var measurements = List<Measurement>(), lines = Map<Slot, Int>(), last_line = 0
  columns = ["sample", "substance", "fraction", "value", "unit", "detection_limit", "batch"]
  @results.each_row(columns, row => {
    // This is the first claim, for the rows so far. The invariant on `lines` is why it lasts.
    invariant month.are_unambiguous(measurements)
    invariant every each in measurements {
      samples.values().has(each.sample) and substances.values().has(each.substance)
    }

    invariant every earlier in measurements {
      earlier.line <= last_line and lines.has(Slot.of(earlier))
    }

    if row.line <= last_line {
      panic("each row starts on a later line than the one before it")
    }

    last_line = row.line
    measurement = Measurement {
      line: row.line,
      sample: look_up(row, "sample", samples, @samples.name),
      substance: look_up(row, "substance", substances, @constants.name),
      fraction: read_fraction(row),
      batch: look_up(row, "batch", batches, @batches.name),
      reading: read_reading(row),
    }

    if lines.put(Slot.of(measurement), row.line) is some(first_line) {
      fail BadRow { message: "line {first_line} already has this sample, substance and fraction" }
    }

    measurements.push(measurement)
  })

  // An empty export mustn't pass for a clean month.
  if measurements.is_empty() { fail @results.problem(1, "there are no results") }
  Month { substances: substances.values(), samples: samples.values(), measurements }
}

// There's at most one result for each of these. Only a blank may be run again in another batch.
data Slot { sample: Text, substance: Text, fraction: Fraction, batch: Text? }

fn Slot.of(measurement: Measurement) -> Slot {
  Slot {
    sample: measurement.sample.name,
    substance: measurement.substance.name,
    fraction: measurement.fraction,
    batch: if measurement.sample.kind is :blank { measurement.batch.name } else { none },
  }
}

fn look_up<T: Owned>(row: Row, column: Str, known: Map<Text, Frozen<T>>, source: Str) -> Frozen<T> {
  known.get(row.filled(column)) else fail row.misfit(column, "listed in {source}")
}

// Returns none for an empty cell, and refuses one that `parse` can't read.
fn read_optional<T: Plain>(row: Row, column: Str, parse: fn(Str) -> T?, expected: Str) -> T? {
  if row.cell(column).is_empty() { return none }
  value = parse(row.cell(column)) else fail row.misfit(column, expected)
  value
}

fn add_new<T: Owned>(edit known: Map<Text, T>, name: Str, take item: T) {
  if known.has(name) { fail BadRow { message: "\"{name}\" is listed twice" } }
  known[name] = item
}

fn read_substances(sheet: Sheet) -> Map<Text, Frozen<Substance>> {
  var substances = Map<Text, Frozen<Substance>>()
  sheet.each_row(["substance", "molar_mass", "charge", "major", "holding_time"], row => {
    name = row.filled("substance")
    ion = read_ion(row)
    holding_time = read_optional(
      row,
      "holding_time",
      parse_minutes,
      "a whole number of min, h or d, such as 48h",
    )
    add_new(edit substances, name, Frozen.of(Substance { name, ion, holding_time }))
  })

  substances
}

fn read_ion(row: Row) -> Ion? {
  is_major = match row.cell("major").lower_ascii() {
    "yes" => true
    "no" | "" => false
    else => fail row.misfit("major", "yes, no or empty")
  }

  if row.cell("charge") is "" | "0" {
    if is_major { fail BadRow { message: "a major ion needs a charge" } }
    return none
  }

  charge = parse_charge(row.cell("charge"))
    else fail row.misfit("charge", "a small whole number, such as +2 or -1")
  molar_mass = parse_molar_mass(row.filled("molar_mass"))
    else fail row.misfit("molar_mass", "at least 1, in g/mol, with up to 6 decimal places")
  Ion { molar_mass, charge, is_major }
}

fn parse_charge(text: Str) -> Charge? { Charge.of(try text.to_int()) }
fn parse_molar_mass(text: Str) -> MolarMass? { MolarMass.of(try Grams.read(text)) }

// There's no "m", which could mean months.
table Period | suffix: Str | minutes: Int {
  minute     | "min"       | 1
  hour       | "h"         | 60
  day        | "d"         | 1440
}

fn parse_minutes(cell: Str) -> Minutes? {
  text = cell.lower_ascii()
  period = try Period.all.first_where(period => text.ends_with(period.suffix))
  count = try text.trim_suffix(period.suffix).trim().to_int()
  Minutes.of(try count.checked_mul(period.minutes))
}

fn read_samples(sheet: Sheet, edit times: TimeReader) -> Map<Text, Frozen<Sample>> {
  var samples = Map<Text, Frozen<Sample>>(), duplicates = List<(Int, Text, Text)>()
  sheet.each_row(["sample", "kind", "sampled_at", "duplicate_of", "ph"], row => {
    name = row.filled("sample")
    kind = read_kind(row)
    is_untimed = kind is :blank and row.cell("sampled_at").is_empty()
    sampled_at: Time? = if is_untimed { none } else { times.read(row, "sampled_at") }
    ph = read_optional(row, "ph", parse_ph, "a number from -4 to 15")
    add_new(edit samples, name, Frozen.of(Sample { name, kind, sampled_at, ph }))
    if kind is :duplicate(original) { duplicates.push((row.line, name, original)) }
  })

  // A duplicate may be listed before its original.
  for (line, name, original_name) in duplicates {
    original = stream_named(samples, original_name) else fail sheet.problem(
      line,
      "duplicate_of \"{original_name}\" must be a stream sample in this table",
    )

    // The pH is often measured once for both bottles, and acid water won't balance without it.
    samples[name].edit_value(duplicate => { duplicate.ph = duplicate.ph else original.ph })
  }

  samples
}

fn stream_named(samples: Map<Text, Frozen<Sample>>, name: Str) -> Frozen<Sample>? {
  sample = try samples.get(name)
  if sample.kind is :stream { sample } else { none }
}

fn read_kind(row: Row) -> Kind {
  kind: Kind = match row.cell("kind").lower_ascii() {
    "stream" => :stream
    "blank" => :blank
    "duplicate" => return :duplicate(row.filled("duplicate_of"))
    else => fail row.misfit("kind", "stream, blank or duplicate")
  }

  if not row.cell("duplicate_of").is_empty() {
    fail row.misfit("duplicate_of", "empty unless kind is duplicate")
  }

  kind
}

fn parse_ph(text: Str) -> Ph? { Ph.of(try PhScale.read(text)) }

fn read_batches(sheet: Sheet, edit times: TimeReader) -> Map<Text, Frozen<Batch>> {
  var batches = Map<Text, Frozen<Batch>>()
  sheet.each_row(["batch", "analyzed_at"], row => {
    name = row.filled("batch")
    batch = Batch { name, analyzed_at: times.read(row, "analyzed_at") }
    add_new(edit batches, name, Frozen.of(batch))
  })

  batches
}

// Times without a UTC offset are all taken to be on one clock. They can't be compared with times
// that have one, so the first time that's read decides which sort the rest have to be. A date
// alone has no offset.
type TimeReader { has_offsets: Bool? = none }

fn TimeReader.read(edit self, row: Row, column: Str) -> Time {
  (parsed, has_offset) = parse_time(row.filled(column)) else fail row.misfit(
    column,
    "a date, or a date and time, such as 2027-01-04 or 2027-01-04 09:30",
  )
  if @has_offsets is some(expected) and has_offset != expected {
    preposition = if expected { "with" } else { "without" }
    fail row.misfit(column, "written {preposition} a UTC offset, like the times before it")
  }

  @has_offsets = has_offset
  parsed
}

// Returns the time, and whether it has a UTC offset.
fn parse_time(text: Str) -> (Time, Bool)? {
  // parse_iso8601 would take other forms of date too, and read them all as midnight.
  if not text.contains(":") { return (:date(try time.Date.parse(text)), false) }

  parsed = try zone.parse_iso8601(text)
  local = parsed.local_time()
  (:full(parsed.moment() else local.date.at(local.time)), parsed.offset is not none)
}

fn read_fraction(row: Row) -> Fraction {
  read_optional(row, "fraction", parse_fraction, "dissolved, total or empty") else :total
}

fn parse_fraction(text: Str) -> Fraction? { Fraction.from_name(text.lower_ascii()) }

fn read_reading(row: Row) -> Reading {
  unit = Unit.parse(row.filled("unit")) else fail row.misfit("unit", "ng/L, ug/L, mg/L or g/L")
  number = "a number from 0 to 9 billion with up to 9 decimal places"
  limit = read_optional(row, "detection_limit", readings.parse_number, number)
  value = row.filled("value")
  Reading.parse(value, unit, limit) catch e { fail row.misfit("value", e.expected) }
}

// Reads the table of tolerances. `substances` came from the table named `constants_name`.
pub fn read_overrides(
  sheet: Sheet,
  substances: [Frozen<Substance>],
  constants_name: Str,
) -> Map<Text, Overrides> {
  known = Map.of(substances, each => (each.name, each))
  var by_substance = Map<Text, Overrides>()
  sheet.each_row(["substance", "duplicate", "dissolved", "blank_factor", "allowance"], row => {
    substance = look_up(row, "substance", known, constants_name)
    percent = "a percentage from 0 to 200, with up to 2 decimal places"
    factor = "a whole number from 1 to 4294967295"
    allowance = "a number from 0 to 10, with up to 2 decimal places"
    overrides = Overrides {
      duplicate: read_optional(row, "duplicate", parse_percent, percent),
      dissolved: read_optional(row, "dissolved", parse_percent, percent),
      blank_factor: read_optional(row, "blank_factor", parse_factor, factor),
      allowance: read_optional(row, "allowance", parse_allowance, allowance),
    }

    add_new(edit by_substance, substance.name, overrides)
  })

  by_substance
}

fn parse_percent(text: Str) -> Percent? { Percent.of(try Hundredths.read(text)) }
fn parse_factor(text: Str) -> Factor? { Factor.of(try text.to_int()) }
fn parse_allowance(text: Str) -> Allowance? { Allowance.of(try Hundredths.read(text)) }
