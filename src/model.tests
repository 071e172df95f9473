// A slow, plain version of the rules, and the small months that it's tried on. It calls nothing of
// the program's.

// `hydrogen` is in microequivalents. Acid2 has its original's pH, A3 has its own, and A2 has none.
pub table Bottle | label: Str | kind: Str   | original: Str | ph: Str | hydrogen: Int {
  a              | "A"        | "stream"    | ""            | ""      | 0
  a2             | "A2"       | "duplicate" | "A"           | ""      | 0
  a3             | "A3"       | "duplicate" | "A"           | "6"     | 1
  acid2          | "Acid2"    | "duplicate" | "Acid"        | ""      | 1000
  acid           | "Acid"     | "stream"    | ""            | "3"     | 1000
  field_blank    | "FB"       | "blank"     | ""            | ""      | 0
  lab_blank      | "LB"       | "blank"     | ""            | ""      | 0
}

// `weight` is the micrograms in one microequivalent, or 1 for a substance that has no charge.
pub table Chemical | label: Str | charge: Int | weight: Int | hours: Int? {
  calcium          | "Ca"       | 2           | 20          | 4320
  sodium           | "Na"       | 1           | 23          | none
  sulfate          | "SO4"      | -2          | 48          | 48
  cyanide          | "CN"       | 0           | 1           | 24
}

// With these, ties at each tolerance are common. `under_limit` is a value that's below any of them.
pub table Level | count: Int | under_limit: Str {
  one           | 1          | "<0.5"
  nine          | 9          | "0"
  ten           | 10         | "0.5"
  eleven        | 11         | "-0.5"
  twelve        | 12         | "1e-9"
}

// `seconds` is how long before batch B1 it was. B2 is a day after B1.
pub table Sampling | time: Str             | seconds: Int {
  a_day_before     | "2027-01-04 09:00"    | 86_400
  seconds_earlier  | "2027-01-04 08:59:01" | 86_459
  a_minute_earlier | "2027-01-04 08:59"    | 86_460
  seconds_after    | "2027-01-05 09:00:59" | -59
  a_minute_after   | "2027-01-05 09:01"    | -60
  before_midnight  | "2027-01-03 23:59"    | 118_860
  at_midnight      | "2027-01-06 00:00"    | -54_000
}

// Says which times are written as a date alone, for each Bottle and each batch.
pub data Dates { bottles: [Bool; 7], batches: [Bool; 2] }

pub table Share | hundredths: Int {
  ten           | 1000
  twenty        | 2000
  zero          | 0
  under_twenty  | 1999
  largest       | 20_000
}

pub table Factor | times: u32 {
  ten            | 10
  one            | 1
  nine           | 9
  thousand       | 1000
}

// In detection limits. Each is a tie for some two levels, or just short of one.
pub table Slack | hundredths: Int {
  zero          | 0
  a_fifth       | 20
  under_two     | 199
  two           | 200
  eight         | 800
}

// A row of the table of tolerances.
pub data Own { dissolved: Share?, duplicate: Share?, blank: Factor?, slack: Slack? }

// `rows` has a place for each Chemical.
pub data Limits {
  balance: Share,
  dissolved: Share,
  duplicate: Share,
  blank: Factor,
  slack: Slack,
  rows: [Own?; 4],
}

pub fn Limits.tolerances(self) -> Text {
  var text = "substance,duplicate,dissolved,blank_factor,allowance\n"
  for chemical in Chemical.all {
    own = @rows[Int(chemical)] else continue
    factor: Text = if own.blank is some(blank) { "{blank.times}" } else { "" }
    text += "{chemical.label},{cell(own.duplicate?.hundredths)},{cell(own.dissolved?.hundredths)},"
    text += "{factor},{cell(own.slack?.hundredths)}\n"
  }

  text
}

fn cell(hundredths: Int?) -> Text {
  if hundredths is some(count) { "{count / 100}.{(count % 100).zero_pad(2)}" } else { "" }
}

// The ways to write a result. `Entry.cells` has each, above and below the detection limit.
pub type Style = plain | own_limit | low_limit | other

pub data Entry {
  bottle: Bottle,
  chemical: Chemical,
  is_dissolved: Bool,
  level: Level,
  is_below_limit: Bool,
  style: Style,
  is_milligrams: Bool,
  is_second_batch: Bool,
}

// The first entry is line 2 of the results.
pub data World {
  entries: List<Entry>,
  times: [Sampling; 7],
  dates: Dates?,
  has_major_ions: Bool,
  limits: Limits,
}

// A fixed number of rows keeps a month full enough for its results to meet, and a sparse one keeps
// only a few of them.
pub data Draw {
  entries: [Entry; 48],
  is_sparse: Bool,
  times: [Sampling; 7],
  dates: Dates?,
  has_major_ions: Bool,
  limits: Limits,
}

pub fn World.of(draw: Draw) -> World {
  slots = Map.of(draw.entries[..if draw.is_sparse { 12 } else { 48 }], entry => {
    is_rerun = entry.is_blank() and entry.is_second_batch
    ((entry.bottle, entry.chemical, entry.is_dissolved, is_rerun), entry)
  })

  World {
    entries: slots.values(),
    times: draw.times,
    dates: draw.dates,
    has_major_ions: draw.has_major_ions,
    limits: draw.limits,
  }
}

pub fn World.constants(self) -> Text {
  rows = Chemical.all.map(chemical => {
    major = if @is_major(chemical) { "yes" } else { "" }
    held: Text = if chemical.hours is some(hours) { "{hours}h" } else { "" }
    "{chemical.label},{chemical.weight * chemical.charge.abs()},{chemical.charge},{major},{held}\n"
  })

  "substance,molar_mass,charge,major,holding_time\n{rows.join("")}"
}

pub fn World.samples(self) -> Text {
  rows = Bottle.all.map(bottle => {
    time = if bottle is :lab_blank { "" } else { @sampled_at(bottle) }
    "{bottle.label},{bottle.kind},{time},{bottle.original},{bottle.ph}\n"
  })

  "sample,kind,sampled_at,duplicate_of,ph\n{rows.join("")}"
}

pub fn World.batches(self) -> Text {
  "batch,analyzed_at\nB1,{@analyzed_at(0)}\nB2,{@analyzed_at(1)}\n"
}

fn World.sampled_at(self, bottle: Bottle) -> Text {
  time = @times[Int(bottle)].time
  if @dates is some(dates) and dates.bottles[Int(bottle)] { day_of(time) } else { time }
}

fn World.analyzed_at(self, batch_at: Int) -> Text {
  time = "2027-01-0{5 + batch_at} 09:00"
  if @dates is some(dates) and dates.batches[batch_at] { day_of(time) } else { time }
}

fn day_of(time: Str) -> Text { time.cut(' ').0 }

pub fn World.results(self) -> Text {
  rows = @entries.map(entry => {
    (value, limit) = entry.cells()
    unit = if entry.is_milligrams { "mg/L" } else { "ug/L" }
    "{entry.bottle.label},{entry.chemical.label},{entry.fraction()},{value},{unit},{limit},{entry.batch()}\n"
  })

  "sample,substance,fraction,value,unit,detection_limit,batch\n{rows.join("")}"
}

// Returns the value and the detection limit.
fn Entry.cells(self) -> (Text, Text) {
  number = "{@level.count * @chemical.weight}"
  match (@is_below_limit, @style) {
    (false, :plain) => (number, "")
    (false, :own_limit) => (number, number)
    (false, :low_limit) => (number, "0.5")
    (false, :other) => (if @is_zero() { "0" } else { number }, "")
    (true, :plain) => ("<{number}", "")
    (true, :own_limit) => ("ND", number)
    (true, :low_limit) => ("<{number}", "0.5")
    (true, :other) => (@level.under_limit, number)
  }
}

fn Entry.is_zero(self) -> Bool { not @is_below_limit and @style is :other and @level is :one }
fn Entry.is_blank(self) -> Bool { @bottle.kind == "blank" }

fn Entry.fraction(self) -> Str {
  if @is_dissolved { "dissolved" } else { "total" }
}

fn Entry.batch(self) -> Str {
  if @is_second_batch { "B2" } else { "B1" }
}

fn Entry.most(self) -> Int {
  if @is_zero() {
    0
  } else {
    @level.count * if @is_milligrams { 1000 } else { 1 }
  }
}

fn Entry.least(self) -> Int {
  if @is_below_limit { 0 } else { @most() }
}

// Returns the detection limit in tenths of a microgram per liter.
fn Entry.limit(self) -> Int? {
  scale = if @is_milligrams { 1000 } else { 1 }
  if @is_below_limit or @style is :own_limit { return 10 * @level.count * @chemical.weight * scale }
  if @style is :low_limit { 5 * scale } else { none }
}

fn World.is_major(self, chemical: Chemical) -> Bool {
  @has_major_ions and chemical is :calcium | :sulfate
}

fn World.row(self, entry: Entry) -> Own? { @limits.rows[Int(entry.chemical)] }

// One control, with the title and notes that it has if it fails, and the lines that it then
// weakens. Only a holding time has its `evidence` worded here.
pub data Check {
  title: Text,
  has_failed: Bool,
  lines: List<Int>,
  evidence: Text? = none,
  notes: List<Text> = [],
  is_excused: Bool = false,
}

pub fn World.checks(self) -> List<Check> {
  var checks = Bottle.all.filter_map(bottle => @balance(bottle))
  for entry in @entries {
    if entry.bottle is not :lab_blank { checks.push(@holding_time(entry)) }
    if entry.is_blank() { checks.push(@blank(entry)) }
    for other in @entries {
      if is_total_of(other, entry) { checks.push(@fractions(entry, other)) }
      if is_original_of(other, entry) { checks.push(@pair(other, entry)) }
    }
  }

  checks
}

fn World.check(self, title: Str, has_failed: Bool, weakened: [Entry]) -> Check {
  lines = weakened.map(entry => 2 + (@entries.find(entry) else panic("it's one of the entries")))
  Check { title, has_failed, lines: lines.sorted() }
}

fn World.comparison(self, title: Str, is_far: Bool, a: Entry, b: Entry) -> Check {
  tenths_apart = 10 * a.chemical.weight * max(a.least() - b.most(), b.least() - a.most())
  slack = @row(a)?.slack else @limits.slack
  is_excused = is_far
    and a.limit() is some(a_limit)
    and b.limit() is some(b_limit)
    and tenths_apart * 100 <= min(a_limit, b_limit) * slack.hundredths
  Check { ..@check(title, is_far and not is_excused, [a, b]), is_excused }
}

fn World.holding_time(self, entry: Entry) -> Check {
  fault = @holding_fault(entry)
  subject = "{entry.chemical.label} ({entry.fraction()}) in {entry.bottle.label}"
  evidence = fault.map(words => "{subject} was {words}.")
  Check { ..@check("holding time not met", fault is not none, [entry]), evidence }
}

fn World.holding_fault(self, entry: Entry) -> Text? {
  batch_at = if entry.is_second_batch { 1 } else { 0 }
  sampled = @sampled_at(entry.bottle)
  analyzed = @analyzed_at(batch_at)
  seconds = @times[Int(entry.bottle)].seconds + batch_at * 86_400
  if sampled.has(':') and analyzed.has(':') {
    minutes = (seconds.abs() / 60).with_noun("minute", "minutes")
    if seconds <= -60 {
      return "analyzed {minutes} before sampling, so one of the times is wrong"
    }

    hours = try entry.chemical.hours
    if seconds < hours * 3600 + 60 { return none }
    return "analyzed {minutes} after sampling (limit {(hours * 60).with_commas()})"
  }

  if day_of(analyzed) < day_of(sampled) {
    return "sampled on {day_of(sampled)} but analyzed on {day_of(analyzed)}, "
      + "so one of the dates is wrong"
  }

  // The wait is shortest if the sampling ended its day, and the analysis began its own.
  into_day = (9 * 3600 - seconds).floor_mod(86_400)
  var shortest = seconds
  if not sampled.has(':') { shortest -= 86_399 - into_day }
  if not analyzed.has(':') { shortest -= 9 * 3600 }
  hours = try entry.chemical.hours
  if shortest < hours * 3600 + 60 { return none }
  "sampled on {day_of(sampled)} and analyzed on {day_of(analyzed)} "
    + "(limit {(hours * 60).with_commas()} minutes)"
}

fn World.late_note(self, entry: Entry) -> Text? {
  hours = try entry.chemical.hours
  if entry.bottle is :lab_blank or @holding_fault(entry) is not none { return none }

  // The wait is longest if the sampling began its day, and the analysis ended its own.
  batch_at = if entry.is_second_batch { 1 } else { 0 }
  sampled = @sampled_at(entry.bottle)
  analyzed = @analyzed_at(batch_at)
  var longest = @times[Int(entry.bottle)].seconds + batch_at * 86_400
  if not sampled.has(':') { longest += (9 * 3600 - longest).floor_mod(86_400) }
  if not analyzed.has(':') { longest += 86_399 - 9 * 3600 }
  if longest < hours * 3600 + 60 { return none }
  "{entry.chemical.label} ({entry.fraction()}) in {entry.bottle.label} may be late: "
    + "sampled on {day_of(sampled)} and analyzed on {day_of(analyzed)} "
    + "(limit {(hours * 60).with_commas()} minutes)."
}

fn World.blank(self, blank: Entry) -> Check {
  factor = @row(blank)?.blank else @limits.blank
  weakened = @entries.filter(
    entry => not entry.is_blank()
      and are_run_together(entry, blank)
      and 0 < entry.least() <= factor.times * blank.least()
  )
  @check("contaminated blank", blank.least() > 0, weakened)
}

fn are_run_together(a: Entry, b: Entry) -> Bool {
  a.chemical == b.chemical and a.is_second_batch == b.is_second_batch
}

fn is_total_of(total: Entry, part: Entry) -> Bool {
  total.bottle == part.bottle
    and total.chemical == part.chemical
    and part.is_dissolved
    and not total.is_dissolved
    and not part.is_blank()
}

fn World.fractions(self, part: Entry, total: Entry) -> Check {
  margin = @row(part)?.dissolved else @limits.dissolved
  is_over = (part.least() - total.most()) * 10_000 > total.most() * margin.hundredths
  @comparison("dissolved above total", is_over, part, total)
}

fn is_original_of(original: Entry, duplicate: Entry) -> Bool {
  original.bottle.label == duplicate.bottle.original
    and original.chemical == duplicate.chemical
    and original.is_dissolved == duplicate.is_dissolved
}

fn World.pair(self, a: Entry, b: Entry) -> Check {
  share = @row(a)?.duplicate else @limits.duplicate

  // A pair is measured against its mean, which is half of its sum.
  is_far =
    is_far_above(a.least(), b.most(), share, 2) or is_far_above(b.least(), a.most(), share, 2)
  @comparison("paired samples disagree", is_far, a, b)
}

fn is_far_above(a: Int, b: Int, share: Share, parts: Int) -> Bool {
  (a - b) * parts * 10_000 > (a + b) * share.hundredths
}

fn World.summed(self, bottle: Bottle) -> List<Entry> {
  @entries.filter(
    entry => entry.bottle == bottle
      and entry.chemical.charge != 0
      and not @entries.any(other => is_total_of(entry, other))
  )
}

fn World.missing_ions(self, bottle: Bottle) -> List<Chemical> {
  summed = @summed(bottle)
  Chemical.all.filter(each => @is_major(each) and not summed.any(entry => entry.chemical == each))
}

fn World.balance(self, bottle: Bottle) -> Check? {
  summed = @summed(bottle)
  plus = summed.filter(entry => entry.chemical.charge > 0)
  minus = summed.filter(entry => entry.chemical.charge < 0)
  if bottle.kind == "blank" or plus.is_empty() or minus.is_empty() { return none }
  if not @missing_ions(bottle).is_empty() { return none }

  least_plus = bottle.hydrogen + plus.sum(entry => entry.least())
  most_plus = bottle.hydrogen + plus.sum(entry => entry.most())
  is_too_positive = is_far_above(least_plus, minus.sum(entry => entry.most()), @limits.balance, 1)
  is_too_negative = is_far_above(minus.sum(entry => entry.least()), most_plus, @limits.balance, 1)
  var check = @check("ions out of balance", is_too_positive or is_too_negative, summed)
  if is_too_negative and bottle is :a | :a2 {
    check.notes.push("No pH was given, so hydrogen ions weren't counted.")
  }

  check
}

// Returns the lines of the report's "Not checked", in alphabetical order.
pub fn World.not_checked(self) -> List<Text> {
  var notes = Bottle.all.filter_map(bottle => @sample_note(bottle))
  notes += ["B1", "B2"].filter_map(batch => @batch_note(batch))
  notes += ["B1", "B2"].filter_map(batch => @sensitivity_note(batch))
  for entry in @entries {
    original = entry.bottle.original
    if original != "" and not @entries.any(other => is_original_of(other, entry)) {
      subject = "{entry.chemical.label} ({entry.fraction()}) in {entry.bottle.label}"
      notes.push("{subject} has no result in {original} to pair with.")
    }

    if entry.chemical.hours is none and entry.bottle is not :lab_blank {
      notes.push_unique("{entry.chemical.label} has no holding time.")
    }
  }

  (notes + @closing_notes()).sorted()
}

// Returns the lines that "Not checked" ends with, in their order.
pub fn World.closing_notes(self) -> List<Text> {
  numbers = @entries.filter(
    entry => entry.is_below_limit and entry.cells().0.to_float() is some(value) and value > 0.0
  )
  var notes = @entries.filter_map(entry => @late_note(entry))
  for first in numbers {
    var labels = List<Text>()
    for entry in numbers {
      if entry.batch() == first.batch() { labels.push_unique(entry.chemical.label) }
    }

    notes.push_unique(
      "Batch {first.batch()} has numbers for {labels.join(", ")} "
        + "that were read as below the detection limit."
    )
  }

  notes
}

fn World.sample_note(self, bottle: Bottle) -> Text? {
  if not @entries.any(entry => entry.bottle == bottle) { return "{bottle.label} has no results." }
  if bottle.kind == "blank" or @balance(bottle) is not none { return none }

  missing = @missing_ions(bottle).map(each => each.label).join(", ")
  reason: Text = if missing == "" {
    "which needs ions of both signs"
  } else {
    "since it lacks {missing}"
  }

  "{bottle.label} has no ion balance, {reason}."
}

fn World.batch_note(self, batch: Str) -> Text? {
  var uncovered = List<Text>()
  for entry in @entries {
    has_blank = @entries.any(other => other.is_blank() and are_run_together(entry, other))
    if entry.batch() == batch and not has_blank { uncovered.push_unique(entry.chemical.label) }
  }

  if uncovered.is_empty() { none } else { "Batch {batch} has no blank for {uncovered.join(", ")}." }
}

fn World.sensitivity_note(self, batch: Str) -> Text? {
  results = @entries.filter(entry => entry.batch() == batch and not entry.is_blank())
  var unseen = List<Text>()
  for entry in results {
    if results.any(other => other.chemical == entry.chemical and @escapes_blanks(other)) {
      unseen.push_unique(entry.chemical.label)
    }
  }

  if unseen.is_empty() { return none }
  "Batch {batch} has no blank sensitive enough for {unseen.join(", ")}."
}

fn World.escapes_blanks(self, entry: Entry) -> Bool {
  blanks = @entries.filter(other => other.is_blank() and are_run_together(entry, other))
  not blanks.is_empty()
    and blanks.all(blank => blank.is_below_limit and 0 < entry.least() < blank.most())
}
