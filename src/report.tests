import ./fixtures { sample_tables, tables_of, tolerances_of }
import ./model { Chemical, Dates, Draw, Own, World }
import ./tables { Tables }

pub const excused_heading = "Passed near the detection limit"

// Returns the lines under a heading, without their indentation.
pub fn lines_under(heading: Str, report: Str) -> List<Text> {
  (_, some(rest)) = report.cut_text("{heading}\n") else return []
  rest.cut_text("\n\n").0.lines().map(line => "{line.trim()}")
}

// Returns each failure's lines.
fn failures_in(report: Str) -> List<List<Text>> {
  var failures = List<List<Text>>(), unfinished = List<Text>()
  for line in lines_under("Failed controls", report) {
    unfinished.push(line)
    if line.starts_with("Weakens ") { failures.push(replace(edit unfinished, [])) }
  }

  expect unfinished.is_empty()
  failures
}

fn words_for(lines: [Int]) -> Text {
  if lines.is_empty() { return "Weakens no result." }
  "Weakens line{if lines.size > 1 { "s" } else { "" }} {lines.map(line => "{line}").join(", ")}."
}

fn report_for(world: World) -> Text {
  tolerances = tolerances_of(world.limits)
  write(Review.of(tables_of(world).read(), tolerances), tolerances)
}

test "the report has just the failures, doubts and caveats of a plain model" (draw: Draw) {
  world = World.of(draw)
  report = report_for(world)
  checks = world.checks()
  failed = checks.filter(check => check.has_failed)

  // A failure has its label and title, its evidence, any notes, and what it weakens.
  var unmatched = copy failed, causes = List<(Int, Text)>()
  for entry in failures_in(report) {
    (name, some(heading)) = entry[0].cut(' ') else panic("a failure has a label and a title")
    expect name == "F{failed.size - unmatched.size + 1}"
    at = unmatched.find_where(
      check => check.title == heading
        and (check.evidence is none or check.evidence == entry[1])
        and check.notes + [words_for(check.lines)] == entry[2..]
    ) else panic("the model has no such failure as {entry}")
    causes += unmatched.remove(at).lines.map(line => (line, "Cause: {heading} ({name})"))
  }

  expect unmatched.is_empty()

  var listed = List<(Int, Text)>(), doubted = List<Int>()
  for text in lines_under("Doubtful results", report) {
    if text.strip_prefix("Line ") is some(rest) {
      doubted.push(rest.cut(':').0.to_int() else panic("a line has a number"))
    } else if text.starts_with("Cause: ") {
      listed.push((doubted[doubted.size - 1], text))
    }
  }

  expect listed.sorted() == causes.sorted()
  expect doubted == Set.of(failed.flat_map(check => check.lines)).keys().sorted()
  expect lines_under(excused_heading, report).map(line => "{line.cut(':').0}").sorted()
    == checks
      .filter(check => check.is_excused)
      .map(check => "Lines {check.lines[0]}, {check.lines[1]}")
      .sorted()
  not_checked = lines_under("Not checked", report)
  closing = world.closing_notes()
  expect not_checked.sorted() == world.not_checked()
  expect not_checked.last_items(closing.size) == closing
  expect report.ends_with(
    "\n{failed.size} of {checks.size.with_noun("control", "controls")} failed, "
      + "leaving {doubted.size} of {world.entries.size.with_noun("result", "results")} in doubt.\n"
  )
}

test "an allowance only moves failures to its own section, in their words and order" (draw: Draw) {
  var world = World.of(draw)
  report = report_for(world)
  world.limits.slack = :zero
  for edit row in world.limits.rows {
    if edit row is some(own) { own.slack = none }
  }

  strict = report_for(world)
  expect not strict.contains(excused_heading)

  // Each is written as an excused control would be.
  would_fail = failures_in(strict).map(entry => as_one_line(entry))
  still_failing = failures_in(report).map(entry => as_one_line(entry))
  expect still_failing == would_fail.filter(line => still_failing.has(line))
  expect lines_under(excused_heading, report)
    == would_fail.filter(line => not still_failing.has(line))
}

fn as_one_line(failure: [Text]) -> Text {
  weakened = failure[failure.size - 1].trim_suffix(".").replace("Weakens lines", "Lines")
  "{weakened}: {failure[1]}"
}

test "one substance's tolerances change nothing that's found for a balance or another substance" (
  draw: Draw,
  chemical: Chemical,
  own: Own?,
) {
  var world = World.of(draw)
  before = findings_apart_from(chemical, report_for(world))
  world.limits.rows[Int(chemical)] = own
  expect findings_apart_from(chemical, report_for(world)) == before
}

// A balance's sentence begins with its sample, and any other with its substance.
fn findings_apart_from(chemical: Chemical, report: Str) -> (List<Text>, List<Text>) {
  subject = ": {chemical.label} "
  failed = failures_in(report).map(entry => as_one_line(entry))
  (
    failed.filter(line => not line.contains(subject)),
    lines_under(excused_heading, report).filter(line => not line.contains(subject)),
  )
}

test "leaving off times of day changes nothing that's found, apart from holding times" (
  draw: Draw,
  dates: Dates,
) {
  world = World.of(draw)
  expect findings_apart_from_holding(report_for(World { ..world, dates }))
    == findings_apart_from_holding(report_for(World { ..world, dates: none }))
}

test "leaving off times of day never lets a late result pass without a word" (
  draw: Draw,
  dates: Dates,
) {
  world = World.of(draw)
  dated = report_for(World { ..world, dates })
  for entry in failures_in(report_for(World { ..world, dates: none })) {
    if not entry[1].contains(" after sampling ") { continue }
    late = entry[1].cut_text(" was ").0
    expect dated.contains(" {late} was ") or dated.contains(" {late} may be late: ")
  }
}

// Holding times are listed last, so the other failures keep their labels.
fn findings_apart_from_holding(report: Str) -> List<Text> {
  title = "holding time not met"
  var findings = failures_in(report).filter(entry => not entry[0].ends_with(title)).join([])
  var doubted = ""
  for line in lines_under("Doubtful results", report) {
    if line.starts_with("Line ") {
      doubted = line
    } else if not line.contains(title) {
      findings.push("{doubted}: {line}")
    }
  }

  notes = lines_under("Not checked", report).filter(line => not line.contains(" may be late: "))
  findings + lines_under(excused_heading, report) + notes
}

fn report_on(given: Tables) -> Text {
  write(Review.of(given.read(), controls.defaults), controls.defaults)
}

test "tables in capitals give the same report" (draw: Draw) {
  given = tables_of(World.of(draw))
  var capitals = copy given
  capitals.constants.text = given.constants.text.upper_ascii()
  capitals.samples.text = given.samples.text.upper_ascii()
  capitals.batches.text = given.batches.text.upper_ascii()
  capitals.results.text = given.results.text.upper_ascii()
  expect report_on(capitals).upper_ascii() == report_on(given).upper_ascii()
}

type Thousandths = Int where 0 <= it <= 999

test "a negative value gives the report that ND would, or is refused with its line" (
  draw: Draw,
  row: u8,
  depth: Thousandths,
  limit: Thousandths?,
) {
  given = tables_of(World.of(draw))
  at = 1 + row % (given.results.text.lines().size - 1)
  limit_cell: Text = if limit is some(stated) { "{stated}e-3" } else { "" }
  negative = with_value(given, at, "-{depth + 1}e-3", limit_cell)
  if limit is some(stated) and depth + 1 <= stated {
    expect report_on(negative) == report_on(with_value(given, at, "ND", limit_cell))
  } else {
    expect (report_on(negative) catch e { "{e}" }).starts_with("results.csv, line {at + 1}: value")
  }
}

fn with_value(take given: Tables, row_at: Int, value: Str, limit: Str) -> Tables {
  var rows = given.results.text.lines().map(row => row.split(',').map(cell => "{cell}"))
  rows[row_at][3] = value
  rows[row_at][5] = limit
  given.results.text = rows.map(cells => cells.join(",")).join("\n")
  given
}

test "advice says how sure it is, and how far it extends" {
  balanced = "W,Ca,,44,mg/L,,B2\nW,SO4,,100,mg/L,,B2\nA,SO4,,96,mg/L,,B2"
  (rows, expected) = each(
    (
      "A,Zn,dissolved,40,mg/L,,B1\nA,Zn,total,42,ug/L,,B1",
      "Possible unit mistake: read it as 40 ug/L",
    ),
    (
      "A,Ca,dissolved,40,ug/L,,B1\nA,Ca,total,41,ug/L,,B1\n{balanced}",
      "Possible unit mistake: read it as 40 mg/L, and likewise the other Ca in A",
    ),
    (
      "A,Ca,,40,ug/L,,B1\nA2,Ca,,41,ug/L,,B1\n{balanced}",
      "Possible unit mistake: read it as 40 mg/L, and likewise all Ca given in ug/L in batch B1",
    ),
    (
      "A,Ca,dissolved,40,ug/L,,B1\nA,Ca,total,41,mg/L,,B1\n{balanced}",
      "Possible unit mistake: read it as 40 mg/L",
    ),
    (
      "A,Ca,dissolved,40,ug/L,,B1\nA,Ca,total,41,mg/L,,B1\nA2,Ca,dissolved,40,mg/L,,B1\n"
        + "A2,SO4,,96,mg/L,,B2\n{balanced}",
      "Likely unit mistake: read it as 40 mg/L",
    ),
  )
  listed = lines_under("Doubtful results", report_on(sample_tables(rows)))
  expect listed[1..].first_where(line => not line.starts_with("Cause: ")) == expected
}

test "coarse blanks follow missing ones, in the order of their batches' results" {
  rows: List<Str> = [
    "FB,Zn,,<9,ug/L,,B1", "FB,Cu,,<9,ug/L,,B1", "FB,Zn,dissolved,<9,ug/L,,B2",
    "A,Zn,,1,ug/L,,B2", "A,Cu,,50,ug/L,,B1", "W,Zn,,1,ug/L,,B1", "W,Cu,,1,ug/L,,B1",
    "W,Si,,1,ug/L,,B1", "W,Na,,1,ug/L,,B2",
  ]
  expect lines_under("Not checked", report_on(sample_tables(rows.join("\n")))).last_items(5) == [
    "Batch B1 has no blank for Si.",
    "Batch B2 has no blank for Na.",
    "Batch B2 has no blank sensitive enough for Zn.",
    "Batch B1 has no blank sensitive enough for Cu, Zn.",
    "Si has no holding time.",
  ]
}

test "an analysis that's dated before its sampling says so" {
  var given = sample_tables("A,Si,,1,mg/L,,B3")
  given.batches.text += "\nB3,2027-01-04 08:59"
  expect lines_under("Failed controls", report_on(given))[1]
    == "Si (total) in A was analyzed 1 minute before sampling, so one of the times is wrong."
}

test "a name can't drive the terminal, or forge a line of the report" {
  name = each("X\u{1b}[2J", "X\nFailed controls", "X\rY")
  var given = sample_tables("A,Zn,,1,mg/L,,B1")
  plain_size = report_on(given).lines().size
  given.samples.text += "\n\"{name}\",blank,,,"
  report = report_on(given)
  expect report.lines().size == plain_size + 1
  expect report.bytes.all(byte => byte >= ' ' or byte == '\n')
}

test "a failure shows the tolerance that it was judged by" {
  given = sample_tables("A,Ca,,40,mg/L,,B1\nA,SO4,,48,mg/L,,B1\nA2,Ca,,20,mg/L,,B1").read()
  tolerances = Tolerances { ..controls.defaults, balance: 12.5, duplicate: 35 }
  failures = lines_under("Failed controls", write(Review.of(given, tolerances), tolerances))
  expect failures[1].ends_with("negative: 33.4% apart (limit 12.5%).")
  expect failures[4].ends_with("in A2: 66.7% apart (limit 35%).")
}
