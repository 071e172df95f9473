import ./fixtures { sample_tables, tables_of, tolerances_of }
import ./model { Draw, World }
import ./readings { Detection, Reading, Unit }
import ./rereadings { Rereading }

fn review(rows: [Str]) -> Review {
  Review.of(sample_tables(rows.join("\n")).read(), controls.defaults)
}

// Returns the lines of the doubtful results. The first row is line 2.
fn doubted(rows: [Str]) -> List<Int> { review(rows).doubts.map(doubt => doubt.measurement.line) }

test "a dissolved amount over its total weakens both, and nothing else" {
  expect doubted([
    "A,Zn,total,1,mg/L,,B1",
    "A,Cu,dissolved,2,mg/L,,B1",
    "W,Zn,dissolved,2,mg/L,,B1",
    "A,Zn,dissolved,2,mg/L,,B2",
  ]) == [2, 5]
}

test "by default, a dissolved amount has no margin over its total" {
  expect doubted(["A,Zn,total,1,mg/L,,B1", "A,Zn,dissolved,1.000000001,mg/L,,B1"]) == [2, 3]
}

test "a duplicate is compared with the same fraction of its own original" {
  expect doubted([
    "A,Zn,total,5,mg/L,,B1",
    "A,Zn,dissolved,1,mg/L,,B1",
    "W,Zn,total,50,mg/L,,B1",
    "A2,Zn,total,5000,ug/L,,B1",
    "A2,Zn,dissolved,2,mg/L,,B1",
  ]) == [3, 6]
}

test "a late analysis weakens only that result" {
  expect doubted(["A,CN,,1,ug/L,,B1", "W,CN,,<1,ug/L,,B2", "W,Zn,,1,ug/L,,B2"]) == [3]
}

test "a result with two causes is listed once, with both" {
  found = review(["A,CN,,1,ug/L,,B1", "A2,CN,,9,ug/L,,B2"])
  expect found.doubts.map(doubt => doubt.causes) == [[0], [0, 1]]
}

test "checks that can't be made are noted, and doubt nothing" {
  found = review(["A2,Si,,1,mg/L,,B1", "W,Si,,1,mg/L,,B1"])
  expect found.doubts.is_empty()
  expect found.plan.caveats.count(each => each is :no_original(_, "A")) == 1
  expect found.plan.caveats.count(each => each is :no_holding_time("Si")) == 1
  expect found.plan.caveats.has(:no_results("A"))
}

test "a contaminated blank weakens only the same substance in its own batch" {
  expect doubted([
    "FB,Zn,total,2,ug/L,,B1",
    "A,Zn,total,3,ug/L,,B1",
    "A,Zn,dissolved,3,ug/L,,B1",
    "A,Cu,total,3,ug/L,,B1",
    "W,Zn,total,3,ug/L,,B2",
  ]) == [3, 4]
}

test "a result stands if it's far above the blank, or wasn't detected" {
  expect doubted([
    "FB,Zn,,2,ug/L,,B1",
    "A,Zn,,0.02,mg/L,,B1",
    "W,Zn,,0.020001,mg/L,,B1",
    "Acid,Zn,,<1,ug/L,,B1",
  ]) == [3]
}

test "a blank below its detection limit is clean" {
  blank = each("FB,Zn,,<5,ug/L,,B1", "FB,Zn,,4,ug/L,5,B1", "FB,Zn,,0,ug/L,,B1")
  expect review([blank, "A,Zn,,3,ug/L,,B1"]).failures.is_empty()
}

test "a blank vouches for no other substance or batch" {
  found = review(["FB,Zn,,<1,ug/L,,B1", "A,Zn,,3,ug/L,,B1", "A,Cu,,3,ug/L,,B1", "W,Zn,,3,ug/L,,B2"])
  expect found.plan.caveats.filter(each => each is :no_blank(_, _))
    == [:no_blank("B1", ["Cu"]), :no_blank("B2", ["Zn"])]
}

test "a coarse blank isn't noted beside one that gave an amount, or for a result of zero" {
  rows: List<Str> = each(
    ["FB,Zn,dissolved,0,ug/L,,B1", "A,Zn,,3,ug/L,,B1"],
    ["FB,Zn,dissolved,7,ug/L,,B1", "A,Zn,,3,ug/L,,B1"],
    ["A,Zn,,0,ug/L,,B1"],
  )
  found = review(rows + ["FB,Zn,total,<5,ug/L,,B1"])
  expect not found.plan.caveats.any(each => each is :no_sensitive_blank(_, _))
}

test "a failed balance weakens the results that were added up" {
  expect doubted([
    "A,Ca,dissolved,20,mg/L,,B1",
    "A,Ca,total,40,mg/L,,B1",
    "A,SO4,,96,mg/L,,B2",
    "A,Zn,,1,mg/L,,B1",
    "W,Ca,dissolved,40,mg/L,,B1",
    "W,SO4,,96,mg/L,,B2",
  ]) == [2, 4]
}

test "an ion below its detection limit may close the gap, or add nothing" {
  uneven: List<Str> = ["A,Ca,,20,mg/L,,B1", "A,SO4,,96,mg/L,,B1"]
  expect doubted(uneven + ["A,Na,,<2300,mg/L,,B1"]).is_empty()
  expect doubted(uneven + ["A,Na,,<2,mg/L,,B1"]) == [2, 3, 4]
  expect doubted(uneven + ["A,Cl,,<3500,mg/L,,B1"]) == [2, 3, 4]
}

test "acid counts as positive charge" {
  expect doubted(["Acid,Ca,,20,mg/L,,B1", "Acid,SO4,,96,mg/L,,B1"]).is_empty()
  expect doubted(["Acid,Ca,,40,mg/L,,B1", "Acid,SO4,,96,mg/L,,B1"]) == [2, 3]
}

test "a blank, or a sample that lacks a major ion, isn't balanced" {
  found =
    review(["A,Ca,,20,mg/L,,B1", "A,Cl,,1,mg/L,,B1", "FB,Ca,,9,mg/L,,B2", "FB,SO4,,1,mg/L,,B2"])
  expect not found.plan.controls.any(control => control is :balance(_))
  expect found.plan.caveats.has(:missing_ions("A", ["SO4"]))
}

test "with no major ions, a balance still needs both signs" {
  var given = sample_tables("A,Ca,,20,mg/L,,B1")
  given.constants.text = given.constants.text.replace("yes", "no")
  found = Review.of(given.read(), controls.defaults)
  expect found.failures.is_empty() and found.plan.caveats.has(:one_sided("A"))
}

test "following any advice on units mends a control and breaks none" (draw: Draw) {
  given = tables_of(World.of(draw)).read()
  tolerances = tolerances_of(draw.limits)
  found = Review.of(given, tolerances)
  for line, mistake in found.mistakes_by_line {
    expect found.doubts.any(doubt => doubt.measurement.line == line)
    expect only_mends(mistake.rereading, given, tolerances)
  }
}

test "following likely advice clears its result of two causes or more" (draw: Draw) {
  given = tables_of(World.of(draw)).read()
  tolerances = tolerances_of(draw.limits)
  found = Review.of(given, tolerances)
  for line, mistake in found.mistakes_by_line {
    if not mistake.is_likely { continue }
    mended = Review.of(relabeled(given, mistake.rereading), tolerances)
    expect failed_comparisons(found, line) - failed_comparisons(mended, line) >= 2
  }
}

fn failed_comparisons(found: Review, line: Int) -> Int {
  found.failures.count(
    failure => failure.lines.has(line)
      and failure.control is :balance(_) | :fractions(_, _) | :pair(_, _)
  )
}

test "advice is given whenever one unit would reconcile two results, and break nothing" (
  draw: Draw,
) {
  given = tables_of(World.of(draw)).read()
  tolerances = tolerances_of(draw.limits)
  found = Review.of(given, tolerances)
  for failure in found.failures {
    if failure.control is not :fractions(_, _) | :pair(_, _) { continue }
    [small, large] = failure.control.compares().sorted_by(each => each.reading.amount())
      else panic("it compares two results")
    if not small.reading.is_detected() or not large.reading.is_detected() { continue }
    if large.reading.amount() < 32 * small.reading.amount() { continue }

    for (wrong, step) in [(small, 1), (large, -1)] {
      written = wrong.reading.unit
      meant = Unit.all[Int(written) + step]
      rereading = Rereading {
        substance: wrong.substance.name,
        scope: :line(wrong.line),
        written,
        meant,
      }

      if rereading.passes(failure.control, tolerances)
          and only_mends(rereading, given, tolerances) {
        expect found.mistakes_by_line.has(wrong.line)
      }
    }
  }
}

test "results that may be zero never bear out a unit mistake" (draw: Draw, detection: Detection) {
  given = tables_of(World.of(draw)).read()
  tolerances = tolerances_of(draw.limits)
  for line, mistake in Review.of(given, tolerances).mistakes_by_line {
    var bare = copy given
    for edit other in bare.measurements {
      if other.substance.name == mistake.rereading.substance and other.line != line {
        other.reading.detection = detection
        if detection is :detected {
          other.reading = Reading { ..other.reading, number: 0, limit: 0 }
        }
      }
    }

    expect Review.of(bare, tolerances).mistakes_by_line.get(line)?.is_likely != true
  }
}

test "other samples alone never make a unit mistake likely" (draw: Draw) {
  given = tables_of(World.of(draw)).read()
  tolerances = tolerances_of(draw.limits)

  // Each water is left with one result for each substance, so none has a total or a partner.
  var apart = copy given
  apart.measurements =
    Map.of(given.measurements, each => ((water_of(each), each.substance.name), each)).values()
  expect Review.of(apart, tolerances).mistakes_by_line.all((_, mistake) => not mistake.is_likely)
}

fn water_of(measurement: Measurement) -> Text {
  if measurement.sample.kind is :duplicate(original) { original } else { measurement.sample.name }
}

test "a wrong unit on any one result of a clean month is named, with the right one" {
  tolerances = each(
    controls.defaults,
    Tolerances { balance: 0, dissolved: 0, duplicate: 0, blank_factor: 1 },
    Tolerances { balance: 90, dissolved: 200, duplicate: 150, blank_factor: 1000 },
  )
  results: List<Str> = [
    "Ca,dissolved,40,mg/L", "Ca,total,40,mg/L", "SO4,,96,mg/L", "Zn,dissolved,5,ug/L",
    "Zn,total,5,ug/L",
  ]
  rows = ["A", "A2", "W"].flat_map(sample => results.map(row => "{sample},{row},,B1"))
  var given = sample_tables(rows.join("\n")).read()
  expect Review.of(given, tolerances).failures.is_empty()

  // W has no duplicate, so some of its mistakes would fail no control.
  at = each(0..10)
  right = given.measurements[at].reading.unit
  given.measurements[at].reading.unit = Unit.all[Int(right) + each(-1, 1)]
  advice = Review.of(given, tolerances).mistakes_by_line.get(at + 2)
  expect advice?.rereading.meant == right and advice?.rereading.scope == :line(at + 2)
}

// Relabels the month itself and plans it again, so as not to rely on `Rereading.passes`.
fn only_mends(rereading: Rereading, given: Month, tolerances: Tolerances) -> Bool {
  before = verdicts(given, tolerances)
  after = verdicts(relabeled(given, rereading), tolerances)
  after != before and every at, has_failed in after { before[at] or not has_failed }
}

fn relabeled(take given: Month, rereading: Rereading) -> Month {
  for edit measurement in given.measurements {
    if rereading.covers(measurement) { measurement.reading.unit = rereading.meant }
  }

  given
}

fn verdicts(given: Month, tolerances: Tolerances) -> List<Bool> {
  Plan.of(given).controls.map(control => control.has_failed(tolerances))
}
