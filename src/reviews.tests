import ./fixtures { sample_tables, tables_of }
import ./model { Draw, World }

fn review(rows: [Str]) -> Review {
  Review.of(sample_tables(rows.join("\n")).read(), controls.defaults)
}

// Returns the lines of the doubtful results. The first row is line 2.
fn doubted(rows: [Str]) -> List<Int> { review(rows).doubts.map(doubt => doubt.measurement.line) }

test "a dissolved amount over its total weakens both, and nothing else" {
  expect doubted([
    "A,Zn,total,1,mg/L,,B1",
    "A,Cu,dissolved,2,mg/L,,B1",
    "W,Zn,dissolved,2,mg/L,,B1",
    "A,Zn,dissolved,2,mg/L,,B2",
  ]) == [2, 5]
}

test "a duplicate is compared with the same fraction of its own original" {
  expect doubted([
    "A,Zn,total,5,mg/L,,B1",
    "A,Zn,dissolved,1,mg/L,,B1",
    "W,Zn,total,50,mg/L,,B1",
    "A2,Zn,total,5000,ug/L,,B1",
    "A2,Zn,dissolved,2,mg/L,,B1",
  ]) == [3, 6]
}

test "a late analysis weakens only that result" {
  expect doubted(["A,CN,,1,ug/L,,B1", "W,CN,,<1,ug/L,,B2", "W,Zn,,1,ug/L,,B2"]) == [3]
}

test "a result with two causes is listed once, with both" {
  found = review(["A,CN,,1,ug/L,,B1", "A2,CN,,9,ug/L,,B2"])
  expect found.doubts.map(doubt => doubt.causes) == [[0], [0, 1]]
}

test "checks that can't be made are noted, and doubt nothing" {
  found = review(["A2,Si,,1,mg/L,,B1", "W,Si,,1,mg/L,,B1"])
  expect found.doubts.is_empty()
  expect found.plan.omissions.count(each => each is :no_original(_, "A")) == 1
  expect found.plan.omissions.count(each => each is :no_holding_time("Si")) == 1
  expect found.plan.omissions.has(:no_results("A"))
}

test "a contaminated blank weakens only the same substance in its own batch" {
  expect doubted([
    "FB,Zn,total,2,ug/L,,B1",
    "A,Zn,total,3,ug/L,,B1",
    "A,Zn,dissolved,3,ug/L,,B1",
    "A,Cu,total,3,ug/L,,B1",
    "W,Zn,total,3,ug/L,,B2",
  ]) == [3, 4]
}

test "a result stands if it's far above the blank, or wasn't detected" {
  expect doubted([
    "FB,Zn,,2,ug/L,,B1",
    "A,Zn,,0.02,mg/L,,B1",
    "W,Zn,,0.020001,mg/L,,B1",
    "Acid,Zn,,<1,ug/L,,B1",
  ]) == [3]
}

test "a blank below its detection limit is clean" {
  blank = each("FB,Zn,,<5,ug/L,,B1", "FB,Zn,,4,ug/L,5,B1", "FB,Zn,,0,ug/L,,B1")
  expect review([blank, "A,Zn,,3,ug/L,,B1"]).failures.is_empty()
}

test "a blank vouches for no other substance or batch" {
  found = review(["FB,Zn,,<1,ug/L,,B1", "A,Zn,,3,ug/L,,B1", "A,Cu,,3,ug/L,,B1", "W,Zn,,3,ug/L,,B2"])
  expect found.plan.omissions.filter(each => each is :no_blank(_, _))
    == [:no_blank("B1", ["Cu"]), :no_blank("B2", ["Zn"])]
}

test "a failed balance weakens the results that were added up" {
  expect doubted([
    "A,Ca,dissolved,20,mg/L,,B1",
    "A,Ca,total,40,mg/L,,B1",
    "A,SO4,,96,mg/L,,B2",
    "A,Zn,,1,mg/L,,B1",
    "W,Ca,dissolved,40,mg/L,,B1",
    "W,SO4,,96,mg/L,,B2",
  ]) == [2, 4]
}

test "an ion below its detection limit may close the gap, or add nothing" {
  uneven: List<Str> = ["A,Ca,,20,mg/L,,B1", "A,SO4,,96,mg/L,,B1"]
  expect doubted(uneven + ["A,Na,,<2300,mg/L,,B1"]).is_empty()
  expect doubted(uneven + ["A,Na,,<2,mg/L,,B1"]) == [2, 3, 4]
  expect doubted(uneven + ["A,Cl,,<3500,mg/L,,B1"]) == [2, 3, 4]
}

test "acid counts as positive charge" {
  expect doubted(["Acid,Ca,,20,mg/L,,B1", "Acid,SO4,,96,mg/L,,B1"]).is_empty()
  expect doubted(["Acid,Ca,,40,mg/L,,B1", "Acid,SO4,,96,mg/L,,B1"]) == [2, 3]
}

test "a blank, or a sample that lacks a major ion, isn't balanced" {
  found =
    review(["A,Ca,,20,mg/L,,B1", "A,Cl,,1,mg/L,,B1", "FB,Ca,,9,mg/L,,B2", "FB,SO4,,1,mg/L,,B2"])
  expect not found.plan.controls.any(control => control is :balance(_))
  expect found.plan.omissions.has(:missing_ions("A", ["SO4"]))
}

test "with no major ions, a balance still needs both signs" {
  var given = sample_tables("A,Ca,,20,mg/L,,B1")
  given.constants.text = given.constants.text.replace("yes", "no")
  found = Review.of(given.read(), controls.defaults)
  expect found.failures.is_empty() and found.plan.omissions.has(:one_sided("A"))
}

test "following any advice on units mends a control and breaks none" (draw: Draw) {
  given = tables_of(World.of(draw)).read()
  found = Review.of(given, controls.defaults)
  before = verdicts(given)
  for line, mistake in found.mistakes_by_line {
    expect found.doubts.any(doubt => doubt.measurement.line == line)

    var mended = copy given
    for edit measurement in mended.measurements {
      if mistake.rereading.covers(measurement) {
        measurement.reading.unit = mistake.rereading.meant
      }
    }

    after = verdicts(mended)
    expect after != before
    for at, has_failed in after { expect before[at] or not has_failed }
  }
}

fn verdicts(given: Month) -> List<Bool> {
  Plan.of(given).controls.map(control => control.has_failed(controls.defaults))
}
