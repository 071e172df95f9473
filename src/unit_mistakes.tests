import ./fixtures { sample_tables }
import ./plans { Plan }

// The first row is line 2.
fn advice(rows: [Str], tolerances: Tolerances = controls.defaults) -> Text {
  given = sample_tables(rows.join("\n")).read()
  find(given.measurements, Plan.of(given).controls, tolerances)
    .map((line, mistake) => describe(line, mistake))
    .sorted()
    .join("; ")
}

fn describe(line: Int, mistake: Mistake) -> Text {
  scope = match mistake.rereading.scope {
    :line(_) => ""
    :sample(_) => " in its sample"
    :batch(_) => " in its batch"
  }

  "{line} {if mistake.is_likely { "is" } else { "may be" }} {mistake.rereading.meant.symbol}{scope}"
}

test "two results alone can't show which has the wrong unit" {
  expect advice(["A,Zn,dissolved,40,mg/L,,B1", "A,Zn,total,42,ug/L,,B1"])
    == "2 may be ug/L; 3 may be mg/L"
}

test "a duplicate points to one of them, but it takes a second failure to settle it" {
  rows: List<Str> = [
    "A,Zn,dissolved,40,mg/L,,B1", "A,Zn,total,42,ug/L,,B1", "A2,Zn,total,44,ug/L,,B1",
  ]
  expect advice(rows) == "2 may be ug/L"
  expect advice(rows + ["A2,Zn,dissolved,41,ug/L,,B1"]) == "2 is ug/L"
}

test "the second failure that's mended needn't point to a unit by itself" {
  rows: List<Str> = [
    "A,Zn,dissolved,40,mg/L,,B1", "A2,Zn,dissolved,40,ug/L,,B1", "A2,Zn,,<50,ug/L,,B1",
  ]
  expect advice(rows + ["A,Zn,total,<39,mg/L,,B1"]) == "2 is ug/L"
  expect advice(rows + ["A,Zn,total,<40,mg/L,,B1"]) == "2 may be ug/L"
}

test "a late analysis or a contaminated blank is no second failure" {
  rows: List<Str> = [
    "A,CN,dissolved,40,mg/L,,B2", "A,CN,total,42,ug/L,,B1", "A2,CN,total,44,ug/L,,B1",
  ]
  expect advice(rows + ["FB,CN,,5,mg/L,,B2"]) == "2 may be ug/L"
}

test "a pair that's apart in both fractions can't show which sample has the wrong unit" {
  rows: List<Str> = [
    "A,Zn,dissolved,5,mg/L,,B1", "A,Zn,total,6,mg/L,,B1",
    "A2,Zn,dissolved,5,ug/L,,B1", "A2,Zn,total,6,ug/L,,B1",
  ]
  expect advice(rows)
    == "2 may be ug/L; 3 may be ug/L in its sample; 4 may be mg/L in its sample; 5 may be mg/L"
}

test "a small excess isn't blamed on a unit" {
  expect advice(["A,Zn,dissolved,44,ug/L,,B1", "A,Zn,total,{each("42", "<40")},ug/L,,B1"]) == ""
}

test "a unit is blamed only if the other one brings the two results nearer" {
  expect advice(["A,Zn,dissolved,31,ug/L,,B1", "A,Zn,total,1,ug/L,,B1"]) == ""
  expect advice(["A,Zn,dissolved,32,ug/L,,B1", "A,Zn,total,1,ug/L,,B1"])
    == "2 may be ng/L; 3 may be mg/L"
}

test "a pair that's 100 times apart isn't blamed on a unit" {
  expect advice(["A,Zn,,1,ug/L,,B1", "A2,Zn,,100,ug/L,,B1"]) == ""
}

test "a unit may mend a pair by its allowance, with the limit in the new unit too" {
  allowing = Tolerances { ..controls.defaults, allowance: 2 }
  rows: List<Str> = ["A,Zn,,0.3,mg/L,0.1,B1", "A2,Zn,,0.1,ug/L,0.1,B1"]
  expect advice(rows) == ""
  expect advice(rows, allowing) == "2 may be ug/L; 3 may be mg/L"

  // As 0.05 ug/L, the first limit is the lower one, and allows too little.
  expect advice(["A,Zn,,0.3,mg/L,0.05,B1", "A2,Zn,,0.1,ug/L,0.1,B1"], allowing) == ""
}

const balanced: List<Str> = ["W,Ca,,44,mg/L,,B2", "W,SO4,,100,mg/L,,B2"]

test "a balance points to the ion whose unit would restore it" {
  rows: List<Str> = ["A,Ca,,40,ug/L,,B1", "A,SO4,,96,mg/L,,B1"]
  expect advice(rows + balanced) == "2 may be mg/L"
  expect advice(rows) == "2 may be mg/L; 3 may be ug/L"
}

test "a mistake that its total bears out isn't likely if other samples point to another result" {
  rows: List<Str> = ["A,Ca,dissolved,40,ug/L,,B1", "A,Ca,total,41,mg/L,,B1", "A,SO4,,96,mg/L,,B1"]
  expect advice(rows + balanced) == "2 may be mg/L"
  expect advice(rows + ["W,SO4,,100,ug/L,,B2"]) == "2 may be mg/L; 4 may be ug/L"

  // The pair is a second failure, though it can't show which of its results is wrong.
  paired = rows + ["A2,Ca,dissolved,40,mg/L,,B1"]
  expect advice(paired + balanced) == "2 is mg/L; 5 may be ug/L"
  expect advice(paired + ["W,SO4,,100,ug/L,,B2"]) == "2 may be mg/L; 4 may be ug/L; 5 may be ug/L"
}

test "an ion of ordinary size isn't blamed because dropping it would restore the balance" {
  rows: List<Str> = [
    "A,Ca,,40,mg/L,,B1", "A,Na,,23,mg/L,,B1", "A,SO4,,96,mg/L,,B1", "W,Na,,2,mg/L,,B2",
  ]
  expect advice(rows + balanced) == ""
}

test "a zero elsewhere doesn't make an ordinary amount a likely mistake" {
  rows: List<Str> = ["A,Ca,,40,mg/L,,B1", "A,Na,,23,mg/L,,B1", "A,SO4,,96,mg/L,,B1"]
  expect advice(rows + balanced + ["W,Na,,0,mg/L,,B2"]) == "3 may be ug/L"
}

test "both fractions of a sample may be mislabeled" {
  rows: List<Str> = ["A,Ca,dissolved,40,ug/L,,B1", "A,Ca,total,41,ug/L,,B1", "A,SO4,,96,mg/L,,B1"]
  expect advice(rows + balanced) == "2 may be mg/L in its sample"
}

test "a whole batch may be mislabeled" {
  rows: List<Str> = [
    "A,Ca,,40,ug/L,,B1", "A2,Ca,,41,ug/L,,B1", "A,SO4,,96,mg/L,,B2", "A2,SO4,,96,mg/L,,B2",
  ]
  expect advice(rows + balanced) == "2 may be mg/L in its batch; 3 may be mg/L in its batch"
}

test "a detection limit isn't stretched to cover a gap in the balance" {
  expect advice(["A,Ca,,20,mg/L,,B1", "A,SO4,,96,mg/L,,B1", "A,Na,,<1,mg/L,,B1"]) == ""
}

test "blanks and holding times say nothing about units" {
  expect advice(["FB,CN,,5,mg/L,,B2", "A,CN,,5,ug/L,,B2"]) == ""
}
