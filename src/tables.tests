import time
import ./fixtures { sample_tables }

fn full(text: Str) -> Time { :full(time.parse(text) else panic("it's in RFC 3339")) }

fn constants(rows: Str) -> Sheet {
  Sheet { name: "constants.csv", text: "substance,molar_mass,charge,major,holding_time\n{rows}" }
}

fn refusal(attempt: fn() fails sheets.BadSheet) -> Text {
  attempt() catch e { return "{e}" }
  "accepted"
}

test "constants give each substance its ion and its holding time" {
  substances = read_substances(
    constants("Ca,40.078,+2,Yes,180d\nNO3,62,-1,,48 h\nSi,28,0,,15min\nAs,,,,")
  ).values()
  expect substances.map(each => each.holding_time) == [259_200, 2880, 15, none]
  expect substances.map(each => each.ion) == [
    Ion { molar_mass: 40.078, charge: 2, is_major: true },
    Ion { molar_mass: 62, charge: -1, is_major: false },
    none,
    none,
  ]
}

test "a holding time's unit may be in capitals" {
  substances = read_substances(constants("Ca,,,,180D\nNO3,,,,48 H\nSi,,,,15Min")).values()
  expect substances.map(each => each.holding_time) == [259_200, 2880, 15]
}

test "bad constants are refused" {
  (row, message) = each(
    ("Ca,40,2,,", "\"Ca\" is listed twice"),
    ("Mg,,2,,", "molar_mass is empty"),
    ("Mg,0,2,,", "molar_mass \"0\" must be at least 1, in g/mol, with up to 6 decimal places"),
    ("Mg,24,2+,,", "charge \"2+\" must be a small whole number, such as +2 or -1"),
    ("Mg,24,,yes,", "a major ion needs a charge"),
    ("Mg,24,2,maybe,", "major \"maybe\" must be yes, no or empty"),
    ("Mg,,,,6m", "holding_time \"6m\" must be a whole number of min, h or d, such as 48h"),
    ("Mg,,,,-1h", "holding_time \"-1h\" must be a whole number of min, h or d, such as 48h"),
  )
  expect refusal(() => { _ = read_substances(constants("Ca,40,2,,\n{row}")) })
    == "constants.csv, line 3: {message}"
}

test "a result is joined to its sample, substance and batch" {
  [first, second] = sample_tables("A2,Zn,Dissolved,ND,ug/L,5,B1\nA,Cl,,3,mg/L,,B2")
      .read().measurements
    else panic("there are two rows")
  expect first.line == 2 and first.sample.kind == :duplicate("A") and first.fraction == :dissolved
  expect "{first.reading}" == "<5 ug/L"
  expect second.substance.name == "Cl" and second.fraction == :total
  expect second.batch.analyzed_at == full("2027-01-06T09:00:00Z")
}

test "bad results are refused" {
  (row, message) = each(
    ("X,Zn,total,1,mg/L,,B1", "sample \"X\" must be listed in samples.csv"),
    ("A,ZN,total,1,mg/L,,B1", "substance \"ZN\" must be listed in constants.csv"),
    ("A,Cu,total,1,mg/L,,B9", "batch \"B9\" must be listed in batches.csv"),
    ("A,Cu,solid,1,mg/L,,B1", "fraction \"solid\" must be dissolved, total or empty"),
    ("A,Cu,total,1,mg/kg,,B1", "unit \"mg/kg\" must be ng/L, ug/L, mg/L or g/L"),
    ("A,Cu,total,,mg/L,,B1", "value is empty"),
    ("A,Cu,total,ND,mg/L,,B1", "value \"ND\" must be given with a detection limit above zero"),
    (
      "A,Cu,total,1,mg/L,<5,B1",
      "detection_limit \"<5\" must be a number from 0 to 9 billion with up to 9 decimal places",
    ),
    (
      "A,Cu,total,-0.1,mg/L,-5,B1",
      "detection_limit \"-5\" must be a number from 0 to 9 billion with up to 9 decimal places",
    ),
    ("A,Zn,,2,mg/L,,B2", "line 2 already has this sample, substance and fraction"),
  )
  expect refusal(() => { _ = sample_tables("A,Zn,total,1,mg/L,,B1\n{row}").read() })
    == "results.csv, line 3: {message}"
}

test "a month with no results is refused" {
  expect refusal(() => { _ = sample_tables("").read() })
    == "results.csv, line 1: there are no results"
}

test "a blank may be run in several batches" {
  expect sample_tables("FB,Zn,,<1,ug/L,,B1\nFB,Zn,,<1,ug/L,,B2").read().measurements.size == 2
}

test "a blank can't be run twice in one batch" {
  expect refusal(() => {
    _ = sample_tables("FB,Zn,,<1,ug/L,,B1\nFB,Zn,,9,ug/L,,B1").read()
  }) == "results.csv, line 3: line 2 already has this sample, substance and fraction"
}

test "bad samples are refused" {
  timed = "must be a date, or a date and time, such as 2027-01-04 or 2027-01-04 09:30"
  (row, message) = each(
    ("X,river,2027-01-04 09:00,,", "kind \"river\" must be stream, blank or duplicate"),
    ("X,stream,,,", "sampled_at is empty"),
    ("X,stream,2027-01,,", "sampled_at \"2027-01\" {timed}"),
    ("X,stream,2027-01-04-09:00,,", "sampled_at \"2027-01-04-09:00\" {timed}"),
    ("X,stream,2027-02-30 09:00,,", "sampled_at \"2027-02-30 09:00\" {timed}"),
    ("X,stream,2027-01-04 09:00,,65", "ph \"65\" must be a number from -4 to 15"),
    ("X,stream,2027-01-04 09:00,A,", "duplicate_of \"A\" must be empty unless kind is duplicate"),
    ("X,duplicate,2027-01-04 09:00,,", "duplicate_of is empty"),
    ("X,duplicate,2027-01-04 09:00,X,", "duplicate_of \"X\" must be a stream sample in this table"),
    ("X,duplicate,2027-01-04 09:00,Y,", "duplicate_of \"Y\" must be a stream sample in this table"),
  )
  var given = sample_tables("A,Zn,total,1,mg/L,,B1")
  given.samples.text += "\n{row}"
  expect refusal(() => { _ = given.read() }) == "samples.csv, line 7: {message}"
}

test "times have offsets everywhere or nowhere" {
  var given = sample_tables("A,Zn,total,1,mg/L,,B1")
  given.batches.text = "batch,analyzed_at\nB1,2027-01-05T09:00+01:00"
  expect refusal(() => { _ = given.read() })
    .ends_with("without a UTC offset, like the times before it")

  given.samples.text = "sample,kind,sampled_at,duplicate_of,ph\nA,stream,2027-01-04T09:00Z,,"
  expect given.read().measurements[0].batch.analyzed_at == full("2027-01-05T08:00:00Z")

  given.batches.text += "\nB2,2027-01-05 09:00"
  expect refusal(() => { _ = given.read() })
    .ends_with("with a UTC offset, like the times before it")
}

test "a date alone is read for any kind of sample, and for a batch" {
  (kind, original) = each(("stream", ""), ("blank", ""), ("duplicate", "A"))
  var given = sample_tables("X,Zn,,1,mg/L,,B3")
  given.samples.text += "\nX,{kind}, 2028-02-28 ,{original},"
  given.batches.text += "\nB3,2028-02-29"
  measurement = given.read().measurements[0]
  expect measurement.sample.sampled_at is some(:date(sampled)) and "{sampled}" == "2028-02-28"
  expect measurement.batch.analyzed_at is :date(analyzed) and "{analyzed}" == "2028-02-29"
}

test "any other form with no time is refused, and so is a day that doesn't exist" {
  cell = each(
    "2027",
    "2027-01",
    "06/01/2027",
    "2027/01/06",
    "20270106",
    "2027-1-6",
    "27-01-06",
    "2027-006",
    "2027-W01-3",
    "+027-01-06",
    "2027-+1-06",
    "12027-01-06",
    "2027-01-06T",
    "2027-01-06T09",
    "2027-01-06Z",
    "2027-01-06+01:00",
    "2027-01-06[GMT+08:00]",
    "2027-02-29",
    "2027-04-31",
    "2027-13-01",
    "2027-01-00",
  )
  var given = sample_tables("A,Zn,,1,mg/L,,B1")
  given.batches.text += "\nB3,{cell}"
  expect refusal(() => { _ = given.read() })
    .starts_with("batches.csv, line 4: analyzed_at \"{cell}\" must be a date,")
}

test "a date alone can't be mixed with an offset, whichever comes first" {
  (sampled, analyzed, preposition) = each(
    ("2027-01-04", "2027-01-05T09:00Z", "without"),
    ("2027-01-04T09:00+01:00", "2027-01-05", "with"),
  )
  var given = sample_tables("A,Zn,,1,mg/L,,B1")
  given.samples.text = "sample,kind,sampled_at,duplicate_of,ph\nA,stream,{sampled},,"
  given.batches.text = "batch,analyzed_at\nB1,{analyzed}"
  expect refusal(() => { _ = given.read() })
    == "batches.csv, line 2: analyzed_at \"{analyzed}\" must be written {preposition} a UTC offset, "
      + "like the times before it"
}

test "a duplicate with no pH of its own has its original's" {
  var given = sample_tables("X,Zn,,1,mg/L,,B1\nY,Zn,,1,mg/L,,B1")
  given.samples.text += "\nX,duplicate,2027-01-04 09:00,Acid,\nY,duplicate,2027-01-04 09:00,Acid,4"
  expect given.read().measurements.map(each => each.sample.ph) == [3, 4]
}

fn overrides_in(text: Str) -> Map<Text, Overrides> {
  known = read_substances(constants("Cd,,,,\nZn,,,,")).values()
  read_overrides(Sheet { name: "t.csv", text }, known, "constants.csv")
}

const tolerance_headings = "substance,duplicate,dissolved,blank_factor,allowance"

test "tolerances are found by their headings, and a 0 isn't empty" {
  found = overrides_in(
    "Allowance,Blank factor,note,dissolved,duplicate,substance\n1.5,4,x,3,2, Cd \n0, ,,,0,Zn"
  )
  expect found["Cd"] == Overrides { duplicate: 2, dissolved: 3, blank_factor: 4, allowance: 1.5 }
  expect found["Zn"] == Overrides { duplicate: 0, allowance: 0 }
}

test "bad tolerances are refused" {
  percent = "must be a percentage from 0 to 200, with up to 2 decimal places"
  (row, message) = each(
    ("Cd,,,,", "\"Cd\" is listed twice"),
    (",20,,,", "substance is empty"),
    ("Pb,,,,", "substance \"Pb\" must be listed in constants.csv"),
    ("Zn,20%,,,", "duplicate \"20%\" {percent}"),
    ("Zn,,201,,", "dissolved \"201\" {percent}"),
    ("Zn,,,0,", "blank_factor \"0\" must be a whole number from 1 to 4294967295"),
    ("Zn,,,,11", "allowance \"11\" must be a number from 0 to 10, with up to 2 decimal places"),
  )
  expect refusal(() => { _ = overrides_in("{tolerance_headings}\nCd,,,,\n{row}") })
    == "t.csv, line 3: {message}"
}

test "tolerances need every column, even with no rows" {
  column = each("substance", "duplicate", "dissolved", "blank_factor", "allowance")
  expect refusal(() => {
    _ = overrides_in(tolerance_headings.replace(column, "other"))
  }) == "t.csv, line 1: there's no column named {column}"
}
