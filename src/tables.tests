fn constants(rows: Str) -> Sheet {
  Sheet { name: "constants.csv", text: "substance,molar_mass,charge,major,holding_time\n{rows}" }
}

fn refusal(attempt: fn() fails sheets.BadSheet) -> Text {
  attempt() catch e { return "{e}" }
  "accepted"
}

test "constants give each substance its ion and its holding time" {
  substances = read_substances(
    constants("Ca,40.078,+2,Yes,180d\nNO3,62,-1,,48 h\nSi,28,0,,15min\nAs,,,,")
  ).values()
  expect substances.map(each => each.holding_time) == [259_200, 2880, 15, none]
  expect substances.map(each => each.ion) == [
    Ion { molar_mass: 40.078, charge: 2, is_major: true },
    Ion { molar_mass: 62, charge: -1, is_major: false },
    none,
    none,
  ]
}

test "bad constants are refused" {
  (row, message) = each(
    ("Ca,40,2,,", "\"Ca\" is listed twice"),
    ("Mg,,2,,", "molar_mass is empty"),
    ("Mg,0,2,,", "molar_mass \"0\" must be at least 1, in g/mol, with up to 6 decimal places"),
    ("Mg,24,2+,,", "charge \"2+\" must be a small whole number, such as +2 or -1"),
    ("Mg,24,,yes,", "a major ion needs a charge"),
    ("Mg,24,2,maybe,", "major \"maybe\" must be yes, no or empty"),
    ("Mg,,,,6m", "holding_time \"6m\" must be a whole number of min, h or d, such as 48h"),
    ("Mg,,,,-1h", "holding_time \"-1h\" must be a whole number of min, h or d, such as 48h"),
  )
  expect refusal(() => { _ = read_substances(constants("Ca,40,2,,\n{row}")) })
    == "constants.csv, line 3: {message}"
}
