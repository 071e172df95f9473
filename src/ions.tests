const calcium = Ion { molar_mass: 40.078, charge: 2, is_major: true }

test "100 mg/L of calcium is 4.99 meq/L" {
  expect charge(Reading.parse("100", :milligrams_per_liter, none), calcium)
    == Span { low: 4_990_268_975, high: 4_990_268_976 }
  expect charge(Reading.parse("<100", :milligrams_per_liter, none), calcium)
    == Span { low: 0, high: 4_990_268_976 }
}

test "pH 3 is 1 meq/L of hydrogen ions" {
  expect hydrogen_charge(3) == Span { low: 1_000_000_000, high: 1_000_000_000 }
  expect hydrogen_charge(6.5) == Span { low: 316_227, high: 316_228 }
}

test "a lower pH never carries less charge" (a: Ph, b: Ph) {
  expect hydrogen_charge(min(a, b)).low >= hydrogen_charge(max(a, b)).low
}
