// Reads the four tables, and refuses whatever can't be understood.
import ./month { Charge, Grams, Ion, Minutes, MolarMass, Substance }
import ./sheets { BadRow, Row, Sheet }

fn add_new<T: Owned>(edit known: Map<Text, Frozen<T>>, name: Str, take item: T) {
  if known.has(name) { fail BadRow { message: "\"{name}\" is listed twice" } }
  known[name] = Frozen.of(item)
}

fn read_substances(sheet: Sheet) -> Map<Text, Frozen<Substance>> {
  var substances = Map<Text, Frozen<Substance>>()
  sheet.each_row(["substance", "molar_mass", "charge", "major", "holding_time"], row => {
    name = row.filled("substance")
    substance = Substance { name, ion: read_ion(row), holding_time: read_holding_time(row) }
    add_new(edit substances, name, substance)
  })

  substances
}

fn read_ion(row: Row) -> Ion? {
  is_major = match row.cell("major").lower_ascii() {
    "yes" => true
    "no" | "" => false
    else => fail row.misfit("major", "yes, no or empty")
  }

  if row.cell("charge") is "" | "0" {
    if is_major { fail BadRow { message: "a major ion needs a charge" } }
    return none
  }

  charge = parse_charge(row.cell("charge"))
    else fail row.misfit("charge", "a small whole number, such as +2 or -1")
  molar_mass = parse_molar_mass(row.filled("molar_mass"))
    else fail row.misfit("molar_mass", "at least 1, in g/mol, with up to 6 decimal places")
  Ion { molar_mass, charge, is_major }
}

fn parse_charge(text: Str) -> Charge? { Charge.of(try text.to_int()) }
fn parse_molar_mass(text: Str) -> MolarMass? { MolarMass.of(try Grams.read(text)) }

// There's no "m", which could mean months.
table Period | suffix: Str | minutes: Int {
  minute     | "min"       | 1
  hour       | "h"         | 60
  day        | "d"         | 1440
}

fn read_holding_time(row: Row) -> Minutes? {
  if row.cell("holding_time").is_empty() { return none }
  minutes = parse_minutes(row.cell("holding_time"))
    else fail row.misfit("holding_time", "a whole number of min, h or d, such as 48h")
  minutes
}

fn parse_minutes(text: Str) -> Minutes? {
  period = try Period.all.first_where(period => text.ends_with(period.suffix))
  count = try text.trim_suffix(period.suffix).trim().to_int()
  Minutes.of(try count.checked_mul(period.minutes))
}
