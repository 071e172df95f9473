// Small tables that the tests share. The molar masses are rounded, to keep the sums easy to follow.
import ./comparisons { Hundredths, Percent }
import ./controls { Tolerances }
import ./model { Chemical, Limits, Share, World }
import ./month { Substance }
import ./sheets { Sheet }
import ./tables { Tables }

// The rows of a month's tables. A test gives those that it's about, and the rest have defaults.
pub data MonthRows {
  substances: List<Str> = [
    "Ca,40,+2,yes,180d", "SO4,96,-2,yes,28d", "Na,23,+1,no,180d", "Cl,35,-1,no,28d", "Zn,,,,180d",
    "Cu,,,,180d", "CN,,,,24h", "Si,,,,",
  ],
  samples: List<Str> = [
    "A2,duplicate,2027-01-04 09:00,A,",
    "A,stream,2027-01-04 09:00,,",
    "W,stream,2027-01-04 09:00,,",
    "Acid,stream,2027-01-04 09:00,,3",
    "FB,blank,,,",
  ],
  batches: List<Str> = ["B1,2027-01-05 09:00", "B2,2027-01-06 09:00"],
  results: List<Str> = [],  // The first is line 2.
  result_headings: Str = "sample,substance,fraction,value,unit,detection_limit,batch",
}

pub fn MonthRows.tables(self) -> Tables {
  Tables {
    constants: sheet_of(
      "constants.csv",
      "substance,molar_mass,charge,major,holding_time",
      @substances,
    ),
    samples: sheet_of("samples.csv", "sample,kind,sampled_at,duplicate_of,ph", @samples),
    batches: sheet_of("batches.csv", "batch,analyzed_at", @batches),
    results: sheet_of("results.csv", @result_headings, @results),
  }
}

fn sheet_of(name: Str, headings: Str, rows: [Str]) -> Sheet {
  Sheet { name, text: "{headings}\n{rows.join("\n")}" }
}

// The default month, with these lines as its results.
pub fn sample_tables(results: Str) -> Tables { MonthRows { results: results.lines() }.tables() }

// Rows that tests of several subjects use.
pub const one_batch: List<Str> = ["B1,2027-01-05 10:00"]

pub const calcium_iron_and_sulfate: List<Str> = [
  "Ca,40,+2,yes,180d", "Fe,56,+2,no,180d", "SO4,96,-2,yes,28d",
]

pub const trace_substances: List<Str> = [
  "NO3,,,,48h", "Cl2,,,,15min", "Zn,,,,180d", "Cd,,,,180d", "Cu,,,,180d", "Pb,,,,180d", "B,,,,",
]

pub const short_and_long_holding_times: List<Str> = ["NO3,,,,48h", "Zn,,,,180d", "B,,,,"]

pub const metals_in_a_pair = MonthRows {
  substances: ["Cd,,,,180d", "Zn,,,,180d", "Cu,,,,180d", "Pb,,,,180d", "As,,,,180d"],
  samples: ["Up,stream,2027-01-04 09:00,,", "Up-2,duplicate,2027-01-04 09:00,Up,"],
  batches: one_batch,
}

pub fn tables_of(world: World) -> Tables {
  Tables {
    constants: Sheet { name: "constants.csv", text: world.constants() },
    samples: Sheet { name: "samples.csv", text: world.samples() },
    batches: Sheet { name: "batches.csv", text: world.batches() },
    results: Sheet { name: "results.csv", text: world.results() },
  }
}

pub fn tolerances_of(limits: Limits) -> Tolerances {
  known = Chemical.all.map(each => Frozen.of(Substance {
    name: each.label,
    ion: none,
    holding_time: none,
  }))

  sheet = Sheet { name: "tolerances.csv", text: limits.tolerances() }
  Tolerances {
    balance: percent(limits.balance),
    dissolved: percent(limits.dissolved),
    duplicate: percent(limits.duplicate),
    blank_factor: limits.blank.times,
    allowance: Hundredths.units(limits.slack.hundredths),
    by_substance: tables.read_overrides(sheet, known, "constants.csv"),
  }
}

fn percent(share: Share) -> Percent { Hundredths.units(share.hundredths) }
