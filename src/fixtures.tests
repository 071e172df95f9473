// Small tables that the tests share. The molar masses are rounded, to keep the sums easy to follow.
import ./comparisons { Hundredths, Percent }
import ./controls { Tolerances }
import ./model { Chemical, Limits, Share, World }
import ./sheets { Sheet }
import ./tables { Tables }

const constants = """
  substance,molar_mass,charge,major,holding_time
  Ca,40,+2,yes,180d
  SO4,96,-2,yes,28d
  Na,23,+1,no,180d
  Cl,35,-1,no,28d
  Zn,,,,180d
  Cu,,,,180d
  CN,,,,24h
  Si,,,,
  """

const samples = """
  sample,kind,sampled_at,duplicate_of,ph
  A2,duplicate,2027-01-04 09:00,A,
  A,stream,2027-01-04 09:00,,
  W,stream,2027-01-04 09:00,,
  Acid,stream,2027-01-04 09:00,,3
  FB,blank,,,
  """

const batches = """
  batch,analyzed_at
  B1,2027-01-05 09:00
  B2,2027-01-06 09:00
  """

// The first of `rows` is line 2 of the results.
pub fn sample_tables(rows: Str) -> Tables {
  Tables {
    constants: Sheet { name: "constants.csv", text: constants },
    samples: Sheet { name: "samples.csv", text: samples },
    batches: Sheet { name: "batches.csv", text: batches },
    results: Sheet {
      name: "results.csv",
      text: "sample,substance,fraction,value,unit,detection_limit,batch\n{rows}",
    },
  }
}

// Takes each table's rows.
pub fn month_tables(substances: [Str], bottles: [Str], runs: [Str], results: [Str]) -> Tables {
  var given = sample_tables(results.join("\n"))
  given.constants.text = "{constants.lines()[0]}\n{substances.join("\n")}"
  given.samples.text = "{samples.lines()[0]}\n{bottles.join("\n")}"
  given.batches.text = "{batches.lines()[0]}\n{runs.join("\n")}"
  given
}

pub fn one_batch_tables(substances: [Str], bottles: [Str], results: [Str]) -> Tables {
  month_tables(substances, bottles, ["B1,2027-01-05 10:00"], results)
}

pub fn tables_of(world: World) -> Tables {
  Tables {
    constants: Sheet { name: "constants.csv", text: world.constants() },
    samples: Sheet { name: "samples.csv", text: world.samples() },
    batches: Sheet { name: "batches.csv", text: world.batches() },
    results: Sheet { name: "results.csv", text: world.results() },
  }
}

pub fn tolerances_of(limits: Limits) -> Tolerances {
  known: List<Text> = Chemical.all.map(chemical => "{chemical.label}")
  sheet = Sheet { name: "tolerances.csv", text: limits.tolerances() }
  Tolerances {
    balance: percent(limits.balance),
    dissolved: percent(limits.dissolved),
    duplicate: percent(limits.duplicate),
    blank_factor: limits.blank.times,
    allowance: Hundredths.units(limits.slack.hundredths),
    by_substance: tables.read_overrides(sheet, Set.of(known), "constants.csv"),
  }
}

fn percent(share: Share) -> Percent { Hundredths.units(share.hundredths) }
