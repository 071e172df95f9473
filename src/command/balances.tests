// Ion balances as the command reports them.
import server/scenarios { run_command }
import ../fixtures { MonthRows, calcium_iron_and_sulfate, one_batch }
import ../main { check, saved_run, with_month }

const no_ph_note = "No pH was given, so hydrogen ions weren't counted."

test "a failed balance shows the range of each side" with scenarios {
  given = MonthRows { results: ["A,Ca,,20,mg/L,,B1", "A,Na,,<23,mg/L,,B1", "A,SO4,,144,mg/L,,B1"] }
  with_month(given, () => {
    expect run_command(check).stdout.contains(
      "A has 1.000 to 2.000 meq/L positive and 3.000 negative: 20.0% apart at best (limit 10%)."
    )
  })
}

test "a balance that's short of positive charge says if it had no pH" with scenarios {
  given = MonthRows {
    substances: calcium_iron_and_sulfate,
    samples: [
      "Adit,stream,2027-01-04 09:00,,",
      "Weir,stream,2027-01-04 09:00,,",
      "Up,stream,2027-01-04 09:00,,",
    ],
    batches: one_batch,
    results: [
      "Adit,Ca,,40,mg/L,,B1", "Adit,SO4,,144,mg/L,,B1", "Weir,Ca,,60,mg/L,,B1",
      "Weir,SO4,,96,mg/L,,B1", "Up,Ca,,40,mg/L,,B1", "Up,SO4,,100,mg/L,,B1",
    ],
  }

  with_month(given, () => {
    run = run_command(check)
    expect run.stdout.count(no_ph_note) == 1
    expect run.stdout.contains("{no_ph_note}\n      Weakens lines 2, 3.")
    expect run == saved_run("balance_without_ph", exit_code: 1)
  })
}

test "a duplicate that has its original's pH isn't said to lack one" with scenarios {
  given = MonthRows {
    substances: calcium_iron_and_sulfate,
    samples: ["Weir,stream,2027-01-04 09:00,,7", "Weir-2,duplicate,2027-01-04 09:00,Weir,"],
    batches: one_batch,
    results: [
      "Weir,Ca,,40,mg/L,,B1", "Weir,SO4,,144,mg/L,,B1", "Weir-2,Ca,,40,mg/L,,B1",
      "Weir-2,SO4,,144,mg/L,,B1",
    ],
  }

  with_month(given, () => {
    run = run_command(check)
    expect not run.stdout.contains(no_ph_note)
    expect run == saved_run("duplicate_with_its_originals_ph", exit_code: 1)
  })
}

test "acid water balances by its pH, and the option sets the limit" with scenarios {
  given = MonthRows {
    substances: ["Ca,40,+2,yes,180d", "SO4,96,-2,yes,28d", "Na,23,+1,no,180d"],
    samples: [
      "Adit,stream,2027-01-04,,3", "Adit-2,duplicate,2027-01-04,Adit,", "Weir,stream,2027-01-04,,7",
    ],
    batches: ["A,2027-01-06"],
    results: [
      "Adit,Ca,,20,mg/L,,A", "Adit,SO4,,96,mg/L,,A", "Adit-2,Ca,,21,mg/L,,A",
      "Adit-2,SO4,,98,mg/L,,A", "Weir,Ca,,20,mg/L,,A", "Weir,Na,,<23,mg/L,,A",
      "Weir,SO4,,144,mg/L,,A",
    ],
  }

  with_month(given, () => {
    run = run_command("{check} --balance 12.5")
    expect run.stdout.count("meq/L") == 1
    expect run.stdout.contains("20.0% apart at best (limit 12.5%).")
    expect run == saved_run("balance_with_its_option", exit_code: 1)
  })
}
