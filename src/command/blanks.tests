// Blanks as the command reports them.
import server/scenarios { run_command, write_file }
import ../fixtures { MonthRows, one_batch }
import ../main { check, saved_run, with_month }

test "a contaminated blank fails even if it weakens nothing" with scenarios {
  with_month(MonthRows { results: ["FB,Zn,,2,ug/L,,B1", "A,Zn,,21,ug/L,,B1"] }, () => {
    run = run_command(check)
    expect run.exit_code == 1
    expect run.stdout.contains("Zn (total) in FB is 2 ug/L, in batch B1.\n      Weakens no result.")
    expect run_command("{check} --blank-factor 11").stdout.contains("Weakens line 3.")
  })
}

test "a blank's reach is the same in any unit, in a spreadsheet's export" with scenarios {
  given = MonthRows {
    substances: ["Zn,,,,180d"],
    samples: [
      "Up,stream,2027-01-04,,", "Weir,stream,2027-01-04,,", "Adit,stream,2027-01-04,,",
      "LB,blank,,,",
    ],
    batches: ["A,2027-01-06", "B,2027-01-06"],
  }

  with_month(given, () => {
    write_file(
      "jan/results.csv",
      "\u{feff}Batch,Sample,Substance,Fraction,Value,Unit,Detection Limit\r\n"
        + "A,LB,Zn,,2,\u{b5}g/L,1\r\n,,,,,,\r\nA,Up,Zn,Total,0.010,MG/L,\r\n"
        + "A, Weir ,Zn,,10.1,ug/L,\r\nB,LB,Zn,,1500,ng/L,\r\nB,Adit,Zn,,0.002,g/L,\r\n",
    )
    run = run_command("{check} --blank-factor 5")
    expect run.stdout.contains("is 2 ug/L, in batch A.\n      Weakens line 4.")
    expect run.stdout.contains("is 1500 ng/L, in batch B.\n      Weakens no result.")
    expect run == saved_run("blanks_in_mixed_units", exit_code: 1)
  })
}

test "blanks that are too coarse for their batch are listed as not checked" with scenarios {
  given = MonthRows {
    substances: [
      "Zn,,,,180d", "Cd,,,,180d", "Pb,,,,180d", "Cu,,,,180d", "Ni,,,,180d", "As,,,,180d",
    ],
    samples: ["A,stream,2027-01-04 09:00,,", "FB,blank,2027-01-04 09:00,,", "LB,blank,,,"],
    batches: one_batch,
    results: [
      "A,Zn,,2,ug/L,,B1", "A,Cd,,0.1,ug/L,,B1", "A,Pb,,<0.2,ug/L,,B1", "A,Cu,,3,ug/L,,B1",
      "A,Ni,,4,ug/L,,B1", "A,As,,0.9,ug/L,,B1", "FB,Zn,,<0.5,mg/L,,B1", "FB,Cd,,<0.1,ug/L,,B1",
      "FB,Pb,,<5,ug/L,,B1", "FB,Cu,,<10,ug/L,,B1", "LB,Cu,,<1,ug/L,,B1", "FB,As,,ND,ug/L,1,B1",
    ],
  }

  with_month(given, () => {
    run = run_command(check)
    expect run.stdout.contains("Batch B1 has no blank sensitive enough for Zn, As.")
    expect run == saved_run("coarse_blanks", exit_code: 0)
  })
}
