// Blanks as the command reports them.
import server/scenarios { run_command }
import ../fixtures { MonthRows, one_batch }
import ../main { check, saved_run, with_month }

test "a contaminated blank fails even if it weakens nothing" with scenarios {
  with_month(MonthRows { results: ["FB,Zn,,2,ug/L,,B1", "A,Zn,,21,ug/L,,B1"] }, () => {
    run = run_command(check)
    expect run.exit_code == 1
    expect run.stdout.contains("Zn (total) in FB is 2 ug/L, in batch B1.\n      Weakens no result.")
    expect run_command("{check} --blank-factor 11").stdout.contains("Weakens line 3.")
  })
}

test "blanks that are too coarse for their batch are listed as not checked" with scenarios {
  given = MonthRows {
    substances: [
      "Zn,,,,180d", "Cd,,,,180d", "Pb,,,,180d", "Cu,,,,180d", "Ni,,,,180d", "As,,,,180d",
    ],
    samples: ["A,stream,2027-01-04 09:00,,", "FB,blank,2027-01-04 09:00,,", "LB,blank,,,"],
    batches: one_batch,
    results: [
      "A,Zn,,2,ug/L,,B1", "A,Cd,,0.1,ug/L,,B1", "A,Pb,,<0.2,ug/L,,B1", "A,Cu,,3,ug/L,,B1",
      "A,Ni,,4,ug/L,,B1", "A,As,,0.9,ug/L,,B1", "FB,Zn,,<0.5,mg/L,,B1", "FB,Cd,,<0.1,ug/L,,B1",
      "FB,Pb,,<5,ug/L,,B1", "FB,Cu,,<10,ug/L,,B1", "LB,Cu,,<1,ug/L,,B1", "FB,As,,ND,ug/L,1,B1",
    ],
  }

  with_month(given, () => {
    run = run_command(check)
    expect run.stdout.contains("Batch B1 has no blank sensitive enough for Zn, As.")
    expect run == saved_run("coarse_blanks", exit_code: 0)
  })
}
