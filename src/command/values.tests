// Values that the command reads as below their detection limits, and negative ones that it can't.
import server/scenarios { CommandResult, run_command }
import ../fixtures { MonthRows, one_batch, trace_substances }
import ../main { check, saved_run, with_month }
import ../report { lines_under }

const metals_with_a_blank = MonthRows {
  substances: ["Zn,,,,180d", "Cd,,,,180d", "Pb,,,,180d", "Cu,,,,180d"],
  samples: ["A,stream,2027-01-04 09:00,,", "FB,blank,2027-01-04 09:00,,"],
  batches: one_batch,
}

test "a slightly negative value is below the detection limit" with scenarios {
  given = MonthRows {
    ..metals_with_a_blank,
    results: [
      "A,Zn,dissolved,2,ug/L,0.5,B1", "A,Zn,total,-0.5,ug/L,0.5,B1",
      "FB,Zn,total,-0.002,ug/L,0.5,B1",
    ],
  }

  with_month(given, () => {
    run = run_command(check)
    expect run.stdout.contains("Line 3: Zn (total) in A, <0.5 ug/L, batch B1")
    expect run == saved_run("slightly_negative", exit_code: 1)
  })
}

test "any other negative value is refused with its line, and the reason" with scenarios {
  (results, message): (List<Str>, Str) = each(
    (
      ["A,Zn,total,2,ug/L,0.5,B1", "FB,Zn,total,-0.51,ug/L,0.5,B1"],
      `line 3: value "-0.51" must be no further below zero than its detection limit`,
    ),
    (
      ["A,Zn,total,-0.002,ug/L,,B1", "FB,Zn,total,ND,ug/L,0.5,B1"],
      `line 2: value "-0.002" must be given with a detection limit above zero`,
    ),
  )
  with_month(MonthRows { ..metals_with_a_blank, results }, () => {
    expect run_command(check)
      == CommandResult { exit_code: 2, stderr: "waterqc: results.csv, {message}\n" }
  })
}

test "numbers that were read as below the limit are listed last, for each batch" with scenarios {
  given = MonthRows {
    substances: trace_substances,
    samples: ["Up,stream,2027-01-04,,", "Up-2,duplicate,2027-01-04,Up,", "FB,blank,2027-01-04,,"],
    batches: ["B,2027-01-06", "A,2027-01-06"],
    results: [
      "Up,NO3,,0.1,mg/L,0.1,B", "Up,Cd,,0,ug/L,0.1,A", "Up,Zn,,0.014,mg/L,0.5,A",
      "Up-2,Zn,,0.3,mg/L,0.5,A", "FB,Zn,,0.006,mg/L,0.5,A", "Up,Cu,,-0.002,ug/L,0.5,A",
      "Up,Pb,,<0.05,ug/L,0.2,A", "FB,Pb,,0.1,ug/L,0.2,B", "FB,Cd,,0.09,ug/L,0.1,A",
    ],
  }

  with_month(given, () => {
    run = run_command(check)
    expect lines_under("Not checked", run.stdout).last_items(2) == [
      "Batch A has numbers for Zn, Cd that were read as below the detection limit.",
      "Batch B has numbers for Pb that were read as below the detection limit.",
    ]
    expect run == saved_run("numbers_under_the_limit", exit_code: 0)
  })
}
