// These tests run the real main on a simulated machine. Those on one subject are in command/, and
// share the helpers here.
import server/scenarios { CommandResult, run_command, start_command, write_file }
import ./fixtures { MonthRows }
import ./report { lines_under }

pub const check = "jan --constants constants.csv"

pub fn with_month(rows: MonthRows, scene: fn()) {
  given = rows.tables()
  scenarios.run(
    main,
    autostart: false,
    files: [
      ("constants.csv", given.constants.text),
      ("jan/samples.csv", given.samples.text),
      ("jan/batches.csv", given.batches.text),
      ("jan/results.csv", given.results.text),
    ],
    scene,
  )
}

pub fn write_tolerances(rows: [Str]) {
  headings = "substance,duplicate,dissolved,blank_factor,allowance"
  write_file("tolerances.csv", "{headings}\n{rows.join("\n")}")
}

const saved_reports = embed "command/reports/"

// Returns a run that printed all of command/reports/NAME.txt, and nothing else.
pub fn saved_run(name: Str, exit_code: Int) -> CommandResult {
  (_, report) = saved_reports.first_where(((file, _)) => file == "{name}.txt")
    else panic("no report is saved as {name}.txt")
  CommandResult { exit_code, stdout: report.utf8_lossy() }
}

test "each doubtful result is listed with its causes" with scenarios {
  given = MonthRows {
    results: [
      "A,CN,,<1,ug/L,,B1", "A2,CN,,9,ug/L,,B2", "W,Zn,dissolved,1.1,mg/L,,B1",
      "W,Zn,total,1,mg/L,,B1", "A2,Si,,4,mg/L,,B1",
    ],
  }

  with_month(given, () => {
    run = run_command(check)
    expect run.stdout.contains(
      "  Line 3: CN (total) in A2, 9 ug/L, batch B2\n"
        + "      Cause: paired samples disagree (F2)\n"
        + "      Cause: holding time not met (F3)\n"
    )
    expect run == saved_run("several_causes", exit_code: 1)
  })
}

test "each kind of line under Not checked has its place" with scenarios {
  given = MonthRows {
    substances: ["Ca,40,+2,yes,180d", "NO3,,,,48h", "Zn,,,,180d", "B,,,,"],
    samples: [
      "Up,stream,2027-01-04,,", "Up-2,duplicate,2027-01-04,Up,", "Weir,stream,2027-01-04,,",
      "FB,blank,2027-01-04,,",
    ],
    batches: ["A,2027-01-06"],
    results: [
      "FB,Zn,,3,ug/L,5,A", "Up,Ca,,40,mg/L,,A", "Up,NO3,,1.9,mg/L,,A", "Up,Zn,,2,ug/L,,A",
      "Up-2,B,,40,ug/L,,A",
    ],
  }

  with_month(given, () => {
    run = run_command(check)
    expect lines_under("Not checked", run.stdout) == [
      "Up has no ion balance, which needs ions of both signs.",
      "Up-2 has no ion balance, since it lacks Ca.",
      "Weir has no results.",
      "B (total) in Up-2 has no result in Up to pair with.",
      "Batch A has no blank for Ca, NO3, B.",
      "Batch A has no blank sensitive enough for Zn.",
      "B has no holding time.",
      "NO3 (total) in Up may be late: sampled on 2027-01-04 "
        + "and analyzed on 2027-01-06 (limit 2,880 minutes).",
      "Batch A has numbers for Zn that were read as below the detection limit.",
    ]
    expect run == saved_run("every_kind_of_note", exit_code: 0)
  })
}

test "a reader that goes away ends the tool with 141" with scenarios {
  with_month(MonthRows { results: ["A,Zn,,1,mg/L,,B1"] }, () => {
    process = start_command(check)
    process.close_output()
    expect process.wait_for_exit(1m) == 141
  })
}

const example_constants: [u8] = embed "../example/constants.csv"
const example_samples: [u8] = embed "../example/2027-01/samples.csv"
const example_batches: [u8] = embed "../example/2027-01/batches.csv"
const example_results: [u8] = embed "../example/2027-01/results.csv"
const example_report: [u8] = embed "../example/report.txt"

test "the example month gives the example report" with scenarios {
  files: List<(Str, [u8])> = [
    ("constants.csv", example_constants),
    ("jan/samples.csv", example_samples),
    ("jan/batches.csv", example_batches),
    ("jan/results.csv", example_results),
  ]
  scenarios.run(main, autostart: false, files: files, () => {
    expect run_command(check) == CommandResult { exit_code: 1, stdout: example_report.utf8_lossy() }
  })
}
