// These tests run the real main on a simulated machine. Those on one subject are in command/, and
// share the helpers here.
import server/scenarios { CommandResult, run_command, start_command, write_file }
import ./fixtures {
  MonthRows, calcium_iron_and_sulfate, metals_in_a_pair, one_batch, short_and_long_holding_times,
  trace_substances,
}

pub const check = "jan --constants constants.csv"

pub fn with_month(rows: MonthRows, scene: fn()) {
  given = rows.tables()
  scenarios.run(
    main,
    autostart: false,
    files: [
      ("constants.csv", given.constants.text),
      ("jan/samples.csv", given.samples.text),
      ("jan/batches.csv", given.batches.text),
      ("jan/results.csv", given.results.text),
    ],
    scene,
  )
}

pub fn write_tolerances(rows: [Str]) {
  headings = "substance,duplicate,dissolved,blank_factor,allowance"
  write_file("tolerances.csv", "{headings}\n{rows.join("\n")}")
}

const saved_reports = embed "command/reports/"

// Returns a run that printed all of command/reports/NAME.txt, and nothing else.
pub fn saved_run(name: Str, exit_code: Int) -> CommandResult {
  (_, report) = saved_reports.first_where(((file, _)) => file == "{name}.txt")
    else panic("no report is saved as {name}.txt")
  CommandResult { exit_code, stdout: report.utf8_lossy() }
}

test "each doubtful result is listed with its causes" with scenarios {
  given = MonthRows {
    results: [
      "A,CN,,<1,ug/L,,B1", "A2,CN,,9,ug/L,,B2", "W,Zn,dissolved,1.1,mg/L,,B1",
      "W,Zn,total,1,mg/L,,B1", "A2,Si,,4,mg/L,,B1",
    ],
  }

  expected = """
    Failed controls
      F1 dissolved above total
          Zn in W is 1.1 mg/L dissolved, but 1 mg/L in total.
          Weakens lines 4, 5.
      F2 paired samples disagree
          CN (total) in A is <1 ug/L, but 9 ug/L in A2: 160.0% apart at best (limit 20%).
          Weakens lines 2, 3.
      F3 holding time not met
          CN (total) in A2 was analyzed 2,880 minutes after sampling (limit 1,440).
          Weakens line 3.

    Doubtful results
      Line 2: CN (total) in A, <1 ug/L, batch B1
          Cause: paired samples disagree (F2)
      Line 3: CN (total) in A2, 9 ug/L, batch B2
          Cause: paired samples disagree (F2)
          Cause: holding time not met (F3)
      Line 4: Zn (dissolved) in W, 1.1 mg/L, batch B1
          Cause: dissolved above total (F1)
      Line 5: Zn (total) in W, 1 mg/L, batch B1
          Cause: dissolved above total (F1)

    Not checked
      A2 has no ion balance, since it lacks Ca, SO4.
      A has no ion balance, since it lacks Ca, SO4.
      W has no ion balance, since it lacks Ca, SO4.
      Acid has no results.
      FB has no results.
      Si (total) in A2 has no result in A to pair with.
      Batch B1 has no blank for CN, Zn, Si.
      Batch B2 has no blank for CN.
      Si has no holding time.

    3 of 7 controls failed, leaving 4 of 5 results in doubt.

    """
  with_month(given, () => {
    expect run_command(check) == CommandResult { exit_code: 1, stdout: expected }
  })
}

test "a table of tolerances that's wrong or can't be read exits with 2" with scenarios {
  with_month(MonthRows { ..metals_in_a_pair, results: ["Up,Cd,,0.1,ug/L,0.1,B1"] }, () => {
    command = "{check} --tolerances tolerances.csv"
    expect run_command(command) == CommandResult {
      exit_code: 2,
      stderr: "waterqc: \"tolerances.csv\": no such file or folder\n",
    }

    write_tolerances(["Cd,35,,,2", "ZN,30,,,"])
    expect run_command(command) == CommandResult {
      exit_code: 2,
      stderr: "waterqc: tolerances.csv, line 3: substance \"ZN\" must be listed in constants.csv\n",
    }
  })
}

test "a bad date, or one beside an offset, is refused with its line" with scenarios {
  (samples, batches, place): (List<Str>, List<Str>, Str) = each(
    (["Up,stream,2027-01-04,,"], ["M1,2027-02-01", "M2,2027-02-29"], "batches.csv, line 3"),
    (["Up,stream,2027-01-04,,", "Weir,stream,2027-01,,"], ["M1,2027-02-10"], "samples.csv, line 3"),
    (["Up,stream,2027-01-04T09:30+01:00,,"], ["M1,2027-01-20"], "batches.csv, line 2"),
  )
  given = MonthRows {
    substances: short_and_long_holding_times,
    samples,
    batches,
    results: ["Up,Zn,,14,ug/L,,M1"],
  }

  with_month(given, () => {
    refused = run_command(check)
    expect refused.exit_code == 2 and refused.stdout == "" and refused.stderr.contains(place)
  })
}

test "bad input exits with 2 and prints no report" with scenarios {
  with_month(MonthRows { results: ["A,Pb,,1,mg/L,,B1"] }, () => {
    expect run_command(check) == CommandResult {
      exit_code: 2,
      stderr: "waterqc: results.csv, line 2: substance \"Pb\" must be listed in constants.csv\n",
    }

    expect run_command("feb --constants constants.csv") == CommandResult {
      exit_code: 2,
      stderr: "waterqc: \"feb/samples.csv\": no such file or folder\n",
    }

    expect run_command("jan").exit_code == 2
    expect run_command("{check} --duplicate -1").stderr.contains("must be a percentage")
  })
}

const with_comments = MonthRows {
  substances: trace_substances,
  samples: ["Up,stream,2027-01-04,,"],
  batches: ["A,2027-01-06", "B,2027-01-20"],
  result_headings: "sample,substance,fraction,value,unit,detection_limit,batch,comment",
}

const joined_rows =
  "a cell has several lines and a row's commas, so a stray quote may have joined two rows"

test "two rows that end in a ditto mark are refused" with scenarios {
  given = MonthRows {
    ..with_comments,
    results: ["Up,Zn,,14,ug/L,,A,cloudy", "Up,Cd,,0.4,ug/L,,A,\"", "Up,NO3,,3,mg/L,,B,\""],
  }

  with_month(given, () => {
    expect run_command(check)
      == CommandResult { exit_code: 2, stderr: "waterqc: results.csv, line 3: {joined_rows}\n" }
  })
}

test "a stray quote that joins two rows is refused in every table" with scenarios {
  (path, name) = each(
    ("constants.csv", "constants.csv"),
    ("jan/samples.csv", "samples.csv"),
    ("jan/batches.csv", "batches.csv"),
    ("jan/results.csv", "results.csv"),
    ("tolerances.csv", "tolerances.csv"),
  )
  line = each(1, 2)
  with_month(MonthRows { results: ["A,Zn,,1,mg/L,,B1", "A,Cu,,1,mg/L,,B1"] }, () => {
    write_tolerances(["Zn,,,,", "Cu,,,,"])
    var text = ""
    for at, row in (scenarios.read_file(path) else panic("it was written")).lines() {
      text += "{row},{if line <= at + 1 <= line + 1 { "\"" } else { "note" }}\n"
    }

    write_file(path, text)
    expect run_command("{check} --tolerances tolerances.csv")
      == CommandResult { exit_code: 2, stderr: "waterqc: {name}, line {line}: {joined_rows}\n" }
  })
}

test "a comment may have several lines, or as many commas as a row" with scenarios {
  given = MonthRows {
    ..with_comments,
    results: [
      "Up,Zn,,14,ug/L,,A,\"cold, wet, windy, dark,\nturbid, brown, fast\"",
      "Up,Cd,,0.4,ug/L,,A,\"runs 1, 2, 3, 4, 5, 6, 7, 8\"",
      "Up,NO3,,3,mg/L,,B,",
    ],
  }

  expected = """
    Failed controls
      F1 holding time not met
          NO3 (total) in Up was sampled on 2027-01-04 and analyzed on 2027-01-20 (limit 2,880 minutes).
          Weakens line 5.

    Doubtful results
      Line 5: NO3 (total) in Up, 3 mg/L, batch B
          Cause: holding time not met (F1)

    Not checked
      Up has no ion balance, which needs ions of both signs.
      Batch A has no blank for Zn, Cd.
      Batch B has no blank for NO3.

    1 of 3 controls failed, leaving 1 of 3 results in doubt.

    """
  with_month(given, () => {
    expect run_command(check) == CommandResult { exit_code: 1, stdout: expected }
  })
}

test "a table that isn't UTF-8 is refused with its line" with scenarios {
  (path, name) = each(("constants.csv", "constants.csv"), ("jan/results.csv", "results.csv"))
  latin1_micro: [u8; 1] = [0xb5]
  with_month(MonthRows { results: ["A,Zn,,1,mg/L,,B1"] }, () => {
    write_file(path, concat(["heading\r\n\u{b5}g/L\r\n", latin1_micro, "g/L\r\n"]))
    expect run_command(check)
      == CommandResult { exit_code: 2, stderr: "waterqc: {name}, line 3: it isn't UTF-8 text\n" }
  })
}

test "a reader that goes away ends the tool with 141" with scenarios {
  with_month(MonthRows { results: ["A,Zn,,1,mg/L,,B1"] }, () => {
    process = start_command(check)
    process.close_output()
    expect process.wait_for_exit(1m) == 141
  })
}

const example_constants: [u8] = embed "../example/constants.csv"
const example_samples: [u8] = embed "../example/2027-01/samples.csv"
const example_batches: [u8] = embed "../example/2027-01/batches.csv"
const example_results: [u8] = embed "../example/2027-01/results.csv"
const example_report: [u8] = embed "../example/report.txt"

test "the example month gives the example report" with scenarios {
  files: List<(Str, [u8])> = [
    ("constants.csv", example_constants),
    ("jan/samples.csv", example_samples),
    ("jan/batches.csv", example_batches),
    ("jan/results.csv", example_results),
  ]
  scenarios.run(main, autostart: false, files: files, () => {
    expect run_command(check) == CommandResult { exit_code: 1, stdout: example_report.utf8_lossy() }
  })
}
