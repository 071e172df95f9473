// Input that the command refuses, and the nearest input that it has to accept.
import server/scenarios { CommandResult, run_command, write_file }
import ../fixtures { MonthRows, metals_in_a_pair, short_and_long_holding_times, trace_substances }
import ../main { check, saved_run, with_month, write_tolerances }

test "bad input exits with 2 and prints no report" with scenarios {
  with_month(MonthRows { results: ["A,Pb,,1,mg/L,,B1"] }, () => {
    expect run_command(check) == CommandResult {
      exit_code: 2,
      stderr: "waterqc: results.csv, line 2: substance \"Pb\" must be listed in constants.csv\n",
    }

    expect run_command("feb --constants constants.csv") == CommandResult {
      exit_code: 2,
      stderr: "waterqc: \"feb/samples.csv\": no such file or folder\n",
    }

    expect run_command("jan").exit_code == 2
    expect run_command("{check} --duplicate -1").stderr.contains("must be a percentage")
  })
}

test "a table that isn't UTF-8 is refused with its line" with scenarios {
  (path, name) = each(("constants.csv", "constants.csv"), ("jan/results.csv", "results.csv"))
  latin1_micro: [u8; 1] = [0xb5]
  with_month(MonthRows { results: ["A,Zn,,1,mg/L,,B1"] }, () => {
    write_file(path, concat(["heading\r\n\u{b5}g/L\r\n", latin1_micro, "g/L\r\n"]))
    expect run_command(check)
      == CommandResult { exit_code: 2, stderr: "waterqc: {name}, line 3: it isn't UTF-8 text\n" }
  })
}

test "a table of tolerances that's wrong or can't be read exits with 2" with scenarios {
  with_month(MonthRows { ..metals_in_a_pair, results: ["Up,Cd,,0.1,ug/L,0.1,B1"] }, () => {
    command = "{check} --tolerances tolerances.csv"
    expect run_command(command) == CommandResult {
      exit_code: 2,
      stderr: "waterqc: \"tolerances.csv\": no such file or folder\n",
    }

    write_tolerances(["Cd,35,,,2", "ZN,30,,,"])
    expect run_command(command) == CommandResult {
      exit_code: 2,
      stderr: "waterqc: tolerances.csv, line 3: substance \"ZN\" must be listed in constants.csv\n",
    }
  })
}

test "a pH that no water has is refused with its line" with scenarios {
  given = MonthRows {
    substances: ["Zn,,,,180d"],
    samples: ["Up,stream,2027-01-04,,", "Adit,stream,2027-01-04,,65"],
    batches: ["A,2027-01-06"],
    results: ["Up,Zn,,14,ug/L,,A"],
  }

  with_month(given, () => {
    expect run_command(check) == CommandResult {
      exit_code: 2,
      stderr: "waterqc: samples.csv, line 3: ph \"65\" must be a number from -4 to 15\n",
    }
  })
}

test "a bad date, or one beside an offset, is refused with its line" with scenarios {
  (samples, batches, place): (List<Str>, List<Str>, Str) = each(
    (["Up,stream,2027-01-04,,"], ["M1,2027-02-01", "M2,2027-02-29"], "batches.csv, line 3"),
    (["Up,stream,2027-01-04,,", "Weir,stream,2027-01,,"], ["M1,2027-02-10"], "samples.csv, line 3"),
    (["Up,stream,2027-01-04T09:30+01:00,,"], ["M1,2027-01-20"], "batches.csv, line 2"),
  )
  given = MonthRows {
    substances: short_and_long_holding_times,
    samples,
    batches,
    results: ["Up,Zn,,14,ug/L,,M1"],
  }

  with_month(given, () => {
    refused = run_command(check)
    expect refused.exit_code == 2 and refused.stdout == "" and refused.stderr.contains(place)
  })
}

const with_comments = MonthRows {
  substances: trace_substances,
  samples: ["Up,stream,2027-01-04,,"],
  batches: ["A,2027-01-06", "B,2027-01-20"],
  result_headings: "sample,substance,fraction,value,unit,detection_limit,batch,comment",
}

const joined_rows =
  "a cell has several lines and a row's commas, so a stray quote may have joined two rows"

test "two rows that end in a ditto mark are refused" with scenarios {
  given = MonthRows {
    ..with_comments,
    results: ["Up,Zn,,14,ug/L,,A,cloudy", "Up,Cd,,0.4,ug/L,,A,\"", "Up,NO3,,3,mg/L,,B,\""],
  }

  with_month(given, () => {
    expect run_command(check)
      == CommandResult { exit_code: 2, stderr: "waterqc: results.csv, line 3: {joined_rows}\n" }
  })
}

test "a stray quote that joins two rows is refused in every table" with scenarios {
  (path, name) = each(
    ("constants.csv", "constants.csv"),
    ("jan/samples.csv", "samples.csv"),
    ("jan/batches.csv", "batches.csv"),
    ("jan/results.csv", "results.csv"),
    ("tolerances.csv", "tolerances.csv"),
  )
  line = each(1, 2)
  with_month(MonthRows { results: ["A,Zn,,1,mg/L,,B1", "A,Cu,,1,mg/L,,B1"] }, () => {
    write_tolerances(["Zn,,,,", "Cu,,,,"])
    var text = ""
    for at, row in (scenarios.read_file(path) else panic("it was written")).lines() {
      text += "{row},{if line <= at + 1 <= line + 1 { "\"" } else { "note" }}\n"
    }

    write_file(path, text)
    expect run_command("{check} --tolerances tolerances.csv")
      == CommandResult { exit_code: 2, stderr: "waterqc: {name}, line {line}: {joined_rows}\n" }
  })
}

test "a comment may have several lines, or as many commas as a row" with scenarios {
  given = MonthRows {
    ..with_comments,
    results: [
      "Up,Zn,,14,ug/L,,A,\"cold, wet, windy, dark,\nturbid, brown, fast\"",
      "Up,Cd,,0.4,ug/L,,A,\"runs 1, 2, 3, 4, 5, 6, 7, 8\"",
      "Up,NO3,,3,mg/L,,B,",
    ],
  }

  with_month(given, () => {
    run = run_command(check)
    expect run.stdout.contains("Line 5: NO3 (total) in Up, 3 mg/L, batch B")
    expect run == saved_run("comments", exit_code: 1)
  })
}
