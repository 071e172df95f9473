// Holding times as the command reports them, with full times and with dates alone.
import server/scenarios { run_command }
import ../fixtures { MonthRows, short_and_long_holding_times, trace_substances }
import ../main { check, saved_run, with_month }
import ../report { lines_under }

test "times with different UTC offsets are compared in whole minutes" with scenarios {
  given = MonthRows {
    substances: ["NO3,,,,48h", "Zn,,,,180d"],
    samples: ["Up,stream,2027-01-04T09:00+01:00,,"],
    batches: ["A1,2027-01-06T08:00:59Z", "A2,2027-01-06T08:01Z", "A3,2027-01-04T07:59Z"],
    results: ["Up,NO3,total,1.9,mg/L,,A1", "Up,NO3,dissolved,1.8,mg/L,,A2", "Up,Zn,,14,ug/L,,A3"],
  }

  with_month(given, () => {
    run = run_command(check)
    expect run.stdout.contains("NO3 (dissolved) in Up was analyzed 2,881 minutes after sampling")
    expect run.stdout.contains("Zn (total) in Up was analyzed 1 minute before sampling")
    expect run == saved_run("utc_offsets", exit_code: 1)
  })
}

test "dates and full times may be mixed" with scenarios {
  given = MonthRows {
    substances: short_and_long_holding_times,
    samples: ["Up,stream,2027-01-04 09:30,,", "Weir,stream,2027-01-04,,", "FB,blank,2027-01-04,,"],
    batches: ["M1,2027-01-20"],
    results: ["Up,Zn,,14,ug/L,2,M1", "Weir,Zn,,310,ug/L,2,M1", "FB,Zn,,<2,ug/L,2,M1"],
  }

  with_month(given, () => {
    run = run_command(check)
    expect lines_under("Failed controls", run.stdout).is_empty()
    expect run == saved_run("dates_and_full_times", exit_code: 0)
  })
}

test "a late result with a date alone is given by its days" with scenarios {
  given = MonthRows {
    substances: short_and_long_holding_times,
    samples: ["Up,stream,2027-01-04,,"],
    batches: ["A1,2027-01-11"],
    results: ["Up,NO3,,1.9,mg/L,,A1", "Up,Zn,,14,ug/L,,A1"],
  }

  with_month(given, () => {
    run = run_command(check)
    expect run.stdout.contains("Up was sampled on 2027-01-04 and analyzed on 2027-01-11")
    expect run == saved_run("late_by_a_date", exit_code: 1)
  })
}

test "only two full times give the minutes that passed" with scenarios {
  given = MonthRows {
    substances: short_and_long_holding_times,
    samples: [
      "Up,stream,2027-01-04 09:30,,",
      "Adit,stream,2027-01-03,,",
      "Weir,stream,2027-01-04 11:00,,",
    ],
    batches: ["A1,2027-01-12", "A2,2027-01-10 11:00"],
    results: ["Up,NO3,,1.9,mg/L,,A1", "Adit,NO3,,0.4,mg/L,,A2", "Weir,NO3,,1.2,mg/L,,A2"],
  }

  with_month(given, () => {
    run = run_command(check)
    expect run.stdout.contains("Up was sampled on 2027-01-04 and analyzed on 2027-01-12")
    expect run.stdout.contains("Adit was sampled on 2027-01-03 and analyzed on 2027-01-10")
    expect run.stdout.contains("Weir was analyzed 8,640 minutes after sampling")
    expect run == saved_run("minutes_or_days", exit_code: 1)
  })
}

test "an analysis that's dated before its sampling is given by its days" with scenarios {
  given = MonthRows {
    substances: short_and_long_holding_times,
    samples: ["Up,stream,2027-01-14 09:30,,"],
    batches: ["A1,2027-01-06"],
    results: ["Up,NO3,,1.9,mg/L,,A1", "Up,B,dissolved,40,ug/L,,A1"],
  }

  with_month(given, () => {
    run = run_command(check)
    expect run.stdout.contains("sampled on 2027-01-14 but analyzed on 2027-01-06")
    expect run == saved_run("dated_before_sampling", exit_code: 1)
  })
}

test "pairs and blanks are judged as usual with dates alone" with scenarios {
  given = MonthRows {
    substances: short_and_long_holding_times,
    samples: ["Up,stream,2027-01-04,,", "Up-2,duplicate,2027-01-04,Up,", "Lab,blank,,,"],
    batches: ["M1,2027-02-01", "M2,2027-08-02"],
    results: [
      "Up,Zn,,10,ug/L,2,M1", "Up-2,Zn,,30,ug/L,2,M2", "Lab,Zn,,3,ug/L,2,M1", "Lab,Zn,,<2,ug/L,2,M2",
    ],
  }

  with_month(given, () => {
    run = run_command(check)
    expect run.stdout.contains("F1 paired samples disagree")
    expect run.stdout.contains("F2 contaminated blank")
    expect run == saved_run("pair_and_blank_with_dates", exit_code: 1)
  })
}

test "a result that a date alone allows to be late is listed as not checked" with scenarios {
  given = MonthRows {
    substances: trace_substances,
    samples: [
      "Up,stream,2027-01-04,,",
      "Adit,stream,2027-01-03 23:59,,",
      "Side,stream,2027-01-03 23:58,,",
      "FB,blank,2027-01-04,,",
    ],
    batches: ["A1,2027-01-07", "A2,2027-01-05", "A3,2027-01-06 00:00", "A4,2027-01-06 00:01"],
    results: [
      "Up,NO3,total,1.9,mg/L,,A1", "Up,NO3,dissolved,1.8,mg/L,,A3", "FB,NO3,,<0.1,mg/L,,A4",
      "Adit,NO3,,0.4,mg/L,,A2", "Side,NO3,,1.2,mg/L,,A2", "Up,Cl2,,0.2,mg/L,,A2",
      "Up,Zn,,14,ug/L,,A1", "Up,B,,40,ug/L,,A1",
    ],
  }

  with_month(given, () => {
    run = run_command(check)
    late = lines_under("Not checked", run.stdout).filter(line => line.contains(" may be late: "))
    expect late.map(line => "{line.cut_text(" may be").0}")
      == ["NO3 (total) in Up", "NO3 (total) in FB", "NO3 (total) in Side", "Cl2 (total) in Up"]
    expect run == saved_run("may_be_late", exit_code: 0)
  })
}
