// The options that set tolerances and an allowance, and the table that gives a substance its own.
import server/scenarios { run_command }
import ../fixtures { MonthRows, metals_in_a_pair }
import ../main { check, saved_run, with_month, write_tolerances }
import ../report { excused_heading, lines_under }

test "a wider tolerance lets a control pass" with scenarios {
  (results, option): (List<Str>, Str) = each(
    (["W,Zn,dissolved,1.1,mg/L,,B1", "W,Zn,total,1,mg/L,,B1"], "--dissolved 10"),
    (["A,Zn,,3,mg/L,,B1", "A2,Zn,,5,mg/L,,B1"], "--duplicate 50"),
    (["A,Ca,,60,mg/L,,B1", "A,SO4,,96,mg/L,,B1"], "--balance 20"),
  )
  with_month(MonthRows { results }, () => {
    expect run_command(check).exit_code == 1
    expect run_command("{check} {option}").exit_code == 0
  })
}

test "controls that pass by their allowance are listed, and fail nothing" with scenarios {
  given = MonthRows {
    ..metals_in_a_pair,
    results: [
      "Up,Cd,,0.10,ug/L,0.1,B1", "Up-2,Cd,,0.13,ug/L,0.1,B1", "Up,Zn,total,5,ug/L,2,B1",
      "Up,Zn,dissolved,7,ug/L,2,B1", "Up,Cu,,1.0,ug/L,0.5,B1", "Up-2,Cu,,1.1,ug/L,0.5,B1",
    ],
  }

  with_month(given, () => {
    run = run_command("{check} --allowance 2")
    expect lines_under(excused_heading, run.stdout) == [
      "Lines 4, 5: Zn in Up is 7 ug/L dissolved, but 5 ug/L in total.",
      "Lines 2, 3: Cd (total) in Up is 0.1 ug/L, but 0.13 ug/L in Up-2: 26.1% apart (limit 20%).",
    ]
    expect run == saved_run("passed_by_allowances", exit_code: 0)
  })
}

test "an allowance needs both limits, and is counted in the lower one, in any unit" with scenarios {
  given = MonthRows {
    ..metals_in_a_pair,
    results: [
      "Up,Cd,,0.1,ug/L,0.1,B1", "Up-2,Cd,,250,ng/L,100,B1", "Up,Pb,,0.1,ug/L,0.1,B1",
      "Up-2,Pb,,0.251,ug/L,0.1,B1", "Up,Zn,,6,ug/L,5,B1", "Up-2,Zn,,10,ug/L,2,B1",
      "Up,Cu,,1,ug/L,1,B1", "Up-2,Cu,,1.5,ug/L,,B1",
    ],
  }

  with_month(given, () => {
    run = run_command("{check} --allowance 1.5")
    expect lines_under(excused_heading, run.stdout) == [
      "Lines 2, 3: Cd (total) in Up is 0.1 ug/L, but 250 ng/L in Up-2: 85.8% apart (limit 20%).",
    ]
    expect run == saved_run("allowance_in_the_lower_limit", exit_code: 1)
  })
}

test "an allowance is measured from a range's end, and isn't added to the percentage"
    with scenarios {
  given = MonthRows {
    ..metals_in_a_pair,
    results: [
      "Up,Cd,,ND,ug/L,0.1,B1", "Up-2,Cd,,0.3,ug/L,0.1,B1", "Up,Cu,total,<0.5,ug/L,0.1,B1",
      "Up,Cu,dissolved,1.4,ug/L,0.5,B1", "Up,Zn,total,20,ug/L,1,B1", "Up,Zn,dissolved,23,ug/L,1,B1",
    ],
  }

  with_month(given, () => {
    run = run_command("{check} --allowance 2 --dissolved 10")
    expect lines_under(excused_heading, run.stdout) == [
      "Lines 4, 5: Cu in Up is 1.4 ug/L dissolved, but <0.5 ug/L in total.",
      "Lines 2, 3: Cd (total) in Up is <0.1 ug/L, but 0.3 ug/L in Up-2: "
        + "100.0% apart at best (limit 20%).",
    ]
    expect run == saved_run("allowance_from_a_range", exit_code: 1)
  })
}

test "an allowance is from 0 to 10, with up to two decimal places" with scenarios {
  with_month(MonthRows { results: ["A,Zn,,1,mg/L,,B1"] }, () => {
    for good in ["0", "0.01", "10"] {
      expect run_command("{check} --allowance {good}").exit_code == 0
    }

    for bad in ["-0.01", "10.01", "0.001", "two"] {
      expect run_command("{check} --allowance {bad}").exit_code == 2
    }
  })
}

test "a substance's own tolerances replace the options, whether stricter or looser" with scenarios {
  given = MonthRows {
    ..metals_in_a_pair,
    results: [
      "Up,Cd,,0.1,ug/L,0.1,B1", "Up-2,Cd,,0.15,ug/L,0.1,B1", "Up,Zn,,90,ug/L,2,B1",
      "Up-2,Zn,,110,ug/L,2,B1", "Up,Pb,,0.2,ug/L,0.2,B1", "Up-2,Pb,,0.3,ug/L,0.2,B1",
      "Up,Cu,,44,ug/L,0.5,B1", "Up-2,Cu,,56,ug/L,0.5,B1", "Up,Zn,dissolved,99,ug/L,2,B1",
    ],
  }

  with_month(given, () => {
    write_tolerances(["Cd,35,,,", "Zn,12.5,10,,", "Pb,,,,0", "As,50,50,5,3"])
    run = run_command("{check} --duplicate 25 --allowance 1 --tolerances tolerances.csv")
    expect run.stdout.contains("110 ug/L in Up-2: 20.0% apart (limit 12.5%).")
    expect run.stdout.contains("0.15 ug/L in Up-2: 40.0% apart (limit 35%).")
    expect run == saved_run("own_tolerances", exit_code: 1)
  })
}

test "a substance may have its own blank factor, and blanks get no allowance" with scenarios {
  given = MonthRows {
    ..metals_in_a_pair,
    samples: ["Up,stream,2027-01-04 09:00,,", "FB,blank,,,"],
    results: [
      "FB,Zn,,3,ug/L,2,B1", "FB,Cu,,0.6,ug/L,0.5,B1", "Up,Zn,total,18,ug/L,2,B1",
      "Up,Zn,dissolved,15,ug/L,2,B1", "Up,Cu,,6,ug/L,0.5,B1",
    ],
  }

  with_month(given, () => {
    write_tolerances(["Zn,,,5,"])
    run = run_command("{check} --allowance 2 --tolerances tolerances.csv")
    expect run.stdout.contains("Zn (total) in FB is 3 ug/L, in batch B1.\n      Weakens line 5.")
    expect not run.stdout.contains(excused_heading)
    expect run == saved_run("own_blank_factor", exit_code: 1)
  })
}

test "a table of tolerances with only its headings changes nothing" with scenarios {
  given = MonthRows {
    ..metals_in_a_pair,
    results: ["Up,Cd,,0.1,ug/L,0.1,B1", "Up-2,Cd,,0.2,ug/L,0.1,B1"],
  }

  with_month(given, () => {
    write_tolerances([])
    for options in ["", " --allowance 1", " --duplicate 70"] {
      expect run_command("{check}{options} --tolerances tolerances.csv")
        == run_command("{check}{options}")
    }
  })
}

test "a cell of the tolerances takes just the values that its option does" with scenarios {
  (option, row) = each(
    ("duplicate", "Zn,#,,,"),
    ("dissolved", "Zn,,#,,"),
    ("blank-factor", "Zn,,,#,"),
    ("allowance", "Zn,,,,#"),
  )
  values = [
    "0", "-0", "-1", "1", "+5", "05", "5.", ".5", "5.000", "5.001", "1e1", "10", "10.01", "200",
    "200.01", "4294967295", "4294967296", "5%", "ND",
  ]
  given = MonthRows {
    results: [
      "A,Zn,total,5,ug/L,1,B1", "A,Zn,dissolved,6,ug/L,1,B1", "A2,Zn,total,9,ug/L,1,B1",
      "FB,Zn,,1,ug/L,1,B1",
    ],
  }

  with_month(given, () => {
    for value in values {
      write_tolerances([row.replace("#", value)])
      by_table = run_command("{check} --tolerances tolerances.csv")
      by_option = run_command("{check} --{option}={value}")
      expect by_table.exit_code == by_option.exit_code and by_table.stdout == by_option.stdout
    }
  })
}
