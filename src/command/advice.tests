// The command's advice on units.
import server/scenarios { run_command }
import ../fixtures {
  MonthRows, calcium_iron_and_sulfate, metals_in_a_pair, one_batch, trace_substances,
}
import ../main { check, saved_run, with_month, write_tolerances }
import ../report { lines_under }

// Returns all the advice in a report, each piece after its result's line.
fn advice_in(report: Str) -> List<Text> {
  var advice = List<Text>(), place = ""
  for line in lines_under("Doubtful results", report) {
    if line.starts_with("Line ") { place = line.cut(':').0 }
    if line.contains(" unit mistake: ") { advice.push("{place}: {line}") }
  }

  advice
}

test "a result with a likely unit mistake stays in doubt" with scenarios {
  given = MonthRows {
    results: [
      "A,Zn,dissolved,4,mg/L,,B1", "A,Zn,,5,ug/L,,B1", "A2,Zn,,5,ug/L,,B1",
      "A2,Zn,dissolved,4,ug/L,,B1",
    ],
  }

  with_month(given, () => {
    run = run_command(check)
    expect run.exit_code == 1
    expect run.stdout.contains("disagree (F2)\n      Likely unit mistake: read it as 4 ug/L\n")
  })
}

test "advice is likely if it mends two of its result's failures, and not just one" with scenarios {
  given = MonthRows {
    substances: ["Ca,40,+2,yes,180d", "SO4,96,-2,yes,28d", "Zn,,,,180d"],
    samples: ["Up,stream,2027-01-04,,7", "Up-2,duplicate,2027-01-04,Up,"],
    batches: ["A,2027-01-06"],
    results: [
      "Up,Ca,dissolved,40,ug/L,,A", "Up,Ca,total,41,mg/L,,A", "Up,SO4,,96,mg/L,,A",
      "Up,Zn,dissolved,1750,ug/L,,A", "Up,Zn,total,21.6,ug/L,,A", "Up-2,Ca,dissolved,40,mg/L,,A",
      "Up-2,SO4,,96,mg/L,,A", "Up-2,Zn,dissolved,17.6,ug/L,,A", "Up-2,Zn,total,21,ug/L,,A",
    ],
  }

  with_month(given, () => {
    run = run_command(check)
    expect advice_in(run.stdout) == [
      "Line 2: Likely unit mistake: read it as 40 mg/L",
      "Line 5: Possible unit mistake: read it as 1750 ng/L",
    ]
    expect run == saved_run("two_failures_and_one", exit_code: 1)
  })
}

test "a failure that suggests no unit is still a second one to mend" with scenarios {
  given = MonthRows {
    substances: ["Zn,,,,180d"],
    samples: ["Up,stream,2027-01-04,,", "Up-2,duplicate,2027-01-04,Up,"],
    batches: ["A,2027-01-06"],
    results: [
      "Up,Zn,dissolved,40,mg/L,,A", "Up-2,Zn,dissolved,40,ug/L,,A", "Up-2,Zn,total,<50,ug/L,,A",
      "Up,Zn,total,<39,mg/L,,A",
    ],
  }

  with_month(given, () => {
    run = run_command(check)
    expect advice_in(run.stdout) == ["Line 2: Likely unit mistake: read it as 40 ug/L"]
    expect run == saved_run("second_failure_suggests_nothing", exit_code: 1)
  })
}

test "advice isn't likely for mending other results' controls" with scenarios {
  given = MonthRows {
    substances: trace_substances,
    samples: [
      "Up,stream,2027-01-04,,", "Up-2,duplicate,2027-01-04,Up,", "Adit,stream,2027-01-04,,",
      "Adit-2,duplicate,2027-01-04,Adit,",
    ],
    batches: ["A,2027-01-06", "B,2027-01-06", "C,2027-01-06"],
    results: [
      "Adit,Zn,dissolved,1.2,mg/L,,A", "Adit,Zn,total,1.5,ug/L,,B",
      "Adit-2,Zn,dissolved,1.25,mg/L,,A", "Adit-2,Zn,total,1.55,ug/L,,B", "Up,Zn,total,14,ug/L,,B",
      "Up-2,Zn,total,15,ug/L,,C",
    ],
  }

  with_month(given, () => {
    run = run_command(check)
    likewise = "and likewise all Zn given in mg/L in batch A"
    expect advice_in(run.stdout) == [
      "Line 2: Possible unit mistake: read it as 1.2 ug/L, {likewise}",
      "Line 4: Possible unit mistake: read it as 1.25 ug/L, {likewise}",
    ]
    expect run == saved_run("others_failures_mended", exit_code: 1)
  })
}

// Up's balance fails first, and suggests 40 g/L for line 2. Its pair then singles out 40 ug/L.
test "a result keeps the advice of the failure that singles it out, even if it isn't likely"
    with scenarios {
  given = MonthRows {
    substances: ["Ca,40,+2,yes,180d", "SO4,96,-2,yes,28d"],
    samples: [
      "Up,stream,2027-01-04,,", "Up-2,duplicate,2027-01-04,Up,", "Weir,stream,2027-01-04,,",
    ],
    batches: ["A,2027-01-06", "B,2027-01-06"],
    results: [
      "Up,Ca,dissolved,40,mg/L,,B", "Up,SO4,total,96,g/L,,A", "Up-2,Ca,dissolved,40,ug/L,,A",
      "Up-2,SO4,total,96,ug/L,,B", "Weir,Ca,dissolved,40,g/L,,B",
    ],
  }

  with_month(given, () => {
    run = run_command(check)
    expect advice_in(run.stdout) == [
      "Line 2: Possible unit mistake: read it as 40 ug/L",
      "Line 3: Possible unit mistake: read it as 96 mg/L",
    ]
    expect run == saved_run("singled_out", exit_code: 1)
  })
}

test "advice may extend to the sample's other fraction" with scenarios {
  given = MonthRows {
    substances: ["Ca,40,+2,yes,180d", "SO4,96,-2,yes,28d"],
    samples: ["Up,stream,2027-01-04,,7", "Weir,stream,2027-01-04,,7"],
    batches: ["A,2027-01-06"],
    results: [
      "Up,Ca,dissolved,40,ug/L,,A", "Up,Ca,total,41,ug/L,,A", "Up,SO4,,96,mg/L,,A",
      "Weir,Ca,,44,mg/L,,A", "Weir,SO4,,100,mg/L,,A",
    ],
  }

  with_month(given, () => {
    run = run_command(check)
    expect advice_in(run.stdout)
      == ["Line 2: Possible unit mistake: read it as 40 mg/L, and likewise the other Ca in Up"]
    expect run == saved_run("both_fractions", exit_code: 1)
  })
}

const adit_beside_clean_streams = MonthRows {
  substances: calcium_iron_and_sulfate,
  samples: [
    "Up,stream,2027-01-04 09:00,,7",
    "Side,stream,2027-01-04 09:00,,7",
    "Adit,stream,2027-01-04 09:00,,6",
  ],
  batches: one_batch,
}

const clean_results: List<Str> = [
  "Up,Ca,,20,mg/L,,B1", "Up,Fe,,0.05,mg/L,,B1", "Up,SO4,,48,mg/L,,B1",
  "Side,Ca,,20,mg/L,,B1", "Side,Fe,,0.05,mg/L,,B1", "Side,SO4,,48,mg/L,,B1",
]

test "clean streams make an adit's iron only a possible unit mistake" with scenarios {
  given = MonthRows {
    ..adit_beside_clean_streams,
    results: clean_results
      + ["Adit,Ca,,40,mg/L,,B1", "Adit,Fe,,28,mg/L,,B1", "Adit,SO4,,96,mg/L,,B1"],
  }

  with_month(given, () => {
    run = run_command(check)
    expect advice_in(run.stdout) == ["Line 9: Possible unit mistake: read it as 28 ug/L"]
    expect run == saved_run("iron_in_an_adit", exit_code: 1)
  })
}

test "with one failure, a result's own total makes a unit mistake only possible" with scenarios {
  given = MonthRows {
    ..adit_beside_clean_streams,
    results: clean_results
      + ["Adit,Ca,dissolved,40,ug/L,,B1", "Adit,Ca,total,41,mg/L,,B1", "Adit,SO4,,96,mg/L,,B1"],
  }

  with_month(given, () => {
    run = run_command(check)
    expect advice_in(run.stdout) == ["Line 8: Possible unit mistake: read it as 40 mg/L"]
    expect run == saved_run("own_total_and_one_failure", exit_code: 1)
  })
}

const mine_ions: List<Str> = [
  "Ca,40.078,+2,yes,180d", "SO4,96.06,-2,yes,28d", "Al,26.98,+3,no,180d", "Zn,65.38,+2,no,180d",
]

test "a duplicate that's all in the wrong unit makes its original no likely mistake"
    with scenarios {
  given = MonthRows {
    substances: mine_ions,
    samples: [
      "Up,stream,2027-01-04,,7", "Weir,stream,2027-01-04,,7", "Weir-2,duplicate,2027-01-04,Weir,",
    ],
    batches: ["B,2027-01-06"],
    results: [
      "Up,Ca,,38,mg/L,,B", "Up,SO4,,92,mg/L,,B", "Up,Zn,,1.8,mg/L,,B", "Weir,Ca,,40,mg/L,,B",
      "Weir,SO4,,98,mg/L,,B", "Weir,Zn,,2,mg/L,,B", "Weir-2,Ca,,41,ug/L,,B",
      "Weir-2,SO4,,99,ug/L,,B", "Weir-2,Zn,,2.1,ug/L,,B",
    ],
  }

  with_month(given, () => {
    run = run_command(check)
    expect advice_in(run.stdout) == ["Line 7: Possible unit mistake: read it as 2 ug/L"]
    expect run == saved_run("duplicate_in_the_wrong_unit", exit_code: 1)
  })
}

test "calcium in the wrong unit makes a trace of aluminum no likely mistake" with scenarios {
  given = MonthRows {
    substances: mine_ions,
    samples: ["Up,stream,2027-01-04,,7"],
    batches: ["A,2027-01-06", "B,2027-01-06"],
    results: [
      "Up,Ca,,20,ug/L,,A", "Up,SO4,,48,mg/L,,B", "Up,Al,dissolved,8,ug/L,,A",
      "Up,Al,total,9,mg/L,,A",
    ],
  }

  with_month(given, () => {
    run = run_command(check)
    expect advice_in(run.stdout) == ["Line 4: Possible unit mistake: read it as 8 mg/L"]
    expect run == saved_run("trace_of_aluminum", exit_code: 1)
  })
}

test "advice on units doesn't break a control that passed by its allowance" with scenarios {
  given = MonthRows {
    ..metals_in_a_pair,
    results: [
      "Up,Cd,dissolved,0.13,ug/L,0.1,B1", "Up,Cd,total,0.1,ug/L,0.1,B1",
      "Up-2,Cd,dissolved,130,ug/L,100,B1",
    ],
  }

  with_month(given, () => {
    run = run_command("{check} --allowance 2")
    expect advice_in(run.stdout) == ["Line 4: Possible unit mistake: read it as 130 ng/L"]
    expect run == saved_run("advice_beside_an_allowance", exit_code: 1)
  })
}

test "advice on units may mend a control by its substance's allowance" with scenarios {
  given = MonthRows {
    ..metals_in_a_pair,
    results: [
      "Up,Cd,dissolved,0.13,mg/L,0.1,B1", "Up,Cd,total,0.1,ug/L,0.1,B1",
      "Up-2,Cd,dissolved,0.1,ug/L,0.1,B1", "Up-2,Cd,total,0.1,ug/L,0.1,B1",
    ],
  }

  with_month(given, () => {
    write_tolerances(["Cd,,,,2"])
    run = run_command("{check} --tolerances tolerances.csv")
    expect advice_in(run.stdout) == ["Line 2: Likely unit mistake: read it as 0.13 ug/L"]
    expect run == saved_run("advice_by_an_allowance", exit_code: 1)
  })
}
