import cli
import io
import system
import ./blanks
import ./comparisons { Allowance, Percent }
import ./controls { Overrides, Tolerances }
import ./month { Month }
import ./report
import ./reviews { Review }
import ./sheets { Sheet }
import ./tables { Tables }

// Tests a month's laboratory results, and lists the doubtful ones with their causes. MONTH is a
// folder that holds samples.csv, batches.csv and results.csv. Exits with 1 if a control failed.
data Options {
  month: cli.File,
  constants: cli.File,  // the table of chemical constants
  balance: Percent = controls.defaults.balance,  // how far the ions may be out of balance
  duplicate: Percent = controls.defaults.duplicate,  // how far paired samples may differ
  dissolved: Percent = controls.defaults.dissolved,  // how far dissolved may exceed total
  blank_factor: blanks.Factor = controls.defaults.blank_factor,  // doubt up to N times a blank
  // pass results up to N detection limits apart
  allowance: Allowance = controls.defaults.allowance,
  tolerances: cli.File?,  // a table of tolerances for each substance
}

Options is cli.Cli {
  month as "MONTH",
  constants as "--constants FILE",
  balance as "--balance PERCENT",
  duplicate as "--duplicate PERCENT",
  dissolved as "--dissolved PERCENT",
  blank_factor as "--blank-factor N",
  allowance as "--allowance N",
  tolerances as "--tolerances FILE"
}

table Exit       | code: u8 {
  all_passed     | 0
  control_failed | 1
  bad_input      | 2
  output_lost    | 3
}

fn read_sheet(folder: cli.File, name: Str) -> Sheet {
  Sheet.decode(name, io.read("{folder.path()}/{name}"))
}

fn read_tables(options: Options) -> Tables {
  Tables {
    constants: Sheet.decode(options.constants.text(), io.read(options.constants.path())),
    samples: read_sheet(options.month, "samples.csv"),
    batches: read_sheet(options.month, "batches.csv"),
    results: read_sheet(options.month, "results.csv"),
  }
}

fn read_tolerances_file(options: Options, month: Month) -> Map<Text, Overrides> {
  claim if options.tolerances is none { succeeds and result.is_empty() }

  file = options.tolerances else return Map()
  sheet = Sheet.decode(file.text(), io.read(file.path()))
  tables.read_overrides(sheet, month.substances, options.constants.text())
}

fn stop(exit: Exit, message: Str) -> u8 {
  io.report(exit.code, "waterqc: {system.unquoted_line(message)}")
}

fn main() -> u8 {
  // **Options.** Each one sets its own tolerance.
  claim before Review.of(_, used) {
    any cli.read<Options>(_, _, _, _, _) returned given {
      used.balance == given.balance
        and used.dissolved == given.dissolved
        and used.duplicate == given.duplicate
        and used.blank_factor == given.blank_factor
        and used.allowance == given.allowance
    }
  }

  // Each substance's tolerances are those that were read.
  claim before Review.of(_, used) {
    any read_tolerances_file(_, _) returned found { used.by_substance == found }
  }

  // **Exit code.** After a review, it's 0 only if no control failed, and 1 only if one did.
  claim every Review.of(_, _) returned reviewed {
    result == 3 or result == if reviewed.failures.is_empty() { 0 } else { 1 }
  }

  // Apart from --help, it never gives a verdict without a review.
  claim if result == 0 or result == 1 { cli.read<Options> failed _ or Review.of returned _ }

  options = cli.read<Options>("waterqc") catch e { return cli.report(e) }
  month = read_tables(options).read() catch e { return stop(:bad_input, "{e}") }
  by_substance = read_tolerances_file(options, month) catch e { return stop(:bad_input, "{e}") }
  tolerances = Tolerances {
    balance: options.balance,
    dissolved: options.dissolved,
    duplicate: options.duplicate,
    blank_factor: options.blank_factor,
    allowance: options.allowance,
    by_substance,
  }

  review = Review.of(month, tolerances)
  io.with_stdout(add => add(report.write(review, tolerances))) catch e {
    return stop(:output_lost, "the report is incomplete: {e}")
  }

  if review.failures.is_empty() { Exit.all_passed.code } else { Exit.control_failed.code }
}
