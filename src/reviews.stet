// Runs a month's controls, and traces each failure to the results that it weakens.
import ./controls { Control, Tolerances }
import ./holding
import ./month { Measurement, Month, are_unambiguous }
import ./plans { Plan }
import ./unit_mistakes { Mistake }

// `lines` identifies the results that it weakens.
pub data Failure { control: Control, lines: List<Int> }

// Each cause is a position in the review's failures.
pub data Doubt { measurement: Measurement, causes: List<Int> }

// `excused` has the controls that passed only by their allowance. They weaken nothing.
pub data Review {
  result_count: Int,
  plan: Plan,
  failures: List<Failure>,
  excused: List<Control>,
  doubts: List<Doubt>,
  mistakes_by_line: Map<Int, Mistake>,
}

pub fn Review.of(month: Month, tolerances: Tolerances) -> Review {
  proved require are_unambiguous(month.measurements)

  // **Failures.** They're exactly the controls that the month allows and its results can't meet.
  claim every control: Control {
    has_control(result.failures, control)
      == (plans.is_due(control, month) and control.has_failed(tolerances))
  }

  // **Excused controls.** Every one that passed only by its allowance is listed, and no other.
  claim every control: Control {
    result.excused.has(control) == (plans.is_due(control, month) and control.is_excused(tolerances))
  }

  // **Late results.** Whatever a missing time of day was, a late one fails or is listed.
  claim every each in month.measurements {
    if each.sample.sampled_at is some(sampled_at)
        and holding.can_be_late(sampled_at, each.batch.analyzed_at, each.substance.holding_time) {
      has_control(result.failures, :holding_time(each))
        or (each.substance.holding_time is some(limit)
          and result.plan.caveats.has(:may_be_late(each, sampled_at, limit)))
    }
  }

  // **Lines.** Each failure names the results that it weakens, and no other line.
  claim every failure in result.failures {
    every line: Int {
      failure.lines.has(line) == any each in month.measurements {
        each.line == line and failure.control.reaches(each, tolerances)
      }
    }
  }

  // **Doubts.** A result is listed with a failure as its cause exactly when that weakens it.
  claim every each in month.measurements {
    every at in 0..result.failures.size {
      result.blames(each, at) == result.failures[at].control.reaches(each, tolerances)
    }
  }

  // Whatever is listed is one of the month's results, and has a cause among the failures.
  claim every doubt in result.doubts {
    month.measurements.has(doubt.measurement)
      and are_causes(doubt.causes, doubt.measurement.line, result.failures)
  }

  // **A blank's reach.** It never casts doubt on another substance, or on another batch.
  claim every doubt in result.doubts {
    every at in doubt.causes {
      if result.failures.get(at) is some(failure) and failure.control is :blank(blank, _) {
        doubt.measurement.substance.name == blank.substance.name
          and doubt.measurement.batch.name == blank.batch.name
      }
    }
  }

  plan = Plan.of(month)
  failures = find_failures(plan.controls, tolerances)
  prove every failure in failures {
    every each: Measurement {
      if failure.control.reaches(each, tolerances) { month.measurements.has(each) }
    }
  } by {
    plans.reaches_only_the_month(failure.control, month, tolerances)
  }

  excused = plan.controls.filter(control => control.is_excused(tolerances))
  doubts = find_doubts(month.measurements, failures)
  mistakes_by_line = unit_mistakes.find(month.measurements, plan.controls, tolerances)
  Review {
    result_count: month.measurements.size,
    plan,
    failures,
    excused,
    doubts,
    mistakes_by_line,
  }
}

spec fn has_control(failures: [Failure], control: Control) -> Bool {
  failures.any(failure => failure.control == control)
}

pub proof fn nothing_is_excused_silently(
  month: Month,
  control: Control,
  given: Tolerances,
  strict: Tolerances,
) {
  require are_unambiguous(month.measurements), controls.is_without_allowances(strict, given)

  // **Never silently.** What would fail with no allowances is what still fails, and what's listed.
  claim if Review.of(month, strict) returns without and Review.of(month, given) returns review {
    has_control(without.failures, control)
      == (has_control(review.failures, control) or review.excused.has(control))
  }

  controls.allowances_only_excuse(control, given, strict)
}

spec fn Review.blames(self, measurement: Measurement, failure_at: Int) -> Bool {
  any doubt in @doubts {
    doubt.measurement == measurement and doubt.causes.has(failure_at)
  }
}

fn find_failures(planned: [Control], tolerances: Tolerances) -> List<Failure> {
  // **No failure is lost or made up.**
  claim every control in planned {
    control.has_failed(tolerances) == has_control(result, control)
  }

  claim every failure in result { planned.has(failure.control) }
  claim every failure in result {
    every line: Int {
      failure.lines.has(line) == any each: Measurement {
        each.line == line and failure.control.reaches(each, tolerances)
      }
    }
  }

  planned
    .filter(control => control.has_failed(tolerances))
    .map(control => Failure { control, lines: weakened_lines(control, tolerances) })
}

fn weakened_lines(control: Control, tolerances: Tolerances) -> List<Int> {
  claim every line: Int {
    result.has(line)
      == any each: Measurement { each.line == line and control.reaches(each, tolerances) }
  }

  control.weakens(tolerances).map(each => each.line).sorted()
}

fn find_doubts(measurements: [Measurement], failures: [Failure]) -> List<Doubt> {
  // **Tracing.** Every result that a failure weakens is listed, with that failure as a cause.
  claim every measurement in measurements {
    every at in 0..failures.size {
      if failures[at].lines.has(measurement.line) {
        any doubt in result {
          doubt.measurement.line == measurement.line and doubt.causes.has(at)
        }
      }
    }
  }

  // No result is listed without a cause, or blamed on a failure that doesn't weaken it.
  claim every doubt in result { are_causes(doubt.causes, doubt.measurement.line, failures) }

  claim every doubt in result { measurements.has(doubt.measurement) }

  causes = causes_by_line(failures)
  measurements.filter_map(measurement => Doubt {
    measurement,
    causes: try causes.get(measurement.line),
  })
}

spec fn are_causes(causes: [Int], line: Int, failures: [Failure]) -> Bool {
  causes.size > 0
    and every at in causes { 0 <= at < failures.size and failures[at].lines.has(line) }
}

spec fn is_recorded(causes: Map<Int, List<Int>>, line: Int, at: Int) -> Bool {
  causes.get(line) is some(found) and found.has(at)
}

fn causes_by_line(failures: [Failure]) -> Map<Int, List<Int>> {
  claim every line, found in result { are_causes(found, line, failures) }
  claim every at in 0..failures.size {
    every line in failures[at].lines { is_recorded(result, line, at) }
  }

  var causes = Map<Int, List<Int>>()
  for at, failure in failures {
    invariant every key, found in causes { are_causes(found, key, failures) }
    invariant every done in 0..at {
      every key in failures[done].lines { is_recorded(causes, key, done) }
    }

    for index, line in failure.lines {
      invariant every key, found in causes { are_causes(found, key, failures) }
      invariant every done in 0..at {
        every key in failures[done].lines { is_recorded(causes, key, done) }
      }

      invariant every key in failure.lines[..index] { is_recorded(causes, key, at) }

      causes.get_or_insert(line, []).push(at)
    }
  }

  causes
}
