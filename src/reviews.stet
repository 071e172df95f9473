// Runs a month's controls, and traces each failure to the results that it weakens.
import ./controls { Control, Tolerances }
import ./month { Measurement, Month, are_unambiguous }
import ./plans { Plan }
import ./unit_mistakes { Mistake }

// `lines` identifies the results that it weakens.
pub data Failure { control: Control, lines: List<Int> }

// Each cause is a position in the review's failures.
pub data Doubt { measurement: Measurement, causes: List<Int> }

pub data Review {
  result_count: Int,
  plan: Plan,
  failures: List<Failure>,
  doubts: List<Doubt>,
  mistakes_by_line: Map<Int, Mistake>,
}

pub fn Review.of(month: Month, tolerances: Tolerances) -> Review {
  proved require are_unambiguous(month.measurements)

  plan = Plan.of(month)
  failures = find_failures(plan.controls, tolerances)
  doubts = find_doubts(month.measurements, failures)
  mistakes_by_line = unit_mistakes.find(month.measurements, plan.controls, tolerances)
  Review { result_count: month.measurements.size, plan, failures, doubts, mistakes_by_line }
}

fn find_failures(planned: [Control], tolerances: Tolerances) -> List<Failure> {
  // **No failure is lost or made up.**
  claim every control in planned {
    control.has_failed(tolerances) == result.any(failure => failure.control == control)
  }

  planned.filter(control => control.has_failed(tolerances)).map(control => Failure {
    control,
    lines: control.weakens(tolerances).map(each => each.line).sorted(),
  })
}

fn find_doubts(measurements: [Measurement], failures: [Failure]) -> List<Doubt> {
  // **Tracing.** Every result that a failure weakens is listed, with that failure as a cause.
  claim every measurement in measurements {
    every at in 0..failures.size {
      if failures[at].lines.has(measurement.line) {
        any doubt in result {
          doubt.measurement.line == measurement.line and doubt.causes.has(at)
        }
      }
    }
  }

  // No result is listed without a cause, or blamed on a failure that doesn't weaken it.
  claim every doubt in result { are_causes(doubt.causes, doubt.measurement.line, failures) }

  causes = causes_by_line(failures)
  measurements.filter_map(measurement => Doubt {
    measurement,
    causes: try causes.get(measurement.line),
  })
}

spec fn are_causes(causes: [Int], line: Int, failures: [Failure]) -> Bool {
  causes.size > 0
    and every at in causes { 0 <= at < failures.size and failures[at].lines.has(line) }
}

spec fn is_recorded(causes: Map<Int, List<Int>>, line: Int, at: Int) -> Bool {
  causes.get(line) is some(found) and found.has(at)
}

fn causes_by_line(failures: [Failure]) -> Map<Int, List<Int>> {
  claim every line, found in result { are_causes(found, line, failures) }
  claim every at in 0..failures.size {
    every line in failures[at].lines { is_recorded(result, line, at) }
  }

  var causes = Map<Int, List<Int>>()
  for at, failure in failures {
    invariant every key, found in causes { are_causes(found, key, failures) }
    invariant every done in 0..at {
      every key in failures[done].lines { is_recorded(causes, key, done) }
    }

    for index, line in failure.lines {
      invariant every key, found in causes { are_causes(found, key, failures) }
      invariant every done in 0..at {
        every key in failures[done].lines { is_recorded(causes, key, done) }
      }

      invariant every key in failure.lines[..index] { is_recorded(causes, key, at) }

      causes.get_or_insert(line, []).push(at)
    }
  }

  causes
}
