// Finds the rereadings that would mend each failed control, and those that would break another.
import ./controls { Control, Tolerances }
import ./month { Measurement }
import ./rereadings { Rereading }
import ./unit_yardsticks { Yardsticks, moves_toward }

// A rereading of the result on `line` that would mend a failed control.
pub data Candidate { line: Int, rereading: Rereading, support: Support }

// What bears a rereading out. Other samples are weak evidence, since an adit may really carry 1,000
// times as much as a clean stream.
pub type Support = nothing | other_samples | same_water

pub fn Candidate.is_borne_out(self) -> Bool { @support is not :nothing }

// It makes the detected result on `line`, which the control compares, 1,000 times larger or
// smaller.
pub spec fn is_about(rereading: Rereading, line: Int, control: Control) -> Bool {
  rereadings.is_one_step(rereading) and any each in control.compares() {
    each.line == line and each.reading.is_detected() and rereading.covers(each)
  }
}

pub spec fn partner_bears_out(line: Int, control: Control) -> Bool {
  control is :fractions(first, second) | :pair(first, second)
    and ((first.line == line and is_evidence(second))
      or (second.line == line and is_evidence(first)))
}

spec fn Candidate.has_its_support(self, failed: Control, yardsticks: Yardsticks) -> Bool {
  if @support is :same_water {
    partner_bears_out(@line, failed)
      or (yardsticks.total_by_dissolved_line.get(@line) is some(total) and is_evidence(total))
  }
}

pub spec fn is_evidence(other: Measurement) -> Bool {
  other.reading.is_detected() and other.reading.number > 0
}

pub fn candidates_by_failure(
  planned: [Control],
  yardsticks: Yardsticks,
  tolerances: Tolerances,
) -> List<List<Candidate>> {
  claim every candidates in result {
    every each in candidates {
      any control in planned {
        control.has_failed(tolerances)
          and each.rereading.passes(control, tolerances)
          and is_about(each.rereading, each.line, control)
          and each.has_its_support(control, yardsticks)
      }
    }
  }

  planned
    .filter(control => control.has_failed(tolerances))
    .map(control => find_candidates(control, yardsticks, tolerances))
}

// Returns how many failures each rereading was proposed for.
pub fn count_proposals(by_failure: [List<Candidate>]) -> Map<Rereading, Int> {
  claim every rereading: Rereading {
    result.has(rereading) == any candidates in by_failure {
      any each in candidates { each.rereading == rereading }
    }
  }

  var counts = Map<Rereading, Int>()
  for at, candidates in by_failure {
    for index, candidate in candidates {
      invariant every rereading: Rereading {
        counts.has(rereading)
          == ((any done in by_failure[..at] {
            any each in done { each.rereading == rereading }
          }) or any each in candidates[..index] { each.rereading == rereading })
      }

      counts.increment(candidate.rereading)
    }
  }

  counts
}

// Dividing by 1,000 would mend any dissolved amount that's a little over its total, and many a
// balance by chance. So a rereading also has to bring the result nearer to its yardstick.
fn find_candidates(
  failed: Control,
  yardsticks: Yardsticks,
  tolerances: Tolerances,
) -> List<Candidate> {
  claim every each in result {
    is_about(each.rereading, each.line, failed) and each.rereading.passes(failed, tolerances)
  }

  claim every each in result { each.has_its_support(failed, yardsticks) }

  var candidates = List<Candidate>()
  for measurement in failed.compares() {
    invariant every each in candidates {
      is_about(each.rereading, each.line, failed) and each.rereading.passes(failed, tolerances)
    }

    invariant every each in candidates { each.has_its_support(failed, yardsticks) }

    // A large enough detection limit would excuse anything, so that it does is no evidence.
    if not measurement.reading.is_detected() { continue }
    for rereading in rereadings.covering(measurement) {
      if not rereading.passes(failed, tolerances) { continue }
      in_same_water = yardsticks.in_same_water(measurement, rereading, failed)
      yardstick = in_same_water else yardsticks.middling(measurement, rereading)
      if yardstick is some(other) and not moves_toward(rereading, measurement, other) { continue }
      support: Support = match yardstick {
        some(other) if other.reading.span().low > 0 => if in_same_water is none {
          :other_samples
        } else {
          :same_water
        }
        else => :nothing
      }

      candidates.push(Candidate { line: measurement.line, rereading, support })
    }
  }

  candidates
}

// Returns the rereadings in `proposed` that would make a control fail that now passes.
pub fn find_harmful(
  proposed: Map<Rereading, Int>,
  planned: [Control],
  tolerances: Tolerances,
) -> Set<Rereading> {
  proved require every rereading, _ in proposed { rereadings.is_one_step(rereading) }
  claim every control in planned {
    every rereading, _ in proposed {
      control.has_failed(tolerances)
        or result.has(rereading)
        or rereading.passes(control, tolerances)
    }
  }

  var harmful = Set<Rereading>()
  for at, control in planned {
    if control.has_failed(tolerances) { continue }
    touching = control.compares().flat_map(rereadings.covering)
    prove every each, _ in proposed {
      touching.has(each) or control.compares().all(compared => not each.covers(compared))
    }

    prove every each, _ in proposed { touching.has(each) or each.passes(control, tolerances) }
    for index, rereading in touching {
      invariant every done in planned[..at] {
        every each, _ in proposed {
          done.has_failed(tolerances) or harmful.has(each) or each.passes(done, tolerances)
        }
      }

      invariant every each in touching[..index] {
        not proposed.has(each) or harmful.has(each) or each.passes(control, tolerances)
      }

      if proposed.has(rereading) and not rereading.passes(control, tolerances) {
        harmful.add(rereading)
      }
    }
  }

  harmful
}
