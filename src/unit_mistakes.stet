// Looks for a wrong unit behind each failed comparison. What it finds is only advice.
import ./controls { Control, Tolerances }
import ./month { Measurement }
import ./rereadings { Rereading }
import ./unit_yardsticks { Yardsticks, moves_toward }

// It's likely if nothing else explains a failure, a result from the same water bears it out, and it
// mends two of its own result's failures.
pub data Mistake { rereading: Rereading, is_likely: Bool }

// A rereading of the result on `line` that would mend a failed control.
data Candidate { line: Int, rereading: Rereading, support: Support }

// What bears a rereading out. Other samples are weak evidence, since an adit may really carry 1,000
// times as much as a clean stream.
type Support = nothing | other_samples | same_water

fn Candidate.is_borne_out(self) -> Bool { @support is not :nothing }

// Returns at most one mistake for each result, by its line.
pub fn find(
  measurements: [Measurement],
  planned: [Control],
  tolerances: Tolerances,
) -> Map<Int, Mistake> {
  // **Advice on units.** It mends a control that failed, and breaks none that passed.
  claim every line, mistake in result {
    any control in planned {
      control.has_failed(tolerances)
        and mistake.rereading.passes(control, tolerances)
        and is_about(mistake.rereading, line, control)
    }
  }

  claim every _, mistake in result {
    every control in planned {
      control.has_failed(tolerances) or mistake.rereading.passes(control, tolerances)
    }
  }

  // **Likely mistakes.** Only the same water makes one likely, never other samples alone.
  claim every line, mistake in result {
    if mistake.is_likely { same_water_bears_out(line, planned, tolerances) }
  }

  // One failure never does: it has to mend two that this very result is in.
  claim every line, mistake in result {
    if mistake.is_likely { mends_two(mistake.rereading, line, planned, tolerances) }
  }

  by_failure = candidates_by_failure(planned, Yardsticks.of(measurements, planned), tolerances)
  proposed = proposals(by_failure)
  harmful = find_harmful(proposed, planned, tolerances)
  mistakes = demote_unconfirmed(choose(by_failure, harmful), planned, tolerances)
  prove are_harmless_candidates(mistakes, by_failure, harmful)
  prove every _, mistake in mistakes {
    proposed.has(mistake.rereading) and not harmful.has(mistake.rereading)
  }

  mistakes
}

// It makes the detected result on `line`, which the control compares, 1,000 times larger or
// smaller.
spec fn is_about(rereading: Rereading, line: Int, control: Control) -> Bool {
  rereadings.is_one_step(rereading) and any each in control.compares() {
    each.line == line and each.reading.is_detected and rereading.covers(each)
  }
}

spec fn mends_two(
  rereading: Rereading,
  line: Int,
  planned: [Control],
  tolerances: Tolerances,
) -> Bool {
  any first in planned {
    any second in planned {
      first != second
        and mends(rereading, line, first, tolerances)
        and mends(rereading, line, second, tolerances)
    }
  }
}

spec fn mends(rereading: Rereading, line: Int, control: Control, tolerances: Tolerances) -> Bool {
  control.compares().any(each => each.line == line)
    and control.has_failed(tolerances)
    and rereading.passes(control, tolerances)
}

// The evidence is the result's own total, or its partner in a control that failed.
spec fn same_water_bears_out(line: Int, planned: [Control], tolerances: Tolerances) -> Bool {
  any control in planned {
    (control is :fractions(dissolved, total) and dissolved.line == line and is_evidence(total))
      or (control.has_failed(tolerances) and partner_bears_out(line, control))
  }
}

spec fn partner_bears_out(line: Int, control: Control) -> Bool {
  control is :fractions(first, second) | :pair(first, second)
    and ((first.line == line and is_evidence(second))
      or (second.line == line and is_evidence(first)))
}

spec fn Candidate.has_its_support(self, failed: Control, yardsticks: Yardsticks) -> Bool {
  if @support is :same_water {
    partner_bears_out(@line, failed)
      or (yardsticks.total_by_dissolved_line.get(@line) is some(total) and is_evidence(total))
  }
}

spec fn is_evidence(other: Measurement) -> Bool {
  other.reading.is_detected and other.reading.number > 0
}

fn candidates_by_failure(
  planned: [Control],
  yardsticks: Yardsticks,
  tolerances: Tolerances,
) -> List<List<Candidate>> {
  claim every candidates in result {
    every each in candidates {
      any control in planned {
        control.has_failed(tolerances)
          and each.rereading.passes(control, tolerances)
          and is_about(each.rereading, each.line, control)
          and each.has_its_support(control, yardsticks)
      }
    }
  }

  planned
    .filter(control => control.has_failed(tolerances))
    .map(control => find_candidates(control, yardsticks, tolerances))
}

fn proposals(by_failure: [List<Candidate>]) -> Set<Rereading> {
  claim every rereading: Rereading {
    result.has(rereading) == any candidates in by_failure {
      any each in candidates { each.rereading == rereading }
    }
  }

  Set.of(by_failure.flat_map(candidates => candidates.map(each => each.rereading)))
}

fn choose(by_failure: [List<Candidate>], harmful: Set<Rereading>) -> Map<Int, Mistake> {
  claim are_harmless_candidates(result, by_failure, harmful)

  mended = count_mended(by_failure)
  var mistakes = Map<Int, Mistake>()
  for candidates in by_failure {
    best = best_of(candidates.filter(each => not harmful.has(each.rereading)), mended)
    for candidate in best {
      is_likely = best.size == 1 and candidate.support is :same_water
      if is_likely or not mistakes.has(candidate.line) {
        mistakes[candidate.line] = Mistake { rereading: candidate.rereading, is_likely }
      }
    }
  }

  mistakes
}

spec fn are_harmless_candidates(
  mistakes: Map<Int, Mistake>,
  by_failure: [List<Candidate>],
  harmful: Set<Rereading>,
) -> Bool {
  every line, mistake in mistakes {
    not harmful.has(mistake.rereading) and any candidates in by_failure {
      any each in candidates {
        each.line == line
          and each.rereading == mistake.rereading
          and if mistake.is_likely { each.support is :same_water }
      }
    }
  }
}

// One failed control can't settle which of its results is wrong, so likely advice needs a second.
fn demote_unconfirmed(
  mistakes: Map<Int, Mistake>,
  planned: [Control],
  tolerances: Tolerances,
) -> Map<Int, Mistake> {
  // The same results get the same advice.
  claim every line, _ in mistakes { result.has(line) }
  claim every line, mistake in result {
    mistakes.get(line) is some(chosen)
      and mistake.rereading == chosen.rereading
      and mistake.is_likely
        == (chosen.is_likely and mends_two(chosen.rereading, line, planned, tolerances))
  }

  mended = find_mended(mistakes, planned, tolerances)
  prove every control in planned {
    every line, mistake in mistakes {
      if mistake.is_likely and mends(mistake.rereading, line, control, tolerances) {
        mended.has(Mended { control, line })
      }
    }
  }

  confirmed = lines_in_two(mended)
  prove every line, mistake in mistakes {
    confirmed.has(line)
      == (mistake.is_likely and mends_two(mistake.rereading, line, planned, tolerances))
  }

  var demoted = Map<Int, Mistake>()
  for line, mistake in mistakes {
    invariant every done, each in demoted {
      mistakes.get(done) is some(chosen)
        and each.rereading == chosen.rereading
        and each.is_likely == confirmed.has(done)
    }

    demoted[line] = Mistake { ..mistake, is_likely: confirmed.has(line) }
  }

  demoted
}

// A failed control that the likely advice on one of its own results would mend.
data Mended { control: Control, line: Int }

fn find_mended(
  mistakes: Map<Int, Mistake>,
  planned: [Control],
  tolerances: Tolerances,
) -> List<Mended> {
  claim are_all_mended(result, mistakes, planned, tolerances)

  var mended = List<Mended>()
  for at, control in planned {
    invariant are_all_mended(mended, mistakes, planned[..at], tolerances)

    if not control.has_failed(tolerances) { continue }
    lines = control.compares()
      .map(each => each.line)
      .filter(
        line => mistakes.get(line) is some(mistake)
          and mistake.is_likely
          and mistake.rereading.passes(control, tolerances)
      )
    prove every line, mistake in mistakes {
      lines.has(line) == (mistake.is_likely and mends(mistake.rereading, line, control, tolerances))
    }

    found = lines.map(line => Mended { control, line })
    prove every each: Mended {
      found.has(each) == (each.control == control and lines.has(each.line))
    }

    mended += found
  }

  mended
}

spec fn are_all_mended(
  mended: [Mended],
  mistakes: Map<Int, Mistake>,
  planned: [Control],
  tolerances: Tolerances,
) -> Bool {
  every each: Mended {
    mended.has(each)
      == (planned.has(each.control)
        and mistakes.get(each.line) is some(mistake)
        and mistake.is_likely
        and mends(mistake.rereading, each.line, each.control, tolerances))
  }
}

fn lines_in_two(mended: [Mended]) -> Set<Int> {
  claim every line: Int { result.has(line) == is_in_two(line, mended) }

  var first_by_line = Map<Int, Control>(), lines = Set<Int>()
  for at, each in mended {
    invariant every line, control in first_by_line { mended[..at].has(Mended { control, line }) }
    invariant every done in mended[..at] {
      first_by_line.get(done.line) is some(first)
        and (first == done.control or lines.has(done.line))
    }

    invariant every line in lines { is_in_two(line, mended) }

    if first_by_line.get_or_insert(each.line, each.control) != each.control { lines.add(each.line) }
  }

  lines
}

spec fn is_in_two(line: Int, mended: [Mended]) -> Bool {
  any a in mended {
    any b in mended { a.line == line and b.line == line and a.control != b.control }
  }
}

// Returns how many failures each rereading explains.
fn count_mended(by_failure: [List<Candidate>]) -> Map<Rereading, Int> {
  var counts = Map<Rereading, Int>()
  for candidates in by_failure {
    for candidate in candidates { counts.increment(candidate.rereading) }
  }

  counts
}

// Prefers an explanation that's borne out. Of those, one may be simplest because it needs the
// fewest labels to be wrong, and another because it explains the most failures. If they blame
// different results, neither rules the other out.
fn best_of(candidates: [Candidate], mended: Map<Rereading, Int>) -> List<Candidate> {
  claim every candidate in result { candidates.has(candidate) }

  narrowest = least_by(candidates, each => (not each.is_borne_out(), breadth(each)))
  fullest =
    least_by(candidates, each => (not each.is_borne_out(), -mended[each.rereading], breadth(each)))
  narrowest + fullest.filter(rival => narrowest.all(each => each.line != rival.line))
}

fn least_by<K: Ordered + Plain>(
  candidates: [Candidate],
  rank: fn(Candidate) -> K,
) -> List<Candidate> {
  claim every candidate in result { candidates.has(candidate) }

  least = candidates.map(rank).min() else return []
  candidates.filter(candidate => rank(candidate) == least)
}

fn breadth(candidate: Candidate) -> Int {
  match candidate.rereading.scope {
    :line(_) => 0
    :sample(_) => 1
    :batch(_) => 2
  }
}

// Dividing by 1,000 would mend any dissolved amount that's a little over its total, and many a
// balance by chance. So a rereading also has to bring the result nearer to its yardstick.
fn find_candidates(
  failed: Control,
  yardsticks: Yardsticks,
  tolerances: Tolerances,
) -> List<Candidate> {
  claim every each in result {
    is_about(each.rereading, each.line, failed) and each.rereading.passes(failed, tolerances)
  }

  claim every each in result { each.has_its_support(failed, yardsticks) }

  var candidates = List<Candidate>()
  for measurement in failed.compares() {
    invariant every each in candidates {
      is_about(each.rereading, each.line, failed) and each.rereading.passes(failed, tolerances)
    }

    invariant every each in candidates { each.has_its_support(failed, yardsticks) }

    // A large enough detection limit would excuse anything, so that it does is no evidence.
    if not measurement.reading.is_detected { continue }
    for rereading in rereadings.covering(measurement) {
      if not rereading.passes(failed, tolerances) { continue }
      in_same_water = yardsticks.in_same_water(measurement, rereading, failed)
      yardstick = in_same_water else yardsticks.middling(measurement, rereading)
      if yardstick is some(other) and not moves_toward(rereading, measurement, other) { continue }

      support: Support = match yardstick {
        some(other) if other.reading.span().low > 0 => if in_same_water is none {
          :other_samples
        } else {
          :same_water
        }
        else => :nothing
      }

      candidates.push(Candidate { line: measurement.line, rereading, support })
    }
  }

  candidates
}

// Returns those of `proposed` that would make a control fail that now passes.
fn find_harmful(
  proposed: Set<Rereading>,
  planned: [Control],
  tolerances: Tolerances,
) -> Set<Rereading> {
  proved require every rereading in proposed { rereadings.is_one_step(rereading) }
  claim every control in planned {
    every rereading in proposed {
      control.has_failed(tolerances)
        or result.has(rereading)
        or rereading.passes(control, tolerances)
    }
  }

  var harmful = Set<Rereading>()
  for at, control in planned {
    invariant every done in planned[..at] {
      every each in proposed {
        done.has_failed(tolerances) or harmful.has(each) or each.passes(done, tolerances)
      }
    }

    if control.has_failed(tolerances) { continue }
    touching = control.compares().flat_map(rereadings.covering)
    prove every each in proposed {
      touching.has(each) or control.compares().all(compared => not each.covers(compared))
    }

    prove every each in proposed { touching.has(each) or each.passes(control, tolerances) }
    for index, rereading in touching {
      invariant every done in planned[..at] {
        every each in proposed {
          done.has_failed(tolerances) or harmful.has(each) or each.passes(done, tolerances)
        }
      }

      invariant every each in touching[..index] {
        not proposed.has(each) or harmful.has(each) or each.passes(control, tolerances)
      }

      if proposed.has(rereading) and not rereading.passes(control, tolerances) {
        harmful.add(rereading)
      }
    }
  }

  harmful
}
