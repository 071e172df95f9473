// Looks for a wrong unit behind each failed comparison. What it finds is only advice.
import ./controls { Control, Tolerances }
import ./month { Measurement }
import ./rereadings { Rereading }
import ./unit_search { Candidate, Support }
import ./unit_yardsticks { Yardsticks }

pub data Mistake { rereading: Rereading, is_likely: Bool }

// One of the best explanations of a failure. It has a rival if `best_of` leaves any other.
data Suspect { rereading: Rereading, support: Support, has_rival: Bool }

// The whole rule for "likely". One failed control can't settle which of its results is wrong, so
// the suspect has to mend two that its own result is in. Any such failure counts, even one that
// wouldn't have suggested this unit.
fn Suspect.is_likely(self, own_failures: [read Control], tolerances: Tolerances) -> Bool {
  claim result
    == (@is_singled_out() and any first in own_failures {
      any second in own_failures {
        first != second
          and @rereading.passes(first, tolerances)
          and @rereading.passes(second, tolerances)
      }
    })

  if not @is_singled_out() { return false }
  mended = own_failures.filter(control => @rereading.passes(control, tolerances))
  mended.any(control => control != mended[0])
}

// Nothing else explains its failure as well, and a result from the same water bears it out.
fn Suspect.is_singled_out(self) -> Bool { not @has_rival and @support is :same_water }

// Returns at most one mistake for each result, by its line.
pub fn find(
  measurements: [Measurement],
  planned: [Control],
  tolerances: Tolerances,
) -> Map<Int, Mistake> {
  // **Advice on units.** It mends a control that failed, and breaks none that passed.
  claim every line, mistake in result {
    any control in planned {
      control.has_failed(tolerances)
        and mistake.rereading.passes(control, tolerances)
        and unit_search.is_about(mistake.rereading, line, control)
    }
  }

  claim every _, mistake in result {
    every control in planned {
      control.has_failed(tolerances) or mistake.rereading.passes(control, tolerances)
    }
  }

  // **Likely mistakes.** Only the same water makes one likely, never other samples alone.
  claim every line, mistake in result {
    if mistake.is_likely { same_water_bears_out(line, planned, tolerances) }
  }

  // One failure never does: it has to mend two that this very result is in.
  claim every line, mistake in result {
    if mistake.is_likely { mends_two(mistake.rereading, line, planned, tolerances) }
  }

  by_failure =
    unit_search.candidates_by_failure(planned, Yardsticks.of(measurements, planned), tolerances)
  proposed = unit_search.count_proposals(by_failure)
  harmful = unit_search.find_harmful(proposed, planned, tolerances)
  suspects = choose(by_failure, proposed, harmful)
  prove every line, suspect in suspects {
    any control in planned {
      control.has_failed(tolerances)
        and suspect.rereading.passes(control, tolerances)
        and unit_search.is_about(suspect.rereading, line, control)
    }
  }

  prove every line, suspect in suspects {
    if suspect.support is :same_water { same_water_bears_out(line, planned, tolerances) }
  }

  mistakes = judge(suspects, planned, tolerances)
  prove every _, mistake in mistakes {
    proposed.has(mistake.rereading) and not harmful.has(mistake.rereading)
  }

  mistakes
}

spec fn mends_two(
  rereading: Rereading,
  line: Int,
  planned: [Control],
  tolerances: Tolerances,
) -> Bool {
  any first in planned {
    any second in planned {
      first != second
        and mends(rereading, line, first, tolerances)
        and mends(rereading, line, second, tolerances)
    }
  }
}

spec fn mends(rereading: Rereading, line: Int, control: Control, tolerances: Tolerances) -> Bool {
  is_own_failure(control, line, tolerances) and rereading.passes(control, tolerances)
}

spec fn is_own_failure(control: Control, line: Int, tolerances: Tolerances) -> Bool {
  control.compares().any(each => each.line == line) and control.has_failed(tolerances)
}

// The evidence is the result's own total, or its partner in a control that failed.
spec fn same_water_bears_out(line: Int, planned: [Control], tolerances: Tolerances) -> Bool {
  any control in planned {
    (control is :fractions(dissolved, total)
        and dissolved.line == line
        and unit_search.is_evidence(total))
      or (control.has_failed(tolerances) and unit_search.partner_bears_out(line, control))
  }
}

// Returns one suspect for each result that any failure blames. If several do, the last that singles
// it out decides, or else the first of all.
fn choose(
  by_failure: [List<Candidate>],
  times_proposed: Map<Rereading, Int>,
  harmful: Set<Rereading>,
) -> Map<Int, Suspect> {
  claim are_harmless_candidates(result, by_failure, harmful)

  var suspects = Map<Int, Suspect>()
  for candidates in by_failure {
    best = best_of(candidates.filter(each => not harmful.has(each.rereading)), times_proposed)
    for each in best {
      suspect = Suspect {
        rereading: each.rereading,
        support: each.support,
        has_rival: best.size > 1,
      }

      if suspect.is_singled_out() or not suspects.has(each.line) { suspects[each.line] = suspect }
    }
  }

  suspects
}

spec fn are_harmless_candidates(
  suspects: Map<Int, Suspect>,
  by_failure: [List<Candidate>],
  harmful: Set<Rereading>,
) -> Bool {
  every line, suspect in suspects {
    not harmful.has(suspect.rereading) and any candidates in by_failure {
      any each in candidates {
        each.line == line
          and each.rereading == suspect.rereading
          and each.support == suspect.support
      }
    }
  }
}

// Returns each suspect as advice that's either likely or just possible.
fn judge(
  suspects: Map<Int, Suspect>,
  planned: [Control],
  tolerances: Tolerances,
) -> Map<Int, Mistake> {
  claim every line, _ in suspects { result.has(line) }
  claim every line, mistake in result {
    suspects.get(line) is some(suspect)
      and mistake.rereading == suspect.rereading
      and mistake.is_likely
        == (not suspect.has_rival
          and suspect.support is :same_water
          and mends_two(suspect.rereading, line, planned, tolerances))
  }

  failures = failures_by_line(suspects, planned, tolerances)
  var mistakes = Map<Int, Mistake>()
  for line, suspect in suspects {
    invariant every done, mistake in mistakes {
      suspects.get(done) is some(each)
        and mistake.rereading == each.rereading
        and mistake.is_likely
          == (each.is_singled_out() and mends_two(each.rereading, done, planned, tolerances))
    }

    is_likely = failures.get(line) is some(own) and suspect.is_likely(own, tolerances)
    mistakes[line] = Mistake { rereading: suspect.rereading, is_likely }
  }

  mistakes
}

// Returns the failed controls that compare each suspect's result.
fn failures_by_line(
  suspects: Map<Int, Suspect>,
  planned: [Control],
  tolerances: Tolerances,
) -> Map<Int, List<read Control>> {
  claim every line: Int, control: Control {
    is_listed(result, line, control)
      == (suspects.has(line) and planned.has(control) and is_own_failure(control, line, tolerances))
  }

  var failures = Map<Int, List<read Control>>()
  for at, control in planned {
    invariant every line: Int, other: Control {
      is_listed(failures, line, other)
        == (suspects.has(line)
          and planned[..at].has(other)
          and is_own_failure(other, line, tolerances))
    }

    if not control.has_failed(tolerances) { continue }
    compared = control.compares()
    spec before = failures
    for index, each in compared {
      invariant every line: Int, other: Control {
        is_listed(failures, line, other)
          == (is_listed(before, line, other)
            or (other == control
              and suspects.has(line)
              and compared[..index].any(done => done.line == line)))
      }

      if suspects.has(each.line) { failures.get_or_insert(each.line, []).push(control) }
    }
  }

  failures
}

spec fn is_listed(failures: Map<Int, List<read Control>>, line: Int, control: Control) -> Bool {
  failures.get(line) is some(own) and own.has(control)
}

// Prefers an explanation that's borne out. Of those, one may be simplest because it needs the
// fewest labels to be wrong, and another because it explains the most failures. If they blame
// different results, neither rules the other out.
fn best_of(candidates: [Candidate], times_proposed: Map<Rereading, Int>) -> List<Candidate> {
  claim every candidate in result { candidates.has(candidate) }

  narrowest = least_by(candidates, each => (not each.is_borne_out(), breadth(each)))
  fullest = least_by(
    candidates,
    each => (not each.is_borne_out(), -times_proposed[each.rereading], breadth(each)),
  )
  narrowest + fullest.filter(rival => narrowest.all(each => each.line != rival.line))
}

fn least_by<K: Ordered + Plain>(
  candidates: [Candidate],
  rank: fn(Candidate) -> K,
) -> List<Candidate> {
  claim every candidate in result { candidates.has(candidate) }

  least = candidates.map(rank).min() else return []
  candidates.filter(candidate => rank(candidate) == least)
}

fn breadth(candidate: Candidate) -> Int {
  match candidate.rereading.scope {
    :line(_) => 0
    :sample(_) => 1
    :batch(_) => 2
  }
}
