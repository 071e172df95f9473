// Looks for a wrong unit behind each failed comparison. What it finds is only advice.
import ./controls { Control, Tolerances }
import ./month { Measurement }
import ./rereadings { Rereading }
import ./unit_search { Candidate }
import ./unit_yardsticks { Yardsticks }

// It's likely if nothing else explains a failure, a result from the same water bears it out, and it
// mends two of its own result's failures.
pub data Mistake { rereading: Rereading, is_likely: Bool }

// Returns at most one mistake for each result, by its line.
pub fn find(
  measurements: [Measurement],
  planned: [Control],
  tolerances: Tolerances,
) -> Map<Int, Mistake> {
  // **Advice on units.** It mends a control that failed, and breaks none that passed.
  claim every line, mistake in result {
    any control in planned {
      control.has_failed(tolerances)
        and mistake.rereading.passes(control, tolerances)
        and unit_search.is_about(mistake.rereading, line, control)
    }
  }

  claim every _, mistake in result {
    every control in planned {
      control.has_failed(tolerances) or mistake.rereading.passes(control, tolerances)
    }
  }

  // **Likely mistakes.** Only the same water makes one likely, never other samples alone.
  claim every line, mistake in result {
    if mistake.is_likely { same_water_bears_out(line, planned, tolerances) }
  }

  // One failure never does: it has to mend two that this very result is in.
  claim every line, mistake in result {
    if mistake.is_likely { mends_two(mistake.rereading, line, planned, tolerances) }
  }

  by_failure =
    unit_search.candidates_by_failure(planned, Yardsticks.of(measurements, planned), tolerances)
  proposed = unit_search.proposals(by_failure)
  harmful = unit_search.find_harmful(proposed, planned, tolerances)
  mistakes = demote_unconfirmed(choose(by_failure, harmful), planned, tolerances)
  prove are_harmless_candidates(mistakes, by_failure, harmful)
  prove every _, mistake in mistakes {
    proposed.has(mistake.rereading) and not harmful.has(mistake.rereading)
  }

  mistakes
}

spec fn mends_two(
  rereading: Rereading,
  line: Int,
  planned: [Control],
  tolerances: Tolerances,
) -> Bool {
  any first in planned {
    any second in planned {
      first != second
        and mends(rereading, line, first, tolerances)
        and mends(rereading, line, second, tolerances)
    }
  }
}

spec fn mends(rereading: Rereading, line: Int, control: Control, tolerances: Tolerances) -> Bool {
  control.compares().any(each => each.line == line)
    and control.has_failed(tolerances)
    and rereading.passes(control, tolerances)
}

// The evidence is the result's own total, or its partner in a control that failed.
spec fn same_water_bears_out(line: Int, planned: [Control], tolerances: Tolerances) -> Bool {
  any control in planned {
    (control is :fractions(dissolved, total)
        and dissolved.line == line
        and unit_search.is_evidence(total))
      or (control.has_failed(tolerances) and unit_search.partner_bears_out(line, control))
  }
}

fn choose(by_failure: [List<Candidate>], harmful: Set<Rereading>) -> Map<Int, Mistake> {
  claim are_harmless_candidates(result, by_failure, harmful)

  mended = count_mended(by_failure)
  var mistakes = Map<Int, Mistake>()
  for candidates in by_failure {
    best = best_of(candidates.filter(each => not harmful.has(each.rereading)), mended)
    for candidate in best {
      is_likely = best.size == 1 and candidate.support is :same_water
      if is_likely or not mistakes.has(candidate.line) {
        mistakes[candidate.line] = Mistake { rereading: candidate.rereading, is_likely }
      }
    }
  }

  mistakes
}

spec fn are_harmless_candidates(
  mistakes: Map<Int, Mistake>,
  by_failure: [List<Candidate>],
  harmful: Set<Rereading>,
) -> Bool {
  every line, mistake in mistakes {
    not harmful.has(mistake.rereading) and any candidates in by_failure {
      any each in candidates {
        each.line == line
          and each.rereading == mistake.rereading
          and if mistake.is_likely { each.support is :same_water }
      }
    }
  }
}

// One failed control can't settle which of its results is wrong, so likely advice needs a second.
fn demote_unconfirmed(
  mistakes: Map<Int, Mistake>,
  planned: [Control],
  tolerances: Tolerances,
) -> Map<Int, Mistake> {
  // The same results get the same advice.
  claim every line, _ in mistakes { result.has(line) }
  claim every line, mistake in result {
    mistakes.get(line) is some(chosen)
      and mistake.rereading == chosen.rereading
      and mistake.is_likely
        == (chosen.is_likely and mends_two(chosen.rereading, line, planned, tolerances))
  }

  mended = find_mended(mistakes, planned, tolerances)
  prove every control in planned {
    every line, mistake in mistakes {
      if mistake.is_likely and mends(mistake.rereading, line, control, tolerances) {
        mended.has(Mended { control, line })
      }
    }
  }

  confirmed = lines_in_two(mended)
  prove every line, mistake in mistakes {
    confirmed.has(line)
      == (mistake.is_likely and mends_two(mistake.rereading, line, planned, tolerances))
  }

  var demoted = Map<Int, Mistake>()
  for line, mistake in mistakes {
    invariant every done, each in demoted {
      mistakes.get(done) is some(chosen)
        and each.rereading == chosen.rereading
        and each.is_likely == confirmed.has(done)
    }

    demoted[line] = Mistake { ..mistake, is_likely: confirmed.has(line) }
  }

  demoted
}

// A failed control that the likely advice on one of its own results would mend.
data Mended { control: Control, line: Int }

fn find_mended(
  mistakes: Map<Int, Mistake>,
  planned: [Control],
  tolerances: Tolerances,
) -> List<Mended> {
  claim are_all_mended(result, mistakes, planned, tolerances)

  var mended = List<Mended>()
  for at, control in planned {
    invariant are_all_mended(mended, mistakes, planned[..at], tolerances)

    if not control.has_failed(tolerances) { continue }
    lines = control.compares()
      .map(each => each.line)
      .filter(
        line => mistakes.get(line) is some(mistake)
          and mistake.is_likely
          and mistake.rereading.passes(control, tolerances)
      )
    prove every line, mistake in mistakes {
      lines.has(line) == (mistake.is_likely and mends(mistake.rereading, line, control, tolerances))
    }

    found = lines.map(line => Mended { control, line })
    prove every each: Mended {
      found.has(each) == (each.control == control and lines.has(each.line))
    }

    mended += found
  }

  mended
}

spec fn are_all_mended(
  mended: [Mended],
  mistakes: Map<Int, Mistake>,
  planned: [Control],
  tolerances: Tolerances,
) -> Bool {
  every each: Mended {
    mended.has(each)
      == (planned.has(each.control)
        and mistakes.get(each.line) is some(mistake)
        and mistake.is_likely
        and mends(mistake.rereading, each.line, each.control, tolerances))
  }
}

fn lines_in_two(mended: [Mended]) -> Set<Int> {
  claim every line: Int { result.has(line) == is_in_two(line, mended) }

  var first_by_line = Map<Int, Control>(), lines = Set<Int>()
  for at, each in mended {
    invariant every line, control in first_by_line { mended[..at].has(Mended { control, line }) }
    invariant every done in mended[..at] {
      first_by_line.get(done.line) is some(first)
        and (first == done.control or lines.has(done.line))
    }

    invariant every line in lines { is_in_two(line, mended) }

    if first_by_line.get_or_insert(each.line, each.control) != each.control { lines.add(each.line) }
  }

  lines
}

spec fn is_in_two(line: Int, mended: [Mended]) -> Bool {
  any a in mended {
    any b in mended { a.line == line and b.line == line and a.control != b.control }
  }
}

// Returns how many failures each rereading explains.
fn count_mended(by_failure: [List<Candidate>]) -> Map<Rereading, Int> {
  var counts = Map<Rereading, Int>()
  for candidates in by_failure {
    for candidate in candidates { counts.increment(candidate.rereading) }
  }

  counts
}

// Prefers an explanation that's borne out. Of those, one may be simplest because it needs the
// fewest labels to be wrong, and another because it explains the most failures. If they blame
// different results, neither rules the other out.
fn best_of(candidates: [Candidate], mended: Map<Rereading, Int>) -> List<Candidate> {
  claim every candidate in result { candidates.has(candidate) }

  narrowest = least_by(candidates, each => (not each.is_borne_out(), breadth(each)))
  fullest =
    least_by(candidates, each => (not each.is_borne_out(), -mended[each.rereading], breadth(each)))
  narrowest + fullest.filter(rival => narrowest.all(each => each.line != rival.line))
}

fn least_by<K: Ordered + Plain>(
  candidates: [Candidate],
  rank: fn(Candidate) -> K,
) -> List<Candidate> {
  claim every candidate in result { candidates.has(candidate) }

  least = candidates.map(rank).min() else return []
  candidates.filter(candidate => rank(candidate) == least)
}

fn breadth(candidate: Candidate) -> Int {
  match candidate.rereading.scope {
    :line(_) => 0
    :sample(_) => 1
    :batch(_) => 2
  }
}
