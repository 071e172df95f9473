// A blank is clean water, so whatever is found in it got there by contamination.
import ./month { Measurement }
import ./readings { Reading }

pub type Factor = u32 where it >= 1, "must be at least 1"

pub fn is_contaminated(blank: Reading) -> Bool {
  // **Clean blanks.** A blank is contaminated only if it can't be zero.
  claim result == not blank.span().holds(0)

  blank.is_detected() and blank.number > 0
}

// The rule for one result: a detected amount from a stream, of the blank's substance and in its
// batch, that's at most `factor` times what was detected in the blank.
pub spec fn weakens(blank: Measurement, other: Measurement, factor: Factor) -> Bool {
  other.substance.name == blank.substance.name
    and other.batch.name == blank.batch.name
    and other.sample.kind is not :blank
    and blank.reading.is_detected()
    and other.reading.is_detected()
    and 0 < other.reading.amount() <= blank.reading.amount() * factor
}

// Returns the results that the blank's contamination could be a large part of. Contamination only
// adds, so it can't explain a result that's below the detection limit.
pub fn weakened_by(blank: Measurement, others: [Measurement], factor: Factor) -> List<Measurement> {
  // **A blank's reach.** It never touches another substance or another batch.
  claim every other in result {
    other.substance.name == blank.substance.name and other.batch.name == blank.batch.name
  }

  claim if not is_contaminated(blank.reading) { result.is_empty() }

  // Within that reach, a stream's result that could be nothing but contamination never stands.
  claim every other in others {
    if other.substance == blank.substance
        and other.batch == blank.batch
        and other.sample.kind is not :blank
        and 0 < other.reading.span().low <= blank.reading.span().low {
      result.has(other)
    }
  }

  // **The factor.** It weakens every result that the rule covers, and no other.
  claim result == others.filter(other => weakens(blank, other, factor))

  ceiling = blank.reading.span().low * factor
  others.filter(
    other => other.substance.name == blank.substance.name
      and other.batch.name == blank.batch.name
      and other.sample.kind is not :blank
      and 0 < other.reading.span().low <= ceiling
  )
}

// Takes the blanks and the other results for one substance in one batch.
pub fn are_too_coarse(blanks: [Measurement], others: [Measurement]) -> Bool {
  // **Coarse blanks.** Some result is so small that every blank could have missed as much.
  claim result
    == (not blanks.is_empty() and any other in others {
      other.reading.is_detected() and other.reading.amount() > 0 and every blank in blanks {
        not blank.reading.is_detected() and other.reading.amount() < blank.reading.amount()
      }
    })

  if blanks.any(blank => blank.reading.is_detected()) { return false }
  finest = blanks.min_by(blank => blank.reading.amount()) else return false
  others.any(other => 0 < other.reading.span().low < finest.reading.amount())
}
