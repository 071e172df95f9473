// How long a sample waited before it was analyzed.
import ./month { Minutes, Time }

// Each count of minutes is the fewest that the two times allow.
pub type Fault = late(held: Int, limit: Int) | before_sampling(minutes: Int)

// `held` is in microseconds, here and below.
pub spec fn is_late(held: Int, limit: Minutes?) -> Bool {
  limit is some(allowed) and held >= (allowed + 1) * 60_000_000
}

// Two full times get a minute's grace, since only one of the tables may record seconds.
pub spec fn is_early(held: Int, sampled_at: Time, analyzed_at: Time) -> Bool {
  if sampled_at is :full(_) and analyzed_at is :full(_) { held <= -60_000_000 } else { held < 0 }
}

pub fn fault(sampled_at: Time, analyzed_at: Time, limit: Minutes?) -> Fault? {
  // **Whole minutes.** A result is late once it has to be a whole minute over its limit, and no
  // sooner.
  claim (result is some(:late(_, _))) == every s: Moment, a: Moment {
    if sampled_at.allows(s) and analyzed_at.allows(a) { is_late(a.micros() - s.micros(), limit) }
  }

  // An analysis that's dated before its sampling never passes for a prompt one.
  claim (result is some(:before_sampling(_))) == every s: Moment, a: Moment {
    if sampled_at.allows(s) and analyzed_at.allows(a) {
      is_early(a.micros() - s.micros(), sampled_at, analyzed_at)
    }
  }

  // These round toward zero, so seconds that only one of the tables records are never a fault.
  early = (sampled_at.earliest().micros() - analyzed_at.latest().micros()) / 1m.micros()
  held = (analyzed_at.earliest().micros() - sampled_at.latest().micros()) / 1m.micros()
  is_before = if are_full(sampled_at, analyzed_at) {
    early > 0
  } else {
    analyzed_at.latest() < sampled_at.earliest()
  }

  if is_before { return :before_sampling(early) }
  if limit is some(minutes) and held > minutes { :late(held, minutes) } else { none }
}

pub fn may_be_late(sampled_at: Time, analyzed_at: Time, limit: Minutes?) -> Bool {
  // **May be late.** It passes, though some times that its dates allow would be late.
  claim result
    == (fault(sampled_at, analyzed_at, limit) is none
      and can_be_late(sampled_at, analyzed_at, limit))

  longest = (analyzed_at.latest().micros() - sampled_at.earliest().micros()) / 1m.micros()
  limit is some(minutes) and longest > minutes and fault(sampled_at, analyzed_at, limit) is none
}

pub spec fn can_be_late(sampled_at: Time, analyzed_at: Time, limit: Minutes?) -> Bool {
  any s: Moment, a: Moment {
    sampled_at.allows(s) and analyzed_at.allows(a) and is_late(a.micros() - s.micros(), limit)
  }
}

pub fn are_full(sampled_at: Time, analyzed_at: Time) -> Bool {
  sampled_at is :full(_) and analyzed_at is :full(_)
}

pub proof fn dates_neither_accuse_nor_hide(
  sampled: Moment,
  analyzed: Moment,
  sampled_at: Time,
  analyzed_at: Time,
  limit: Minutes?,
) {
  require sampled_at.allows(sampled), analyzed_at.allows(analyzed)

  spec held = analyzed.micros() - sampled.micros()

  // **Leaving off a time of day** never fails a result that was analyzed in order and in time.
  claim if held >= 0 and fault(:full(sampled), :full(analyzed), limit) is none {
    fault(sampled_at, analyzed_at, limit) is none
  }

  // Nor does it hide one that's two days over its limit, or a day before its sampling.
  claim if limit is some(allowed) and held >= (allowed + 1) * 60_000_000 + 48h.micros() {
    fault(sampled_at, analyzed_at, limit) is some(:late(_, _))
  }

  claim if held + 24h.micros() <= 0 {
    fault(sampled_at, analyzed_at, limit) is some(:before_sampling(_))
  }
}
