// How long a sample waited before it was analyzed.
import ./month { Minutes }

pub type Fault = late(held: Int, limit: Int) | before_sampling(minutes: Int)

pub fn fault(sampled_at: Moment, analyzed_at: Moment, limit: Minutes?) -> Fault? {
  // **Whole minutes.** A result is late once it's a whole minute over its limit, and no sooner.
  claim (result is some(:late(_, _)))
    == (limit is some(allowed)
      and analyzed_at.micros() >= sampled_at.micros() + (allowed + 1) * 60_000_000)

  // An analysis that's dated before its sampling never passes for a prompt one.
  claim (result is some(:before_sampling(_)))
    == (analyzed_at.micros() + 60_000_000 <= sampled_at.micros())

  // This rounds toward zero, so seconds that only one of the tables records are never a fault.
  held = (analyzed_at.micros() - sampled_at.micros()) / 1m.micros()
  if held < 0 { return :before_sampling(-held) }
  if limit is some(minutes) and held > minutes { :late(held, minutes) } else { none }
}
