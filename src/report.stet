// Words a review for the person who reads it.
import printf
import time
import ./comparisons { Gap, Percent }
import ./controls { Control, Tolerances }
import ./holding
import ./ions { Balance }
import ./month { Measurement }
import ./plans { Caveat }
import ./readings { Reading, Span }
import ./reviews { Doubt, Failure, Review }
import ./unit_mistakes { Mistake }

pub fn write(review: Review, tolerances: Tolerances) -> Text {
  var failures = List<Text>()
  for at, failure in review.failures { failures += failure_lines(at, failure, tolerances) }

  excused = review.excused.map(each => excused_line(each, tolerances))
  lines = section("Failed controls", failures)
    + section("Doubtful results", review.doubts.flat_map(doubt => doubt_lines(doubt, review)))
    + section("Passed near the detection limit", excused)
    + section("Not checked", review.plan.caveats.map(caveat => caveat_line(caveat)))
    + [summary(review)]

  // Names come from the laboratory's files, and mustn't be able to drive the terminal.
  lines.map(line => printf.replace_control_chars(line) + "\n").join("")
}

fn section(title: Str, lines: [Text]) -> List<Text> {
  if lines.is_empty() { return [] }
  heading: List<Text> = [title]
  heading + lines.map(line => "  {line}") + [""]
}

fn summary(review: Review) -> Text {
  planned = review.plan.controls.size.with_noun("control", "controls")
  results = review.result_count.with_noun("result", "results")
  "{review.failures.size.with_commas()} of {planned} failed, "
    + "leaving {review.doubts.size.with_commas()} of {results} in doubt."
}

fn label(failure_at: Int) -> Text { "F{failure_at + 1}" }

fn title(control: Control) -> Str {
  match control {
    :balance(_) => "ions out of balance"
    :fractions(_, _) => "dissolved above total"
    :pair(_, _) => "paired samples disagree"
    :blank(_, _) => "contaminated blank"
    :holding_time(_) => "holding time not met"
  }
}

fn failure_lines(at: Int, failure: Failure, tolerances: Tolerances) -> List<Text> {
  weakened: Text = match failure.lines {
    [] => "no result"
    [line] => "line {line}"
    else => "lines {numbers(failure.lines)}"
  }

  var lines: List<Text> = [
    "{label(at)} {title(failure.control)}",
    "    {evidence(failure.control, tolerances)}.",
  ]
  if failure.control is :balance(balance) and balance.may_lack_hydrogen() {
    lines.push("    No pH was given, so hydrogen ions weren't counted.")
  }

  lines + ["    Weakens {weakened}."]
}

fn excused_line(control: Control, tolerances: Tolerances) -> Text {
  compared = control.compares().map(each => each.line).sorted()
  "Lines {numbers(compared)}: {evidence(control, tolerances)}."
}

fn numbers(lines: [Int]) -> Text { lines.map(line => "{line}").join(", ") }

fn evidence(control: Control, tolerances: Tolerances) -> Text {
  match control {
    :balance(balance) => balance_evidence(balance, tolerances.balance)
    :fractions(dissolved, total) =>
      "{total.substance.name} in {total.sample.name} is {dissolved.reading} dissolved, "
        + "but {total.reading} in total"
    :pair(original, duplicate) =>
      pair_evidence(original, duplicate, tolerances.applied_to(original.substance).duplicate)
    :blank(blank, _) => "{subject(blank)} is {blank.reading}, in batch {blank.batch.name}"
    :holding_time(measurement) => holding_evidence(measurement)
  }
}

fn balance_evidence(balance: Balance, tolerance: Percent) -> Text {
  positive = balance.positive()
  negative = balance.negative()
  gap = Gap.between(positive, negative) else panic("charges that are out of balance don't overlap")
  is_exact = balance.terms.all(term => term.measurement.reading.is_detected())
  "{balance.sample.name} has {milliequivalents(positive)} meq/L positive and "
    + "{milliequivalents(negative)} negative: "
    + difference(gap.width(), gap.sum(), is_exact, tolerance)
}

fn milliequivalents(charge: Span) -> Text {
  low = (F64(charge.low) / 1e9).to_fixed(3)
  high = (F64(charge.high) / 1e9).to_fixed(3)
  if low == high { low } else { "{low} to {high}" }
}

fn pair_evidence(original: Measurement, duplicate: Measurement, tolerance: Percent) -> Text {
  gap = Gap.between(original.reading.span(), duplicate.reading.span())
    else panic("results that disagree don't overlap")
  is_exact = original.reading.is_detected() and duplicate.reading.is_detected()
  "{subject(original)} is {original.reading}, but {duplicate.reading} in {duplicate.sample.name}: "
    + difference(2 * gap.width(), gap.sum(), is_exact, tolerance)
}

// The share is rounded up, so that a failure never appears to be within its tolerance.
fn difference(part: i128, whole: i128, is_exact: Bool, tolerance: Percent) -> Text {
  tenths = (part * 1000).div_round(whole, :ceiling) else panic("a gap's sum is above zero")
  "{tenths / 10}.{tenths % 10}% apart{if is_exact { "" } else { " at best" }} "
    + "(limit {tolerance.text().without_trailing_zeros()}%)"
}

fn holding_evidence(measurement: Measurement) -> Text {
  fault = controls.holding_fault(measurement) else panic("this control failed")
  sampled_at = measurement.sample.sampled_at else panic("a fault needs a sampling time")
  analyzed_at = measurement.batch.analyzed_at
  when = if holding.are_full(sampled_at, analyzed_at) {
    fault_in_minutes(fault)
  } else {
    fault_in_days(fault, sampled_at.day(), analyzed_at.day())
  }

  "{subject(measurement)} was {when}"
}

fn fault_in_minutes(fault: holding.Fault) -> Text {
  match fault {
    :late(held, limit) => "analyzed {minutes(held)} after sampling (limit {limit.with_commas()})"
    :before_sampling(early) =>
      "analyzed {minutes(early)} before sampling, so one of the times is wrong"
  }
}

fn fault_in_days(fault: holding.Fault, sampled: time.Date, analyzed: time.Date) -> Text {
  match fault {
    :late(_, limit) => days_and_limit(sampled, analyzed, limit)
    :before_sampling(_) =>
      "sampled on {sampled} but analyzed on {analyzed}, so one of the dates is wrong"
  }
}

fn days_and_limit(sampled: time.Date, analyzed: time.Date, limit: Int) -> Text {
  "sampled on {sampled} and analyzed on {analyzed} (limit {minutes(limit)})"
}

fn minutes(count: Int) -> Text { count.with_noun("minute", "minutes") }

fn subject(measurement: Measurement) -> Text {
  "{measurement.substance.name} ({measurement.fraction.name}) in {measurement.sample.name}"
}

fn doubt_lines(doubt: Doubt, review: Review) -> List<Text> {
  measurement = doubt.measurement
  var lines: List<Text> = [
    "Line {measurement.line}: {subject(measurement)}, {measurement.reading}, "
      + "batch {measurement.batch.name}",
  ]
  for at in doubt.causes {
    lines.push("    Cause: {title(review.failures[at].control)} ({label(at)})")
  }

  if review.mistakes_by_line.get(measurement.line) is some(mistake) {
    lines.push("    {advice(mistake, measurement.reading)}")
  }

  lines
}

fn advice(mistake: Mistake, written: Reading) -> Text {
  rereading = mistake.rereading
  others: Text = match rereading.scope {
    :line(_) => ""
    :sample(name) => ", and likewise the other {rereading.substance} in {name}"
    :batch(name) =>
      ", and likewise all {rereading.substance} given in {written.unit.symbol} in batch {name}"
  }

  meant = Reading { ..written, unit: rereading.meant }
  "{if mistake.is_likely { "Likely" } else { "Possible" }} unit mistake: read it as {meant}{others}"
}

fn caveat_line(caveat: Caveat) -> Text {
  match caveat {
    :missing_ions(sample, missing) =>
      "{sample} has no ion balance, since it lacks {missing.join(", ")}."
    :one_sided(sample) => "{sample} has no ion balance, which needs ions of both signs."
    :no_original(duplicate, original) =>
      "{subject(duplicate)} has no result in {original} to pair with."
    :no_blank(batch, substances) => "Batch {batch} has no blank for {substances.join(", ")}."
    :no_sensitive_blank(batch, substances) =>
      "Batch {batch} has no blank sensitive enough for {substances.join(", ")}."
    :no_holding_time(substance) => "{substance} has no holding time."
    :no_results(sample) => "{sample} has no results."
    :may_be_late(measurement, sampled_at, limit) => "{subject(measurement)} may be late: "
      + "{days_and_limit(sampled_at.day(), measurement.batch.analyzed_at.day(), limit)}."
    :hidden_numbers(batch, substances) => "Batch {batch} has numbers for {substances.join(", ")} "
      + "that were read as below the detection limit."
  }
}
