import ./fixtures { tables_of, tolerances_of }
import ./model { Draw, World }

// Returns the lines under a heading, without their indentation.
fn lines_under(heading: Str, report: Str) -> List<Text> {
  (_, some(rest)) = report.cut_text("{heading}\n") else return []
  rest.cut_text("\n\n").0.lines().map(line => "{line.trim()}")
}

fn words_for(lines: [Int]) -> Text {
  if lines.is_empty() { return "Weakens no result." }
  "Weakens line{if lines.size > 1 { "s" } else { "" }} {lines.map(line => "{line}").join(", ")}."
}

test "the report has just the failures, doubts and omissions of a plain model" (draw: Draw) {
  world = World.of(draw)
  tolerances = tolerances_of(world.limits)
  report = write(Review.of(tables_of(world).read(), tolerances), tolerances)
  checks = world.checks()
  failed = checks.filter(check => check.has_failed)

  // A failure takes three lines: its label and title, its evidence, and what it weakens.
  var unmatched = copy failed, causes = List<(Int, Text)>()
  for entry in lines_under("Failed controls", report).chunks(3) {
    (name, some(heading)) = entry[0].cut(' ') else panic("a failure has a label and a title")
    at = unmatched.find_where(
      check => check.title == heading and words_for(check.lines) == entry[2]
    ) else panic("the model has no such failure as {entry}")
    causes += unmatched.remove(at).lines.map(line => (line, "Cause: {heading} ({name})"))
  }

  expect unmatched.is_empty()

  var listed = List<(Int, Text)>(), doubted = List<Int>()
  for text in lines_under("Doubtful results", report) {
    if text.strip_prefix("Line ") is some(rest) {
      doubted.push(rest.cut(':').0.to_int() else panic("a line has a number"))
    } else if text.starts_with("Cause: ") {
      listed.push((doubted[doubted.size - 1], text))
    }
  }

  expect listed.sorted() == causes.sorted()
  expect doubted == Set.of(failed.flat_map(check => check.lines)).keys().sorted()
  expect lines_under("Not checked", report).sorted() == world.not_checked()
  expect report.ends_with(
    "\n{failed.size} of {checks.size.with_noun("control", "controls")} failed, "
      + "leaving {doubted.size} of {world.entries.size.with_noun("result", "results")} in doubt.\n"
  )
}
