fn names(text: Str) -> Text {
  var found = List<Text>()
  sheet = Sheet { name: "t.csv", text }
  sheet.each_row(["site_name"], row => found.push("{row.line}:{row.filled("site_name")}")) catch e {
    return "{e}"
  }

  found.join(" ")
}

test "a spreadsheet's export is read as it comes" {
  expect names("\u{feff}Note, Site Name\r\nx, adit \r\n,\r\n\r\ny,\"weir, lower\"\r\n")
    == "2:adit 5:weir, lower"
}

test "a problem names its file and line" {
  expect names(each("", "site\nadit\n")) == "t.csv, line 1: there's no column named site_name"
  expect names("site_name,note\nadit,x\n,y\n") == "t.csv, line 3: site_name is empty"
  expect names("site_name\nadit\nweir,1\n").starts_with("t.csv, line 3: ")
}

// A result is known by its line, so two rows must never share one.
test "each row has a line of its own" {
  expect names("site_name,note\nadit,\"two\nlines\"\nweir,\n") == "2:adit 4:weir"
  expect names("site_name\nadit\rweir\n") == "t.csv, line 2: a CR isn't followed by an LF"
}

test "neither of two columns with one name is guessed at" {
  expect names("site_name,Site Name\nadit,weir\n")
    == "t.csv, line 1: two columns have the same name"
}

test "an open quote can't swallow the rows after it" {
  expect names("site_name,note\nadit,\"x\nweir,\n") == "t.csv, line 2: a quote isn't closed"
}

type Width = Int where 2 <= it <= 6
type Small = Int where 0 <= it <= 7

// A table of six lines, counting its headings, with a letter and its line's number in each cell.
data Grid { width: Width, is_crlf: Bool }

// A cell on any of the first five lines.
data Place { row: Small, column: Small }

fn Place.line(self) -> Int { 1 + @row % 5 }

fn Grid.text_with(self, changes: [(Place, Text)]) -> Text {
  var rows = List.filled_by(6, row => List.filled_by(@width, column => "c{column}-{row + 1}"))
  for (place, cell) in changes { rows[place.line() - 1][place.column % @width] = cell }
  rows
    .map(cells => cells.join(",") + "\n")
    .join("")
    .replace("\n", if @is_crlf { "\r\n" } else { "\n" })
}

// Returns the line that each row starts on. No column is asked for, since a stray quote may be in
// any.
fn row_lines(text: Str) -> List<Int> {
  var lines = List<Int>()
  Sheet { name: "t.csv", text }.each_row([], row => lines.push(row.line))
  lines
}

fn refusal(text: Str) -> BadSheet? {
  _ = row_lines(text) catch e { return e }
  none
}

test "two stray quotes on different lines never swallow a row" (
  grid: Grid,
  a: Place,
  b: Place,
  is_ditto: Bool,
) {
  if a.line() == b.line() { return }
  (first, second) = if a.line() < b.line() { (a, b) } else { (b, a) }
  (opening, closing): (Text, Text) = if is_ditto {
    ("\"", "\"")
  } else {
    ("\"muddy", "pipe of 6\"")
  }

  problem = refusal(grid.text_with([(first, opening), (second, closing)]))
  expect problem is not none

  // From there on, the cell has a whole row's commas.
  if second.column % grid.width >= first.column % grid.width {
    expect problem?.line == first.line()
    expect (problem?.message else "").contains("a stray quote may have joined two rows")
  }
}

test "a quoted cell is refused only if it has a line break and a row's commas" (
  grid: Grid,
  place: Place,
  commas: Small,
  breaks: [Bool; 2],
) {
  var cell = "x{",".repeat(commas)}y"
  if breaks[0] { cell = "\n{cell}" }
  if breaks[1] { cell = "{cell}\n" }
  text = grid.text_with([(place, "\"{cell}\"")])
  added = breaks.count(each => each)
  if added > 0 and commas >= grid.width - 1 {
    expect refusal(text)?.line == place.line()
  } else {
    expect row_lines(text)
      == [2, 3, 4, 5, 6].map(line => if line > place.line() { line + added } else { line })
  }
}
