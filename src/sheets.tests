fn names(text: Str) -> Text {
  var found = List<Text>()
  sheet = Sheet { name: "t.csv", text }
  sheet.each_row(["site_name"], row => found.push("{row.line}:{row.filled("site_name")}")) catch e {
    return "{e}"
  }

  found.join(" ")
}

test "a spreadsheet's export is read as it comes" {
  expect names("\u{feff}Note, Site Name\r\nx, adit \r\n,\r\n\r\ny,\"weir, lower\"\r\n")
    == "2:adit 5:weir, lower"
}

test "a problem names its file and line" {
  expect names(each("", "site\nadit\n")) == "t.csv, line 1: there's no column named site_name"
  expect names("site_name,note\nadit,x\n,y\n") == "t.csv, line 3: site_name is empty"
  expect names("site_name\nadit\nweir,1\n").starts_with("t.csv, line 3: ")
}

// A result is known by its line, so two rows must never share one.
test "each row has a line of its own" {
  expect names("site_name,note\nadit,\"two\nlines\"\nweir,\n") == "2:adit 4:weir"
  expect names("site_name\nadit\rweir\n") == "t.csv, line 2: a CR isn't followed by an LF"
}

test "neither of two columns with one name is guessed at" {
  expect names("site_name,Site Name\nadit,weir\n")
    == "t.csv, line 1: two columns have the same name"
}

test "an open quote can't swallow the rows after it" {
  expect names("site_name,note\nadit,\"x\nweir,\n") == "t.csv, line 2: a quote isn't closed"
}
