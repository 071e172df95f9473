// Reads a CSV table a row at a time, and says where a problem is.
import csv
import unicode

pub data Sheet { name: Text, text: Text }

// What's wrong with a row, for a reader that doesn't know where the row is.
pub data BadRow { message: Text }
pub data BadSheet { name: Text, line: Int, message: Text }

pub BadSheet is Shown {
  fn text(self) -> Text { "{@name}, line {@line}: {@message}" }
}

// A spreadsheet that isn't saved as UTF-8 is usually given away by one micro sign.
pub fn Sheet.decode(name: Str, take bytes: List<u8>) -> Sheet {
  if bytes.find_invalid_utf8() is some(at) {
    line = 1 + bytes[..at].count(byte => byte == '\n')
    fail BadSheet { name, line, message: "it isn't UTF-8 text" }
  }

  Sheet { name, text: bytes.into_text() else panic("no byte was invalid") }
}

pub type Row { pub readonly line: Int, reader: read csv.Reader }

// The column has to be one of those that `each_row` was given.
pub fn Row.cell(self, column: Str) -> Str {
  unicode.trim(@reader.get(column) else panic("each_row checked the header for this column"))
}

pub fn Row.filled(self, column: Str) -> Str {
  cell = @cell(column)
  if cell.is_empty() { fail BadRow { message: "{column} is empty" } }
  cell
}

pub fn Row.misfit(self, column: Str, expected: Str) -> BadRow {
  BadRow { message: "{column} \"{@cell(column)}\" must be {expected}" }
}

pub fn Sheet.problem(self, line: Int, message: Str) -> BadSheet {
  BadSheet { name: @name, line, message }
}

// Every one of `columns` has to be there, even if its cells may be empty, so that a misspelled
// heading can't turn a check off.
pub fn Sheet.each_row(self, columns: [Str], handle: fn(Row) fails BadRow) {
  {
    var reader = csv.named_reader(@text, ',')
    @refuse_joined_rows(reader.names, reader)
    reader.rename_columns(name => unicode.trim(name).lower_ascii().replace(" ", "_"))
    for column in columns {
      if not reader.names.any(name => name == column) {
        fail @problem(reader.line, "there's no column named {column}")
      }
    }

    while @next_row(edit reader) {
      if reader.row.all(cell => cell.is_blank()) { continue }
      handle(Row { line: reader.line, reader }) catch e { fail @problem(reader.line, e.message) }
    }
  } catch csv.ParseError(e) {
    fail @problem(e.line, "{e.kind.message()}")
  }
}

fn Sheet.next_row(self, edit reader: csv.Reader) -> Bool {
  has_row = reader.next() catch e {
    // Stray quotes in two different columns leave the wrong number of cells too.
    if e.kind is :wrong_cell_count { @refuse_joined_rows(reader.row, reader) }
    fail e
  }

  if has_row { @refuse_joined_rows(reader.row, reader) }
  has_row
}

// Two ditto marks, one under the other, are valid CSV for one cell that holds all between them.
fn Sheet.refuse_joined_rows(self, cells: [Text], reader: csv.Reader) {
  if cells.any(cell => cell.has('\n') and cell.count(",") >= reader.names.size - 1) {
    fail @problem(
      reader.line,
      "a cell has several lines and a row's commas, so a stray quote may have joined two rows",
    )
  }
}
