// Reads the forester's spreadsheets, which are saved as CSV with a header row.
import csv
import ./mistake { Mistake }

// Passes on each row with its line number. Columns that `T` doesn't name are ignored.
pub fn each_record<T: csv.Csv + Owned>(
  text: Str,
  optional_columns: [Str],
  handle: fn(Int, T) fails Mistake,
) fails Mistake {
  options = csv.RecordOptions { allow_missing: optional_columns, trim_cells: true }
  {
    var rows = Rows.after_headings(text, optional_columns)
    while rows.advance() {
      // Spreadsheets save a row that has been cleared as a line of commas.
      if rows.named.row.all(cell => cell.is_blank()) { continue }
      handle(rows.named.line, rows.named.decode<T>(options))
    }
  } catch e {
    fail match e {
      csv.ParseError(error) => Mistake { message: "{error}" }
      csv.RecordError(error) => Mistake.on_line(error.line, "{error.column}: {error.message}")
      Mistake(mistake) => mistake
    }
  }
}

// One row of a file, read in two ways. `named` has its cells by column, but refuses a row of the
// wrong length without showing it all. `whole` has every cell, and so can show why it's wrong.
type Rows { whole: csv.Reader, named: csv.Reader }

fn Rows.after_headings(text: Str, optional_columns: [Str]) -> Rows {
  var whole = csv.reader(text, ',')
  if whole.next() { check_swallows_nothing(whole.row, whole.line) }

  var named = csv.named_reader(text, ',')
  for column in optional_columns { check_not_misnamed(column, named.names) }
  named.rename_columns(column_name)
  Rows { whole, named }
}

// Moves on to the next row, or returns false if there's none.
fn Rows.advance(edit self) -> Bool {
  if @whole.next() { check_swallows_nothing(@whole.row, @whole.line) }
  @named.next()
}

fn column_name(heading: Str) -> Text { heading.trim().lower_ascii() }

// Under another heading, an optional column would be ignored, and nobody would know.
fn check_not_misnamed(column: Str, headings: [Text]) {
  if headings.any(heading => column_name(heading) == column) { return }
  for heading in headings {
    words = column_name(heading).bytes.split_where(byte => not byte.is_letter())
    if words.any(word => word == column.bytes) {
      fail Mistake {
        message: "the heading \"{heading.trim()}\" isn't read. "
          + "Change it to \"{column}\", or to a name without that word",
      }
    }
  }
}

// Two ditto marks make one cell of all the rows between them.
fn check_swallows_nothing(row: [Text], line: Int) {
  if row.any(cell => cell.has(',') and (cell.has('\n') or cell.has('\r'))) {
    fail Mistake.on_line(
      line,
      "a cell holds both a line break and a comma, so it may have swallowed other rows. "
        + "A stray quotation mark may be the cause",
    )
  }
}
