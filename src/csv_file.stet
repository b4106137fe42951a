// Reads the forester's spreadsheets, which are saved as CSV with a header row.
import csv
import ./mistake { Mistake }

// Passes on each row with its line number. Columns that `T` doesn't name are ignored.
pub fn each_record<T: csv.Csv + Owned>(
  text: Str,
  optional_columns: [Str],
  handle: fn(Int, T) fails Mistake,
) fails Mistake {
  options = csv.RecordOptions { allow_missing: optional_columns, trim_cells: true }
  {
    // This checks each row first, since `reader` may only say that its length is wrong.
    var ahead = csv.reader(text, ',')
    check_next_row(edit ahead)
    var reader = csv.named_reader(text, ',')
    for column in optional_columns { check_not_misnamed(column, reader.names) }
    reader.rename_columns(column_name)
    loop {
      check_next_row(edit ahead)
      if not reader.next() { break }

      // Spreadsheets save a row that has been cleared as a line of commas.
      if reader.row.all(cell => cell.is_blank()) { continue }
      handle(reader.line, reader.decode<T>(options))
    }
  } catch e {
    fail match e {
      csv.ParseError(error) => Mistake { message: "{error}" }
      csv.RecordError(error) => Mistake.on_line(error.line, "{error.column}: {error.message}")
      Mistake(mistake) => mistake
    }
  }
}

fn column_name(heading: Str) -> Text { heading.trim().lower_ascii() }

// Under another heading, an optional column would be ignored, and nobody would know.
fn check_not_misnamed(column: Str, headings: [Text]) {
  if headings.any(heading => column_name(heading) == column) { return }
  for heading in headings {
    words = column_name(heading).bytes.split_where(byte => not byte.is_letter())
    if words.any(word => word == column.bytes) {
      fail Mistake {
        message: "the heading \"{heading.trim()}\" isn't read. "
          + "Change it to \"{column}\", or to a name without that word",
      }
    }
  }
}

// Two ditto marks make one cell of all the rows between them.
fn check_next_row(edit reader: csv.Reader) {
  if not reader.next() { return }
  if reader.row.any(cell => cell.has(',') and (cell.has('\n') or cell.has('\r'))) {
    fail Mistake.on_line(
      reader.line,
      "a cell holds both a line break and a comma, so it may have swallowed other rows. "
        + "A stray quotation mark may be the cause",
    )
  }
}
