// Reads the forester's spreadsheets, which are saved as CSV with a header row.
import csv
import ./mistake { Mistake }

// Passes on each row with its line number. Columns that `T` doesn't name are ignored.
pub fn each_record<T: csv.Csv + Owned>(
  text: Str,
  optional_columns: [Str],
  handle: fn(Int, T) fails Mistake,
) fails Mistake {
  options = csv.RecordOptions { allow_missing: optional_columns, trim_cells: true }
  {
    var reader = csv.named_reader(text, ',')
    reader.rename_columns(name => name.trim().lower_ascii())
    while reader.next() {
      // Spreadsheets save a row that has been cleared as a line of commas.
      if reader.row.all(cell => cell.is_blank()) { continue }
      handle(reader.line, reader.decode<T>(options))
    }
  } catch e {
    fail match e {
      csv.ParseError(error) => Mistake { message: "{error}" }
      csv.RecordError(error) => Mistake.on_line(error.line, "{error.column}: {error.message}")
      Mistake(mistake) => mistake
    }
  }
}
