// Reads a CSV file as typed rows, and says where any mistake is.
import csv

pub data Sheet { name: Text, text: Text }
pub data Mistake { sheet: Text, line: Int, message: Text }

pub fn Sheet.mistake(self, line: Int, message: Str) -> Mistake {
  Mistake { sheet: @name, line, message }
}

// Passes each row and its line number to `handle`. Columns that Row doesn't have are ignored.
pub fn Sheet.each_row<Row: csv.Csv + Owned>(self, handle: fn(Row, Int) fails Mistake) {
  @read_rows<Row>(handle) catch e {
    fail match e {
      Mistake(mistake) => mistake
      csv.ParseError(error) => @mistake(error.line, "{error.kind.message()}")
      csv.RecordError(error) => @mistake(error.line, "{error.column} {error.message}")
    }
  }
}

fn Sheet.read_rows<Row: csv.Csv + Owned>(self, handle: fn(Row, Int) fails Mistake) {
  var reader = csv.named_reader(@text, ',')
  reader.rename_columns(name => name.trim().lower_ascii())
  for column in csv.column_names<Row>() {
    if not reader.names.has(column) { fail @mistake(1, "the column {column} is missing") }
  }

  while reader.next() {
    // A spreadsheet saves an empty row as a line of commas.
    if reader.row.all(cell => cell.is_blank()) { continue }
    handle(reader.decode<Row>(csv.RecordOptions { trim_cells: true }), reader.line)
  }
}
