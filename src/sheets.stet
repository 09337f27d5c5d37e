// Reads a CSV file as typed rows, and says where any mistake is.
import csv

pub data Sheet { name: Text, text: Text }
pub data Mistake { sheet: Text, line: Int, message: Text }

pub fn Sheet.mistake(self, line: Int, message: Str) -> Mistake {
  Mistake { sheet: @name, line, message }
}

// The rows of a sheet that are still to be read.
pub type Rows<Row> { sheet: read Sheet, reader: csv.Reader }

// Checks the header. Columns that Row doesn't have are ignored.
pub fn Sheet.rows<Row: csv.Csv + Owned>(self) -> Rows<Row> {
  claim before csv.named_reader(text, _, _) { text == @text }
  claim after csv.named_reader(_, _, _) returned _ { csv.Reader.next never called }

  var reader = csv.named_reader(@text, ',') catch e { fail @unparsed(e) }
  @check_is_one_row(reader.names, reader.line)
  reader.rename_columns(name => name.trim().lower_ascii()) catch e { fail @unparsed(e) }
  for column in csv.column_names<Row>() {
    if not reader.names.has(column) { fail @mistake(reader.line, "the column {column} is missing") }
  }

  Rows { sheet: self, reader }
}

// Returns the next row and its line number.
pub fn Rows.next<Row: csv.Csv + Owned>(edit self) -> (Row, Int)? {
  // It passes over blank rows alone, and ends only where the text does.
  claim before csv.Reader.next(reader) {
    csv.Reader.next never called or reader.row.all(cell => cell.is_blank())
  }

  claim if succeeds and result is none { last csv.Reader.next returned false }
  claim if succeeds and result is some((row, _)) {
    any csv.Reader.decode<Row>(_, _) returned decoded { identical(decoded, row) }
  }

  loop {
    has_row = @reader.next() catch e { fail @sheet.unparsed(e) }
    if not has_row { return none }

    // A spreadsheet saves an empty row as a line of commas.
    if @reader.row.all(cell => cell.is_blank()) { continue }
    @sheet.check_is_one_row(@reader.row, @reader.line)
    row = @reader.decode<Row>(csv.RecordOptions { trim_cells: true }) catch e {
      fail @sheet.mistake(e.line, "{e.column} {e.message}")
    }

    return (row, @reader.line)
  }
}

// To CSV, all the rows between two stray quotes, such as ditto marks, are part of one cell. That
// leaves a line break and a whole row's commas in quotes, which a real note seldom has.
fn Sheet.check_is_one_row(self, cells: [Text], line: Int) {
  if cells.any(cell => cell.has('\n')) and cells.sum(cell => cell.count(",")) >= cells.size - 1 {
    fail @mistake(line, "a quote runs on over what may be another row")
  }
}

fn Sheet.unparsed(self, error: csv.ParseError) -> Mistake {
  @mistake(error.line, "{error.kind.message()}")
}
