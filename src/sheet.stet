// What the listing and the pairs have in common: each is a CSV file with named columns.
import csv

// Something wrong on one line of an input file.
pub data BadLine { line: Size, message: Text }

// Calls `read_row` on each row below the header. A heading may have capitals, and spaces around it.
pub fn each_row(text: Str, needed_columns: [Str], read_row: fn(csv.Reader) fails BadLine) {
  {
    var reader = csv.named_reader(text, csv.guess_separator(text))
    reader.rename_columns(name => name.trim().lower_ascii())
    for column in needed_columns {
      if not reader.names.any(name => name == column) {
        fail BadLine { line: 1, message: "the header has no column named {column}" }
      }
    }

    while reader.next() { read_row(reader) }
  } catch csv.ParseError(problem) {
    fail BadLine { line: problem.line, message: "{problem.kind.message()}" }
  }
}

// The cell without the spaces around it. A column that was left out reads as blank.
pub fn cell(row: csv.Reader, column: Str) -> Str { (row.get(column) else "").trim() }
