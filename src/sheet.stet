// What the input files have in common: each is a CSV file with named columns.
import csv
import ./times { Stamp }

// Something wrong on one line of an input file.
pub data BadLine { line: Size, message: Text }

// Calls `read_row` on each row below the header. A heading may have capitals, and spaces around it.
pub fn each_row(text: Str, needed_columns: [Str], read_row: fn(csv.Reader) fails BadLine) {
  {
    var reader = csv.named_reader(text, csv.guess_separator(text))
    reader.rename_columns(name => name.trim().lower_ascii())
    for column in needed_columns {
      if not reader.names.any(name => name == column) {
        fail BadLine { line: 1, message: "the header has no column named {column}" }
      }
    }

    while reader.next() { read_row(reader) }
  } catch csv.ParseError(problem) {
    fail bad_csv(problem)
  }
}

fn bad_csv(problem: csv.ParseError) -> BadLine {
  BadLine { line: problem.line, message: "{problem.kind.message()}" }
}

// A warning, if any rows run over several lines. A caption may have a line break, but two stray
// quotes look just the same, even in the header.
pub fn about_long_rows(text: Str) -> Text? {
  if not text.has('"') { return none }

  var reader = csv.reader(text, csv.guess_separator(text)), starts = List<Size>()
  while (reader.next() catch problem { fail bad_csv(problem) }) {
    if reader.row.any(content => content.has('\n')) { starts.push(reader.line) }
  }

  first = try starts.first()
  rows = starts.size.with_noun("row runs", "rows run")
  "{rows} over several lines, from line {first}. A stray quote may have swallowed other rows."
}

// The cell without the spaces around it. A column that was left out reads as blank.
pub fn cell(row: csv.Reader, column: Str) -> Str {
  text = (row.get(column) else "").trim()

  // CSV allows this, but here it means that two stray quotes have swallowed the rows between them.
  if text.has('\n') {
    fail BadLine {
      line: row.line,
      message: "{column} runs over several lines, so look for a stray quote",
    }
  }

  text
}

// What a camera writes if its clock has never been set.
const unset_clock = "0000:00:00 00:00:00"

// The time in a cell, or none if it's blank.
pub fn time(row: csv.Reader, column: Str) -> Stamp? {
  text = cell(row, column)
  if text.is_empty() or text == unset_clock { return none }

  stamp = times.parse(text)
    else fail BadLine { line: row.line, message: "{text} isn't a time like 2026-06-13 14:02:11" }
  stamp
}
