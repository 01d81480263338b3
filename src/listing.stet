// Reads the listing, which has a row for each file.
import csv
import ./sheet { BadLine }
import ./times { CaptureTime }
import ./zones

// Stars, as photo editors write them: 0 is unrated and -1 is rejected.
pub type Rating = Int where -1 <= it <= 5

// A camera or a lens that isn't known is blank.
pub data Record {
  path: Text,
  camera: Text = "",
  taken: CaptureTime? = none,
  lens: Text = "",
  rating: Rating? = none,
}

// A row that repeats an earlier one is left out, so that its file isn't printed twice.
pub fn parse(text: Str) -> List<Record> {
  var rows = Set<Record>()
  sheet.each_row(text, ["file", "camera", "time"], row => {
    (path, stamp) = (read_path(row), sheet.time(row, "time"))
    rows.add(Record {
      path,
      camera: sheet.cell(row, "camera"),
      taken: stamp.map(CaptureTime.as_written),
      lens: sheet.cell(row, "lens"),
      rating: read_rating(row),
    })
  })

  var records = rows.keys()
  zones.move_rows(edit records)
  records
}

// A name is printed exactly as it's listed, on a line of its own, so it isn't trimmed.
fn read_path(row: csv.Reader) -> Text {
  path = row.get("file") else panic("the header has this column")
  if path.is_blank() {
    fail BadLine { line: row.line, message: "the file's name is blank" }
  }

  if path.char_list().any(char => char.is_unsafe_to_print()) {
    fail BadLine { line: row.line, message: "the file's name has a control character" }
  }

  path
}

fn read_rating(row: csv.Reader) -> Rating? {
  text = sheet.cell(row, "rating")
  if text.is_empty() { return none }
  if text.to_int() is some(number) and Rating.of(number) is some(rating) { return rating }
  fail BadLine { line: row.line, message: "{text} isn't a rating from -1 to 5" }
}
