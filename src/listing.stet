// Reads the listing, which has a row for each file.
import csv
import ./sheet { BadLine }
import ./times { Time }

// Stars, as photo editors write them: 0 is unrated and -1 is rejected.
pub type Rating = Int where -1 <= it <= 5

// A camera or a lens that isn't known is blank.
pub data Record {
  path: Text,
  camera: Text = "",
  taken: Time? = none,
  lens: Text = "",
  rating: Rating? = none,
}

// What a camera writes if its clock has never been set.
const unset_clock = "0000:00:00 00:00:00"

// A row that repeats an earlier one is left out, so that its file isn't printed twice.
pub fn parse(text: Str) -> List<Record> {
  var records = Set<Record>(), first_zones = Map<Text, Duration>()
  sheet.each_row(text, ["file", "camera", "time"], row => {
    records.add(Record {
      path: read_path(row),
      camera: sheet.cell(row, "camera"),
      taken: read_time(row, edit first_zones),
      lens: sheet.cell(row, "lens"),
      rating: read_rating(row),
    })
  })

  records.keys()
}

// A name is printed exactly as it's listed, on a line of its own, so it isn't trimmed.
fn read_path(row: csv.Reader) -> Text {
  path = row.get("file") else panic("the header has this column")
  if path.is_blank() {
    fail BadLine { line: row.line, message: "the file's name is blank" }
  }

  if path.char_list().any(char => char.is_unsafe_to_print()) {
    fail BadLine { line: row.line, message: "the file's name has a control character" }
  }

  path
}

// A phone changes its zone by itself, so each camera's times are moved to the first zone it names.
fn read_time(row: csv.Reader, edit first_zones: Map<Text, Duration>) -> Time? {
  text = sheet.cell(row, "time")
  if text.is_empty() or text == unset_clock { return none }

  stamp = times.parse(text)
    else fail BadLine { line: row.line, message: "{text} isn't a time like 2026-06-13 14:02:11" }
  zone = stamp.zone else return stamp.time
  stamp.time + (first_zones.get_or_insert(sheet.cell(row, "camera"), zone) - zone).ms()
}

fn read_rating(row: csv.Reader) -> Rating? {
  text = sheet.cell(row, "rating")
  if text.is_empty() { return none }
  if text.to_int() is some(number) and Rating.of(number) is some(rating) { return rating }
  fail BadLine { line: row.line, message: "{text} isn't a rating from -1 to 5" }
}
