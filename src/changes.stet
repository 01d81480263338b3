// Reads the changes file, each of whose rows says where a camera's clock was changed.
import csv
import time
import ./lookup
import ./placing
import ./sheet { BadLine }
import ./shoot { Catalog }
import ./stretches { Change }
import ./times

// Cuts the catalog's pictures into the stretches that the file gives.
pub fn apply(text: Str, edit catalog: Catalog) {
  var listed = List<Change>()
  sheet.each_row(text, ["after"], row => listed.push(read_change(row, catalog)))
  catalog.cut(placing.latest_changes(listed, catalog))
  check_known_changes(catalog)
}

fn read_change(row: csv.Reader, catalog: Catalog) -> Change {
  after = lookup.find(row, "after", catalog)
  var before: Size? = none
  if not sheet.cell(row, "before").is_empty() or not sheet.cell(row, "before_time").is_empty() {
    id = lookup.find(row, "before", catalog)
    (first, second) = (catalog.pictures[id].camera, catalog.pictures[after].camera)
    if first != second {
      fail BadLine { line: row.line, message: "before is from {first}, and after is from {second}" }
    }

    before = id
  }

  Change { line: row.line, before, after, by_ms: read_by(row) }
}

// The sign is needed, since a guess at it would put the later pictures out by twice the change.
fn read_by(row: csv.Reader) -> Int? {
  text = sheet.cell(row, "by")
  if text.is_empty() { return none }
  if text[0] is '+' | '-'
      and text.get(1) is some('0'..='9')
      and time.parse_duration(text[1..]) is some(length) {
    return if text[0] == '-' { -length.ms() } else { length.ms() }
  }

  fail BadLine { line: row.line, message: "{text} isn't a sign and a length, like -1h or +90s" }
}

// Two stretches that count as one can't be moved apart, so they mustn't overlap.
fn check_known_changes(catalog: Catalog) {
  all = catalog.stretches.all
  for at in 1..all.size {
    (earlier, later) = (all[at - 1], all[at])
    overlap = earlier.reading(earlier.end).own - later.reading(later.start).own
    if earlier.clock == later.clock and overlap > 0 and later.change is some(change) {
      fail BadLine {
        line: change.line,
        message: "by leaves {catalog.path_of(change.after)} {times.length(overlap)} earlier than the picture before it",
      }
    }
  }
}
