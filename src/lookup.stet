// Finds the picture that a cell names, in the pairs file or the changes file.
import csv
import ./indexes
import ./path_index { Index }
import ./pictures { Picture }
import ./sheet { BadLine }
import ./shoot { Catalog }
import ./times { Stamp }

// A name has to mean just one picture, or a reused number could put a camera out by weeks.
pub fn find(row: csv.Reader, column: Str, catalog: Catalog) -> Size {
  (name, line) = (sheet.cell(row, column), row.line)
  if name.is_empty() { fail BadLine { line, message: "{column} is blank" } }

  (camera, time) = (sheet.cell(row, "{column}_camera"), sheet.time(row, "{column}_time"))
  found = pictures_named(name, camera, time, catalog.pictures)
  var described = "{name}"
  if not camera.is_empty() { described.add(" from {camera}") }
  if time is not none { described.add(" at {sheet.cell(row, "{column}_time")}") }
  if found.is_empty() {
    fail BadLine { line, message: "{described} isn't in the listing" }
  }

  [id] = found else fail BadLine {
    line,
    message: "{described} could be any of {found.size} pictures, so give its folder, {column}_camera or {column}_time",
  }

  if catalog.pictures[id].taken is none {
    fail BadLine { line, message: "{described} has no time" }
  }

  if catalog.pictures[id].camera.is_empty() {
    fail BadLine { line, message: "{name} has no camera" }
  }

  id
}

// The camera and the time rule pictures out before their paths are compared. Indexing a whole
// season takes longer than finding a few names, so only the pictures that could fit are indexed.
fn pictures_named(name: Str, camera: Str, time: Stamp?, all: [Picture]) -> List<Size> {
  ids = indexes.below(all.size).filter(id => {
    (camera.is_empty() or all[id].camera == camera)
      and (time is not some(given) or was_taken_at(all[id], given))
      and all[id].files.any(path => path.ends_with(name))
  })

  Index.new(ids.map(id => all[id])).pictures_named(name).map(at => ids[at])
}

// The time may have been copied from a companion's row.
fn was_taken_at(picture: Picture, time: Stamp) -> Bool {
  picture.taken is some(taken) and taken.stamp().is_close_to(time)
}
