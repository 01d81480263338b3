// Reads the pairs file, each of whose rows names two pictures of the same moment.
import csv
import ./alignment { Pair }
import ./pictures { Picture }
import ./sheet { BadLine }
import ./shoot { Catalog }
import ./times { Stamp }

pub fn parse(text: Str, catalog: Catalog) -> List<Pair> {
  var pairs = List<Pair>()
  sheet.each_row(text, ["first", "second"], row => {
    cut = catalog.stretches
    first = cut.shots[find(row, "first", catalog)]
    second = cut.shots[find(row, "second", catalog)]
    if first.camera == second.camera {
      camera = catalog.cameras[first.camera].name
      fail BadLine { line: row.line, message: "both pictures are from {camera}" }
    }

    pairs.push(Pair { line: row.line, first: cut.reading(first), second: cut.reading(second) })
  })

  pairs
}

// A name has to mean just one picture, or a reused number could put a camera out by weeks.
pub fn find(row: csv.Reader, column: Str, catalog: Catalog) -> Size {
  (name, line) = (sheet.cell(row, column), row.line)
  if name.is_empty() { fail BadLine { line, message: "{column} is blank" } }

  (camera, time) = (sheet.cell(row, "{column}_camera"), sheet.time(row, "{column}_time"))
  found = pictures_named(name, camera, time, catalog)
  var described = "{name}"
  if not camera.is_empty() { described.add(" from {camera}") }
  if time is not none { described.add(" at {sheet.cell(row, "{column}_time")}") }
  if found.is_empty() {
    fail BadLine { line, message: "{described} isn't in the listing" }
  }

  [id] = found else fail BadLine {
    line,
    message: "{described} could be any of {found.size} pictures, so give its folder, {column}_camera or {column}_time",
  }

  if catalog.pictures[id].taken is none {
    fail BadLine { line, message: "{described} has no time" }
  }

  if catalog.pictures[id].camera.is_empty() {
    fail BadLine { line, message: "{name} has no camera" }
  }

  id
}

// A file's whole path is preferred to the end of another's.
fn pictures_named(name: Str, camera: Str, time: Stamp?, catalog: Catalog) -> List<Size> {
  var exact = List<Size>(), partial = List<Size>()
  for id, picture in catalog.pictures {
    if not camera.is_empty() and picture.camera != camera { continue }
    if time is some(given) and not was_taken_at(picture, given) { continue }
    if picture.files.any(path => path == name) { exact.push(id) }
    if picture.files.any(path => is_end_of(path, name)) { partial.push(id) }
  }

  if exact.is_empty() { partial } else { exact }
}

// The time may have been copied from a companion's row.
fn was_taken_at(picture: Picture, time: Stamp) -> Bool {
  picture.stamp() is some(own) and own.since(time).abs() <= pictures.companion_tolerance_ms
}

fn is_end_of(path: Str, name: Str) -> Bool {
  path.strip_suffix(name) is some(folder) and (folder.ends_with("/") or folder.ends_with("\\"))
}
