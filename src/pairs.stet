// Reads the pairs file, each of whose rows names two pictures of the same moment.
import csv
import ./alignment { Pair, Reading }
import ./sheet { BadLine }
import ./shoot { Catalog }

pub fn parse(text: Str, catalog: Catalog) -> List<Pair> {
  var pairs = List<Pair>()
  sheet.each_row(text, ["first", "second"], row => {
    first = find(row, "first", catalog)
    second = find(row, "second", catalog)
    if first.camera == second.camera {
      camera = catalog.cameras[first.camera].name
      fail BadLine { line: row.line, message: "both pictures are from {camera}" }
    }

    pairs.push(Pair { line: row.line, first, second })
  })

  pairs
}

// A name has to mean just one picture, or a reused number could put a camera out by weeks.
fn find(row: csv.Reader, column: Str, catalog: Catalog) -> Reading {
  (name, line) = (sheet.cell(row, column), row.line)
  if name.is_empty() { fail BadLine { line, message: "{column} is blank" } }

  camera = sheet.cell(row, "{column}_camera")
  found = pictures_named(name, camera, catalog)
  described = if camera.is_empty() { "{name}" } else { "{name} from {camera}" }
  if found.is_empty() {
    fail BadLine { line, message: "{described} isn't in the listing" }
  }

  [id] = found else fail BadLine {
    line,
    message: "{described} could be any of {found.size} pictures, so give its folder or {column}_camera",
  }

  reading = catalog.readings.get(id) else fail BadLine { line, message: "{described} has no time" }
  if catalog.pictures[id].camera.is_empty() {
    fail BadLine { line, message: "{name} has no camera" }
  }

  reading
}

// A file's whole path is preferred to the end of another's.
fn pictures_named(name: Str, camera: Str, catalog: Catalog) -> List<Size> {
  var exact = List<Size>(), partial = List<Size>()
  for id, picture in catalog.pictures {
    if not camera.is_empty() and picture.camera != camera { continue }
    if picture.files.any(path => path == name) { exact.push(id) }
    if picture.files.any(path => is_end_of(path, name)) { partial.push(id) }
  }

  if exact.is_empty() { partial } else { exact }
}

fn is_end_of(path: Str, name: Str) -> Bool {
  path.strip_suffix(name) is some(folder) and (folder.ends_with("/") or folder.ends_with("\\"))
}
