// Reads a list of files to start with chosen, which has a path or the end of one on each line.
import ./pictures { Picture }

// A line that fits no picture, or several. Lines count from 1.
pub data Skipped { line: Size, text: Text, picture_count: Size }

pub fn Skipped.caution(self) -> Text {
  why = if @picture_count == 0 {
    "isn't in the listing"
  } else {
    "could be any of {@picture_count} pictures"
  }

  "line {@line} was skipped, since {@text} {why}."
}

// The pictures that the lines name, by id, and the lines that couldn't be used.
pub data Shortlist { ids: List<Size> = [], skipped: List<Skipped> = [] }

// A line has to mean just one picture, or a reused number would choose an unrelated one.
pub fn parse(text: Str, all: [Picture]) -> Shortlist {
  index = Index.new(all)
  var list = Shortlist {}
  for at, line in text.lines() {
    if line.is_blank() { continue }
    match index.pictures_named(line) {
      [id] => list.ids.push(id)
      found => list.skipped.push(Skipped { line: at + 1, text: line, picture_count: found.size })
    }
  }

  list
}

// The pictures by their files' whole paths, and by what's left of those without their first
// folders.
type Index { exact: Owners, partial: Owners }
type Owners = Map<Text, List<Size>>

fn Index.new(all: [Picture]) -> Index {
  var index = Index { exact: Map(), partial: Map() }
  for id, picture in all {
    for path in picture.files {
      add_owner(edit index.exact, path, id)
      for at, byte in path.bytes {
        if byte is '/' | '\\' { add_owner(edit index.partial, path[at + 1..], id) }
      }
    }
  }

  index
}

// Ids are added in order, so a picture whose files share a name is still there only once.
fn add_owner(edit owners: Owners, name: Str, id: Size) {
  edit ids = owners.get_or_insert(name, [])
  if ids.last() != id { ids.push(id) }
}

// As in a pair, a file's whole path is preferred to the end of another's.
fn Index.pictures_named(self, name: Str) -> [Size] {
  if @exact.get(name) is some(ids) { return ids }
  if @partial.get(name) is some(ids) { ids } else { [] }
}
