// Reads a list of files to start with chosen, which has a path or the end of one on each line.
import ./pictures { Picture }

// A line that fits no picture, or several. Lines count from 1.
pub data Skipped { line: Size, text: Text, picture_count: Size }

pub fn Skipped.caution(self) -> Text {
  why = if @picture_count == 0 {
    "isn't in the listing"
  } else {
    "could be any of {@picture_count} pictures"
  }

  "line {@line} was skipped, since {@text} {why}."
}

// The pictures that the lines name, by id, and the lines that couldn't be used.
pub data Shortlist { ids: List<Size> = [], skipped: List<Skipped> = [] }

// A line has to mean just one picture, or a reused number would choose an unrelated one.
pub fn parse(text: Str, all: [Picture]) -> Shortlist {
  // Each line is blank, chooses a picture that it names, or is reported with its number and text.
  claim every at, line in text.lines() { is_dealt_with(result, at + 1, line, all) }

  // A picture is only chosen for a line that names it and no other.
  claim every id in result.ids {
    any line in text.lines() { names_only(line, id, all) }
  }

  // A line that names just one picture is always used.
  claim every skipped in result.skipped {
    every id in 0..all.size { not names_only(skipped.text, id, all) }
  }

  index = Index.new(all)
  var list = Shortlist {}
  for at, line in text.lines() {
    if line.is_blank() { continue }
    found = index.pictures_named(line)
    prove every id: Size { found.has(id) == names(line, id, all) }
    prove found.size < 2
      or (found[0] != found[1] and names(line, found[0], all) and names(line, found[1], all))
    prove if found.size == 1 {
      names_only(line, found[0], all)
    } else {
      every id in 0..all.size { not names_only(line, id, all) }
    }

    if found is [id] {
      list.ids.push(id)
    } else {
      list.skipped.push(Skipped { line: at + 1, text: line, picture_count: found.size })
    }
  }

  list
}

spec fn is_dealt_with(list: Shortlist, number: Int, line: Str, all: [Picture]) -> Bool {
  line.is_blank()
    or (any id in list.ids { names_only(line, id, all) })
    or (any skipped in list.skipped { skipped.line == number and skipped.text == line })
}

spec fn names_only(line: Str, id: Int, all: [Picture]) -> Bool {
  names(line, id, all) and every other in 0..all.size { other == id or not names(line, other, all) }
}

// The line is one of the picture's paths, or else it's nobody's and is the end of one.
spec fn names(line: Str, id: Int, all: [Picture]) -> Bool {
  has_path(all, id, line)
    or (has_end(all, id, line) and every other in 0..all.size { not has_path(all, other, line) })
}

spec fn has_path(all: [Picture], id: Int, name: Str) -> Bool {
  0 <= id < all.size and any path in all[id].files { path == name }
}

spec fn has_end(all: [Picture], id: Int, name: Str) -> Bool {
  0 <= id < all.size and any path in all[id].files { is_end_of(path, name) }
}

spec fn is_end_of(path: Str, name: Str) -> Bool {
  name.size < path.size
    and path.bytes[path.size - name.size - 1] is '/' | '\\'
    and path.bytes[path.size - name.size..] == name.bytes
}

spec fn owns(owners: Owners, name: Str, id: Size) -> Bool {
  owners.get(name) is some(ids) and ids.has(id)
}

// Each name has some pictures, in order, and none after this one.
spec fn is_in_order(owners: Owners, last: Int) -> Bool {
  every _, ids in owners {
    ids.size > 0 and every j in 0..ids.size {
      ids[j] <= last and every i in 0..j { ids[i] < ids[j] }
    }
  }
}

// The pictures by their files' whole paths, and by what's left of those without their first
// folders.
type Index { exact: Owners, partial: Owners }
type Owners = Map<Text, List<Size>>

fn Index.new(all: [Picture]) -> Index {
  claim is_in_order(result.exact, all.size) and is_in_order(result.partial, all.size)
  claim every name: Text {
    every id: Size { owns(result.exact, name, id) == has_path(all, id, name) }
  }

  claim every name: Text {
    every id: Size { owns(result.partial, name, id) == has_end(all, id, name) }
  }

  var index = Index { exact: Map(), partial: Map() }
  for id, picture in all {
    for done, path in picture.files {
      invariant every name: Text {
        every other: Size {
          owns(index.exact, name, other)
            == ((other < id and has_path(all, other, name))
              or (other == id and any k in 0..done { picture.files[k] == name }))
        }
      }

      invariant every name: Text {
        every other: Size {
          owns(index.partial, name, other)
            == ((other < id and has_end(all, other, name))
              or (other == id and any k in 0..done { is_end_of(picture.files[k], name) }))
        }
      }

      add_owner(edit index.exact, path, id)
      add_ends(edit index.partial, path, id)
    }
  }

  index
}

fn add_ends(edit owners: Owners, path: Str, id: Size) {
  proved require is_in_order(owners, id)

  claim is_in_order(owners, id)
  claim every name: Text {
    every other: Size {
      owns(owners, name, other)
        == (owns(old owners, name, other) or (other == id and is_end_of(path, name)))
    }
  }

  for at, byte in path.bytes {
    invariant every name: Text {
      every other: Size {
        owns(owners, name, other)
          == (owns(old owners, name, other)
            or (other == id and is_end_of(path, name) and path.size - name.size <= at))
      }
    }

    if byte is '/' | '\\' { add_owner(edit owners, path[at + 1..], id) }
  }
}

// Ids are added in order, so a picture whose files share a name is still there only once.
fn add_owner(edit owners: Owners, name: Str, id: Size) {
  proved require is_in_order(owners, id)

  claim is_in_order(owners, id)
  claim every key: Text {
    every other: Size {
      owns(owners, key, other) == (owns(old owners, key, other) or (key == name and other == id))
    }
  }

  edit ids = owners.get_or_insert(name, [])
  if ids.last() != id { ids.push(id) }
}

// As in a pair, a file's whole path is preferred to the end of another's.
fn Index.pictures_named(self, name: Str) -> [Size] {
  if @exact.get(name) is some(ids) { return ids }
  if @partial.get(name) is some(ids) { ids } else { [] }
}
