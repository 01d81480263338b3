// Finds the pictures that a path names, in a pair, a change or a list. It may leave out the first
// folders, or all of them.
import ./pictures { Picture }

// The pictures by their files' whole paths, and by what's left of those without their first
// folders.
pub type Index { exact: Owners, partial: Owners }
type Owners = Map<Text, List<Size>>

pub fn Index.new(all: [Picture]) -> Index {
  claim is_in_order(result.exact, all.size) and is_in_order(result.partial, all.size)
  claim every name: Text {
    every id: Size { owns(result.exact, name, id) == has_path(all, id, name) }
  }

  claim every name: Text {
    every id: Size { owns(result.partial, name, id) == has_end(all, id, name) }
  }

  var index = Index { exact: Map(), partial: Map() }
  for id, picture in all {
    for done, path in picture.files {
      invariant every name: Text {
        every other: Size {
          owns(index.exact, name, other)
            == ((other < id and has_path(all, other, name))
              or (other == id and any k in 0..done { picture.files[k] == name }))
        }
      }

      invariant every name: Text {
        every other: Size {
          owns(index.partial, name, other)
            == ((other < id and has_end(all, other, name))
              or (other == id and any k in 0..done { is_end_of(picture.files[k], name) }))
        }
      }

      add_owner(edit index.exact, path, id)
      add_ends(edit index.partial, path, id)
    }
  }

  index
}

// A file's whole path is preferred to the end of another's.
pub fn Index.pictures_named(self, name: Str) -> [Size] {
  if @exact.get(name) is some(ids) { return ids }
  if @partial.get(name) is some(ids) { ids } else { [] }
}

fn add_ends(edit owners: Owners, path: Str, id: Size) {
  proved require is_in_order(owners, id)

  claim is_in_order(owners, id)
  claim every name: Text {
    every other: Size {
      owns(owners, name, other)
        == (owns(old owners, name, other) or (other == id and is_end_of(path, name)))
    }
  }

  for at, byte in path.bytes {
    invariant every name: Text {
      every other: Size {
        owns(owners, name, other)
          == (owns(old owners, name, other)
            or (other == id and is_end_of(path, name) and path.size - name.size <= at))
      }
    }

    if byte is '/' | '\\' { add_owner(edit owners, path[at + 1..], id) }
  }
}

// Ids are added in order, so a picture whose files share a name is still there only once.
fn add_owner(edit owners: Owners, name: Str, id: Size) {
  proved require is_in_order(owners, id)

  claim is_in_order(owners, id)
  claim every key: Text {
    every other: Size {
      owns(owners, key, other) == (owns(old owners, key, other) or (key == name and other == id))
    }
  }

  edit ids = owners.get_or_insert(name, [])
  if ids.last() != id { ids.push(id) }
}

// The name is one of the picture's paths, or else it's nobody's and is the end of one.
pub spec fn names(name: Str, id: Int, all: [Picture]) -> Bool {
  has_path(all, id, name)
    or (has_end(all, id, name) and every other in 0..all.size { not has_path(all, other, name) })
}

spec fn has_path(all: [Picture], id: Int, name: Str) -> Bool {
  0 <= id < all.size and any path in all[id].files { path == name }
}

spec fn has_end(all: [Picture], id: Int, name: Str) -> Bool {
  0 <= id < all.size and any path in all[id].files { is_end_of(path, name) }
}

spec fn is_end_of(path: Str, name: Str) -> Bool {
  name.size < path.size
    and path.bytes[path.size - name.size - 1] is '/' | '\\'
    and path.bytes[path.size - name.size..] == name.bytes
}

spec fn owns(owners: Owners, name: Str, id: Size) -> Bool {
  owners.get(name) is some(ids) and ids.has(id)
}

// Each name has some pictures, in order, and none after this one.
spec fn is_in_order(owners: Owners, last: Int) -> Bool {
  every _, ids in owners {
    ids.size > 0 and every j in 0..ids.size {
      ids[j] <= last and every i in 0..j { ids[i] < ids[j] }
    }
  }
}
