// The pictures that the user has chosen, and the list that's printed of them.
import ./shoot { Shoot }

// A choice is of whole pictures, by id, so it can't split companions and it outlasts a new order.
pub type Choice { ids: Set<Size> = Set() }

pub fn Choice.new() -> Choice { Choice {} }
pub fn Choice.size(self) -> Size { @ids.size }
pub fn Choice.has(self, id: Size) -> Bool { @ids.has(id) }

// Chooses all of these, or lets them all go if they're all chosen already.
pub fn Choice.toggle(edit self, ids: [Size]) {
  claim every id in ids { @has(id) == not ids.all(each => (old self).has(each)) }
  claim every id: Size { ids.has(id) or @has(id) == (old self).has(id) }

  if ids.all(id => @ids.has(id)) {
    for id in ids { _ = @ids.swap_remove(id) }
  } else {
    @ids.extend(ids)
  }
}

// The chosen pictures' positions in the true order.
pub fn Choice.positions(self, whole: Shoot) -> List<Size> {
  claim every j in 0..result.size {
    every i in 0..j { result[i] < result[j] }
  }

  claim every position in result { position < whole.size() }
  claim every position in 0..whole.size() { result.has(position) == @has(whole.id_at(position)) }

  var found = List<Size>()
  for position in 0..whole.size() {
    if @has(whole.id_at(position)) { found.push(position) }
  }

  found
}
