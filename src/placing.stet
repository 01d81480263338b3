// Decides which of its camera's stretches each picture is in. Ids are compared in place of times,
// since they go up with a camera's clock, and also put frames with the same time in order.
import ./indexes
import ./numbers
import ./sheet { BadLine }
import ./shoot { Catalog }
import ./stretches { Change }

// For each dated picture, the last of its camera's changes that came before it.
pub fn latest_changes(listed: [Change], catalog: Catalog) -> List<Change?> {
  shots = catalog.stretches.shots
  var latest: List<Change?> = List.filled(shots.size, none)
  for camera, changes in listed.group_by(change => shots[change.after].camera) {
    ids = indexes.below(shots.size).filter(id => shots[id].camera == camera)
    cuts = Cuts.new(changes, catalog)
    ends = List.filled_by(changes.size, at => Ends {
      last: catalog.number_of(cuts.last_of(at, ids)),
      first: catalog.number_of(changes[at].after),
    })

    for id in ids {
      latest[id] = changes.get(cuts.stretch_of(id, ends, catalog) - 1)
    }
  }

  latest
}

// One camera's changes. Its stretches count from 0, and each but the last is ended by the change at
// its position. `named` has the stretch of each picture that a line names.
type Cuts { changes: List<Change>, named: Map<Size, Size> }

// The numbers of the pictures on each side of a change.
type Ends { last: Int?, first: Int? }

fn Cuts.new(changes: [Change], catalog: Catalog) -> Cuts {
  var cuts = Cuts { changes: copy changes, named: Map() }
  for at, change in changes {
    for (picture, stretch) in [(change.before, at), (some(change.after), at + 1)] {
      id = picture else continue
      if cuts.named.get_or_insert(id, stretch) != stretch {
        fail BadLine {
          line: change.line,
          message: "{catalog.path_of(id)} is named for two stretches",
        }
      }
    }

    if changes.get(at - 1) is some(previous) and not cuts.spans(at, previous.after) {
      fail BadLine {
        line: change.line,
        message: "the stretch from {catalog.path_of(previous.after)} would end before it starts, so check before and the order of the lines",
      }
    }
  }

  cuts
}

// Whether the picture is between the stretch's ends, by its clock.
fn Cuts.spans(self, stretch: Size, id: Size) -> Bool {
  if @changes.get(stretch - 1) is some(start) and id < start.after { return false }
  end = @changes.get(stretch) else return true
  if end.before is some(last) { id <= last } else { id < end.after }
}

// The stretches that the picture could be in.
fn Cuts.fitting(self, id: Size) -> List<Size> {
  if @named.get(id) is some(stretch) { return [stretch] }
  indexes.below(@changes.size + 1).filter(stretch => @spans(stretch, id))
}

// The stretch's last picture, or if that isn't known, the one that follows it.
fn Cuts.last_of(self, stretch: Size, ids: [Size]) -> Size {
  end = @changes[stretch]
  if end.before is some(last) { return last }
  latest = ids.last_where(id => @spans(stretch, id) and (@named.get(id) else stretch) == stretch)
  if latest is some(id) and @fitting(id).size == 1 { id } else { end.after }
}

fn Cuts.stretch_of(self, id: Size, ends: [Ends], catalog: Catalog) -> Size {
  fitting = @fitting(id)
  if fitting.size == 1 { return fitting[0] }
  if fitting.is_empty() {
    next =
      @changes.first_where(change => id < change.after) else panic("the last stretch has no end")
    fail BadLine {
      line: next.line,
      message: "{catalog.path_of(id)} is between before and after, so it's in no stretch",
    }
  }

  if catalog.number_of(id) is some(number) and likeliest(number, fitting, ends) is some(stretch) {
    return stretch
  }

  fail BadLine {
    line: @changes[fitting[1] - 1].line,
    message: "{catalog.path_of(id)} could be before or after this change, and the pictures' numbers don't say which",
  }
}

// The stretch that the number points to, when it's compared with each of the others.
fn likeliest(number: Int, fitting: [Size], ends: [Ends]) -> Size? {
  var best = fitting[0]
  for later in fitting[1..] {
    if likelier(number, best, later, ends) != best { best = later }
  }

  is_clear = fitting.all(
    other => other == best or likelier(number, min(best, other), max(best, other), ends) == best
  )
  if is_clear { best } else { none }
}

// There's no answer if a picture that's counted from has no number.
fn likelier(number: Int, earlier: Size, later: Size, ends: [Ends]) -> Size? {
  counted_on = numbers.steps_between(try ends[later - 1].first, number)
  counted_back = numbers.steps_between(number, try ends[earlier].last)
  if counted_on < counted_back { later } else { earlier }
}
