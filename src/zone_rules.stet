// The terms for the claims about zones.
part of zones

// What the user relies on, once each camera's pictures have been moved.
pub spec fn follow_their_zones(all: [Picture]) -> Bool {
  (every a in all {
    every b in all { are_in_one_zone(a, b) }
  }) and every picture in all { takes_no_movies_zone(picture, all) }
}

// Two of a camera's pictures that give a zone are as far apart as their instants, whatever they
// are.
spec fn are_in_one_zone(a: Picture, b: Picture) -> Bool {
  if a.camera == b.camera and a.taken?.zone is some(mine) and b.taken?.zone is some(theirs) {
    mine.ms() + moved_by(a) == theirs.ms() + moved_by(b)
  }
}

// A picture with no zone stays as it's listed, or goes with a still picture of its camera that has
// one.
spec fn takes_no_movies_zone(picture: Picture, all: [Picture]) -> Bool {
  picture.taken?.zone is not none or moved_by(picture) == 0 or any still in all {
    still.camera == picture.camera
      and is_from_a_still(still.source)
      and still.taken?.zone is not none
      and moved_by(still) == moved_by(picture)
  }
}

// Nothing changes but the times, and `moved_ms` says by how much.
spec fn are_only_moved(before: [Picture], after: [Picture]) -> Bool {
  after.size == before.size and every at, picture in after {
    picture == Picture { ..before[at], taken: picture.taken }
      and (picture.taken is none) == (before[at].taken is none)
      and if before[at].taken is some(from) and picture.taken is some(to) {
        to.zone == from.zone and to.time - from.time == to.moved_ms - from.moved_ms
      }
  }
}

spec fn is_from_a_still(source: Source) -> Bool { source is :still | :live_photo }

spec fn moved_by(picture: Picture) -> Int { picture.taken?.moved_ms else 0 }

// These are all of one camera's positions, once each.
spec fn is_one_camera(positions: [Size], given: [(Str, Duration?)]) -> Bool {
  positions.size > 0
    and positions.all_distinct(at => at)
    and (every at in positions { at < given.size })
    and every at, (camera, _) in given { positions.has(at) == (camera == given[positions[0]].0) }
}

spec fn stands_for(item: Dated, picture: Picture) -> Bool {
  picture.taken is some(taken) and item.stamp.zone == taken.zone and item.source == picture.source
}

// If both give a zone, both have a move, and those bring them to the same zone.
spec fn go_to_one_zone(a: Dated, b: Dated, found: [(Size, Int)]) -> Bool {
  if a.stamp.zone is some(mine) and b.stamp.zone is some(theirs) {
    any move in found {
      move.0 == a.at and any other in found {
        other.0 == b.at and mine.ms() + move.1 == theirs.ms() + other.1
      }
    }
  }
}

// The move is for an item that gives a zone, or is the same as that of a still that does.
spec fn has_a_source(move: (Size, Int), items: [Dated], found: [(Size, Int)]) -> Bool {
  any item in items {
    item.at == move.0
      and (item.stamp.zone is not none or any still in items {
        is_from_a_still(still.source)
          and still.stamp.zone is not none
          and found.has((still.at, move.1))
      })
  }
}
