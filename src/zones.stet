// A phone changes its zone by itself, so each camera's times are moved to the zone it began in.
//
// Rows are moved only so that companions can be found. A picture's camera and its zone may come
// from different files, so each picture is then moved afresh, from the time that was written.
part zone_rules

import ./indexes
import ./listing { Record }
import ./names
import ./pictures { Picture }
import ./times { Stamp }

// Which kind of file gives a picture its time and its zone. A movie may be stamped in UTC wherever
// it was made, so only a still picture's zone spreads to other pictures, and the lowest `rank`
// gives a camera its first zone.
pub table Source         | is_still_picture: Bool | rank: Int {
  // A still gives the time, and the zone if there is one.
  still                  | true                   | 0
  // A still gives the time, and only its movie gives the zone.
  live_photo             | true                   | 1
  // A movie gives both, since the picture's still has no time.
  movie_of_undated_still | false                  | 2
  // A movie gives both, and the picture has no still.
  lone_movie             | false                  | 2
}

// The row or the picture at this position, with the time that's written for it.
type Dated { at: Size, stamp: Stamp, source: Source }

// Sidecars are left as they are, since their zone may be that of the computer that wrote them.
pub fn move_rows(edit records: List<Record>) {
  travelers = positions_of_travelers(records.map(row => (row.camera[..], row.taken?.zone)))
  for positions in travelers {
    for (at, ms) in moves(dated_rows(positions, records)) {
      edit taken = records[at].taken else panic("only dated rows are moved")
      taken.move_by(ms)
    }
  }
}

pub fn move_pictures(edit all: List<Picture>) {
  proved require every picture in all { moved_by(picture) == 0 }

  claim are_only_moved(old all, all)
  claim follow_their_zones(all)

  travelers = positions_of_travelers(all.map(picture => (picture.camera[..], picture.taken?.zone)))
  for done, positions in travelers {
    invariant are_only_moved(old all, all)
    invariant every at, picture in all {
      moved_by(picture) == 0 or any i in 0..done { travelers[i].has(at) }
    }

    invariant every i in 0..done {
      every a in travelers[i] {
        every b in travelers[i] { are_in_one_zone(all[a], all[b]) }
      }
    }

    invariant every picture in all { takes_no_movies_zone(picture, all) }

    spec before = all
    found = moves(dated_pictures(positions, all))
    for number, (at, ms) in found {
      invariant are_only_moved(before, all)
      invariant every j in 0..number { moved_by(all[found[j].0]) == found[j].1 }
      invariant every i, picture in all {
        moved_by(picture) == moved_by(before[i]) or any j in 0..number { found[j].0 == i }
      }

      prove every j in 0..number { found[j].0 != at }
      edit taken = all[at].taken else panic("only dated pictures are moved")
      taken.move_by(ms)
    }

    prove every a in positions {
      every b in positions { are_in_one_zone(all[a], all[b]) }
    }

    prove every at, picture in all { positions.has(at) or picture == before[at] }
    prove every at in positions { takes_no_movies_zone(all[at], all) }
  }
}

fn dated_pictures(positions: [Size], all: [Picture]) -> List<Dated> {
  claim if positions.all_distinct(at => at) { result.all_distinct(item => item.at) }
  claim every item in result {
    positions.has(item.at) and item.at < all.size and stands_for(item, all[item.at])
  }

  claim every at in positions {
    at < all.size and (all[at].taken is none or any item in result { item.at == at })
  }

  positions.filter_map(at => Dated {
    at,
    stamp: (try all[at].taken).stamp(),
    source: all[at].source,
  })
}

// The positions of the pictures that may be hours out, since the listing doesn't settle their zone.
pub fn guessed(all: [Picture]) -> Set<Size> {
  var found = Set<Size>()
  for _, positions in indexes.below(all.size).group_by(at => all[at].camera[..]) {
    items = dated_pictures(positions, all).sorted_by(item => item.stamp.time)
    found.extend(between_zones(items))
    found.extend(movies_among_unzoned_stills(items))
  }

  found
}

// Of one camera's pictures, the movies by themselves that give a zone, if no still file gives one.
fn movies_among_unzoned_stills(items: [Dated]) -> List<Size> {
  if not items.any(item => item.source.is_still_picture)
      or items.any(item => item.source is :still and item.stamp.zone is not none) {
    return []
  }

  items
    .filter(item => item.source is :lone_movie and item.stamp.zone is not none)
    .map(item => item.at)
}

// Of one camera's pictures in order, those with no zone whose nearest stills give different ones.
fn between_zones(items: [Dated]) -> List<Size> {
  var found = List<Size>(), waiting = List<Size>(), before: Duration? = none
  for item in items {
    if item.stamp.zone is none {
      waiting.push(item.at)
    } else if item.source.is_still_picture {
      if before is not none and before != item.stamp.zone { found.extend(waiting) }
      waiting.clear()
      before = item.stamp.zone
    }
  }

  found
}

// Of these cameras and zones, the positions of each camera that names more than one zone.
fn positions_of_travelers(given: [(Str, Duration?)]) -> List<List<Size>> {
  claim every positions in result { is_one_camera(positions, given) }
  claim result.all_distinct(positions => given[positions[0]].0)
  claim every at, (camera, zone) in given {
    if zone is some(mine) and any other in given {
      other.0 == camera and other.1 is some(theirs) and mine != theirs
    } {
      any positions in result { positions.has(at) }
    }
  }

  all = indexes.below(given.size)
  cameras = all.group_by(at => given[at].0).values()
  prove every positions in cameras {
    positions.size > 0
      and positions[0] < given.size
      and positions == all.filter(at => given[at].0 == given[positions[0]].0)
  }

  prove every positions in cameras { positions.all_distinct(at => at) }
  cameras.filter(positions => Set.of(positions.filter_map(at => given[at].1)).size > 1)
}

// A raw file often leaves out the zone that its JPEG gives, and the two have to be moved alike.
// The rows aren't pictures yet, so each counts as a still or a movie by itself.
fn dated_rows(positions: [Size], records: [Record]) -> List<Dated> {
  files = positions
    .filter_map(at => (at, names.parse(records[at].path), (try records[at].taken).stamp()))
    .filter(((_, name, _)) => name.kind is not :sidecar)

  // A movie may be stamped in UTC, so the stills' zones come first.
  var namesakes = Map<Text, List<Stamp>>()
  for are_movies in [false, true] {
    for (_, name, stamp) in files {
      if name.is_movie() == are_movies { namesakes.get_or_insert(name.stem, []).push(stamp) }
    }
  }

  files.map(((at, name, stamp)) => {
    others = namesakes.get(name.stem) else panic("every file's name was added")
    source = if name.is_movie() { Source.lone_movie } else { Source.still }
    Dated { at, stamp: with_companions_zone(stamp, others), source }
  })
}

// A time that gives no zone has that of the first of these to be written with the same time.
pub fn with_companions_zone(stamp: Stamp, others: [Stamp]) -> Stamp {
  if stamp.zone is not none { return stamp }
  companion = others.first_where(other => other.zone is not none and other.is_close_to(stamp))
  Stamp { ..stamp, zone: companion?.zone }
}

// For one camera, each position that has to be moved, and by how many milliseconds.
fn moves(unsorted: [Dated]) -> List<(Size, Int)> {
  claim if unsorted.all_distinct(item => item.at) { result.all_distinct(move => move.0) }
  claim every a in unsorted {
    every b in unsorted { go_to_one_zone(a, b, result) }
  }

  claim every move in result { has_a_source(move, unsorted, result) }

  // Before any change of the clock is known, the first picture is the one with the earliest
  // instant.
  earliest = first_with_zone(unsorted, (item, zone) => (item.stamp.time - zone.ms(), zone))
  first = earliest?.stamp.zone else return []
  items = unsorted.sorted_by(item => item.stamp.time)
  var found = List<(Size, Int)>()
  zones = likely_zones(items)
  for at, zone in zones {
    invariant every i in 0..at {
      if zones[i] is some(known) { found.has((items[i].at, first.ms() - known.ms())) }
    }

    invariant every move in found {
      any i in 0..at {
        zones[i] is some(known) and move == (items[i].at, first.ms() - known.ms())
      }
    }

    if zone is some(known) { found.push((items[at].at, first.ms() - known.ms())) }
  }

  found
}

// Of one camera's items, the one that gives it its first zone. That's the first still to give one,
// or else the first Live Photo, or else the first movie. `turn` says which of two comes first.
fn first_with_zone<K: Ordered>(items: [Dated], turn: fn(Dated, Duration) -> K) -> Dated? {
  zoned = items.filter_map(item => (item, try item.stamp.zone))
  zoned.min_by(((item, zone)) => (item.source.rank, turn(item, zone)))?.0
}

// A camera's pictures were moved to the zone of its earliest, but after a flat battery that isn't
// its first. This is how far its first still was moved, given the order of each position's stretch.
pub fn move_of_first_still(
  positions: [Size],
  all: [Picture],
  stretch_turn: fn(Size) -> Size,
) -> Int {
  stills = dated_pictures(positions, all).filter(item => item.source.is_still_picture)
  first = first_with_zone(stills, (item, _) => (stretch_turn(item.at), item.at)) else return 0
  (all[first.at].taken else panic("it's a dated picture")).moved_ms
}

// A picture with no zone has to be moved with those around it, or it would change places with them.
// So each still picture's zone, even a Live Photo's, spreads as far as the longest pause before the
// next. That of a movie by itself doesn't, since it may be stamped in UTC wherever it was made.
fn likely_zones(items: [Dated]) -> List<Duration?> {
  claim result.size == items.size
  claim every at, item in items {
    result[at] == item.stamp.zone
      or (item.stamp.zone is none and any still in items {
        is_from_a_still(still.source) and still.stamp.zone == result[at]
      })
  }

  var zones = items.map(item => item.stamp.zone)
  sources = indexes.below(items.size)
    .filter(at => zones[at] is not none and items[at].source.is_still_picture)
  var start = 0
  for number, source in sources {
    end = if sources.get(number + 1) is some(next) {
      source + after_longest_pause(items[source..next + 1])
    } else {
      items.size
    }

    for at in start..end { zones[at] = zones[at] else zones[source] }
    start = end
  }

  zones
}

fn after_longest_pause(items: [Dated]) -> Size {
  require items.size >= 2

  pauses = List.filled_by(items.size - 1, at => items[at + 1].stamp.time - items[at].stamp.time)
  1 + (pauses.find_max_by(pause => pause) else panic("two items have a pause between them"))
}
