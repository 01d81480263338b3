// A phone changes its zone by itself, so each camera's times are moved to the first zone it names.
import ./listing { Record }
import ./names { Name }
import ./pictures
import ./times { Stamp }

// The file at this position in the listing, with the time that's written there.
type Dated { at: Size, name: Name, stamp: Stamp }

// Sidecars are left as they are, since their zone may be that of the computer that wrote them.
pub fn move_to_first(edit records: List<Record>) {
  for positions in positions_of_travelers(records) {
    var files = positions.filter_map(at => dated(at, records[at]))
    first = files.first_where(file => file.stamp.zone is not none)?.stamp.zone else continue
    files.sort_by(file => file.stamp.time)
    for at, zone in likely_zones(files) {
      if zone is some(known) { records[files[at].at].move_by((first - known).ms()) }
    }
  }
}

// The rows of each camera that names more than one zone.
fn positions_of_travelers(records: [Record]) -> List<List<Size>> {
  List
    .filled_by(records.size, at => Size(at))
    .group_by(at => records[at].camera[..])
    .values()
    .filter(positions => Set.of(positions.filter_map(at => records[at].zone)).size > 1)
}

fn dated(at: Size, record: Record) -> Dated? {
  name = names.parse(record.path)
  if name.kind is :sidecar { none } else { Dated { at, name, stamp: try record.stamp() } }
}

// A picture with no zone has to be moved with those around it, or it would change places with them.
// So each known zone spreads as far as the longest pause before the next. A movie's doesn't, since
// movies are often stamped in UTC wherever they were made.
fn likely_zones(files: [Dated]) -> List<Duration?> {
  var zones = own_or_companions_zones(files)
  sources = List
    .filled_by(files.size, at => Size(at))
    .filter(at => zones[at] is not none and not files[at].name.is_movie())
  var start = 0
  for number, source in sources {
    end = if sources.get(number + 1) is some(next) {
      source + after_longest_pause(files[source..next + 1])
    } else {
      files.size
    }

    for at in start..end { zones[at] = zones[at] else zones[source] }
    start = end
  }

  zones
}

fn after_longest_pause(files: [Dated]) -> Size {
  require files.size >= 2

  pauses = List.filled_by(files.size - 1, at => files[at + 1].stamp.time - files[at].stamp.time)
  1 + (pauses.find_max_by(pause => pause) else panic("two files have a pause between them"))
}

// A raw file often leaves out the zone that its JPEG gives, and the two have to be moved alike.
fn own_or_companions_zones(files: [Dated]) -> List<Duration?> {
  var zoned = Map<Text, List<Stamp>>()
  for file in files {
    if file.stamp.zone is not none { zoned.get_or_insert(file.name.stem, []).push(file.stamp) }
  }

  files.map(file => {
    if file.stamp.zone is some(zone) { return zone }
    (try zoned.get(file.name.stem)).first_where(
      other => other.since(file.stamp).abs() <= pictures.companion_tolerance_ms
    )?.zone
  })
}
