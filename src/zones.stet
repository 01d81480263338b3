// A phone changes its zone by itself, so each camera's times are moved to the first zone it names.
import ./listing { Record }
import ./names { Name }
import ./pictures
import ./times { Stamp }

// The file at this position in the listing, with the time that's written there.
type Dated { at: Size, name: Name, stamp: Stamp }

// Sidecars are left as they are, since their zone may be that of the computer that wrote them.
pub fn move_to_first(edit records: List<Record>) {
  for positions in positions_of_travelers(records) {
    files = positions.filter_map(at => dated(at, records[at]))
    first = files.first_where(file => file.stamp.zone is not none)?.stamp.zone else continue
    for at, zone in likely_zones(files) {
      if zone is some(known) { records[files[at].at].move_by((first - known).ms()) }
    }
  }
}

// The rows of each camera that names more than one zone.
fn positions_of_travelers(records: [Record]) -> List<List<Size>> {
  List
    .filled_by(records.size, at => Size(at))
    .group_by(at => records[at].camera[..])
    .values()
    .filter(positions => Set.of(positions.filter_map(at => records[at].zone)).size > 1)
}

fn dated(at: Size, record: Record) -> Dated? {
  name = names.parse(record.path)
  if name.kind is :sidecar { none } else { Dated { at, name, stamp: try record.stamp() } }
}

// A raw file often leaves out the zone that its JPEG gives, and the two have to be moved alike.
fn likely_zones(files: [Dated]) -> List<Duration?> {
  var zoned = Map<Text, List<Stamp>>()
  for file in files {
    if file.stamp.zone is not none { zoned.get_or_insert(file.name.stem, []).push(file.stamp) }
  }

  files.map(file => {
    if file.stamp.zone is some(zone) { return zone }
    (try zoned.get(file.name.stem)).first_where(
      other => other.since(file.stamp).abs() <= pictures.companion_tolerance_ms
    )?.zone
  })
}
