// Decides which files are one picture. A shared name is never enough, since cameras reuse numbers.
import ./listing { Rating, Record }
import ./names { Name }
import ./times { Time }

// A raw file comes first in `files`, and sidecars come last.
pub data Picture {
  files: List<Text>,
  camera: Text = "",
  taken: Time? = none,
  lens: Text = "",
  rating: Rating = 0,
} where files.size > 0

// Companions' times can differ a little, as when one is rounded to FAT's two seconds.
pub const companion_tolerance_ms = 2000

// `home_size` is the length of the nearest folder that holds both this file and any dated picture.
type File { record: Record, name: Name, home_size: Size = 0 }

// The files that have been found to belong to one picture.
type Family = List<File>

// Which files go together doesn't depend on the order of the rows.
pub fn gather(records: [Record]) -> List<Picture> {
  files = files_of(records)
  var pictures = List<Picture>()
  for _, namesakes in files.group_by(file => file.name.stem) {
    for family in families_among(namesakes) { pictures.push(picture_of(family)) }
  }

  pictures
}

fn files_of(records: [Record]) -> List<File> {
  var files = records.map(record => File { record, name: names.parse(record.path) })
  var homes = Set<Text>()
  for file in files {
    if not file.is_sidecar() and file.record.taken is not none { _ = homes.add(file.name.folder) }
  }

  for edit file in files { file.home_size = nearest_home(file.name.folder, homes) }
  files
}

fn nearest_home(folder: Str, homes: Set<Text>) -> Size {
  for at in reverse 0..folder.size {
    if folder[at] == '/' and homes.has(folder[..at + 1]) { return at + 1 }
  }

  0
}

fn File.is_sidecar(self) -> Bool { @name.kind is :sidecar }

fn File.is_fully_known(self) -> Bool {
  not @is_sidecar() and not @record.camera.is_empty() and @record.taken is not none
}

// A file that's not fully known hasn't been moved to its camera's zone, so this goes by the times
// as they were written.
fn File.is_taken_with(self, other: File) -> Bool {
  @record.stamp() is some(mine)
    and other.record.stamp() is some(theirs)
    and mine.since(theirs).abs() <= companion_tolerance_ms
}

fn File.time(self) -> Time { @record.taken else 0 }

// A sidecar's time may be when it was written, and an editor writes many at once. So it can be
// matched to a picture's time, but nothing is matched to it.
fn File.has_time_of(self, other: File) -> Bool { not other.is_sidecar() and @is_taken_with(other) }

// Two rows that differ in no more than the lens or the rating are one file.
fn File.repeats(self, other: File) -> Bool {
  @record.path == other.record.path
    and @record.camera == other.record.camera
    and @record.stamp() == other.record.stamp()
}

// Files that give their camera and time are settled first, and the vaguer ones then join them.
fn families_among(namesakes: [File]) -> List<Family> {
  var families = List<Family>()
  known = namesakes
    .filter(file => file.is_fully_known())
    .sorted_by(file => (file.record.camera[..], file.time()))
  for at, file in known {
    is_companion = at > 0
      and file.record.camera == known[at - 1].record.camera
      and file.time() - known[at - 1].time() <= companion_tolerance_ms
    if is_companion { families[families.size - 1].push(file) } else { families.push([file]) }
  }

  // The surer a file's match, the sooner it's placed.
  vague = namesakes
    .filter(file => not file.is_fully_known())
    .sorted_by(
      file => (
        file.is_sidecar(),
        file.record.taken is none or not namesakes.any(other => file.has_time_of(other)),
        file.record.path[..],
        file.record.camera[..],
        file.record.taken else Int.max_value(),
      )
    )
  for file in vague {
    if likeliest_family(file, families) is some(at) {
      families[at].push(file)
    } else {
      families.push([file])
    }
  }

  families
}

// Why a file may belong to a family, with the weightiest reason first. `folder_size` is the length
// of the nearest folder that holds both the file and one of the family's pictures, or -1 if none
// does. The folders of its sidecars don't count, since other pictures' sidecars are kept there too.
type Evidence {
  is_repeat: Bool = false,
  has_same_time: Bool = false,
  folder_size: Int = -1,
  is_described: Bool = false,
}

Evidence is Ordered

// A file that fits two families equally well joins neither, since a wrong guess would go unnoticed.
fn likeliest_family(file: File, families: [Family]) -> Size? {
  var best: Evidence? = none, found: Size? = none
  for at, family in families {
    evidence = evidence_for(file, family) else continue
    if best == evidence {
      found = none
    } else if best is not some(other) or other < evidence {
      (best, found) = (evidence, at)
    }
  }

  found
}

fn evidence_for(file: File, family: Family) -> Evidence? {
  var evidence = Evidence {}, is_near = false, has_same_path = false, has_time = false
  for member in family {
    if disagree(file.record.camera, member.record.camera) { return none }
    if disagree(file.name.raw_format(), member.name.raw_format()) { return none }
    if is_stored_with(file, member) {
      is_near = true
      if not member.is_sidecar() {
        evidence.folder_size = max(evidence.folder_size, member.name.folder.size)
      }
    }

    if file.repeats(member) { evidence.is_repeat = true }
    if file.has_time_of(member) { evidence.has_same_time = true }
    if file.name.describes == member.name.extension { evidence.is_described = true }
    if file.record.path == member.record.path { has_same_path = true }
    if member.record.taken is not none { has_time = true }
  }

  // A sidecar's time may be when it was written, so only a picture's own time can rule it out.
  has_other_time = has_time and file.record.taken is not none and not file.is_sidecar()
  fits_by_place = is_near and not has_other_time and not has_same_path
  if evidence.is_repeat or evidence.has_same_time or fits_by_place { evidence } else { none }
}

// What's blank isn't known, so it agrees with anything.
fn disagree(a: Str, b: Str) -> Bool { not a.is_empty() and not b.is_empty() and a != b }

// Some editors keep their sidecars in a folder below the pictures. But a folder with pictures of
// its own isn't one of those, and a sidecar there that fits none of them has lost its picture.
fn is_stored_with(file: File, member: File) -> Bool {
  file.name.folder == member.name.folder
    or (file.is_sidecar()
      and file.name.folder.starts_with(member.name.folder)
      and member.name.folder.size >= file.home_size)
}

// The raw file is trusted most, except that a sidecar has the latest rating.
fn picture_of(family: Family) -> Picture {
  files = family.sorted_by(file => (Int(file.name.kind), file.record.path[..]))
  var paths = files.map(file => file.record.path)
  paths.dedup()

  rated = files.first_where(file => file.is_sidecar() and file.record.rating is not none)
    else files.first_where(file => file.record.rating is not none)
  Picture {
    files: paths,
    camera: files.first_where(file => not file.record.camera.is_empty())?.record.camera else "",
    taken: capture_time(files),
    lens: files.first_where(file => not file.record.lens.is_empty())?.record.lens else "",
    rating: rated?.record.rating else 0,
  }
}

// The first picture file's time, in the zone that the picture's camera keeps.
fn capture_time(files: [File]) -> Time? {
  first = try files.first_where(file => not file.is_sidecar() and file.record.taken is not none)
  known = files.first_where(file => file.is_fully_known()) else return first.record.taken
  known.time() + (try first.record.stamp()).since(try known.record.stamp())
}
