// Decides which files are one picture. A shared name is never enough, since cameras reuse numbers.
import ./listing { Rating, Record }
import ./names { Name }
import ./times { Time }

// A raw file comes first in `files`, and sidecars come last.
pub data Picture {
  files: List<Text>,
  camera: Text = "",
  taken: Time? = none,
  lens: Text = "",
  rating: Rating = 0,
} where files.size > 0

// Companions' times can differ a little, as when one is rounded to FAT's two seconds.
const companion_tolerance_ms = 2000

type File { record: Record, name: Name }

// The files that have been found to belong to one picture.
type Family = List<File>

// The result doesn't depend on the order of the rows, apart from its own order.
pub fn gather(records: [Record]) -> List<Picture> {
  files = records.map(record => File { record, name: names.parse(record.path) })
  var pictures = List<Picture>()
  for _, namesakes in files.group_by(file => file.name.stem) {
    for family in families_among(namesakes) { pictures.push(picture_of(family)) }
  }

  pictures
}

fn File.is_sidecar(self) -> Bool { @name.kind is :sidecar }

fn File.is_fully_known(self) -> Bool {
  not @is_sidecar() and not @record.camera.is_empty() and @record.taken is not none
}

fn File.is_taken_with(self, other: File) -> Bool {
  @record.taken is some(mine)
    and other.record.taken is some(theirs)
    and (mine - theirs).abs() <= companion_tolerance_ms
}

// Files that give their camera and time are settled first, and the vaguer ones then join them.
fn families_among(namesakes: [File]) -> List<Family> {
  var families = List<Family>()
  known = namesakes
    .filter(file => file.is_fully_known())
    .sorted_by(file => (file.record.camera[..], file.record.taken else 0))
  for at, file in known {
    is_companion = at > 0
      and file.record.camera == known[at - 1].record.camera
      and file.is_taken_with(known[at - 1])
    if is_companion { families[families.size - 1].push(file) } else { families.push([file]) }
  }

  vague = namesakes
    .filter(file => not file.is_fully_known())
    .sorted_by(file => (file.is_sidecar(), file.record.taken is none, file.record.path[..]))
  for file in vague {
    if likeliest_family(file, families) is some(at) {
      families[at].push(file)
    } else {
      families.push([file])
    }
  }

  families
}

// Why a file may belong to a family, with the weightiest reason first. `folder_size` is the length
// of the family's nearest folder that holds the file, or -1 if none does.
type Evidence { has_same_time: Bool, folder_size: Int, is_described: Bool }
Evidence is Ordered

// A file that fits two families equally well joins neither, since a wrong guess would go unnoticed.
fn likeliest_family(file: File, families: [Family]) -> Size? {
  var best: Evidence? = none, found: Size? = none
  for at, family in families {
    evidence = evidence_for(file, family) else continue
    if best == evidence {
      found = none
    } else if best is not some(other) or other < evidence {
      (best, found) = (evidence, at)
    }
  }

  found
}

fn evidence_for(file: File, family: Family) -> Evidence? {
  var evidence = Evidence { has_same_time: false, folder_size: -1, is_described: false }
  var has_same_path = false, has_time = false
  for member in family {
    if are_different_cameras(file.record.camera, member.record.camera) { return none }
    if is_stored_with(file, member) {
      evidence.folder_size = max(evidence.folder_size, member.name.folder.size)
    }

    if file.is_taken_with(member) { evidence.has_same_time = true }
    if file.name.describes == member.name.extension { evidence.is_described = true }
    if file.record.path == member.record.path { has_same_path = true }
    if member.record.taken is not none { has_time = true }
  }

  // A sidecar's time may be when it was written, so only a picture's own time can rule it out.
  has_other_time = has_time and file.record.taken is not none and not file.is_sidecar()
  fits_by_place = evidence.folder_size >= 0 and not has_other_time and not has_same_path
  if evidence.has_same_time or fits_by_place { evidence } else { none }
}

fn are_different_cameras(a: Str, b: Str) -> Bool {
  not a.is_empty() and not b.is_empty() and a != b
}

// Some editors keep their sidecars in a folder below the pictures.
fn is_stored_with(file: File, member: File) -> Bool {
  file.name.folder == member.name.folder
    or (file.is_sidecar() and file.name.folder.starts_with(member.name.folder))
}

// The raw file is trusted most, except that a sidecar has the latest rating.
fn picture_of(family: Family) -> Picture {
  files = family.sorted_by(file => (Int(file.name.kind), file.record.path[..]))
  var paths = files.map(file => file.record.path)
  paths.dedup()

  rated = files.first_where(file => file.is_sidecar() and file.record.rating is not none)
    else files.first_where(file => file.record.rating is not none)
  Picture {
    files: paths,
    camera: files.first_where(file => not file.record.camera.is_empty())?.record.camera else "",
    taken: files.first_where(
      file => not file.is_sidecar() and file.record.taken is not none
    )?.record.taken,
    lens: files.first_where(file => not file.record.lens.is_empty())?.record.lens else "",
    rating: rated?.record.rating else 0,
  }
}
