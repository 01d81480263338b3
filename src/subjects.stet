// Makes a File of each row, and finds the listed file that each sidecar is named after.
import ./listing { Record }
import ./names { Name }
import ./times { Stamp, Time }

// A row of the listing, with what its path says. Names are Frozen to keep a File small.
pub type File {
  // The record's position in the listing.
  pub readonly row: Size,
  pub readonly record: Record,
  pub readonly name: Name,
  // The length of the nearest folder that holds both this file and any dated picture.
  pub readonly home_size: Size = 0,
  // The listed file that a sidecar is named after, extension and all.
  pub readonly subject: Frozen<Name>? = none,
  // The file that a sidecar belongs to though it would have another stem, as L_1.MOS.xmp and a
  // further edit would. The sidecar takes that file's stem, and fits no other picture.
  pub readonly original: Frozen<Name>? = none,
  // Whether it's darktable's further edit of its original, like IMG_1_01.CR3.xmp.
  pub readonly is_further_edit: Bool = false,
}
  claim names.parse(@record.path) returns _
    and @name == Name {
      ..names.parse(@record.path),
      stem: @original?.stem else names.parse(@record.path).stem,
    }

pub fn files_of(records: [Record]) -> List<File> {
  claim result.size == records.size
  claim every at, file in result { file.record == records[at] }

  var files = List.filled_by(records.size, row => File {
    row,
    record: records[row],
    name: names.parse(records[row].path),
  })

  var homes = Set<Text>(), listed = Set<Name>(), stems = PictureStems.new()
  for file in files {
    _ = listed.add(file.name)
    stems.add(file.name)
    if file.is_dated_picture() { _ = homes.add(file.name.folder) }
  }

  for edit file in files {
    file.home_size = nearest_home(file.name.folder, homes)
    if not file.is_sidecar() { continue }

    named = subject_of(file.record.path, listed)
    edited = stems.original_of(named else file.record.path)
    file.subject = named.map(path => Frozen.of(names.parse(path)))
    if edited is some(original) and original.kind is not :sidecar and listed.has(original) {
      file = file.belonging_to(original, is_further_edit: true)
    } else if file.subject is some(subject) and subject.stem != file.name.stem {
      file = file.belonging_to(subject.value, is_further_edit: false)
    }
  }

  files
}

fn File.belonging_to(self, original: Name, is_further_edit: Bool) -> File {
  name = Name { ..@name, stem: original.stem }
  File { ..self, name, original: Frozen.of(original), is_further_edit }
}

// The stems of the listed files that aren't sidecars.
pub type PictureStems { stems: Set<Text> = Set() }

pub fn PictureStems.new() -> PictureStems { PictureStems {} }

pub fn PictureStems.add(edit self, name: Name) {
  if name.kind is not :sidecar { _ = @stems.add(name.stem) }
}

// darktable keeps a further edit of IMG_1.CR3 in IMG_1_01.CR3.xmp. This is the name of the file
// that such a path would be an edit of, unless a picture's stem really is img_1_01.
pub fn PictureStems.original_of(self, path: Str) -> Name? {
  (described, last) = path.cut_last('.')
  if not (try last).equals_no_case_ascii("xmp") { return none }

  (numbered, some(extension)) = described.cut_last('.') else return none
  (start, some(number)) = numbered.cut_last('_') else return none
  if number.size != 2 or not number.bytes.all(byte => byte.is_digit()) { return none }
  if @stems.has(names.parse(described).stem) { return none }
  names.parse("{start}.{extension}")
}

// The start of a sidecar's path that names a listed file, extension and all, such as L_1.MOS for
// L_1.MOS.xmp. For L_1.MOS.xmp.bak that's L_1.MOS too, or failing that L_1.MOS.xmp.
pub fn subject_of(sidecar: Str, listed: Set<Name>) -> Str? {
  var rest = sidecar, found: Str? = none
  while rest.cut_last('.') is (before, some(_)) and names.file_name(before).has('.') {
    name = names.parse(before)
    if listed.has(name) { found = before }
    if name.kind is not :sidecar { break }
    rest = before
  }

  found
}

fn nearest_home(folder: Str, homes: Set<Text>) -> Size {
  for at in reverse 0..folder.size {
    if folder[at] == '/' and homes.has(folder[..at + 1]) { return at + 1 }
  }

  0
}

pub fn File.is_sidecar(self) -> Bool { @name.kind is :sidecar }

// A sidecar's time may be when it was written, so it doesn't date a picture.
pub fn File.is_dated_picture(self) -> Bool { not @is_sidecar() and @record.taken is not none }

pub fn File.is_fully_known(self) -> Bool { @is_dated_picture() and not @record.camera.is_empty() }

// The time as the row gives it.
pub fn File.stamp(self) -> Stamp? { @record.taken.map(taken => taken.stamp()) }

// The time in its camera's first zone, for a file that has one.
pub fn File.time(self) -> Time { @record.taken?.time else 0 }

// A sidecar's time may be when it was written, and an editor writes many at once. So it can be
// matched to a picture's time, but nothing is matched to it. A file that's not fully known hasn't
// been moved to its camera's zone, so this goes by the times as they were written.
pub fn File.has_time_of(self, other: File) -> Bool {
  not other.is_sidecar()
    and @record.taken is some(mine)
    and other.record.taken is some(theirs)
    and mine.stamp().is_close_to(theirs.stamp())
}

// Two rows that differ in no more than the lens or the rating are one file.
pub fn File.repeats(self, other: File) -> Bool {
  @record.path == other.record.path
    and @record.camera == other.record.camera
    and @stamp() == other.stamp()
}

// A row with no time may list a dated file again, as to give it a rating.
pub fn File.may_relist(self, other: File) -> Bool {
  @record.taken is none and other.record.taken is not none and @record.path == other.record.path
}
