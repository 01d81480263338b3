// Decides which files are one picture. A shared name is never enough, since cameras reuse numbers.
part picture_rules

import ./listing { Rating, Record }
import ./subjects { File }
import ./times { Stamp, Time }
import ./zones

// A raw file comes first in `files`, and sidecars come last. `taken` is the time that one of them
// gives plus `moved_ms`, as in a Record, and `is_movie` says whether that file is a movie.
// `has_movie_zone` says that only a movie gives the zone, as it often does for a Live Photo.
pub data Picture {
  files: List<Text>,
  camera: Text = "",
  taken: Time? = none,
  lens: Text = "",
  rating: Rating = 0,
  zone: Duration? = none,
  moved_ms: Int = 0,
  is_movie: Bool = false,
  has_movie_zone: Bool = false,
} where files.size > 0

// The time as the listing gives it.
pub fn Picture.stamp(self) -> Stamp? { Stamp { time: (try @taken) - @moved_ms, zone: @zone } }

pub fn Picture.move_by(edit self, ms: Int) {
  @taken = @taken.map(time => time + ms)
  @moved_ms += ms
}

// Companions' times can differ a little, as when one is rounded to FAT's two seconds.
pub const companion_tolerance_ms = 2000

// The files that have been found to belong to one picture.
type Family = List<File>

// Which files go together doesn't depend on the order of the rows.
pub fn gather(records: [Record]) -> List<Picture> {
  claim every record in records {
    any picture in result { picture.files.has(record.path) }
  }

  claim zones.follow_their_zones(result)

  var pictures = pictures_of(subjects.files_of(records))
  zones.move_pictures(edit pictures)
  pictures
}

fn pictures_of(files: [File]) -> List<Picture> {
  // No file is lost.
  claim every file in files { share_a_picture(file, file, result) }

  // Companions are in one picture.
  claim every a in files {
    every b in files {
      if a.name.stem == b.name.stem
          and are_companions(a, b, files.filter(file => file.name.stem == a.name.stem)) {
        share_a_picture(a, b, result)
      }
    }
  }

  // A picture's files are one family of namesakes, and it names each of them once.
  claim every picture in result { is_a_family(picture, files) }

  var pictures = List<Picture>()
  by_stem = files.group_by(file => file.name.stem)
  for stem, namesakes in by_stem {
    invariant every file in files {
      _rest.has(file.name.stem) or share_a_picture(file, file, pictures)
    }

    invariant every a in files {
      every b in files {
        if not _rest.has(a.name.stem)
            and a.name.stem == b.name.stem
            and are_companions(a, b, files.filter(file => file.name.stem == a.name.stem)) {
          share_a_picture(a, b, pictures)
        }
      }
    }

    prove identical(namesakes, files.filter(file => file.name.stem == stem))
    found = pictures_among(namesakes)
    pictures.append(found)
  }

  pictures
}

fn pictures_among(namesakes: [File]) -> List<Picture> {
  proved require every file in namesakes { file.name.stem == namesakes[0].name.stem }

  claim every file in namesakes { share_a_picture(file, file, result) }
  claim every a in namesakes {
    every b in namesakes {
      if are_companions(a, b, namesakes) { share_a_picture(a, b, result) }
    }
  }

  claim every picture in result { is_a_family(picture, namesakes) }

  families = families_among(namesakes)
  found = families.map(family => picture_of(family))
  prove every i in 0..found.size { has_files_of(found[i], families[i]) }

  prove every a in namesakes {
    every b in namesakes {
      if are_together(a, b, families) { share_a_picture(a, b, found) }
    }
  }

  found
}

// Files that give their camera and time are settled first, and the vaguer ones then join them.
fn families_among(namesakes: [File]) -> List<Family> {
  // Each file is in one family.
  claim every file: File { places_of(file, result) == namesakes.count_of(file) }
  claim every family in result {
    family.size > 0 and every file in family { namesakes.has(file) }
  }

  // Files that one camera made at one moment are together, wherever they're kept.
  claim every a in namesakes {
    every b in namesakes {
      if are_one_exposure(a, b) { are_together(a, b, result) }
    }
  }

  // So are the files in one folder, however little they give, if nothing tells them apart.
  claim if nothing_tells_apart(namesakes) { result.size <= 1 }

  // No file is in a family for its name alone.
  claim every family in result { is_tied_together(family) }

  // No family has two cameras' files, or two pictures that were taken some time apart.
  claim every family in result { is_one_picture(family) }

  // No family has a raw file's sidecar for its place alone, unless it has a raw file.
  claim every family in result { has_no_stray_sidecar(family) }

  var families = families_by_time(namesakes.filter(file => file.is_fully_known()))

  dated_sidecars = namesakes.filter(file => file.is_sidecar() and file.record.taken is not none)

  // The surer a file's match, the sooner it's placed.
  vague = namesakes
    .filter(file => not file.is_fully_known())
    .sorted_by(
      file => (
        file.is_sidecar(),
        file.original is not none,
        file.record.taken is none or not namesakes.any(other => file.has_time_of(other)),
        file.record.path[..],
        waits_for_dated_row(file, dated_sidecars, families),
        file.record.camera[..],
        file.record.taken else Int.max_value(),
      )
    )
  for done, file in vague {
    invariant every each: File {
      places_of(each, families)
        == (if is_known(each) { namesakes.count_of(each) } else { 0 })
          + vague[..done].count_of(each)
    }

    // Adding a file never parts two that are already together.
    invariant every a in namesakes {
      every b in namesakes {
        if are_one_exposure(a, b) { are_together(a, b, families) }
      }
    }

    invariant every family in families { is_tied_together(family) }
    invariant every family in families { has_no_stray_sidecar(family) }

    // Sidecars are placed after all the other files.
    prove if file.name.kind is :sidecar {
      every each in vague[done..] { each.name.kind is :sidecar }
    }

    prove if file.name.kind is :sidecar {
      every each in namesakes { each.name.kind is :sidecar or places_of(each, families) > 0 }
    }

    prove if file.name.kind is not :sidecar {
      every family in families {
        every each in family { each.name.kind is not :sidecar }
      }
    }

    proof if nothing_tells_apart(namesakes) and families.size == 1 {
      fits_its_namesakes(file, families[0], namesakes)
    }

    if likeliest_family(file, families) is some(at) {
      families[at].push(file)
    } else {
      families.push([file])
    }
  }

  families
}

// A row that lists a sidecar again is placed after the dated one. But one that fits several
// pictures doesn't wait, or it would be left to whichever of them the dated row hadn't gone to.
fn waits_for_dated_row(file: File, dated_sidecars: [File], families: [Family]) -> Bool {
  file.record.taken is none
    and dated_sidecars.any(other => file.may_relist(other))
    and families.count(family => evidence_for(file, family) is not none) < 2
}

fn families_by_time(unsorted: [File]) -> List<Family> {
  proved require every file in unsorted { is_known(file) }

  claim every file: File { places_of(file, result) == unsorted.count_of(file) }
  claim every family in result {
    family.size > 0 and every file in family { unsorted.has(file) }
  }

  claim every a in unsorted {
    every b in unsorted {
      if are_one_exposure(a, b) { are_together(a, b, result) }
    }
  }

  claim if every a in unsorted {
    every b in unsorted { are_one_exposure(a, b) }
  } {
    result.size <= 1
  }

  claim every family in result { is_tied_together(family) }
  claim every family in result { is_one_picture(family) }

  var families = List<Family>()
  known = unsorted.sorted_by(file => (file.record.camera[..], file.time()))
  for at, file in known {
    invariant every each: File { places_of(each, families) == known[..at].count_of(each) }
    invariant every family in families {
      family.size > 0 and every each in family { known[..at].has(each) }
    }

    invariant if at == 0 {
      families.size == 0
    } else {
      families.size > 0 and families[families.size - 1].has(known[at - 1])
    }

    invariant if at > 0 {
      every i in 0..at {
        if are_one_exposure(known[i], known[at - 1]) { families[families.size - 1].has(known[i]) }
      }
    }

    invariant every i in 0..at {
      every j in 0..at {
        if are_one_exposure(known[i], known[j]) { are_together(known[i], known[j], families) }
      }
    }

    invariant if every a in unsorted {
      every b in unsorted { are_one_exposure(a, b) }
    } {
      families.size <= 1
    }

    invariant every family in families { is_tied_together(family) }
    invariant every family in families { is_one_picture(family) }

    is_companion = at > 0
      and file.record.camera == known[at - 1].record.camera
      and file.time() - known[at - 1].time() <= companion_tolerance_ms
    if is_companion { families[families.size - 1].push(file) } else { families.push([file]) }
  }

  families
}

// Why a file may belong to a family, with the weightiest reason first. `folder_size` is the length
// of the nearest folder that holds both the file and one of the family's pictures, or -1 if none
// does. The folders of its sidecars don't count, since other pictures' sidecars are kept there too.
type Evidence {
  is_repeat: Bool = false,
  has_subject: Bool = false,
  has_same_time: Bool = false,
  folder_size: Int = -1,
  is_described: Bool = false,
}

Evidence is Ordered

// A file that fits two families equally well joins neither, since a wrong guess would go unnoticed.
fn likeliest_family(file: File, families: [Family]) -> Size? {
  claim if result is some(at) {
    at < families.size
      and (may_join(file, families[at], families) or is_listed_again(file, at, families))
  }

  // A sidecar goes to the file that it's named after, whatever else fits it.
  claim every at in 0..families.size {
    if is_named_after_only(file, at, families) { result == at }
  }

  // A row that lists a file again goes to that file, though a sidecar's may be another picture's.
  claim every at in 0..families.size {
    if is_listed_again(file, at, families)
        and (file.name.kind is not :sidecar or fits_no_other(file, at, families)) {
      result == at
    }
  }

  claim every at in 0..families.size {
    if may_join(file, families[at], families)
        and fits_no_other(file, at, families)
        and every other in 0..families.size {
          other == at or not is_listed_again(file, other, families)
        } {
      result == at
    }
  }

  // Thousands of pictures may share a name, so a second pass over them is only made if it's needed.
  var is_beside_raw: Bool? = none, has_dated_row = false
  var best: Evidence? = none, found: Size? = none
  for at, family in families {
    invariant is_beside_raw is none or is_beside_raw == is_beside_its_raw_file(file, families)
    invariant has_dated_row == any i in 0..at { has_dated_row_of(file, families[i]) }
    invariant (best is none) == every i in 0..at { not may_join(file, families[i], families) }
    invariant every i in 0..at {
      if may_join(file, families[i], families) and fits_no_other(file, i, families) { found == i }
    }

    invariant every i in 0..families.size {
      if is_named_after_only(file, i, families) {
        if i < at {
          found == i and best is some(known) and known.has_subject
        } else {
          best is not some(known) or not (known.has_subject or known.is_repeat)
        }
      }
    }

    if not is_within_reach(file, family) { continue }
    if family.any(member => file.may_relist(member)) { has_dated_row = true }
    evidence = evidence_for(file, family) else continue
    if file.is_sidecar()
        and not evidence.has_subject
        and not is_in_folder(family, file.name.folder) {
      is_beside_raw = is_beside_raw else families.any(other => has_raw_beside(file, other))
      if is_beside_raw == true { continue }
    }

    if best == evidence {
      found = none
    } else if best is not some(other) or other < evidence {
      (best, found) = (evidence, at)
    }
  }

  // A sidecar's path is reused along with its picture's, so its row may be another picture's.
  // Merely following another sidecar isn't enough for that.
  fits_a_picture = best is some(evidence) and (evidence.is_repeat or evidence.folder_size >= 0)
  if not has_dated_row or (file.is_sidecar() and fits_a_picture) { return found }
  relisted_family(file, families) else found
}

// A quick test that rules out most namesakes.
fn is_within_reach(file: File, family: Family) -> Bool {
  claim result or not (fits(file, family) or has_dated_row_of(file, family))

  family.any(member => {
    file.name.folder == member.name.folder
      or is_stored_with(file, member)
      or file.has_time_of(member)
  })
}

// The only family that has a dated row with this undated one's path, unless it's another camera's.
fn relisted_family(file: File, families: [Family]) -> Size? {
  claim every at in 0..families.size { (result == at) == is_listed_again(file, at, families) }
  claim if result is some(at) { at < families.size }

  var found: Size? = none
  for at, family in families {
    invariant if found is some(i) { i < at }
    invariant every i in 0..at { (found == i) == has_dated_row_of(file, families[i]) }

    if not family.any(member => file.may_relist(member)) { continue }
    if found is not none { return none }
    found = at
  }

  has_other_camera =
    families[try found].any(member => disagree(file.record.camera, member.record.camera))
  if has_other_camera { none } else { found }
}

// Whether the family has a raw file in the sidecar's folder, and nothing that rules the sidecar
// out.
fn has_raw_beside(sidecar: File, family: Family) -> Bool {
  claim result == has_its_raw_file(sidecar, family)

  family.any(member => member.name.kind is :raw and member.name.folder == sidecar.name.folder)
    and not family.any(member => {
      disagree(sidecar.record.camera, member.record.camera)
        or disagree(sidecar.name.raw_format(), member.name.raw_format())
    })
}

// Sidecars only count if the family has nothing else, so that one doesn't draw another away.
fn is_in_folder(family: Family, folder: Str) -> Bool {
  claim result == is_kept_in(folder, family)

  has_only_sidecars = family.all(member => member.is_sidecar())
  family.any(
    member => member.name.folder == folder and (has_only_sidecars or not member.is_sidecar())
  )
}

fn evidence_for(file: File, family: Family) -> Evidence? {
  claim (result is not none) == fits(file, family)
  claim if result is some(found) { found.has_subject == fits_by_name(file, family) }
  claim if result is some(found) and found.is_repeat { has_path_of(file, family) }

  var evidence = Evidence {}, is_near = false, has_same_path = false, has_time = false
  for at, member in family {
    invariant every each in family[..at] { not differ(file.record.camera, each.record.camera) }
    invariant is_near == any each in family[..at] { is_kept_near(file, each) }
    invariant has_same_path == any each in family[..at] { each.record.path == file.record.path }
    invariant has_time == any each in family[..at] { is_dated_picture(each) }
    invariant evidence.is_repeat == any each in family[..at] { is_same_file(file, each) }
    invariant evidence.has_subject == any each in family[..at] { is_named_after(file, each) }
    invariant evidence.has_same_time == any each in family[..at] { gives_time_of(file, each) }

    if disagree(file.record.camera, member.record.camera) { return none }
    if is_stored_with(file, member) {
      is_near = true
      if not member.is_sidecar() {
        evidence.folder_size = max(evidence.folder_size, member.name.folder.size)
      }
    }

    if file.subject?.value == member.name and file.name.folder == member.name.folder {
      evidence.has_subject = true
    }

    if file.has_time_of(member) { evidence.has_same_time = true }
    if file.name.describes == member.name.extension { evidence.is_described = true }
    if file.record.path == member.record.path {
      has_same_path = true
      if file.repeats(member) { evidence.is_repeat = true }
    }

    if not member.is_sidecar() and member.record.taken is not none { has_time = true }
  }

  // A sidecar's time may be when it was written, so only a picture's own time can rule it out.
  has_other_time = has_time and file.record.taken is not none and not file.is_sidecar()
  fits_by_place = is_near and not has_other_time and not has_same_path
  fits_by_time = evidence.has_same_time and (is_near or file.original is none)
  if not (evidence.is_repeat or fits_by_time or fits_by_place) {
    // The subject is then all there is to go by, so another picture that has it comes first.
    return if evidence.has_subject { Evidence { has_subject: true } } else { none }
  }

  if evidence.has_subject { return evidence }

  // This is slower, and few families get so far.
  if family.any(member => disagree(file.name.raw_format(), member.name.raw_format())) {
    return none
  }

  if file.name.is_raw_sidecar()
      and not (evidence.has_same_time or suits_raw_sidecar(file, family)) {
    return none
  }

  evidence
}

// A JPEG with no raw file may be a phone's, so its place alone doesn't give it a raw file's
// sidecar. But IMG_1.CR3.jpg.xmp is IMG_1.CR3.jpg's own, and what's left of a lost picture stays
// together.
fn suits_raw_sidecar(file: File, family: Family) -> Bool {
  family.all(member => member.is_sidecar()) or family.any(member => {
    member.name.kind is :raw
      or (not file.record.camera.is_empty() and file.record.camera == member.record.camera)
      or (file.name.developed_as == member.name.extension
        and file.name.describes == member.name.describes)
  })
}

// What's blank isn't known, so it agrees with anything.
fn disagree(a: Str, b: Str) -> Bool { not a.is_empty() and not b.is_empty() and a != b }

// Some editors keep their sidecars in a folder below the pictures. But a folder with pictures of
// its own isn't one of those, and a sidecar there that fits none of them has lost its picture.
fn is_stored_with(file: File, member: File) -> Bool {
  if file.original is some(original) { return member.name == original.value }

  file.name.folder == member.name.folder
    or (file.is_sidecar()
      and file.name.folder.starts_with(member.name.folder)
      and member.name.folder.size >= file.home_size)
}

// The raw file is trusted most, except for the rating.
fn picture_of(family: Family) -> Picture {
  claim has_files_of(result, family)

  files = family.sorted_by(file => (Int(file.name.kind), file.record.path[..]))
  var paths = files.map(file => file.record.path)

  // A path decides its kind, so the sort has put a file's repeated rows side by side.
  prove repeats_are_adjacent(paths)
  proof dedup_leaves_one_of_each(paths)
  paths.dedup()

  // A movie may be stamped in UTC, so a still picture's time and zone are preferred.
  (stills, movies) = (stamps_of(files, are_movies: false), stamps_of(files, are_movies: true))
  own = (stills.first() else movies.first()).map(first => zones.with_companions_zone(first, stills))
  stamp = own.map(known => zones.with_companions_zone(known, movies))
  Picture {
    files: paths,
    camera: files.first_where(file => not file.record.camera.is_empty())?.record.camera else "",
    taken: stamp?.time,
    lens: files.first_where(file => not file.record.lens.is_empty())?.record.lens else "",
    rating: rating_of(files),
    zone: stamp?.zone,
    is_movie: stills.is_empty() and not movies.is_empty(),
    has_movie_zone: stamp?.zone is not none and (stills.is_empty() or own?.zone is none),
  }
}

// A sidecar has the latest rating, and a further edit's is only that version's. Cameras write 0 for
// unrated, so that gives way.
fn rating_of(files: [File]) -> Rating {
  claim result == 0 or any file in files { file.record.rating == result }

  // No 0 hides a file's stars, except that a sidecar may have cleared those of the other files.
  claim every file in files {
    if (file.record.rating else 0) != 0 and not file.is_further_edit() {
      result != 0
        or (file.name.kind is not :sidecar and any other in files {
          other.name.kind is :sidecar and not other.is_further_edit() and other.record.rating == 0
        })
    }
  }

  trusted = files.min_by(
    file => (
      file.record.rating is none,
      file.is_further_edit(),
      not file.is_sidecar(),
      file.record.rating == 0 and not file.is_further_edit(),
    )
  ) else return 0

  // Of that file's rows the first listed counts, though those with no time were placed last.
  files.min_by(
    file => (
      file.record.rating is none,
      file.record.path != trusted.record.path,
      file.record.rating == 0,
      file.record.taken is not none and not file.repeats(trusted),
      file.row,
    )
  )?.record.rating else 0
}

fn stamps_of(files: [File], are_movies: Bool) -> List<Stamp> {
  files.filter_map(file => if file.is_sidecar() or file.name.is_movie() != are_movies {
    none
  } else {
    file.record.stamp()
  })
}
