// Picks the family for a sidecar, or for a file that gives no time or no camera.
part of families

// Why a file may belong to a family, with the weightiest reason first. `folder_size` is the length
// of the nearest folder that holds both the file and one of the family's pictures, or -1 if none
// does. The folders of its sidecars don't count, since other pictures' sidecars are kept there too.
type Evidence {
  is_repeat: Bool = false,
  has_subject: Bool = false,
  has_same_time: Bool = false,
  folder_size: Int = -1,
  is_described: Bool = false,
}

Evidence is Ordered

// A file that fits two families equally well joins neither, since a wrong guess would go unnoticed.
fn likeliest_family(file: File, families: [Family]) -> Size? {
  claim if result is some(at) {
    at < families.size
      and (may_join(file, families[at], families) or is_listed_again(file, at, families))
  }

  // A sidecar goes to the file that it's named after, whatever else fits it.
  claim every at in 0..families.size {
    if is_named_after_only(file, at, families) { result == at }
  }

  // A row that lists a file again goes to that file, though a sidecar's may be another picture's.
  claim every at in 0..families.size {
    if is_listed_again(file, at, families)
        and (file.name.kind is not :sidecar or fits_no_other(file, at, families)) {
      result == at
    }
  }

  claim every at in 0..families.size {
    if may_join(file, families[at], families)
        and fits_no_other(file, at, families)
        and every other in 0..families.size {
          other == at or not is_listed_again(file, other, families)
        } {
      result == at
    }
  }

  // Thousands of pictures may share a name, so a second pass over them is only made if it's needed.
  var is_beside_raw: Bool? = none, has_dated_row = false
  var best: Evidence? = none, found: Size? = none
  for at, family in families {
    invariant is_beside_raw is none or is_beside_raw == is_beside_its_raw_file(file, families)
    invariant has_dated_row == any i in 0..at { has_dated_row_of(file, families[i]) }
    invariant (best is none) == every i in 0..at { not may_join(file, families[i], families) }
    invariant every i in 0..at {
      if may_join(file, families[i], families) and fits_no_other(file, i, families) { found == i }
    }

    invariant every i in 0..families.size {
      if is_named_after_only(file, i, families) {
        if i < at {
          found == i and best is some(known) and known.has_subject
        } else {
          best is not some(known) or not (known.has_subject or known.is_repeat)
        }
      }
    }

    if not is_within_reach(file, family) { continue }
    if family.any(member => file.may_relist(member)) { has_dated_row = true }
    evidence = evidence_for(file, family) else continue
    if file.is_sidecar()
        and not evidence.has_subject
        and not is_in_folder(family, file.name.folder) {
      is_beside_raw = is_beside_raw else families.any(other => has_raw_beside(file, other))
      if is_beside_raw == true { continue }
    }

    if best == evidence {
      found = none
    } else if best is not some(other) or other < evidence {
      (best, found) = (evidence, at)
    }
  }

  // A sidecar's path is reused along with its picture's, so its row may be another picture's.
  // Merely following another sidecar isn't enough for that.
  fits_a_picture = best is some(evidence) and (evidence.is_repeat or evidence.folder_size >= 0)
  if not has_dated_row or (file.is_sidecar() and fits_a_picture) { return found }
  relisted_family(file, families) else found
}

// A quick test that rules out most namesakes.
fn is_within_reach(file: File, family: Family) -> Bool {
  claim result or not (fits(file, family) or has_dated_row_of(file, family))

  family.any(member => {
    file.name.folder == member.name.folder
      or is_stored_with(file, member)
      or file.has_time_of(member)
  })
}

// The only family that has a dated row with this undated one's path, unless it's another camera's.
fn relisted_family(file: File, families: [Family]) -> Size? {
  claim every at in 0..families.size { (result == at) == is_listed_again(file, at, families) }
  claim if result is some(at) { at < families.size }

  var found: Size? = none
  for at, family in families {
    invariant if found is some(i) { i < at }
    invariant every i in 0..at { (found == i) == has_dated_row_of(file, families[i]) }

    if not family.any(member => file.may_relist(member)) { continue }
    if found is not none { return none }
    found = at
  }

  has_other_camera =
    families[try found].any(member => disagree(file.record.camera, member.record.camera))
  if has_other_camera { none } else { found }
}

// Whether the family has a raw file in the sidecar's folder, and nothing that rules the sidecar
// out.
fn has_raw_beside(sidecar: File, family: Family) -> Bool {
  claim result == has_its_raw_file(sidecar, family)

  family.any(member => member.name.kind is :raw and member.name.folder == sidecar.name.folder)
    and not family.any(member => {
      disagree(sidecar.record.camera, member.record.camera)
        or disagree(sidecar.name.raw_format(), member.name.raw_format())
    })
}

// Sidecars only count if the family has nothing else, so that one doesn't draw another away.
fn is_in_folder(family: Family, folder: Str) -> Bool {
  claim result == is_kept_in(folder, family)

  has_only_sidecars = family.all(member => member.is_sidecar())
  family.any(
    member => member.name.folder == folder and (has_only_sidecars or not member.is_sidecar())
  )
}

fn evidence_for(file: File, family: Family) -> Evidence? {
  claim (result is not none) == fits(file, family)
  claim if result is some(found) { found.has_subject == fits_by_name(file, family) }
  claim if result is some(found) and found.is_repeat { has_path_of(file, family) }

  var evidence = Evidence {}, is_near = false, has_same_path = false, has_time = false
  for at, member in family {
    invariant every each in family[..at] { not differ(file.record.camera, each.record.camera) }
    invariant is_near == any each in family[..at] { is_kept_near(file, each) }
    invariant has_same_path == any each in family[..at] { each.record.path == file.record.path }
    invariant has_time == any each in family[..at] { is_dated_picture(each) }
    invariant evidence.is_repeat == any each in family[..at] { is_same_file(file, each) }
    invariant evidence.has_subject == any each in family[..at] { is_named_after(file, each) }
    invariant evidence.has_same_time == any each in family[..at] { gives_time_of(file, each) }

    if disagree(file.record.camera, member.record.camera) { return none }
    if is_stored_with(file, member) {
      is_near = true
      if not member.is_sidecar() {
        evidence.folder_size = max(evidence.folder_size, member.name.folder.size)
      }
    }

    if file.subject?.value == member.name and file.name.folder == member.name.folder {
      evidence.has_subject = true
    }

    if file.has_time_of(member) { evidence.has_same_time = true }
    if file.name.describes == member.name.extension { evidence.is_described = true }
    if file.record.path == member.record.path {
      has_same_path = true
      if file.repeats(member) { evidence.is_repeat = true }
    }

    if not member.is_sidecar() and member.record.taken is not none { has_time = true }
  }

  // A sidecar's time may be when it was written, so only a picture's own time can rule it out.
  has_other_time = has_time and file.record.taken is not none and not file.is_sidecar()
  fits_by_place = is_near and not has_other_time and not has_same_path
  fits_by_time = evidence.has_same_time and (is_near or file.original is none)
  if not (evidence.is_repeat or fits_by_time or fits_by_place) {
    // The subject is then all there is to go by, so another picture that has it comes first.
    return if evidence.has_subject { Evidence { has_subject: true } } else { none }
  }

  if evidence.has_subject { return evidence }

  // This is slower, and few families get so far.
  if family.any(member => disagree(file.name.raw_format(), member.name.raw_format())) {
    return none
  }

  if file.name.is_raw_sidecar()
      and not (evidence.has_same_time or suits_raw_sidecar(file, family)) {
    return none
  }

  evidence
}

// A JPEG with no raw file may be a phone's, so its place alone doesn't give it a raw file's
// sidecar. But IMG_1.CR3.jpg.xmp is IMG_1.CR3.jpg's own, and what's left of a lost picture stays
// together.
fn suits_raw_sidecar(file: File, family: Family) -> Bool {
  family.all(member => member.is_sidecar()) or family.any(member => {
    member.name.kind is :raw
      or (not file.record.camera.is_empty() and file.record.camera == member.record.camera)
      or (file.name.developed_as == member.name.extension
        and file.name.describes == member.name.describes)
  })
}

// What's blank isn't known, so it agrees with anything.
fn disagree(a: Str, b: Str) -> Bool { not a.is_empty() and not b.is_empty() and a != b }

// Some editors keep their sidecars in a folder below the pictures. But a folder with pictures of
// its own isn't one of those, and a sidecar there that fits none of them has lost its picture.
fn is_stored_with(file: File, member: File) -> Bool {
  if file.original is some(original) { return member.name == original.value }

  file.name.folder == member.name.folder
    or (file.is_sidecar()
      and file.name.folder.starts_with(member.name.folder)
      and member.name.folder.size >= file.home_size)
}
