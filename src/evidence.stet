// Picks the family for a sidecar, or for a file that gives no time or no camera.
part of families

// Why a file may belong to a family, with the weightiest reason first.
type Evidence {
  // The family has a row with the file's path, camera and time.
  is_repeat: Bool = false,
  // It has the file that the sidecar is named after.
  has_subject: Bool = false,
  has_same_time: Bool = false,
  // One of its pictures is in the file's folder, or for a sidecar in one above. The folders of its
  // sidecars don't count, since other pictures' sidecars are kept there too.
  has_picture_near: Bool = false,
  // The length of the nearest such folder.
  folder_size: Size = 0,
  // It has a file of the format that the name describes, as IMG_1.JPG.xmp does a JPEG.
  is_described: Bool = false,
}

Evidence is Ordered

// A family that the file may join, by its position.
type Candidate { at: Size, evidence: Evidence }

fn likeliest_family(file: File, families: [Family]) -> Size? {
  claim if result is some(at) {
    at < families.size
      and (may_join(file, families[at], families) or is_listed_again(file, at, families))
  }

  // A sidecar goes to the file that it's named after, whatever else fits it.
  claim every at in 0..families.size {
    if is_named_after_only(file, at, families) { result == at }
  }

  // A row that lists a file again goes to that file, though a sidecar's may be another picture's.
  claim every at in 0..families.size {
    if is_listed_again(file, at, families)
        and (file.name.kind is not :sidecar or fits_no_other(file, at, families)) {
      result == at
    }
  }

  claim every at in 0..families.size {
    if may_join(file, families[at], families)
        and fits_no_other(file, at, families)
        and every other in 0..families.size {
          other == at or not is_listed_again(file, other, families)
        } {
      result == at
    }
  }

  nearby = within_reach(file, families)
  candidates = candidates_among(nearby, file, families)
  best = candidates.max_by(candidate => candidate.evidence)

  // First, a row that lists a file again goes to that file.
  if not may_be_another_pictures(file, best?.evidence)
      and relisted_family(nearby, file, families) is some(at) {
    return at
  }

  // Otherwise the best evidence wins. A file that fits two families equally well joins neither,
  // since a wrong guess would go unnoticed.
  winner = try best
  is_tie = candidates.any(other => other.at != winner.at and other.evidence == winner.evidence)
  if is_tie { none } else { winner.at }
}

// A sidecar's path is reused along with its picture's, so its row may be another picture's. Merely
// following another sidecar isn't enough for that.
fn may_be_another_pictures(file: File, best: Evidence?) -> Bool {
  file.is_sidecar() and best is some(evidence) and (evidence.is_repeat or evidence.has_picture_near)
}

// Thousands of pictures may share a name, so the rules only look at the families at these
// positions.
fn within_reach(file: File, families: [Family]) -> List<Size> {
  claim has_all_within_reach(result, file, families)

  var nearby = List<Size>()
  for at, family in families {
    if is_within_reach(file, family) { nearby.push(at) }
  }

  nearby
}

// A quick test that rules out most namesakes.
fn is_within_reach(file: File, family: Family) -> Bool {
  claim result or is_unrelated(file, family)

  family.any(member => {
    file.name.folder == member.name.folder
      or is_stored_with(file, member)
      or file.has_time_of(member)
  })
}

// The only family that has a dated row with this undated one's path, unless it's another camera's.
fn relisted_family(nearby: [Size], file: File, families: [Family]) -> Size? {
  proved require has_all_within_reach(nearby, file, families)

  claim every at in 0..families.size { (result == at) == is_listed_again(file, at, families) }
  claim if result is some(at) { at < families.size }

  if file.record.taken is not none { return none }
  [at] =
    nearby.filter(each => families[each].any(member => file.may_relist(member))) else return none
  if has_other_camera(file, families[at]) { none } else { at }
}

// The families that the file fits, less those that would take a sidecar from beside its raw file.
fn candidates_among(nearby: [Size], file: File, families: [Family]) -> List<Candidate> {
  proved require has_all_within_reach(nearby, file, families)

  claim every candidate in result {
    is_fitting(candidate, file, families) and may_join(file, families[candidate.at], families)
  }

  claim every at, family in families {
    if may_join(file, family, families) {
      any candidate in result { candidate.at == at }
    }
  }

  var found = fitting_among(nearby, file, families)
  if file.is_sidecar()
      and found.any(candidate => is_elsewhere(candidate, file, families))
      and is_beside_a_raw_file(nearby, file, families) {
    found.retain(candidate => not is_elsewhere(candidate, file, families))
  }

  found
}

fn fitting_among(nearby: [Size], file: File, families: [Family]) -> List<Candidate> {
  proved require has_all_within_reach(nearby, file, families)

  claim every candidate in result { is_fitting(candidate, file, families) }
  claim every at, family in families {
    if fits(file, family) {
      any candidate in result { candidate.at == at }
    }
  }

  nearby.filter_map(at => Candidate { at, evidence: try evidence_for(file, families[at]) })
}

fn is_elsewhere(candidate: Candidate, file: File, families: [Family]) -> Bool {
  not candidate.evidence.has_subject and not is_in_folder(families[candidate.at], file.name.folder)
}

// Whether any family has a raw file in the sidecar's folder, and nothing that rules the sidecar
// out.
fn is_beside_a_raw_file(nearby: [Size], sidecar: File, families: [Family]) -> Bool {
  proved require has_all_within_reach(nearby, sidecar, families)

  claim result == any family in families { has_its_raw_file(sidecar, family) }

  nearby.any(at => has_raw_beside(sidecar, families[at]))
}

fn has_raw_beside(sidecar: File, family: Family) -> Bool {
  claim result == has_its_raw_file(sidecar, family)

  family.any(member => member.name.kind is :raw and member.name.folder == sidecar.name.folder)
    and not has_other_camera(sidecar, family)
    and not has_other_format(sidecar, family)
}

// Sidecars only count if the family has nothing else, so that one doesn't draw another away.
fn is_in_folder(family: Family, folder: Str) -> Bool {
  claim result == is_kept_in(folder, family)

  has_only_sidecars = family.all(member => member.is_sidecar())
  family.any(
    member => member.name.folder == folder and (has_only_sidecars or not member.is_sidecar())
  )
}

// There's none if the file doesn't fit the family. The first rule that applies decides.
fn evidence_for(file: File, family: Family) -> Evidence? {
  claim (result is not none) == fits(file, family)
  claim if result is some(found) { found.has_subject == fits_by_name(file, family) }
  claim if result is some(found) and found.is_repeat { has_path_of(file, family) }

  // No file fits another camera's picture.
  if has_other_camera(file, family) { return none }

  evidence = weigh(file, family)
  is_near = evidence.has_picture_near or family.any(member => is_stored_with(file, member))
  fits_by_time = evidence.has_same_time and (is_near or file.original is none)
  has_clue = evidence.is_repeat or fits_by_time or (is_near and has_room_for(file, family))

  // A sidecar fits the file that it's named after, whatever the formats. But if that's all there is
  // to go by, another picture that has the same file comes first.
  if evidence.has_subject {
    return if has_clue { evidence } else { Evidence { has_subject: true } }
  }

  // Any other file needs a clue, and a format that suits the picture.
  if has_clue and suits_format(file, family) { evidence } else { none }
}

fn weigh(file: File, family: Family) -> Evidence {
  claim result.is_repeat == any member in family { is_same_file(file, member) }
  claim result.has_subject == any member in family { is_named_after(file, member) }
  claim result.has_same_time == any member in family { gives_time_of(file, member) }
  claim if result.has_picture_near {
    any member in family { is_kept_near(file, member) }
  }

  var evidence = Evidence {}
  for at, member in family {
    invariant evidence.has_same_time == any each in family[..at] { gives_time_of(file, each) }

    if file.repeats(member) { evidence.is_repeat = true }
    if file.subject?.value == member.name and file.name.folder == member.name.folder {
      evidence.has_subject = true
    }

    if file.has_time_of(member) { evidence.has_same_time = true }
    if not member.is_sidecar() and is_stored_with(file, member) {
      evidence.has_picture_near = true
      evidence.folder_size = max(evidence.folder_size, member.name.folder.size)
    }

    if file.name.describes == member.name.extension { evidence.is_described = true }
  }

  evidence
}

// A file's place isn't enough if both have a time of their own, or the family has its path already.
fn has_room_for(file: File, family: Family) -> Bool {
  not family.any(member => {
    (file.is_dated_picture() and member.is_dated_picture())
      or member.record.path == file.record.path
  })
}

fn suits_format(file: File, family: Family) -> Bool {
  not has_other_format(file, family)
    and (not file.name.is_raw_sidecar() or suits_raw_sidecar(file, family))
}

// A JPEG with no raw file may be a phone's, so its place alone doesn't give it a raw file's
// sidecar. But IMG_1.CR3.jpg.xmp is IMG_1.CR3.jpg's own, and what's left of a lost picture stays
// together.
fn suits_raw_sidecar(file: File, family: Family) -> Bool {
  family.all(member => member.is_sidecar()) or family.any(member => {
    member.name.kind is :raw
      or file.has_time_of(member)
      or (not file.record.camera.is_empty() and file.record.camera == member.record.camera)
      or (file.name.developed_as == member.name.extension
        and file.name.describes == member.name.describes)
  })
}

fn has_other_camera(file: File, family: Family) -> Bool {
  family.any(member => disagree(file.record.camera, member.record.camera))
}

fn has_other_format(file: File, family: Family) -> Bool {
  format = file.name.raw_format()
  not format.is_empty() and family.any(member => disagree(format, member.name.raw_format()))
}

// What's blank isn't known, so it agrees with anything.
fn disagree(a: Str, b: Str) -> Bool { not a.is_empty() and not b.is_empty() and a != b }

// Some editors keep their sidecars in a folder below the pictures. But a folder with pictures of
// its own isn't one of those, and a sidecar there that fits none of them has lost its picture.
fn is_stored_with(file: File, member: File) -> Bool {
  if file.original is some(original) { return member.name == original.value }

  file.name.folder == member.name.folder
    or (file.is_sidecar()
      and file.name.folder.starts_with(member.name.folder)
      and member.name.folder.size >= file.home_size)
}
