// The terms for the claims about families. They're written apart from the code, limits and all, so
// that one slip can't change both.
part of families

spec fn places_of(file: File, families: [Family]) -> Int {
  families.sum(family => family.count_of(file))
}

pub spec fn are_together(a: File, b: File, families: [Family]) -> Bool {
  any family in families { family.has(a) and family.has(b) }
}

spec fn is_dated_picture(file: File) -> Bool {
  file.name.kind is not :sidecar and file.record.taken is not none
}

spec fn is_known(file: File) -> Bool { is_dated_picture(file) and file.record.camera.size > 0 }

spec fn ms_after(a: File, b: File) -> Int {
  (a.record.taken?.time else 0) - (b.record.taken?.time else 0)
}

pub spec fn are_one_exposure(a: File, b: File) -> Bool {
  is_known(a)
    and is_known(b)
    and a.record.camera == b.record.camera
    and -2000 <= ms_after(a, b) <= 2000
}

// The rows' own times are compared, as instants if both have a zone.
spec fn gives_time_of(file: File, picture: File) -> Bool {
  (some(mine), some(theirs)) = (file.record.taken, picture.record.taken) else return false
  ahead = if mine.zone is some(a) and theirs.zone is some(b) { (a - b).ms() } else { 0 }
  apart = ms_after(file, picture) - mine.moved_ms + theirs.moved_ms - ahead
  is_dated_picture(picture) and -2000 <= apart <= 2000
}

spec fn is_same_file(a: File, b: File) -> Bool {
  a.record.path == b.record.path
    and a.record.camera == b.record.camera
    and if a.record.taken is some(mine) and b.record.taken is some(theirs) {
      mine.time - mine.moved_ms == theirs.time - theirs.moved_ms and mine.zone == theirs.zone
    } else {
      a.record.taken == b.record.taken
    }
}

spec fn lists_again(file: File, dated: File) -> Bool {
  file.record.path == dated.record.path
    and file.record.taken is none
    and dated.record.taken is not none
}

spec fn has_dated_row_of(file: File, family: [File]) -> Bool {
  any member in family { lists_again(file, member) }
}

// Just this family has a dated row with the file's path, and it names no other camera.
spec fn is_listed_again(file: File, at: Int, families: [Family]) -> Bool {
  0 <= at < families.size
    and (every member in families[at] { not differ(file.record.camera, member.record.camera) })
    and every i in 0..families.size { (i == at) == has_dated_row_of(file, families[i]) }
}

spec fn is_named_after(sidecar: File, file: File) -> Bool {
  sidecar.subject?.value == file.name and sidecar.name.folder == file.name.folder
}

spec fn is_kept_near(file: File, other: File) -> Bool {
  if file.original is not none { return file.original?.value == other.name }

  (mine, theirs) = (file.name.folder, other.name.folder)
  mine == theirs
    or (file.name.kind is :sidecar and mine.starts_with(theirs) and theirs.size >= file.home_size)
}

spec fn differ(a: Str, b: Str) -> Bool { a.size > 0 and b.size > 0 and a != b }

spec fn clash(a: File, b: File) -> Bool {
  differ(a.record.camera, b.record.camera) or differ(a.name.raw_format(), b.name.raw_format())
}

// This file shows that a raw file's sidecar may be its picture's.
spec fn vouches_for(member: File, sidecar: File) -> Bool {
  member.name.kind is :raw
    or is_named_after(sidecar, member)
    or (sidecar.record.camera.size > 0 and sidecar.record.camera == member.record.camera)
    or gives_time_of(sidecar, member)
    or (sidecar.name.developed_as == member.name.extension
      and sidecar.name.describes == member.name.describes)
}

spec fn would_be_stray(file: File, family: [File]) -> Bool {
  file.name.is_raw_sidecar()
    and (any member in family { member.name.kind is not :sidecar })
    and every member in family { not vouches_for(member, file) }
}

// Each raw file's sidecar is vouched for by a file before it, unless there are only sidecars.
pub spec fn has_no_stray_sidecar(family: [File]) -> Bool {
  (every member in family { member.name.kind is :sidecar }) or every j in 0..family.size {
    not family[j].name.is_raw_sidecar() or any i in 0..j {
      vouches_for(family[i], family[j]) or lists_again(family[j], family[i])
    }
  }
}

// A sidecar fits the file that it's named after, unless they're from two cameras.
spec fn fits_by_name(file: File, family: [File]) -> Bool {
  (any member in family { is_named_after(file, member) })
    and every member in family { not differ(file.record.camera, member.record.camera) }
}

spec fn has_path_of(file: File, family: [File]) -> Bool {
  any member in family { member.record.path == file.record.path }
}

// No other family has the file that the sidecar is named after, or another row of the sidecar.
spec fn is_named_after_only(file: File, at: Int, families: [Family]) -> Bool {
  every i in 0..families.size {
    (i == at) == fits_by_name(file, families[i]) and (i == at or not has_path_of(file, families[i]))
  }
}

spec fn fits(file: File, family: [File]) -> Bool {
  fits_by_name(file, family) or fits_by_clues(file, family)
}

spec fn fits_by_clues(file: File, family: [File]) -> Bool {
  fits_by_place = (any member in family { is_kept_near(file, member) })
    and (every member in family { member.record.path != file.record.path })
    and not (is_dated_picture(file) and any member in family { is_dated_picture(member) })
  (every member in family { not clash(file, member) })
    and not would_be_stray(file, family)
    and (file.original is none or any member in family {
      file.original?.value == member.name or is_same_file(file, member)
    })
    and (fits_by_place
      or (any member in family { is_same_file(file, member) })
      or any member in family { gives_time_of(file, member) })
}

spec fn fits_no_other(file: File, at: Int, families: [Family]) -> Bool {
  every other in 0..families.size { other == at or not fits(file, families[other]) }
}

// Each of these positions is there once, and the file has nothing to do with the other families.
spec fn has_all_within_reach(nearby: [Size], file: File, families: [Family]) -> Bool {
  nearby.all_distinct(at => at)
    and (every at in nearby { at < families.size })
    and every at, family in families { nearby.has(at) or is_unrelated(file, family) }
}

spec fn is_unrelated(file: File, family: [File]) -> Bool {
  not (fits(file, family) or has_dated_row_of(file, family) or has_its_raw_file(file, family))
}

spec fn is_fitting(candidate: Candidate, file: File, families: [Family]) -> Bool {
  candidate.at < families.size
    and fits(file, families[candidate.at])
    and candidate.evidence.has_subject == fits_by_name(file, families[candidate.at])
    and (not candidate.evidence.is_repeat or has_path_of(file, families[candidate.at]))
}

spec fn has_its_raw_file(file: File, family: [File]) -> Bool {
  (any raw in family {
    raw.name.kind is :raw and raw.name.folder == file.name.folder
  }) and every member in family { not clash(file, member) }
}

spec fn is_beside_its_raw_file(file: File, families: [Family]) -> Bool {
  file.name.kind is :sidecar and any family in families { has_its_raw_file(file, family) }
}

spec fn is_kept_in(folder: Str, family: [File]) -> Bool {
  any member in family {
    member.name.folder == folder
      and (member.name.kind is not :sidecar or every each in family { each.name.kind is :sidecar })
  }
}

// No time takes a sidecar from beside its raw file to a picture that's kept elsewhere.
spec fn may_join(file: File, family: [File], families: [Family]) -> Bool {
  fits_by_name(file, family)
    or (fits_by_clues(file, family)
      and (is_kept_in(file.name.folder, family) or not is_beside_its_raw_file(file, families)))
}

spec fn has_its_original(file: File, files: [File]) -> Bool {
  file.original is none
    or (file.name.kind is :sidecar and any other in files {
      other.name.kind is not :sidecar and file.original?.value == other.name
    })
}

pub spec fn nothing_tells_apart(files: [File]) -> Bool {
  every a in files {
    has_its_original(a, files)
      and not would_be_stray(a, files.filter(file => file.name.kind is not :sidecar))
      and every b in files {
        a.name.folder == b.name.folder
          and not clash(a, b)
          and (a.record.path != b.record.path or is_same_file(a, b))
          and if is_known(a) and is_known(b) {
            are_one_exposure(a, b)
          } else {
            not is_dated_picture(a) or not is_dated_picture(b) or gives_time_of(a, b)
          }
      }
  }
}

spec fn is_tied(file: File, other: File) -> Bool {
  are_one_exposure(file, other)
    or gives_time_of(file, other)
    or is_same_file(file, other)
    or lists_again(file, other)
    or is_named_after(file, other)
    or (is_kept_near(file, other) and not (is_dated_picture(file) and is_dated_picture(other)))
}

// Each file after the first has the time, the place or the whole name of one before it.
pub spec fn is_tied_together(family: [File]) -> Bool {
  every j in 1..family.size {
    any i in 0..j { is_tied(family[j], family[i]) }
  }
}

// Three files can span 4 seconds, if the one in the middle is close to both the others.
pub spec fn is_one_picture(family: [File]) -> Bool {
  every a in family {
    every b in family {
      not differ(a.record.camera, b.record.camera)
        and if is_known(a) and is_known(b) {
          ms_after(a, b) <= 2000 * (family.size - 1)
        } else {
          true
        }
    }
  }
}

proof fn fits_its_namesakes(file: File, family: [File], namesakes: [File]) {
  require nothing_tells_apart(namesakes), namesakes.has(file), not is_known(file)
  require family.size > 0, every member in family { namesakes.has(member) }
  require file.name.kind is not :sidecar
    or every other in namesakes { other.name.kind is :sidecar or family.has(other) }

  claim fits_by_clues(file, family)
}
