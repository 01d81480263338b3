// Decides which files are one picture. A shared name is never enough, since cameras reuse numbers.
part evidence, family_rules

import ./subjects { File }
import ./times { Time, companion_tolerance_ms }

// The files that have been found to belong to one picture.
pub type Family = List<File>

// When a file that isn't fully known is placed. The surer its match, the sooner that is, and false
// comes before true.
type Turn {
  // A sidecar comes after all the files that it could describe.
  is_sidecar: Bool,
  // A further edit, or any other that has an original, comes after the other sidecars.
  has_original: Bool,
  // A file that has a namesake's time comes before one that only has its folder to go by.
  lacks_matching_time: Bool,
  // The rest keep a path's rows together, and make the order of the listing's rows not matter.
  path: Str,
  waits_for_dated_row: Bool,
  camera: Str,
  time: Time,
}

Turn is Ordered

// Files that give their camera and time are settled first, and the vaguer ones then join them.
pub fn families_among(namesakes: [File]) -> List<Family> {
  // Each file is in one family.
  claim every file: File { places_of(file, result) == namesakes.count_of(file) }
  claim every family in result {
    family.size > 0 and every file in family { namesakes.has(file) }
  }

  // Files that one camera made at one moment are together, wherever they're kept.
  claim every a in namesakes {
    every b in namesakes {
      if are_one_exposure(a, b) { are_together(a, b, result) }
    }
  }

  // So are the files in one folder, however little they give, if nothing tells them apart.
  claim if nothing_tells_apart(namesakes) { result.size <= 1 }

  // No file is in a family for its name alone.
  claim every family in result { is_tied_together(family) }

  // No family has two cameras' files, or two pictures that were taken some time apart.
  claim every family in result { is_one_picture(family) }

  // No family has a raw file's sidecar for its place alone, unless it has a raw file.
  claim every family in result { has_no_stray_sidecar(family) }

  var families = families_by_time(namesakes.filter(file => file.is_fully_known()))

  dated_sidecars = namesakes.filter(file => file.is_sidecar() and file.record.taken is not none)

  vague = namesakes.filter(file => not file.is_fully_known()).sorted_by(file => Turn {
    is_sidecar: file.is_sidecar(),
    has_original: file.original is not none,
    lacks_matching_time: file.record.taken is none
      or not namesakes.any(other => file.has_time_of(other)),
    path: file.record.path,
    waits_for_dated_row: waits_for_dated_row(file, dated_sidecars, families),
    camera: file.record.camera,
    time: file.record.taken?.time else Int.max_value(),
  })

  for done, file in vague {
    invariant every each: File {
      places_of(each, families)
        == (if is_known(each) { namesakes.count_of(each) } else { 0 })
          + vague[..done].count_of(each)
    }

    // Adding a file never parts two that are already together.
    invariant every a in namesakes {
      every b in namesakes {
        if are_one_exposure(a, b) { are_together(a, b, families) }
      }
    }

    invariant every family in families { is_tied_together(family) }
    invariant every family in families { has_no_stray_sidecar(family) }

    // Sidecars are placed after all the other files.
    prove if file.name.kind is :sidecar {
      every each in vague[done..] { each.name.kind is :sidecar }
    }

    prove if file.name.kind is :sidecar {
      every each in namesakes { each.name.kind is :sidecar or places_of(each, families) > 0 }
    }

    prove if file.name.kind is not :sidecar {
      every family in families {
        every each in family { each.name.kind is not :sidecar }
      }
    }

    proof if nothing_tells_apart(namesakes) and families.size == 1 {
      fits_its_namesakes(file, families[0], namesakes)
    }

    if likeliest_family(file, families) is some(at) {
      families[at].push(file)
    } else {
      families.push([file])
    }
  }

  families
}

// A row that lists a sidecar again is placed after the dated one. But one that fits several
// pictures doesn't wait, or it would be left to whichever of them the dated row hadn't gone to.
fn waits_for_dated_row(file: File, dated_sidecars: [File], families: [Family]) -> Bool {
  file.record.taken is none
    and dated_sidecars.any(other => file.may_relist(other))
    and families.count(family => evidence_for(file, family) is not none) < 2
}

fn families_by_time(unsorted: [File]) -> List<Family> {
  proved require every file in unsorted { is_known(file) }

  claim every file: File { places_of(file, result) == unsorted.count_of(file) }
  claim every family in result {
    family.size > 0 and every file in family { unsorted.has(file) }
  }

  claim every a in unsorted {
    every b in unsorted {
      if are_one_exposure(a, b) { are_together(a, b, result) }
    }
  }

  claim if every a in unsorted {
    every b in unsorted { are_one_exposure(a, b) }
  } {
    result.size <= 1
  }

  claim every family in result { is_tied_together(family) }
  claim every family in result { is_one_picture(family) }

  var families = List<Family>()
  known = unsorted.sorted_by(file => (file.record.camera[..], file.time()))
  for at, file in known {
    invariant every each: File { places_of(each, families) == known[..at].count_of(each) }
    invariant every family in families {
      family.size > 0 and every each in family { known[..at].has(each) }
    }

    invariant if at == 0 {
      families.size == 0
    } else {
      families.size > 0 and families[families.size - 1].has(known[at - 1])
    }

    invariant if at > 0 {
      every i in 0..at {
        if are_one_exposure(known[i], known[at - 1]) { families[families.size - 1].has(known[i]) }
      }
    }

    invariant every i in 0..at {
      every j in 0..at {
        if are_one_exposure(known[i], known[j]) { are_together(known[i], known[j], families) }
      }
    }

    invariant if every a in unsorted {
      every b in unsorted { are_one_exposure(a, b) }
    } {
      families.size <= 1
    }

    invariant every family in families { is_tied_together(family) }
    invariant every family in families { is_one_picture(family) }

    is_companion = at > 0
      and file.record.camera == known[at - 1].record.camera
      and file.time() - known[at - 1].time() <= companion_tolerance_ms
    if is_companion { families[families.size - 1].push(file) } else { families.push([file]) }
  }

  families
}
