// Gathers a listing's files into pictures, each with its time, camera, lens and rating.
part picture_rules

import ./families {
  Family, are_one_exposure, are_together, families_among, has_no_stray_sidecar, is_one_picture,
  is_tied_together, nothing_tells_apart,
}
import ./listing { Rating, Record }
import ./ratings
import ./subjects { File }
import ./times { CaptureTime, Stamp }
import ./zones { Source }

// A raw file comes first in `files`, and sidecars come last.
pub data Picture {
  files: List<Text>,
  camera: Text = "",
  taken: CaptureTime? = none,
  source: Source = :still,
  lens: Text = "",
  rating: Rating = 0,
} where files.size > 0

// Which files go together doesn't depend on the order of the rows.
pub fn gather(records: [Record]) -> List<Picture> {
  claim every record in records {
    any picture in result { picture.files.has(record.path) }
  }

  claim zones.follow_their_zones(result)

  var pictures = pictures_of(subjects.files_of(records))
  zones.move_pictures(edit pictures)
  pictures
}

fn pictures_of(files: [File]) -> List<Picture> {
  // No file is lost.
  claim every file in files { share_a_picture(file, file, result) }

  // Companions are in one picture.
  claim every a in files {
    every b in files {
      if a.name.stem == b.name.stem
          and are_companions(a, b, files.filter(file => file.name.stem == a.name.stem)) {
        share_a_picture(a, b, result)
      }
    }
  }

  // A picture's files are one family of namesakes, and it names each of them once.
  claim every picture in result { is_a_family(picture, files) }

  var pictures = List<Picture>()
  by_stem = files.group_by(file => file.name.stem)
  for stem, namesakes in by_stem {
    invariant every file in files {
      _rest.has(file.name.stem) or share_a_picture(file, file, pictures)
    }

    invariant every a in files {
      every b in files {
        if not _rest.has(a.name.stem)
            and a.name.stem == b.name.stem
            and are_companions(a, b, files.filter(file => file.name.stem == a.name.stem)) {
          share_a_picture(a, b, pictures)
        }
      }
    }

    prove identical(namesakes, files.filter(file => file.name.stem == stem))
    found = pictures_among(namesakes)
    pictures.append(found)
  }

  pictures
}

fn pictures_among(namesakes: [File]) -> List<Picture> {
  proved require every file in namesakes { file.name.stem == namesakes[0].name.stem }

  claim every file in namesakes { share_a_picture(file, file, result) }
  claim every a in namesakes {
    every b in namesakes {
      if are_companions(a, b, namesakes) { share_a_picture(a, b, result) }
    }
  }

  claim every picture in result { is_a_family(picture, namesakes) }

  families = families_among(namesakes)
  found = families.map(family => picture_of(family))
  prove every i in 0..found.size { has_files_of(found[i], families[i]) }

  prove every a in namesakes {
    every b in namesakes {
      if are_together(a, b, families) { share_a_picture(a, b, found) }
    }
  }

  found
}

// The raw file is trusted most, except for the rating.
fn picture_of(family: Family) -> Picture {
  claim has_files_of(result, family)

  files = family.sorted_by(file => (Int(file.name.kind), file.record.path[..]))
  var paths = files.map(file => file.record.path)

  // A path decides its kind, so the sort has put a file's repeated rows side by side.
  prove repeats_are_adjacent(paths)
  proof dedup_leaves_one_of_each(paths)
  paths.dedup()

  (stamp, source) = stamp_and_source(files)
  Picture {
    files: paths,
    camera: files.first_where(file => not file.record.camera.is_empty())?.record.camera else "",
    taken: stamp.map(CaptureTime.as_written),
    source,
    lens: files.first_where(file => not file.record.lens.is_empty())?.record.lens else "",
    rating: ratings.of(files),
  }
}

// A movie may be stamped in UTC, so a still picture's time and zone are preferred.
fn stamp_and_source(files: [File]) -> (Stamp?, Source) {
  (stills, movies) = (stamps_of(files, are_movies: false), stamps_of(files, are_movies: true))
  if stills.first() is some(first) {
    own = zones.with_companions_zone(first, stills)
    stamp = zones.with_companions_zone(own, movies)
    return (stamp, if stamp.zone == own.zone { :still } else { :live_photo })
  }

  first = movies.first() else return (none, :still)
  has_still = files.any(file => not file.is_sidecar() and not file.name.is_movie())
  (
    zones.with_companions_zone(first, movies),
    if has_still { :movie_of_undated_still } else { :lone_movie },
  )
}

fn stamps_of(files: [File], are_movies: Bool) -> List<Stamp> {
  files.filter_map(file => if file.is_sidecar() or file.name.is_movie() != are_movies {
    none
  } else {
    file.stamp()
  })
}
