// Picks a picture's rating from those that its files give.
import ./listing { Rating }
import ./subjects { File }

// A sidecar has the latest rating, so sidecars come first, and then the other files. A further
// edit's is only that version's, so it comes last. Within each of those, the earlier file counts.
pub fn of(files: [File]) -> Rating {
  claim result == 0 or any file in files { file.record.rating == result }

  // No 0 hides a file's stars, except that a sidecar may have cleared those of the other files.
  claim every file in files {
    if (file.record.rating else 0) != 0 and not file.is_further_edit {
      result != 0
        or (file.name.kind is not :sidecar and any other in files {
          other.name.kind is :sidecar and not other.is_further_edit and other.record.rating == 0
        })
    }
  }

  trusted = first_rated(files, file => file.is_sidecar() and not file.is_further_edit)
    else first_rated(files, file => not file.is_sidecar())
    else files.first_where(file => file.record.rating is not none)
    else return 0
  first_listed_for(trusted, files)
}

// Cameras write 0 for unrated, so that only counts if none of these files gives anything else.
fn first_rated(files: [File], counts: fn(File) -> Bool) -> read File? {
  files.first_where(file => counts(file) and stars_of(file) is not none)
    else files.first_where(file => counts(file) and file.record.rating == 0)
}

// The first rating other than 0 that's listed for the file's path. A dated row that gives it
// another time or camera comes after the rest.
fn first_listed_for(file: File, files: [File]) -> Rating {
  given = files.filter_map(other => {
    if other.record.path != file.record.path { return none }
    differs = other.record.taken is not none and not other.repeats(file)
    (differs, other.row, try stars_of(other))
  })

  (_, _, rating) = given.min() else return 0
  rating
}

// Any rating but 0, even a rejection.
fn stars_of(file: File) -> Rating? {
  if file.record.rating == 0 { none } else { file.record.rating }
}
