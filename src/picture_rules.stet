// The terms in which pictures.stet states its claims. They're written apart from its code, limits
// and all, so that one slip can't change both.
part of pictures

spec fn has_files_of(picture: Picture, family: [File]) -> Bool {
  (every file in family { picture.files.has(file.record.path) })
    and picture.files.all_distinct(path => path)
    and every path in picture.files {
      any file in family { file.record.path == path }
    }
}

spec fn is_a_family(picture: Picture, files: [File]) -> Bool {
  any family: Family {
    has_files_of(picture, family)
      and (every file in family { files.has(file) and file.name.stem == family[0].name.stem })
      and is_tied_together(family)
      and is_one_picture(family)
      and has_no_stray_sidecar(family)
  }
}

spec fn are_companions(a: File, b: File, namesakes: [File]) -> Bool {
  are_one_exposure(a, b) or nothing_tells_apart(namesakes)
}

spec fn share_a_picture(a: File, b: File, pictures: [Picture]) -> Bool {
  any picture in pictures {
    picture.files.has(a.record.path) and picture.files.has(b.record.path)
  }
}

spec fn repeats_are_adjacent(paths: [Text]) -> Bool {
  every j in 1..paths.size {
    every i in 0..j { paths[i] != paths[j] or paths[j - 1] == paths[j] }
  }
}

proof fn dedup_leaves_one_of_each(paths: [Text]) {
  require repeats_are_adjacent(paths)

  claim paths.deduped().all_distinct(path => path)
  claim every path in paths.deduped() { paths.has(path) }

  if paths.size > 0 { dedup_leaves_one_of_each(paths[..paths.size - 1]) }
}
