// What's printed once the screen has closed, for the pictures at these positions.
import csv
import ./doubts
import ./indexes
import ./names
import ./order { Placed }
import ./shoot { Shoot }
import ./sifting
import ./subjects { PictureStems }
import ./times

// A line for each file, with each picture's files together.
pub fn file_list(whole: Shoot, positions: [Size]) -> Text {
  claim result.bytes == positions.flat_map(position => lines_of(files_at(whole, position)))

  var text = ""
  for position in positions {
    spec before = text
    files = whole.picture_at(position).files
    for at, path in files {
      invariant text.bytes == before.bytes + lines_of(files[..at])

      text.add("{path}\n")
    }
  }

  text
}

spec fn files_at(whole: Shoot, position: Size) -> [Text] {
  id = whole.placed.get(position)?.picture else position
  if id < whole.catalog.pictures.size { whole.catalog.pictures[id].files } else { [] }
}

spec fn lines_of(paths: [Text]) -> List<u8> { paths.flat_map(path => path.bytes + ['\n']) }

// The same files as CSV. Companions share a number, so a script can give them one new name.
pub fn file_table(whole: Shoot, positions: [Size]) -> Text {
  var writer = csv.Writer.for_programs(',', line_ending: :lf)
  writer.write_row(["number", "file", "camera", "time", "clock"])
  for at, position in positions {
    picture = whole.picture_at(position)
    (time, clock) = time_cells(whole, position)
    for path in picture.files {
      writer.write_row(["{at + 1}", path, picture.camera, time, clock])
    }
  }

  writer.take_text()
}

fn time_cells(whole: Shoot, position: Size) -> (Text, Text) {
  placed = whole.placed.get(position) else return ("", "undated")
  clock = if whole.is_aligned(placed.shot.stretch) { "aligned" } else { "unaligned" }
  ("{times.date(placed.time)} {times.of_day_exactly(placed.time)}", clock)
}

// What a user should know before she relies on that order.
pub fn cautions(whole: Shoot, positions: [Size]) -> List<Text> {
  // Whatever was chosen, no doubt about a pair or a change is left out.
  claim every doubt in doubts.about_pairs(whole) { result.has(doubt) }
  claim every doubt in doubts.about_changes(whole) { result.has(doubt) }

  var found = doubts.about_pairs(whole) + doubts.about_changes(whole)
  dated = positions.filter_map(position => whole.placed.get(position))
  unaligned = dated.filter(placed => not whole.is_aligned(placed.shot.stretch))
  for camera, placed in unaligned.group_by(placed => placed.shot.camera) {
    count = placed.size.with_noun("picture", "pictures")
    share = if whole.has_aligned(camera) { "Part of " } else { "" }
    found.push(
      "{share}{whole.catalog.cameras[camera].title()} is unaligned, so {count} may be out of place."
    )
  }

  found.append(doubts.about_zones(whole, relied_on(whole, positions)))

  undated = positions.size - dated.size
  if undated > 0 {
    found.push("The list ends with {undated.with_noun("undated picture", "undated pictures")}.")
  }

  left = left_behind(whole, positions)
  if left.first() is some(first) {
    more = if left.size == 1 { "" } else { " and {(left.size - 1).with_commas()} more" }
    found.push(
      "A chosen picture may be missing a companion. Left under Undated with such a name: {first}{more}."
    )
  }

  found
}

// The dated pictures that are printed, and those that set a clock, whose mistakes move others.
fn relied_on(whole: Shoot, positions: [Size]) -> List<Placed> {
  printed = Set.of(positions.map(position => whole.id_at(position)))
  paired = Set.of(sifting.without(whole.pairs, whole.clocks.set_aside)
    .flat_map(pair => [pair.first, pair.second]))
  whole.placed.filter(
    placed => printed.has(placed.picture)
      or paired.has(whole.catalog.stretches.reading(placed.shot))
  )
}

// The undated files that aren't printed, but have the name of one that is, with or without its
// extension, or of a further edit of it. They couldn't be matched to a picture, so they may well be
// its companions.
fn left_behind(whole: Shoot, positions: [Size]) -> List<Text> {
  printed = Set.of(positions)
  left = indexes.between(whole.placed.size, whole.size()).filter(at => not printed.has(at))
  if left.is_empty() { return [] }

  printed_names =
    Set.of(positions.flat_map(position => whole.picture_at(position).files.map(names.parse)))
  stems = Set.of(positions.map(position => names.parse(whole.picture_at(position).files[0]).stem))
  var listed = PictureStems.new()
  for picture in whole.catalog.pictures { listed.add(names.parse(picture.files[0])) }

  var found = List<Text>()
  for position in left {
    files = whole.picture_at(position).files
    name = names.parse(files[0])
    if stems.has(name.stem)
        or (listed.original_of(files[0]) is some(original) and stems.has(original.stem))
        or (name.kind is :sidecar and subjects.subject_of(files[0], printed_names) is not none) {
      found.extend(files)
    }
  }

  found
}
