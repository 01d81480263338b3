// What's printed once the screen has closed, for the pictures at these positions.
import ./doubts
import ./shoot { Shoot }

// A line for each file, with each picture's files together.
pub fn file_list(whole: Shoot, positions: [Size]) -> Text {
  var text = ""
  for position in positions {
    for path in whole.picture_at(position).files { text.add("{path}\n") }
  }

  text
}

// What a user should know before she relies on that order.
pub fn cautions(whole: Shoot, positions: [Size]) -> List<Text> {
  var found = doubts.about_pairs(whole)
  dated = positions.filter_map(position => whole.placed.get(position))
  for camera, placed in dated.group_by(placed => placed.reading.camera) {
    if whole.is_aligned(camera) { continue }
    count = placed.size.with_noun("picture", "pictures")
    found.push(
      "{whole.catalog.cameras[camera].title()} is unaligned, so {count} may be out of place."
    )
  }

  undated = positions.size - dated.size
  if undated > 0 {
    found.push("The list ends with {undated.with_noun("undated picture", "undated pictures")}.")
  }

  found
}
