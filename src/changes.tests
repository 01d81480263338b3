import ./fixtures { catalog_of, listing_of, sheet_of }
import ./names

fn cut_by(rows: Str, lines: Str) -> Catalog {
  var catalog = catalog_of(listing_of(rows))
  apply(sheet_of("before,after,by", lines), edit catalog)
  catalog
}

// Each stretch's pictures, with a bar between stretches.
fn outline(catalog: Catalog) -> Text {
  var found = List.filled(catalog.stretches.all.size, List<Text>())
  for id, shot in catalog.stretches.shots {
    found[shot.stretch].push(names.file_name(catalog.path_of(id)).trim_suffix(".CR3"))
  }

  found.map(stretch => stretch.join(" ")).join(" | ")
}

test "a stretch runs to just short of the next after, even within one second" {
  expect outline(cut_by("A1 10:00, A2 11:00, A3 11:00, A4 11:00, A5 12:00, B1 13:00", ",A3, ,A5,"))
    == "A1 A2 | A3 A4 | A5 | B1"
}

test "a picture that fits two stretches goes by its number, and a tie goes to the earlier" {
  expect outline(cut_by("A9998 14:30, A9999 14:50, A0001 14:05, A0002 14:40", "A9999,A0001,"))
    == "A9998 A9999 | A0001 A0002"
  (name, expected) = each(("A14", "A20 | A10 A14"), ("A15", "A15 A20 | A10"))
  expect outline(cut_by("A20 14:50, A10 14:05, {name} 14:30", "A20,A10,")) == expected
}

test "a picture that a line names needs no number" {
  expect outline(cut_by("A kiss 14:50, A cake 14:05", "kiss,cake,")) == "kiss | cake"
}

test "after two flat batteries, a picture fits three stretches" {
  rows = "A1 14:00, A2 2000-01-01 00:01, A3 2000-01-01 00:04, A4 2000-01-01 00:09, A5 15:00, A6 2000-01-01 00:02, A7 2000-01-01 00:05, A8 2000-01-01 00:08"
  expect outline(cut_by(rows, "A1,A2, A4,A5, A5,A6,")) == "A1 | A2 A3 A4 | A5 | A6 A7 A8"
}

test "a stretch with no before is counted back from its last picture, or from the next after" {
  rows = "A1 13:00, A2 13:40, A3 13:55, A4 14:00, A5 14:30, A6 13:30, A7 13:58, A8 15:00"
  expect outline(cut_by(rows, ",A4, A5,A6,")) == "A1 A2 A3 | A4 A5 | A6 A7 A8"
  flat = "A1 13:00, A cake 14:00, A6 2000-01-01 00:01, A7 2000-01-01 00:02, A8 2000-01-01 00:03, A9 16:00"
  expect outline(cut_by(flat, ",cake, cake,A6, A8,A9,")) == "A1 | cake | A6 A7 A8 | A9"
}

test "a change may come before a camera's first picture" {
  catalog = cut_by("A1 10:00, A2 11:00", ",A1,+1h")
  expect outline(catalog) == "A1 A2" and catalog.stretches.all[0].taken_out == 3_600_000
}

test "by is a sign and a length, and may leave after at the time of the picture before it" {
  (text, ms) =
    each(("-1h", -3_600_000), ("+90s", 90_000), ("+1h30m", 5_400_000), ("+2h", 7_200_000))
  expect cut_by("A1 10:00, A2 12:00", ",A2,{text}").stretches.all[1].taken_out == ms
}

test "a reused name is told apart as in a pair" {
  var catalog = catalog_of(listing_of("A1 10:00, A1 11:00, A1 12:00, B A1 10:00"))
  apply(
    "after,after_time,before,before_camera,before_time\nA1.CR3,2026-06-13 11:00:00,A1.CR3,A,2026-06-13 10:00:00",
    edit catalog,
  )
  expect outline(catalog) == "A1 | A1 A1 | A1"
}

test "a change that can't be used is refused, with its line" {
  (lines, line, message) = each(
    ("A1,,", 2, "after is blank"),
    (",A2, A9,A3,", 3, "A9.CR3 isn't in the listing"),
    ("B1,A2,", 2, "before is from B, and after is from A"),
    (",A2,1h", 2, "1h isn't a sign and a length, like -1h or +90s"),
    (",A2,+-1h", 2, "+-1h isn't a sign and a length, like -1h or +90s"),
    (",A2,+1", 2, "+1 isn't a sign and a length, like -1h or +90s"),
    (",A2, ,A3,+61m", 3, "by leaves A/A3.CR3 1m 00s earlier than the picture before it"),
    ("A2,A2,", 2, "A/A2.CR3 is named for two stretches"),
    (",A2, ,A2,", 3, "A/A2.CR3 is named for two stretches"),
    (
      ",A3, ,A2,",
      3,
      "the stretch from A/A3.CR3 would end before it starts, so check before and the order of the lines",
    ),
    ("A1,A3,", 2, "A/A2.CR3 is between before and after, so it's in no stretch"),
    (
      "A3,cake, ",
      2,
      "A/A1.CR3 could be before or after this change, and the pictures' numbers don't say which",
    ),
  )
  expect cut_by("A cake 09:00, A1 10:00, A2 11:00, A3 12:00, B1 10:00", lines) fails BadLine(bad)
    and bad == BadLine { line, message }
}

test "a time for before isn't ignored when its name is left out" {
  var catalog = catalog_of(listing_of("A1 10:00, A2 11:00"))
  expect apply("after,before_time\nA2.CR3,2026-06-13 10:00:00", edit catalog) fails BadLine(bad)
    and bad.message == "before is blank"
}
