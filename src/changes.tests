import random
import ./fixtures { catalog_of, changes_of, listing_of, shoot_of }
import ./indexes
import ./names
import ./output
import ./shoot { Shoot }

fn cut_by(rows: Str, lines: Str) -> Catalog {
  var catalog = catalog_of(listing_of(rows))
  apply(changes_of(lines), edit catalog)
  catalog
}

// Each stretch's pictures, with a bar between stretches.
fn outline(catalog: Catalog) -> Text {
  var found = List.filled(catalog.stretches.all.size, List<Text>())
  for id, shot in catalog.stretches.shots {
    found[shot.stretch].push(names.file_name(catalog.path_of(id)).trim_suffix(".CR3"))
  }

  found.map(stretch => stretch.join(" ")).join(" | ")
}

test "a stretch runs to just short of the next after, even within one second" {
  expect outline(cut_by("A1 10:00, A2 11:00, A3 11:00, A4 11:00, A5 12:00, B1 13:00", ",A3, ,A5,"))
    == "A1 A2 | A3 A4 | A5 | B1"
}

test "a picture that fits two stretches goes by its number, and a tie goes to the earlier" {
  expect outline(cut_by("A9998 14:30, A9999 14:50, A0001 14:05, A0002 14:40", "A9999,A0001,"))
    == "A9998 A9999 | A0001 A0002"
  (name, expected) = each(("A14", "A20 | A10 A14"), ("A15", "A15 A20 | A10"))
  expect outline(cut_by("A20 14:50, A10 14:05, {name} 14:30", "A20,A10,")) == expected
}

test "a picture that a line names needs no number" {
  expect outline(cut_by("kiss A 14:50, cake A 14:05", "kiss,cake,")) == "kiss | cake"
}

test "after two flat batteries, a picture fits three stretches" {
  rows = "A1 14:00, A2 2000-01-01 00:01, A3 2000-01-01 00:04, A4 2000-01-01 00:09, A5 15:00, A6 2000-01-01 00:02, A7 2000-01-01 00:05, A8 2000-01-01 00:08"
  expect outline(cut_by(rows, "A1,A2, A4,A5, A5,A6,")) == "A1 | A2 A3 A4 | A5 | A6 A7 A8"
}

test "a stretch with no before is counted back from its last picture, or from the next after" {
  rows = "A1 13:00, A2 13:40, A3 13:55, A4 14:00, A5 14:30, A6 13:30, A7 13:58, A8 15:00"
  expect outline(cut_by(rows, ",A4, A5,A6,")) == "A1 A2 A3 | A4 A5 | A6 A7 A8"
  flat = "A1 13:00, cake A 14:00, A6 2000-01-01 00:01, A7 2000-01-01 00:02, A8 2000-01-01 00:03, A9 16:00"
  expect outline(cut_by(flat, ",cake, cake,A6, A8,A9,")) == "A1 | cake | A6 A7 A8 | A9"
}

test "a change may come before a camera's first picture" {
  catalog = cut_by("A1 10:00, A2 11:00", ",A1,+1h")
  expect outline(catalog) == "A1 A2" and catalog.stretches.all[0].taken_out == 3_600_000
}

test "by is a sign and a length, and may leave after at the time of the picture before it" {
  (text, ms) =
    each(("-1h", -3_600_000), ("+90s", 90_000), ("+1h30m", 5_400_000), ("+2h", 7_200_000))
  expect cut_by("A1 10:00, A2 12:00", ",A2,{text}").stretches.all[1].taken_out == ms
}

test "a reused name is told apart as in a pair" {
  var catalog = catalog_of(listing_of("A1 10:00, A1 11:00, A1 12:00, A1 B 10:00"))
  apply(
    "after,after_time,before,before_camera,before_time\nA1.CR3,2026-06-13 11:00:00,A1.CR3,A,2026-06-13 10:00:00",
    edit catalog,
  )
  expect outline(catalog) == "A1 | A1 A1 | A1"
}

test "a change that can't be used is refused, with its line" {
  (lines, line, message) = each(
    ("A1,,", 2, "after is blank"),
    (",A2, A9,A3,", 3, "A9.CR3 isn't in the listing"),
    ("B1,A2,", 2, "before is from B, and after is from A"),
    (",A2,1h", 2, "1h isn't a sign and a length, like -1h or +90s"),
    (",A2,+-1h", 2, "+-1h isn't a sign and a length, like -1h or +90s"),
    (",A2,+1", 2, "+1 isn't a sign and a length, like -1h or +90s"),
    (",A2, ,A3,+61m", 3, "by leaves A/A3.CR3 1m 00s earlier than the picture before it"),
    ("A2,A2,", 2, "A/A2.CR3 is named for two stretches"),
    (",A2, ,A2,", 3, "A/A2.CR3 is named for two stretches"),
    (
      ",A3, ,A2,",
      3,
      "the stretch from A/A3.CR3 would end before it starts, so check before and the order of the lines",
    ),
    ("A1,A3,", 2, "A/A2.CR3 is between before and after, so it's in no stretch"),
    (
      "A3,cake, ",
      2,
      "A/A1.CR3 could be before or after this change, and the pictures' numbers don't say which",
    ),
  )
  expect cut_by("cake A 09:00, A1 10:00, A2 11:00, A3 12:00, B1 10:00", lines) fails BadLine(bad)
    and bad == BadLine { line, message }
}

test "a time for before isn't ignored when its name is left out" {
  var catalog = catalog_of(listing_of("A1 10:00, A2 11:00"))
  expect apply("after,before_time\nA2.CR3,2026-06-13 10:00:00", edit catalog) fails BadLine(bad)
    and bad.message == "before is blank"
}

// A picture as it was really taken. `clock` changes when its camera's is changed by an amount that
// isn't listed, and `fast_by` is what the listed changes leave of its clock's error.
data Frame { path: Text, camera: Text, truth: Int, clock: Int, fast_by: Int }

// `frames` is in the order taken, and `pairs` has positions in it.
data Season {
  frames: List<Frame> = [],
  rows: Text = "",
  changes: Text = "",
  pairs: List<(Size, Size)> = [],
}

const hour = 3_600_000

// Four cameras whose clocks don't drift, but are often changed, by hours or back by years.
fn made_up(edit rng: random.Rng, has_wrong_pairs: Bool) -> Season {
  var season = Season {}, clock = 0
  for camera in ["A", "B", "C", "D"] {
    var shows = rng.below(hour), listed = 0, number = 9990, previous: Text? = none
    clock += 1
    for minute in 0..12 {
      if rng.below(3) == 0 { continue }
      number = (number + rng.below(2)) % 9999 + 1
      path = "{camera}/{number.zero_pad(4)}.CR3"
      if previous is some(before) and rng.below(4) == 0 {
        moved = [rng.below(hour), -rng.below(hour), -100_000 * hour, -shows][rng.below(4)]
        is_known = rng.below(3) == 0
        by_cell = if is_known { "{if moved < 0 { "-" } else { "+" }}{moved.abs()}ms" } else { "" }
        season.changes.add(
          "\n{if moved < 0 or rng.below(2) == 0 { before } else { "" }},{path},{by_cell}"
        )
        shows += moved
        (listed, clock) = if is_known { (listed + moved, clock) } else { (0, clock + 1) }
      }

      truth = 500_000 * hour + minute * 600_000
      season.rows.add(
        "\n{path} {camera} {times.date(truth + shows)} {times.of_day_exactly(truth + shows)}"
      )
      season.frames.push(Frame { path, camera, truth, clock, fast_by: shows - listed })
      previous = path
    }
  }

  for _ in 0..rng.below(16) {
    first = rng.below(season.frames.size)
    (frame, is_wrong) = (season.frames[first], has_wrong_pairs and rng.below(3) == 0)
    others = indexes.below(season.frames.size).filter(at => {
      season.frames[at].camera != frame.camera
        and (is_wrong or season.frames[at].truth == frame.truth)
    })

    if rng.choice(others) is some(second) { season.pairs.push((first, second)) }
  }

  season
}

fn Season.load(self, used: [(Size, Size)]) -> Shoot {
  lines = used.map(((first, second)) => "{@frames[first].path},{@frames[second].path}")
  shoot_of(@rows, lines.join(" "), @changes)
}

// The pairs that the program uses.
fn Season.used_in(self, whole: Shoot) -> List<(Size, Size)> {
  var used = copy @pairs
  for pair in whole.clocks.set_aside.sorted_by(pair => -pair.line) {
    _ = used.remove(pair.line - 2)
  }

  used
}

// These clocks, and all that the pairs link to them.
fn Season.linked(self, clocks: [Int], used: [(Size, Size)]) -> Set<Int> {
  var found = Set.of(clocks)
  for _ in used {
    for (first, second) in used {
      ends = [@frames[first].clock, @frames[second].clock]
      if ends.any(end => found.has(end)) { found.extend(ends) }
    }
  }

  found
}

// Where each frame is in the true order.
fn Season.positions_in(self, whole: Shoot) -> List<Size> {
  @frames.map(frame => {
    whole.placed.find_where(placed => whole.catalog.path_of(placed.picture) == frame.path)
      else panic("every frame is dated")
  })
}

fn with_reference(whole: Shoot, camera: Size) -> Shoot {
  Shoot.new(copy whole.catalog, copy whole.pairs, camera)
}

test "true pairs are all used and give the true times, and no listed change is spread as drift" (
  seed: u64,
) {
  var rng = random.new(seed)
  season = made_up(edit rng, has_wrong_pairs: false)
  usual = season.load(season.pairs)
  whole = with_reference(usual, rng.below(usual.catalog.cameras.size))
  expect whole.clocks.set_aside.is_empty()

  found = season.positions_in(whole).map(position => whole.placed[position].time)
  first = season.frames.first_where(
    frame => frame.camera == whole.catalog.cameras[whole.reference].name
  ) else panic("a camera has pictures")
  fixed = season.linked([first.clock], season.pairs)
  for at, frame in season.frames {
    if fixed.has(frame.clock) { expect found[at] == frame.truth + first.fast_by }
    if season.frames.get(at - 1) is some(previous) and previous.clock == frame.clock {
      expect found[at] - found[at - 1] == frame.truth - previous.truth
    }
  }
}

test "whatever the pairs and the reference, a camera's order is kept, and chains say what's aligned" (
  seed: u64,
) {
  var rng = random.new(seed)
  season = made_up(edit rng, has_wrong_pairs: true)
  usual = season.load(season.pairs)
  whole = with_reference(usual, rng.below(usual.catalog.cameras.size))
  (positions, used) = (season.positions_in(whole), season.used_in(whole))
  for (first, second) in used {
    expect whole.placed[positions[first]].time == whole.placed[positions[second]].time
  }

  reference = whole.catalog.cameras[whole.reference].name
  aligned = season.linked(
    season.frames.filter(frame => frame.camera == reference).map(frame => frame.clock),
    used,
  )
  for at, frame in season.frames {
    expect whole.is_aligned(whole.placed[positions[at]].shot.stretch) == aligned.has(frame.clock)
    if season.frames.get(at - 1)?.camera == frame.camera {
      expect positions[at - 1] < positions[at]
    }
  }
}

test "with changes too, all is as if the lines that aren't used had been deleted" (seed: u64) {
  var rng = random.new(seed)
  season = made_up(edit rng, has_wrong_pairs: true)
  whole = season.load(season.pairs)
  without = season.load(season.used_in(whole))
  everything = fixtures.everything(whole)
  expect whole.reference == without.reference
  expect output.file_table(whole, everything) == output.file_table(without, everything)
  expect output.cautions(whole, everything).filter(text => not text.contains("isn't used"))
    == output.cautions(without, everything)
}
