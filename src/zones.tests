import ./fixtures {
  Hours, everything, listing_of, live_photo, one_guess, order_of, shoot_of, shuffled,
}
import ./output

// The time of day of each row, in the order listed, once the rows have been moved.
fn times_of(rows: Str) -> List<Text> {
  listing.parse(listing_of(rows)).filter_map(record => record.taken?.time).map(times.of_day)
}

// The warnings about zones, when every picture is printed.
fn warnings_for(rows: Str) -> List<Text> {
  whole = shoot_of(rows)
  output.cautions(whole, everything(whole)).filter(text => text.contains("zone"))
}

fn around_a_movie(zone: Str) -> Text {
  "IMG_1.CR3 A 14:00{zone}, MVI_2.MP4 A 18:05Z, IMG_3.CR3 A 14:10{zone}"
}

// A live picture is a still and a movie, of which only the movie gives the zone.
type Medium = still | movie | live
type Extra = nothing | subtitles | bare_preview | dated_preview
type Capture { is_by_b: Bool, medium: Medium, zone: Bool?, format: u8, extra: Extra }

fn Capture.camera(self) -> Str {
  if @is_by_b { "B" } else { "A" }
}

// The rows of the capture that's this many hours after 10:00.
fn Capture.rows(self, at: Size) -> List<Text> {
  cells = "{@camera()} {10 + at}:00"
  zone = @zone.map(is_east => if is_east { "+02:00" } else { "-04:00" }) else ""
  if @medium is :still { return ["{at}.JPG {cells}{zone}"] }

  format = ["MOV", "MP4", "M4V", "MTS", "M2TS", "AVI", "MXF", "LRV"][@format % 8]
  var rows: List<Text> = ["{at}.{format} {cells}{zone}"]
  if @medium is :live { rows.push("{at}.HEIC {cells}") }
  match @extra {
    :nothing => {}
    :subtitles => rows.push("{at}.SRT")
    :bare_preview => rows.push("{at}.LRF")
    :dated_preview => rows.push("{at}.LRF {cells}{zone}")
  }

  rows
}

// Each capture's true time. A picture's files are named for its capture's position.
fn times_by_capture(all: [Capture], seed: u64) -> List<Int> {
  var lines = List<Text>()
  for at, capture in all { lines.append(capture.rows(at)) }
  whole = shoot_of(shuffled(lines, seed).join(","))
  expect whole.size() == all.size
  whole.placed
    .sorted_by(entry => whole.catalog.number_of(entry.picture) else panic("each name is a number"))
    .map(entry => entry.time)
}

// ---- Pictures that give a zone ----

test "a camera's pictures that give a zone are as far apart as their instants" (
  drawn: List<Capture>,
  seed: u64,
) {
  all = drawn.first_items(12)
  var ahead_of_instant = Map<Text, Int>()
  for at, time in times_by_capture(all, seed) {
    is_east = all[at].zone else continue
    ahead = time - (1h * at - if is_east { 2h } else { -4h }).ms()
    expect ahead_of_instant.get_or_insert(all[at].camera(), ahead) == ahead
  }
}

// ---- Pictures that give none ----

test "a picture with no zone is moved with the pictures around it" {
  expect times_of("""
    1.JPG R5 12:00+02:00
    2.CR3 R5 12:05
    3.CR3 R5 12-01 13:55
    4.JPG R5 12-01 14:00+01:00
    5.CR3 R5 12-01 14:05
    6.CR3 R5 11:55
    7.CR3 Z6 12-01 14:05
    """)
    == ["12:00:00", "12:05:00", "14:55:00", "15:00:00", "15:05:00", "11:55:00", "14:05:00"]
}

test "the zone changes in the longest pause, and not partway through an event" {
  expect times_of("""
    1.JPG R5 06-01 12:00+02:00
    2.CR3 R5 06-04 11:59
    3.CR3 R5 06-04 12:01
    4.CR3 R5 06-05 12:00
    5.JPG R5 06-07 12:00+01:00
    """)
    == ["12:00:00", "12:59:00", "13:01:00", "13:00:00", "13:00:00"]
}

type Format = raw | jpeg | both
type Day { zone: Hours, before: List<Format>, after: List<Format> }

// Only JPEGs give their zone, and each day has at least one.
test "a camera that travels keeps its pictures in the order that they were taken" (
  days: List<Day>,
  seed: u64,
) {
  var lines = List<Text>(), expected = List<Text>()
  for number, day in days.first_items(9) {
    hour = (14 + days[0].zone - day.zone).zero_pad(2)
    for minute, format in day.before.first_items(9) + [Format.both] + day.after.first_items(9) {
      (stem, rest) = ("{number}-{minute}", minute.zero_pad(2))
      if format is not :jpeg { lines.push("{stem}.CR3 R5 06-2{number} 14:{rest}") }
      if format is not :raw {
        lines.push("{stem}.JPG R5 06-2{number} 14:{rest}+0{day.zone}:00")
      }

      files = match format {
        :raw => "{stem}.CR3"
        :jpeg => "{stem}.JPG"
        :both => "{stem}.CR3 {stem}.JPG"
      }

      expected.push("{files} 06-2{number} {hour}:{rest}")
    }
  }

  expect order_of(shoot_of(shuffled(lines, seed).join(","))) == expected
}

// ---- A zone that a companion gives ----

test "in the hour that comes twice, a raw file goes by its own JPEG" {
  expect times_of("""
    1.JPG R5 10-25 02:10+02:00
    2.CR3 R5 10-25 02:10
    2.JPG R5 10-25 02:10:02+01:00
    1.CR3 R5 10-25 02:10:03
    """)
    == ["02:10:00", "03:10:00", "03:10:02", "03:10:03"]
}

test "a picture is moved by its zone, though another of its files names the camera" {
  (picture, other) = each(
    ("2.CR3 06-14 14:05+01:00, 2.xmp R5", "2.xmp"),
    ("2.CR3 R5 06-14 14:05, 2.JPG 06-14 14:05+01:00", "2.JPG"),
  )
  expect order_of(shoot_of("1.JPG R5 12:00+02:00, {picture}, 3.JPG R5 12-01 14:00+01:00"))
    == ["1.JPG 12:00", "2.CR3 {other} 06-14 15:05", "3.JPG 12-01 15:00"]
}

type Giver = raw | jpeg | sidecar

// A raw file, a JPEG and a sidecar, of which just one names the camera, and at most one the zone.
type Spread { camera: Giver, has_zone_in_raw: Bool, is_zoned: Bool }
type Stay { zone: Hours, has_movie: Bool, first: Spread, others: List<Spread> }

test "a picture has its time in the camera's first zone, however its files share what's known" (
  stays: List<Stay>,
  seed: u64,
) {
  var lines = List<Text>(), expected = List<Text>()
  for number, stay in stays.first_items(9) {
    hour = (14 + stays[0].zone - stay.zone).zero_pad(2)
    if stay.has_movie {
      lines.push("{number}.MP4 R5 06-2{number} {(14 - stay.zone).zero_pad(2)}:00Z")
      expected.push("{number}.MP4 06-2{number} {hour}:00")
    }

    for minute, spread in [Spread { ..stay.first, is_zoned: true }] + stay.others.first_items(9) {
      (stem, rest) = ("{number}-{minute}", "{minute.zero_pad(2)}:30")
      for (giver, extension) in [(Giver.raw, "CR3"), (Giver.jpeg, "JPG"), (Giver.sidecar, "xmp")] {
        has_zone = spread.is_zoned and spread.has_zone_in_raw == (giver is :raw)
        time = "06-2{number} 14:{rest}{if has_zone { "+0{stay.zone}:00" } else { "" }}"
        camera = if spread.camera == giver { "R5" } else { "" }
        lines.push("{stem}.{extension} {camera} {if giver is :sidecar { "" } else { time }}")
      }

      expected.push("{stem}.CR3 {stem}.JPG {stem}.xmp 06-2{number} {hour}:{rest}")
    }
  }

  expect order_of(shoot_of(shuffled(lines, seed).join(","))) == expected
}

// The files have one name and one written time, and only the raw file never gives a zone.
type Namesakes { jpeg_zone: Hours, movie_zones: List<Hours> }

test "a raw file goes with its JPEG, whatever zones its movies give and however they're listed" (
  drawn: List<Namesakes>,
  seed: u64,
) {
  var lines = List<Text>(), expected = List<Text>()
  for number, shot in drawn.first_items(9) {
    cells = "A 06-2{number} 14:00"
    lines.append(["{number}.CR3 {cells}", "{number}.JPG {cells}+0{shot.jpeg_zone}:00"])
    var files = "{number}.CR3 {number}.JPG"
    for at, zone in shot.movie_zones.first_items(2) {
      movie = "{number}.{["MOV", "MP4"][at]}"
      lines.push("{movie} {cells}+0{zone}:00")
      if zone == shot.jpeg_zone { files.add(" {movie}") }
    }

    hour = (14 + drawn[0].jpeg_zone - shot.jpeg_zone).zero_pad(2)
    expected.push("{files} 06-2{number} {hour}:00")
  }

  found = order_of(shoot_of(shuffled(lines, seed).join(",")))
  expect found.filter(picture => picture.contains(".CR3") or picture.contains(".JPG")) == expected
}

// ---- Movies by themselves ----

test "a movie in UTC doesn't move the pictures around it" {
  expect times_of("""
    1.JPG R5 06-01 12:00+02:00
    2.{each("MP4", "MOV")} R5 12:00Z
    3.CR3 R5 14:01
    """)
    == ["12:00:00", "14:00:00", "14:01:00"]
}

test "a movie in UTC doesn't put its camera's pictures in UTC by being listed first" {
  expect order_of(shoot_of("2.MP4 R5 10:00Z, 1.JPG R5 11:55+02:00, 3.JPG R5 12:05+02:00"))
    == ["1.JPG 11:55", "2.MP4 12:00", "3.JPG 12:05"]
}

test "a still picture has the time that it would if no movie by itself gave a zone" (
  drawn: List<Capture>,
  seed: u64,
) {
  all = drawn.first_items(12)
  without = all.map(capture => if capture.medium is :movie {
    Capture { ..capture, zone: none }
  } else {
    capture
  })

  (found, expected) = (times_by_capture(all, seed), times_by_capture(without, seed))
  for at, capture in all {
    if capture.medium is not :movie { expect found[at] == expected[at] }
  }
}

// ---- Live Photos ----

test "Live Photos go by their own movies' zones, and the stills around them go along" {
  journey = "{live_photo("1", "14:00", "+02:00")}, {live_photo("3", "06-20 14:00", "-04:00")}"
  expect order_of(shoot_of("{journey}, 2.JPG A 15:00"))
    == ["1.HEIC 1.MOV 14:00", "2.JPG 15:00", "3.HEIC 3.MOV 06-20 20:00"]
  expect order_of(shoot_of("{journey}, 4.JPG A 06-20 15:00"))
    == ["1.HEIC 1.MOV 14:00", "3.HEIC 3.MOV 06-20 20:00", "4.JPG 06-20 21:00"]
}

test "an early Live Photo's movie doesn't put the stills that give a zone in UTC" {
  expect order_of(shoot_of("{live_photo("1", "06-01 10:00", "Z")}, 2.JPG A 14:00+02:00"))
    == ["1.HEIC 1.MOV 06-01 12:00", "2.JPG 14:00"]
}

type Leg { zone: Hours, before: List<Medium>, after: List<Medium> }

// Only movies give their zone, and each day has at least one Live Photo.
test "a phone that travels has each picture at its time in the zone that it began in" (
  legs: List<Leg>,
  seed: u64,
) {
  var lines = List<Text>(), expected = List<Text>()
  for number, leg in legs.first_items(9) {
    hour = (14 + legs[0].zone - leg.zone).zero_pad(2)
    for minute, medium in leg.before.first_items(9) + [Medium.live] + leg.after.first_items(9) {
      (stem, rest) = ("{number}-{minute}", minute.zero_pad(2))
      cells = "A 06-2{number} 14:{rest}"
      if medium is not :movie { lines.push("{stem}.HEIC {cells}") }
      if medium is not :still { lines.push("{stem}.MOV {cells}+0{leg.zone}:00") }
      files = match medium {
        :still => "{stem}.HEIC"
        :movie => "{stem}.MOV"
        :live => "{stem}.HEIC {stem}.MOV"
      }

      expected.push("{files} 06-2{number} {hour}:{rest}")
    }
  }

  expect order_of(shoot_of(shuffled(lines, seed).join(","))) == expected
}

// The camera's times may be given in another zone, so only their distances are compared.
test "a Live Photo places its camera's pictures just as a still with its zone would" (
  drawn: List<Capture>,
  seed: u64,
) {
  all = drawn.first_items(12).map(capture => Capture { ..capture, is_by_b: false })
  if all.all(capture => capture.medium is :movie or capture.zone is none) { return }

  as_stills = all.map(capture => if capture.medium is :live {
    Capture { ..capture, medium: :still }
  } else {
    capture
  })

  (found, expected) = (times_by_capture(all, seed), times_by_capture(as_stills, seed))
  expect found.map(time => time - found[0]) == expected.map(time => time - expected[0])
}

// ---- Zones that are guesses ----

test "a picture with no zone is warned of, if it's between two different ones" {
  rows = "IMG_1.JPG A 10:00+02:00, IMG_2.JPG A 11:00, IMG_3.JPG A 06-20 10:00"
  expect order_of(shoot_of("{rows}-04:00"))
    == ["IMG_1.JPG 10:00", "IMG_2.JPG 11:00", "IMG_3.JPG 06-20 16:00"]
  expect warnings_for("{rows}-04:00") == [one_guess]
  expect warnings_for("{rows}+02:00").is_empty()
}

test "a movie that gives a zone is warned of, if its camera's stills give none" {
  expect order_of(shoot_of(around_a_movie("")))
    == ["IMG_1.CR3 14:00", "IMG_3.CR3 14:10", "MVI_2.MP4 18:05"]
  expect warnings_for(around_a_movie("")) == [one_guess]
  expect order_of(shoot_of(around_a_movie("-04:00")))
    == ["IMG_1.CR3 14:00", "MVI_2.MP4 14:05", "IMG_3.CR3 14:10"]
  expect warnings_for(around_a_movie("-04:00")).is_empty()
}

test "a movie that's part of a still picture isn't warned of, but one with a sidecar is" {
  (other, warnings) = each(("MVI_2.HEIC", 0), ("MVI_2.THM", 1))
  expect warnings_for("{around_a_movie("")}, {other}").size == warnings
}

test "a guess is only warned of if its picture is printed, or sets a clock" {
  rows = "{around_a_movie("")}, B.NEF B 18:30"
  (paired, warnings) = each(("IMG_3.CR3", 0), ("MVI_2.MP4", 1))
  expect output.cautions(shoot_of(rows, "{paired},B.NEF"), [0]).size == warnings
}

// Whether nothing settles this one's zone, in the words of NOTES.md.
fn is_a_guess(all: [Capture], at: Size) -> Bool {
  own = all[at]
  before = all[..at].filter(other => other.is_by_b == own.is_by_b and other.medium is not :movie)
  after = all[at + 1..].filter(other => other.is_by_b == own.is_by_b and other.medium is not :movie)
  if own.zone is not none {
    stills = before + after
    return own.medium is :movie
      and not stills.is_empty()
      and stills.all(still => still.zone is none or still.medium is :live)
  }

  before.filter_map(still => still.zone).last() is some(earlier)
    and after.filter_map(still => still.zone).first() is some(later)
    and earlier != later
}

test "every guessed zone is counted in its camera's warning, and no other" (
  drawn: List<Capture>,
  seed: u64,
) {
  all = drawn.first_items(12)
  var lines = List<Text>(), counts = Map<Text, Int>()
  for at, capture in all {
    lines.append(capture.rows(at))
    if is_a_guess(all, at) { counts.increment(capture.camera()) }
  }

  expect warnings_for(shuffled(lines, seed).join(","))
      .map(text => Text(text.cut_text(" is a guess").0))
      .sorted()
    == counts
      .map((camera, count) => "The zone of {count.with_noun("picture", "pictures")} from {camera}")
      .sorted()
}
