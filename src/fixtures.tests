// What the tests of several modules share: a small shoot, and short ways to write others.
import random
import ./changes
import ./indexes
import ./listing
import ./output
import ./pairs
import ./shoot { Catalog, Shoot }
import ./times { CaptureTime, Time }

// With only three values to draw from, things often coincide.
pub type Few = Int where 0 <= it <= 2

// One digit's worth, for a zone or for how fast a clock is.
pub type Hours = Int where 0 <= it <= 9

pub const one_guess = "The zone of 1 picture from A is a guess, so it may be hours out."

// The Z6 is an hour fast, and nothing links the phone to the others.
pub const wedding = """
  file,camera,time,lens,rating
  r5/IMG_0001.CR3,R5,2026-06-13 14:00:00,50mm,3
  r5/IMG_0001.JPG,R5,2026-06-13 14:00:00,50mm,
  r5/IMG_0001.xmp,,,,5
  r5/IMG_0002.CR3,R5,2026-06-13 14:00:01,50mm,2
  r5/IMG_0003.CR3,R5,2026-06-13 14:03:00,85mm,4
  r5/IMG_0004.CR3,R5,2026-06-13 15:00:00,85mm,-1
  july/IMG_0001.CR3,R5,2026-07-04 09:00:00,50mm,1
  z6/DSC_0001.NEF,Z6,2026-06-13 15:00:00,24mm,
  z6/DSC_0002.NEF,Z6,2026-06-13 15:02:00,24mm,5
  phone/IMG_0002.HEIC,Phone,2026-06-13 15:01:00,,
  lost/IMG_0009.xmp,,,,
  """

pub const wedding_pair = "r5/IMG_0001.CR3,DSC_0001.NEF"

pub fn wedding_shoot(pair_lines: Str = wedding_pair) -> Shoot {
  shoot_from_csv(wedding, pairs_of(pair_lines))
}

// The arguments are as `listing_of`, `pairs_of` and `changes_of` take them.
pub fn shoot_of(rows: Str, pair_lines: Str = "", change_lines: Str = "") -> Shoot {
  shoot_from_csv(listing_of(rows), pairs_of(pair_lines), changes_of(change_lines))
}

pub fn shoot_from_csv(listing_text: Str, pairs_text: Str, changes_text: Str = "after") -> Shoot {
  var catalog = catalog_of(listing_text)
  changes.apply(changes_text, edit catalog) catch e { panic("bad changes: {e.message}") }
  found = pairs.parse(pairs_text, catalog) catch e { panic("bad pairs: {e.message}") }
  Shoot.new(catalog, found, catalog.usual_reference(found))
}

pub fn catalog_of(listing_text: Str) -> Catalog {
  Catalog.new(listing.parse(listing_text) catch e { panic("bad listing: {e.message}") })
}

// A listing, from rows such as "a/1.CR3 A 14:00 *5, 2.MOV A 03-01 09:00:30Z, a/1.xmp", which end at
// a comma or a line break. After the file come its camera, day, time and rating, and any of those
// may be left out. The year is 2026 and the day is 13 June, unless they're given.
//
// A name with no extension is short for a raw file in its camera's folder, and its first letter is
// its camera unless one is given. So A1 is A's A/A1.CR3.
pub fn listing_of(rows: Str) -> Text {
  var text = "file,camera,time,rating\n"
  for row in rows.replace("\n", ",").split(',') {
    words = row.words().list()
    name = words.first() else continue
    var camera = if name.has('.') { "" } else { Text(name[..1]) }
    var day = "2026-06-13", time = "", rating = ""
    for word in words[1..] {
      if word.strip_prefix("*") is some(stars) {
        rating = stars
      } else if word.has(':') {
        time = if word.get(5) == ':' { "{day} {word}" } else { "{day} {word[..5]}:00{word[5..]}" }
      } else if word.has('-') {
        day = if word.size == 5 { "2026-{word}" } else { "{word}" }
      } else {
        camera = word
      }
    }

    path = if name.has('.') { "{name}" } else { "{camera}/{name}.CR3" }
    text.add("{path},{camera},{time},{rating}\n")
  }

  text
}

// The rows of a Live Photo from A, of which only the movie gives the zone.
pub fn live_photo(name: Str, time: Str, zone: Str) -> Text {
  "{name}.HEIC A {time}, {name}.MOV A {time}{zone}"
}

// A time with no zone, for a record or a picture that's made by hand.
pub fn at_ms(time: Time) -> CaptureTime { CaptureTime { time } }

pub fn shuffled<T: Copy>(items: [T], seed: u64) -> List<T> {
  var found = copy items, rng = random.new(seed)
  rng.shuffle(edit found)
  found
}

// A pairs file, from lines such as "A1,B1 A2,b/2.JPG".
pub fn pairs_of(lines: Str) -> Text { sheet_of("first,second", lines) }

// A changes file, from lines such as "A1,A2,-1h ,B3,".
pub fn changes_of(lines: Str) -> Text { sheet_of("before,after,by", lines) }

// A CSV file with a line for each word. As in a listing, a name with no extension is a raw file's.
pub fn sheet_of(header: Str, lines: Str) -> Text {
  rows = lines.words().map(line => line.split(',').map(with_extension).join(","))
  "{header}\n{rows.join("\n")}"
}

fn with_extension(cell: Str) -> Text {
  is_short_name = cell.get(0) is some(byte) and byte.is_letter() and not cell.has('.')
  if is_short_name { "{cell}.CR3" } else { "{cell}" }
}

// The position of every picture, as when all are chosen.
pub fn everything(whole: Shoot) -> List<Size> { indexes.below(whole.size()) }

// The whole shoot in true order, as `order_in` writes it.
pub fn order_of(whole: Shoot) -> List<Text> {
  order_in(output.file_table(whole, everything(whole)))
}

// Each picture in what `--csv` prints, as its files and its true time, with a ? if it's unaligned.
// Names and times are as short as `listing_of` lets them be, as in "A1 A/A1.xmp 06-20 14:00?".
pub fn order_in(printed: Str) -> List<Text> {
  var files = Map<(Text, Text), List<Text>>()
  for at, line in printed.lines() {
    if at == 0 { continue }
    [number, path, camera, time, clock] = line.split(',').list() else panic("it has five columns")
    in_own_folder = path.strip_prefix("{camera}/") else ""
    name = in_own_folder.strip_suffix(".CR3") else path
    files.get_or_insert((number, short_time(time, clock)), []).push(name)
  }

  files.map((picture, paths) => "{paths.join(" ")} {picture.1}")
}

fn short_time(time: Str, clock: Str) -> Text {
  if clock == "undated" { return "undated" }
  short = time.trim_prefix("2026-").trim_prefix("06-13 ").trim_suffix(":00.000").trim_suffix(".000")
  if clock == "aligned" { "{short}" } else { "{short}?" }
}
