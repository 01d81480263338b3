// These tests go from rows to pictures, so they cover matching and rating the files too.
import ./fixtures { Few, at_ms, listing_of, shuffled }
import ./names

fn shot(path: Str, camera: Str, second: Int) -> Record {
  Record { path, camera, taken: at_ms(second * 1000) }
}

fn bare(path: Str) -> Record { Record { path } }

fn rated(path: Str, rating: Rating) -> Record { Record { path, rating } }

// Each picture's files, joined by spaces.
fn grouped(records: [Record]) -> List<Text> {
  gather(records).map(picture => picture.files.join(" ")).sorted()
}

// Each picture's files and its rating.
fn with_ratings(records: [Record]) -> List<(Text, Rating)> {
  gather(records).map(picture => (picture.files.join(" "), picture.rating)).sorted()
}

// Each picture's files, camera and time.
fn described(records: [Record]) -> List<Text> {
  gather(records)
    .map(picture => "{picture.files} {picture.camera} {picture.taken?.time else -1}")
    .sorted()
}

// A row for a file named 1. `group` and `pick` choose its extension.
type Namesake { folder: Few, group: Few, pick: u8, camera: Few, time: u8? }

// What namesakes are drawn from: three groups of extensions, and some evenly spaced times. An
// extension that starts with + goes after the whole path of an earlier row, or else after one from
// the first group.
data Choices {
  extensions: [Str; 3],
  time_count: Int,
  ms_apart: Int,
  may_repeat_paths: Bool = false,
}

const plain_files = Choices { extensions: ["CR3", "JPG", "xmp"], time_count: 256, ms_apart: 1000 }

const repeated_files = Choices {
  ..plain_files,
  time_count: 3,
  ms_apart: 1500,
  may_repeat_paths: true,
}

const raw_sidecars = Choices {
  extensions: ["CR3 DNG JPG", "MOV CR3.jpg xmp", "CR3.xmp DNG.xmp NEF.pp3"],
  time_count: 3,
  ms_apart: 9000,
}

const named_sidecars = Choices {
  ..raw_sidecars,
  extensions: ["CR3 NEF JPG MOS QQQ CR3.tif.jpg", "xmp", "+xmp +out.pp3"],
}

fn Choices.extension(self, group: Few, pick: u8) -> Text {
  all = @extensions[group].words().list()
  all[pick % all.size]
}

fn Choices.records(self, drawn: [Namesake]) -> List<Record> {
  var records = List<Record>()
  for row in drawn {
    (start, extension) = ("{["", "a/", "a/b/"][row.folder]}1", @extension(row.group, row.pick))
    named = records.get(row.pick % 6)?.path else "{start}.{@extension(0, row.pick)}"
    path = if extension.strip_prefix("+") is some(last) {
      "{named}.{last}"
    } else {
      "{start}.{extension}"
    }

    if not @may_repeat_paths and records.any(record => record.path == path) { continue }
    records.push(Record {
      path,
      camera: ["", "R5", "Z6"][row.camera],
      taken: row.time.map(time => at_ms(time % @time_count * @ms_apart)),
    })
  }

  records
}

fn holder_of(path: Str, all: [Picture]) -> Picture {
  [picture] = all.filter(picture => picture.files.any(file => file == path))
    else panic("{path} should be in one picture")
  picture
}

fn may_be_from(record: Record, picture: Picture) -> Bool {
  record.camera.is_empty() or record.camera == picture.camera
}

fn is_sidecar(path: Str) -> Bool { path.ends_with(".xmp") or path.ends_with(".pp3") }

// ---- Companions, and numbers that are reused ----

test "a raw file keeps its JPEG and sidecars, whatever their case and folder" {
  expect grouped([
    bare("raw/img_1.xmp"),
    shot("jpeg/IMG_1.JPG", "R5", 11),
    bare("raw/CaptureOne/Settings/IMG_1.CR3.cos"),
    shot("raw/IMG_1.CR3", "R5", 10),
  ]) == ["raw/IMG_1.CR3 jpeg/IMG_1.JPG raw/CaptureOne/Settings/IMG_1.CR3.cos raw/img_1.xmp"]
}

test "a companion may keep the raw file's extension, or have several of its own" {
  other = each(
    shot("IMG_1.CR3.jpg", "R5", 10),
    bare("IMG_1.jpg.out.pp3"),
    bare("IMG_1.JPG.supplemental-metadata.json"),
    bare("IMG_1.CR3.xmp.bak"),
    shot("IMG_1.dr4", "", 500),
  )
  expect grouped([shot("IMG_1.CR3", "R5", 10), other]) == ["IMG_1.CR3 {other.path}"]
}

test "companions' times may be 2 seconds apart, and no more" {
  (apart, count) = each((2000, 1), (-2000, 1), (2001, 2), (-2001, 2))
  jpeg = Record { path: "j/1.JPG", camera: each("R5", ""), taken: at_ms(apart) }
  expect gather([shot("1.CR3", "R5", 0), jpeg]).size == count
}

test "a number that's reused later, or by another camera, is another picture" {
  other = each(shot("1.JPG", "R5", 13), shot("1.JPG", "R6", 10), shot("1.JPG", "", 500))
  expect grouped([shot("1.CR3", "R5", 10), other]) == ["1.CR3", "1.JPG"]
}

test "another maker's raw file, or what's left of one, is another picture" {
  other = each(
    bare("1.NEF.xmp"),
    shot("1.NEF.xmp", "", 0),
    bare("1.NEF"),
    shot("1.NEF", "", 0),
    bare("1.NEF.jpg"),
  )
  expect grouped([shot("1.CR3", "R5", 0), other]) == ["1.CR3", other.path]
}

test "a file with no time joins the picture in its own folder" {
  expect grouped([shot("a/1.CR3", "R5", 0), shot("b/1.CR3", "R5", 99), bare("b/1.JPG")])
    == ["a/1.CR3", "b/1.CR3 b/1.JPG"]
  expect grouped([shot("1.CR3", "R5", 0), shot("b/1.CR3", "R5", 99), bare("b/1.xmp")])
    == ["1.CR3", "b/1.CR3 b/1.xmp"]
}

test "what's left of a deleted picture doesn't join one in another folder" {
  leftover = each("b/1.xmp", "ab/1.xmp", "b/1.JPG", "a/b/1.JPG")
  expect gather([shot("a/1.CR3", "R5", 0), bare(leftover)]).size == 2
}

type Exposure { camera: Few, day: Few, number: Few, has_jpeg: Bool, sidecar: Few }

// Each camera has a folder for each day, and with three numbers they're reused all the time.
test "the pictures that were taken are the ones that are found" (
  exposures: List<Exposure>,
  seed: u64,
) {
  var records = List<Record>(), expected = List<Text>(), seen = Set<Text>()
  for exposure in exposures {
    stem = "{exposure.camera}/{exposure.day}/IMG_{exposure.number}"
    if not seen.add(stem) { continue }

    (camera, second) = ("camera {exposure.camera}", exposure.day * 86_400 + exposure.number)
    var files: List<Record> = [shot("{stem}.CR3", camera, second)]
    if exposure.has_jpeg { files.push(shot("jpeg/{stem}.JPG", camera, second + 1)) }
    if exposure.sidecar == 1 { files.push(bare("{stem}.xmp")) }
    if exposure.sidecar == 2 { files.push(shot("xmp/{stem}.CR3.xmp", camera, second)) }
    expected.push(files.map(file => file.path).join(" "))
    records.append(files)
  }

  expect grouped(shuffled(records, seed)) == expected.sorted()
}

test "whatever a listing says, each file is in one picture, and no picture mixes cameras" (
  drawn: List<Namesake>,
) {
  records = plain_files.records(drawn)
  found = gather(records)
  expect found.flat_map(picture => picture.files).sorted()
    == records.map(record => record.path).sorted()
  expect grouped(records) == grouped(records.reversed())
  for picture in found {
    for record in records.filter(record => picture.files.has(record.path)) {
      expect record.camera.is_empty() or record.camera == picture.camera
    }
  }
}

test "the order of the rows doesn't matter, even if paths are listed more than once" (
  drawn: List<Namesake>,
  seed: u64,
) {
  records = repeated_files.records(drawn)
  expect described(shuffled(records, seed)) == described(records)
}

// ---- Companions in different zones ----

// The first row fixes the R5's zone, and its clock has been put back an hour since.
fn pictures_in_winter(rows: Str) -> List<(Text, Text)> {
  gather(listing.parse(listing_of("0.JPG R5 12:00+02:00, {rows}")))[1..]
    .map(picture => (picture.files.join(" "), times.of_day(picture.taken?.time else 0)))
}

test "companions stay together, whichever give the camera or the zone" {
  (raw_zone, jpeg_zone) = each(("", "+01:00"), ("+01:00", ""), ("+01:00", "+01:00"))
  (raw_camera, jpeg_camera) = each(("R5", "R5"), ("R5", ""), ("", "R5"))
  found = pictures_in_winter("""
    1.CR3 {raw_camera} 12-01 14:00{raw_zone}
    j/1.JPG {jpeg_camera} 12-01 14:00:01{jpeg_zone}
    2.JPG R5 12-01 14:00:09+01:00
    """)
  expect found.map(picture => picture.0) == ["1.CR3 j/1.JPG", "2.JPG"]
}

test "two zones are compared by the instant" {
  camera = each("R5", "")
  raw = "1.CR3 R5 12-01 14:00+01:00"
  expect pictures_in_winter("{raw}, 1.MOV {camera} 12-01 13:00:01Z")
    == [("1.CR3 1.MOV", "15:00:00")]
  expect pictures_in_winter("{raw}, 1.MOV {camera} 12-01 14:00Z").size == 2
  expect pictures_in_winter("a/{raw}, s/1.xmp {camera} 12-01 13:00Z")
    == [("a/1.CR3 s/1.xmp", "15:00:00")]
}

test "a raw file with no camera has its own time, moved as its JPEG's is" {
  rows = "1.CR3 12-01 14:00{each("", "+01:00")}, 1.JPG R5 12-01 14:00:01+01:00"
  expect pictures_in_winter(rows) == [("1.CR3 1.JPG", "15:00:00")]
}

// Where a sidecar is kept, and which time its row gives. An editor writes all of its at one moment.
type Sidecar = absent | beside | below | beside_as_edited | below_as_edited | elsewhere_as_taken

type Frame {
  camera: Few,
  day: Few,
  number: Few,
  has_jpeg: Bool,
  sidecar: Sidecar,
  is_deleted: Bool,
  raw_has_zone: Bool,
  jpeg_zone: Zone,
  jpeg_has_camera: Bool,
  sidecar_zone: Zone,
}

type Zone = left_out | local | utc

// The photographers are in another zone each day. Nothing could match a time in UTC to a local one
// that doesn't give its zone, so a companion is only in UTC if the raw file has a zone.
fn time_of(frame: Frame, zone: Zone, second: Int) -> Text {
  (hour, offset) = [(12, "+02:00"), (13, "+01:00"), (18, "-04:00")][frame.day]
  rest = "{frame.camera}{frame.number}:0{second}"
  day = "06-1{frame.day}"
  match zone {
    :left_out => "{day} 14:{rest}"
    :utc if frame.raw_has_zone => "{day} {hour}:{rest}Z"
    :local | :utc => "{day} 14:{rest}{offset}"
  }
}

// Two cameras share each day's folder, and the third has its own below that. A picture that's been
// deleted leaves its sidecar behind.
fn rows_of(frame: Frame) -> List<(Text, Text)> {
  folder = if frame.camera == 2 { "{frame.day}/second/" } else { "{frame.day}/" }
  (stem, extension) = ("IMG_{frame.number}", ["CR3", "NEF", "CR3"][frame.camera])
  (camera, raw) = ("camera{frame.camera}", "{stem}.{extension}")
  edited = "09-01 20:00{if frame.sidecar_zone is :left_out { "" } else { "+09:00" }}"
  taken = time_of(frame, frame.sidecar_zone, 0)

  raw_zone = if frame.raw_has_zone { Zone.local } else { Zone.left_out }
  var rows: List<(Text, Text)> = [("{folder}{raw}", "{camera} {time_of(frame, raw_zone, 0)}")]
  if frame.has_jpeg {
    rows.push(
      (
        "jpeg/{frame.day}/{frame.camera}/{stem}.JPG",
        "{if frame.jpeg_has_camera { camera[..] } else { "" }} {time_of(frame, frame.jpeg_zone, 1)}",
      )
    )
  }

  if frame.is_deleted { rows.clear() }

  match frame.sidecar {
    :absent => {}
    :beside => rows.push(("{folder}{raw}.xmp", ""))
    :below => rows.push(("{folder}settings/{raw}.cos", ""))
    :beside_as_edited => rows.push(("{folder}{raw}.xmp", edited))
    :below_as_edited => rows.push(("{folder}settings/{raw}.cos", "{camera} {edited}"))
    :elsewhere_as_taken => rows.push(("xmp/{frame.day}/{frame.camera}/{stem}.xmp", taken))
  }

  rows
}

test "the pictures that were taken are found from a listing's text" (
  frames: List<Frame>,
  seed: u64,
) {
  var lines = List<Text>(), expected = List<Text>(), seen = Set<(Int, Int, Int)>()

  // The third camera's folder would pass for an editor's if it had nothing but sidecars.
  for day in 0..=2 {
    lines.push("{day}/second/kept.CR3 camera2 06-1{day} 09:00")
    expected.push("{day}/second/kept.CR3")
  }

  for frame in frames {
    rows = rows_of(frame)
    if rows.is_empty() or not seen.add((frame.camera, frame.day, frame.number)) { continue }
    lines.append(rows.map(((path, cells)) => "{path} {cells}"))
    expected.push(rows.map(((path, _)) => path).join(" "))
  }

  expect grouped(listing.parse(listing_of(shuffled(lines, seed).join(",")))) == expected.sorted()
}

// ---- Sidecars that are named after a file ----

test "a sidecar that names a JPEG isn't the raw file's that shares its number" {
  records = [shot("1.CR3", "R5", 0), shot("1.JPG", "Phone", 50)]
  expect grouped(records + [bare("1.JPG.xmp"), bare("1.CR3.xmp")])
    == ["1.CR3 1.CR3.xmp", "1.JPG 1.JPG.xmp"]
}

test "a sidecar may be named after another sidecar, or have several extensions of its own" {
  paths = each(
    "1.MOS 1.MOS.out.pp3 1.mos.XMP.bak",
    "1.CR3 1.CR3.bmp 1.CR3.bmp.xmp",
    "1.CR3.bmp 1.CR3.bmp.xmp",
    "1.CR3 1_01.CR3.xmp 1_01.CR3.xmp.bak",
  )
  expect grouped(paths.words().map(bare)) == [paths]
}

test "an unknown extension only comes off a sidecar, for the very file in its own folder" {
  other = each(
    bare("b/1.MOS.xmp"),
    bare("a/b/1.MOS.xmp"),
    bare("a/1.QQQ.xmp"),
    shot("a/1.MOS.jpg", "R5", 0),
    shot("a/1.MOS.xmp", "Z6", 50),
  )
  expect gather([shot("a/1.MOS", "R5", 0), shot("a/1.NEF", "Z6", 50), other]).size == 3
}

test "where a path is reused, each picture gets a row of the sidecar that's named after it" {
  rows = [shot("1.MOS", "R5", 0), shot("1.MOS", "R5", 50), shot("1.MOS.xmp", "", 0)]
  expect grouped(rows + [shot("1.MOS.xmp", "", each(50, 500))])
    == ["1.MOS 1.MOS.xmp", "1.MOS 1.MOS.xmp"]
}

test "whatever a listing says, a sidecar is with the file that it's named after" (
  drawn: List<Namesake>,
) {
  records = named_sidecars.records(drawn.first_items(8))
  found = gather(records)
  for file in records.filter(record => not is_sidecar(record.path)) {
    picture = holder_of(file.path, found)
    for sidecar in records {
      if sidecar.path != "{file.path}.xmp" and sidecar.path != "{file.path}.out.pp3" { continue }
      expect picture.files.has(sidecar.path) == may_be_from(sidecar, picture)
    }
  }
}

// ---- Further edits ----

test "darktable's second edit is a companion, unless a picture has its name" {
  records = [shot("IMG_1.CR3", "A", 0), rated("IMG_1.CR3.xmp", 2), rated("IMG_1_01.CR3.xmp", 5)]
  expect with_ratings(records) == [("IMG_1.CR3 IMG_1.CR3.xmp IMG_1_01.CR3.xmp", 2)]
  expect with_ratings(records + [shot("IMG_1_01.CR3", "A", 3600)])
    == [("IMG_1.CR3 IMG_1.CR3.xmp", 2), ("IMG_1_01.CR3 IMG_1_01.CR3.xmp", 5)]
}

test "only two digits, the very extension and the same folder make a further edit" {
  other = each(
    "a/1_1.CR3.xmp",
    "a/1_001.CR3.xmp",
    "a/1_0a.CR3.xmp",
    "a/1_01.xmp",
    "a/1_01.CR3.pp3",
    "a/1_01.JPG.xmp",
    "a/b/1_01.CR3.xmp",
    "1_01.CR3.xmp",
  )
  expect gather([shot("a/1.CR3", "R5", 0), shot(other, "R5", 0)]).size == 2
}

test "a further edit may be in any case, and of a name that has a number or dots of its own" {
  (original, further) = each(
    ("a_01/IMG_1.CR3", `a_01\img_1_99.cr3.XMP`),
    ("1_01.CR3", "1_01_01.CR3.xmp"),
    ("1.CR3.jpg", "1.CR3_00.jpg.xmp"),
  )
  expect grouped([bare(original), bare(further)]) == ["{original} {further}"]
}

test "a picture in any folder or format keeps its name from being a further edit's" {
  expect gather([shot("a/1.CR3", "R5", 0), bare("a/1_01.CR3.xmp"), bare("b/1_01.JPG")]).size == 3
}

test "where a path is reused, a further edit goes by its camera or its time, or stands alone" {
  raws = [shot("1.CR3", "R5", 0), shot("1.CR3", "R6", 50)]
  (further, camera) = each(
    (Record { path: "1_01.CR3.xmp", camera: "R6" }, "R6"),
    (shot("1_01.CR3.xmp", "", 0), "R5"),
    (bare("1_01.CR3.xmp"), ""),
  )
  expect gather(raws + [further]).first_where(picture => picture.files.has(further.path))?.camera
    == camera
}

// A further edit may give its picture's camera or another's, and any time.
type Edit { is_of_jpeg: Bool, camera: Few, second: u8?, rating: Rating? }
type Edited { folder: Few, number: Few, rating: Rating?, has_sidecar: Bool, edits: List<Edit> }

test "each further edit is with its own picture, and only rates one that has no other rating" (
  drawn: List<Edited>,
  seed: u64,
) {
  var records = List<Record>(), expected = List<(Text, Rating)>(), seen = Set<Text>()
  for taken in drawn.first_items(9) {
    stem = "{["", "a/", "a/b/"][taken.folder]}IMG_{taken.number}"
    if not seen.add(stem) { continue }

    // An edit's time may happen to be that of a namesake in another folder.
    second = taken.folder * 10
    var files: List<Record> = [shot("{stem}.CR3", "R5", second), shot("{stem}.JPG", "R5", second)]
    if taken.has_sidecar { files.push(bare("{stem}.CR3.xmp")) }
    files[files.size - 1].rating = taken.rating
    for at, further in taken.edits.first_items(3) {
      file = Record {
        path: "{stem}_0{at + 1}.{if further.is_of_jpeg { "jpg" } else { "CR3" }}.xmp",
        camera: ["", "R5", "Z6"][further.camera],
        taken: further.second.map(time => at_ms(Int(time) % 3 * 10_000)),
        rating: further.rating,
      }

      if file.camera == "Z6" {
        records.push(file)
        expected.push((file.path, file.rating else 0))
      } else {
        files.push(file)
      }
    }

    rating = files.filter_map(file => file.rating).first() else 0
    expected.push((files.map(file => file.path).join(" "), rating))
    records.append(files)
  }

  expect with_ratings(shuffled(records, seed)) == expected.sorted()
}

// ---- Sidecars that go by their folder, camera or time ----

test "in one folder, a sidecar is placed by its camera, its time or the file that it names" {
  sidecar = each(Record { path: "1.xmp", camera: "Z6" }, shot("1.xmp", "", 50), bare("1.NEF.xmp"))
  expect grouped([shot("1.CR3", "R5", 0), shot("1.NEF", "Z6", 50), sidecar])
    == ["1.CR3", "1.NEF {sidecar.path}"]
}

test "a sidecar that could be either picture's is left by itself" {
  expect grouped([shot("1.CR3", "R5", 0), shot("1.NEF", "Z6", 50), bare("1.xmp")])
    == ["1.CR3", "1.NEF", "1.xmp"]
}

test "of two sidecars with one name, the picture gets the one that has its time" {
  records = [
    shot("1.CR3", "R5", 10),
    Record { path: "1.xmp", taken: at_ms(0), rating: 1 },
    Record { path: "1.xmp", taken: at_ms(10_000), rating: 5 },
  ]
  found = gather(if each(true, false) { records.reversed() } else { copy records })
  expect found.map(picture => (picture.files.join(" "), picture.rating))
    == [("1.CR3 1.xmp", 5), ("1.xmp", 1)]
}

test "sidecars that were written at the same moment stay with their own pictures" {
  expect grouped([
    shot("a/1.CR3", "R5", 0),
    shot("b/1.CR3", "R5", 99),
    shot("a/1.xmp", "", 500),
    shot("b/1.xmp", "", 500),
  ]) == ["a/1.CR3 a/1.xmp", "b/1.CR3 b/1.xmp"]
}

test "a picture with no time still gets its sidecar from the folder below" {
  expect grouped([bare("Cache/P1.cos"), bare("P1.CR3")]) == ["P1.CR3 Cache/P1.cos"]
}

test "a sidecar whose picture is gone doesn't reach past its own folder's pictures" {
  leftover = each(bare("july/1.xmp"), shot("july/1.xmp", "R5", 99), bare("july/s/1.CR3.cos"))
  expect grouped([shot("1.CR3", "R5", 0), shot("july/2.JPG", "R5", 100), leftover])
    == ["1.CR3", leftover.path, "july/2.JPG"].map(path => Text(path)).sorted()
}

test "a stray file doesn't make a folder of sidecars into one of pictures" {
  expect grouped([shot("1.CR3", "R5", 0), bare("s/1.xmp"), bare("s/Thumbs.db")])
    == ["1.CR3 s/1.xmp", "s/Thumbs.db"]
}

test "one picture's sidecar doesn't draw in another's from the folder that they share" {
  raws = [shot("1.CR3", "R5", 0), shot("1.NEF", "Z6", 50)]
  expect grouped(raws + [bare("s/1.CR3.cos"), bare("s/1.NEF.cos")])
    == ["1.CR3 s/1.CR3.cos", "1.NEF s/1.NEF.cos"]
  expect grouped(raws + [bare("s/1.CR3.cos"), bare("s/1.xmp")])
    == ["1.CR3 s/1.CR3.cos", "1.NEF", "s/1.xmp"]
}

test "a sidecar with nothing else to go by follows one in its folder that has the picture's time" {
  other = each(bare("s/1.dop"), shot("s/1.dop", "", 500))
  expect grouped([shot("a/1.CR3", "R5", 0), shot("s/1.xmp", "", 0), other])
    == ["a/1.CR3 s/1.dop s/1.xmp"]
}

// ---- Sidecars that are beside a raw file ----

test "a sidecar's time still picks among the pictures of its folder, or where there's no raw file" {
  (beside, taken) = each(("b/1.CR3", "b/1.JPG"), ("b/1.JPG", "a/1.CR3"))
  expect grouped([shot(beside, "Z6", 50), shot(taken, "R5", 0), shot("b/1.xmp", "", 0)])
    .has("{taken} b/1.xmp")
}

test "a sidecar isn't drawn from its raw file by another sidecar, or by being listed twice" {
  other = each(shot("b/1.dop", "R5", 50), shot("b/1.xmp", "", 0))
  found =
    grouped([shot("a/1.CR3", "R5", 50), shot("b/1.CR3", "Z6", 0), other, shot("b/1.xmp", "", 50)])
  expect found.has("b/1.CR3 b/1.xmp") and not found[0].contains("xmp")
}

test "whatever a listing says, a sidecar doesn't leave its raw file for another folder" (
  drawn: List<Namesake>,
) {
  records = named_sidecars.records(drawn.first_items(8))
  found = gather(records)
  for sidecar in records {
    folder = sidecar.path.strip_suffix("1.xmp") else continue
    raws = records.filter(raw => raw.path == "{folder}1.CR3" or raw.path == "{folder}1.NEF")
    if raws.any(raw => may_be_from(sidecar, holder_of(raw.path, found))) {
      others = holder_of(sidecar.path, found).files.filter(path => not is_sidecar(path))
      expect others.is_empty() or others.any(path => path.starts_with("{folder}1."))
    }
  }
}

// ---- Sidecars that name a raw format ----

test "a sidecar stays with what's left of its picture, and a DNG may be any raw file's" {
  (kept, other) = each(
    ("1.CR3.jpg", "1.CR3.jpg.xmp"),
    ("1.CR3", "1.JPG.xmp"),
    ("1.DNG", "1.CR3.xmp"),
    ("1.CR3", "1.DNG"),
  )
  expect grouped([shot(kept, "R5", 0), bare(other)]) == ["{kept} {other}"]
}

test "a raw file's sidecar only stays with a JPEG if it gives its camera or its time" {
  path = each("1.CR3.xmp", "1.DNG.xmp", "s/1.CR3.cos", "1.CR3.jpg.xmp")
  (sidecar, count) = each(
    (bare(path), 2),
    (shot(path, "", 500), 2),
    (shot(path, "", 1), 1),
    (shot(path, "R5", 500), 1),
  )
  expect gather([shot("1.JPG", "R5", 0), sidecar]).size == count
}

test "a raw file's sidecar doesn't join a phone's picture, unless it gives that camera" {
  records = [
    shot("raw/IMG_1.CR3", "A", 0),
    Record { ..shot("phone/IMG_1.JPG", "P", 4_219_200), rating: 2 },
  ]
  sidecar = rated("phone/IMG_1.CR3.xmp", 5)
  expect with_ratings(records + [sidecar])
    == [("phone/IMG_1.CR3.xmp", 5), ("phone/IMG_1.JPG", 2), ("raw/IMG_1.CR3", 0)]
  expect gather(records + [sidecar]).count(picture => picture.taken is none) == 1
  expect with_ratings(records + [Record { ..sidecar, camera: "P" }])
    == [("phone/IMG_1.JPG phone/IMG_1.CR3.xmp", 5), ("raw/IMG_1.CR3", 0)]
}

test "a lost raw file's sidecars stay together" {
  expect grouped([shot("1.JPG", "Phone", 0), bare("1.CR3.xmp"), bare("1.CR3.pp3")])
    == ["1.CR3.pp3 1.CR3.xmp", "1.JPG"]
}

test "whatever a listing says, a raw file's sidecar is only in a picture that shows it's its own" (
  drawn: List<Namesake>,
) {
  records = raw_sidecars.records(drawn.first_items(6))
  for picture in gather(records) {
    // A picture that has a raw file lists it first, and one that has only sidecars has no other
    // file.
    if names.parse(picture.files[0]).kind is not :developed { continue }
    own = records.filter(record => picture.files.has(record.path))
    for sidecar in own.filter(
      record => ["CR3.xmp", "DNG.xmp", "NEF.pp3"].any(end => record.path.ends_with(end))
    ) {
      expect own.any(other => {
        other != sidecar
          and ((not other.camera.is_empty() and other.camera == sidecar.camera)
            or (other.taken is not none and other.taken == sidecar.taken))
      })
    }
  }
}

// ---- Repeated rows ----

test "a row that only gives another rating is the same file" {
  again = each(shot("1.CR3", "R5", 0), bare("1.JPG"), bare("1.xmp"), shot("1.xmp", "", 500))
  [picture] = gather([shot("1.CR3", "R5", 0), again, Record { ..again, rating: 4 }])
    else panic("there should be one")
  expect picture.files.count(path => path == again.path) == 1 and picture.rating == 4
}

test "a path that's listed again without a time is only another picture for another camera" {
  (camera, count) = each(("", 1), ("R5", 1), ("Z6", 2))
  raw = [shot("1.CR3", each("R5", ""), 0), shot("1.JPG", "R5", 0)]
  expect gather(raw + [Record { path: "1.CR3", camera }]).size == count
}

test "a row with no time goes to its own file, and not to a namesake in the folder" {
  expect grouped([shot("1.CR3", "R5", 0), shot("1.JPG", "Phone", 50), bare("1.CR3")])
    == ["1.CR3", "1.JPG"]
}

test "its camera doesn't pick between two dated pictures that have a row's path" {
  again = Record { path: "1.CR3", camera: "R5" }
  expect gather([shot("1.CR3", "R5", 0), shot("1.CR3", "Z6", 50), again]).size == 3
}

test "a sidecar that's listed again with no time is the same file, wherever it's kept" {
  dated = each(shot("a/1.xmp", "", 0), shot("a/1.xmp", "R5", 500), shot("s/1.xmp", "", 0))
  expect with_ratings([shot("a/1.CR3", "R5", 0), dated, rated(dated.path, 5)])
    == [("a/1.CR3 {dated.path}", 5)]
}

test "a sidecar's row with no time is still another picture's, if that one fits it" {
  path = each("1.xmp", "1.CR3.xmp")
  raws = [shot("1.CR3", "R5", 0), shot("1.CR3", "R5", 50)]
  expect gather(raws + [shot(path, "", 0), rated(path, 5)]).map(picture => picture.rating) == [0, 5]
}

test "a sidecar's row that could be either picture's still stands alone" {
  raws = [shot("1.CR3", "R5", 0), shot("1.NEF", "Z6", 50)]
  expect grouped(raws + [shot("1.xmp", "R5", 500), bare("1.xmp")])
    == ["1.CR3 1.xmp", "1.NEF", "1.xmp"]
}

test "listing any dated files again with no time changes no picture" (
  drawn: List<Namesake>,
  again: List<(u8, Bool)>,
  seed: u64,
) {
  var records = named_sidecars.records(drawn.first_items(8))
  found = gather(records)
  expected = described(records)
  dated = records.filter(record => record.taken is not none)
  for (pick, gives_camera) in again.first_items(4) {
    path = dated.get(pick % 8)?.path else continue

    // A sidecar's row may be another picture's, if that's in its folder or one above.
    folder = names.parse(path).folder
    has_rival = found.any(picture => {
      not picture.files.has(path)
        and picture.files.any(
          file => not is_sidecar(file) and folder.starts_with(names.parse(file).folder)
        )
    })

    if is_sidecar(path) and has_rival { continue }
    records.push(Record { path, camera: if gives_camera { dated[pick % 8].camera } else { "" } })
  }

  expect described(shuffled(records, seed)) == expected
}

// ---- A picture's time and lens ----

test "a picture has its raw file's time and lens, and its sidecar's rating" {
  expect gather([
    Record { path: "1.xmp", taken: at_ms(900_000), rating: 5 },
    Record { path: "1.JPG", camera: "R5", taken: at_ms(1000), lens: "50", rating: 1 },
    Record { path: "1.CR3", camera: "R5", taken: at_ms(1250), lens: "50mm", rating: 2 },
  ])
    == [
      Picture {
        files: ["1.CR3", "1.JPG", "1.xmp"],
        camera: "R5",
        taken: at_ms(1250),
        lens: "50mm",
        rating: 5,
      },
    ]
}

test "a sidecar by itself has no capture time" {
  expect gather([shot("1.xmp", "R5", 7)]) == [Picture { files: ["1.xmp"], camera: "R5" }]
}

// ---- Ratings ----

test "the rating is the first that's given, by a sidecar or else by the raw file" {
  jpeg = Record { ..shot("1.JPG", "R5", 0), rating: 1 }
  first = each(shot("1.CR3", "R5", 0), bare("1.xmp"))
  [picture] = gather([jpeg, Record { ..first, rating: 4 }, Record { ..first, rating: 2 }])
    else panic("there should be one")
  expect picture.rating == 4
}

test "a file has the first rating that its rows give, whichever of them has the time" {
  rows = [Record { ..shot("1.CR3", "R5", 0), rating: 2 }, rated("1.CR3", 4)]
  expect with_ratings(rows) == [("1.CR3", 2)] and with_ratings(rows.reversed()) == [("1.CR3", 4)]
}

test "a sidecar of an unknown format gives the rating, as any other does" {
  records = [Record { ..shot("1.MOS", "R5", 0), rating: 2 }, rated("1.MOS.xmp", 4)]
  expect with_ratings(records) == [("1.MOS 1.MOS.xmp", 4)]
}

// A picture's files, from the most trusted to the least within each group.
const sidecar_paths: List<Text> = ["1.CR3.dop", "1.xmp"]
const other_paths: List<Text> = ["1.CR3", "0/1.JPG", "1.MOV"]
const edit_paths: List<Text> = ["1_01.CR3.xmp", "1_02.CR3.xmp"]

// A 0 gives way to any other rating.
fn first_stars(ratings: [Rating]) -> Rating? {
  ratings.filter(rating => rating != 0).first() else ratings.first()
}

test "whichever rows give a rating, a 0 only hides stars if it's a sidecar's or an earlier edit's" (
  drawn: List<(u8, Bool, Rating?, Bool)>,
) {
  paths = sidecar_paths + other_paths + edit_paths
  var records = drawn.first_items(9).map(((pick, is_zero, rating, has_time)) => Record {
    ..if has_time { shot(paths[pick % 7], "R5", 0) } else { bare(paths[pick % 7]) },
    rating: if is_zero { some(Rating(0)) } else { rating },
  })

  records.append(paths.map(path => shot(path, "R5", 0)))
  [of_sidecars, of_others, of_edits] = [sidecar_paths, other_paths, edit_paths].map(
    group => group.filter_map(
      path => first_stars(records.filter(row => row.path == path).filter_map(row => row.rating))
    )
  ) else panic("there are three groups")

  expected = first_stars(of_sidecars) else first_stars(of_others) else of_edits.first() else 0
  expect gather(records).map(picture => picture.rating) == [expected]
}
