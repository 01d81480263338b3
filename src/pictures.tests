import random

fn shot(path: Str, camera: Str, second: Int) -> Record {
  Record { path, camera, taken: second * 1000 }
}

fn bare(path: Str) -> Record { Record { path } }

// Each picture's files, joined by spaces.
fn grouped(records: [Record]) -> List<Text> {
  gather(records).map(picture => picture.files.join(" ")).sorted()
}

test "a raw file keeps its JPEG and sidecars, whatever their case and folder" {
  expect grouped([
    bare("raw/img_1.xmp"),
    shot("jpeg/IMG_1.JPG", "R5", 11),
    bare("raw/CaptureOne/Settings/IMG_1.CR3.cos"),
    shot("raw/IMG_1.CR3", "R5", 10),
  ]) == ["raw/IMG_1.CR3 jpeg/IMG_1.JPG raw/CaptureOne/Settings/IMG_1.CR3.cos raw/img_1.xmp"]
}

test "a number that's reused later, or by another camera, is another picture" {
  other = each(shot("1.JPG", "R5", 13), shot("1.JPG", "R6", 10), shot("1.JPG", "", 500))
  expect grouped([shot("1.CR3", "R5", 10), other]) == ["1.CR3", "1.JPG"]
}

test "a file with no time joins the picture in its own folder" {
  expect grouped([shot("a/1.CR3", "R5", 0), shot("b/1.CR3", "R5", 99), bare("b/1.JPG")])
    == ["a/1.CR3", "b/1.CR3 b/1.JPG"]
  expect grouped([shot("1.CR3", "R5", 0), shot("b/1.CR3", "R5", 99), bare("b/1.xmp")])
    == ["1.CR3", "b/1.CR3 b/1.xmp"]
}

test "what's left of a deleted picture doesn't join one in another folder" {
  leftover = each("b/1.xmp", "ab/1.xmp", "b/1.JPG", "a/b/1.JPG")
  expect gather([shot("a/1.CR3", "R5", 0), bare(leftover)]).size == 2
}

test "a name that's listed again without a time is another picture" {
  expect grouped([shot("1.CR3", "R5", 0), bare("1.CR3")]) == ["1.CR3", "1.CR3"]
}

test "in one folder, a sidecar is placed by its camera, its time or the file that it names" {
  sidecar = each(Record { path: "1.xmp", camera: "Z6" }, shot("1.xmp", "", 50), bare("1.NEF.xmp"))
  expect grouped([shot("1.CR3", "R5", 0), shot("1.NEF", "Z6", 50), sidecar])
    == ["1.CR3", "1.NEF {sidecar.path}"]
}

test "a sidecar that could be either picture's is left by itself" {
  expect grouped([shot("1.CR3", "R5", 0), shot("1.NEF", "Z6", 50), bare("1.xmp")])
    == ["1.CR3", "1.NEF", "1.xmp"]
}

test "a picture has its raw file's time and lens, and its sidecar's rating" {
  expect gather([
    Record { path: "1.xmp", taken: 900_000, rating: 5 },
    Record { path: "1.JPG", camera: "R5", taken: 1000, lens: "50", rating: 1 },
    Record { path: "1.CR3", camera: "R5", taken: 1250, lens: "50mm", rating: 2 },
  ])
    == [
      Picture {
        files: ["1.CR3", "1.JPG", "1.xmp"],
        camera: "R5",
        taken: 1250,
        lens: "50mm",
        rating: 5,
      },
    ]
}

test "a sidecar by itself has no capture time" {
  expect gather([shot("1.xmp", "R5", 7)]) == [Picture { files: ["1.xmp"], camera: "R5" }]
}

type Few = Int where 0 <= it <= 2
type Exposure { camera: Few, day: Few, number: Few, has_jpeg: Bool, sidecar: Few }

// Each camera has a folder for each day, and with three numbers they're reused all the time.
test "the pictures that were taken are the ones that are found" (
  exposures: List<Exposure>,
  seed: u64,
) {
  var records = List<Record>(), expected = List<Text>(), seen = Set<Text>()
  for exposure in exposures {
    stem = "{exposure.camera}/{exposure.day}/IMG_{exposure.number}"
    if not seen.add(stem) { continue }

    (camera, second) = ("camera {exposure.camera}", exposure.day * 86_400 + exposure.number)
    var files: List<Record> = [shot("{stem}.CR3", camera, second)]
    if exposure.has_jpeg { files.push(shot("jpeg/{stem}.JPG", camera, second + 1)) }
    if exposure.sidecar == 1 { files.push(bare("{stem}.xmp")) }
    if exposure.sidecar == 2 { files.push(shot("xmp/{stem}.CR3.xmp", camera, second)) }
    expected.push(files.map(file => file.path).join(" "))
    records.append(files)
  }

  var rng = random.new(seed)
  rng.shuffle(edit records)
  expect grouped(records) == expected.sorted()
}

type Row { folder: Few, extension: Few, camera: Few, second: u8? }

test "whatever a listing says, each file is in one picture, and no picture mixes cameras" (
  rows: List<Row>,
) {
  var records = List<Record>()
  for row in rows {
    path = "{["", "a/", "a/b/"][row.folder]}1.{["CR3", "JPG", "xmp"][row.extension]}"
    if records.any(record => record.path == path) { continue }
    records.push(Record {
      path,
      camera: ["", "R5", "Z6"][row.camera],
      taken: row.second.map(second => Int(second) * 1000),
    })
  }

  found = gather(records)
  expect found.flat_map(picture => picture.files).sorted()
    == records.map(record => record.path).sorted()
  expect grouped(records) == grouped(records.reversed())
  for picture in found {
    for record in records.filter(record => picture.files.has(record.path)) {
      expect record.camera.is_empty() or record.camera == picture.camera
    }
  }
}
