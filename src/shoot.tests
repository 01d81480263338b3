import ./fixtures { order_of, shoot_of, wedding_shoot }

test "the pictures are in true order, with the undated ones last" {
  whole = wedding_shoot()
  expect order_of(whole) == [
    "r5/IMG_0001.CR3 r5/IMG_0001.JPG r5/IMG_0001.xmp 14:00",
    "z6/DSC_0001.NEF 14:00",
    "r5/IMG_0002.CR3 14:00:01",
    "z6/DSC_0002.NEF 14:02",
    "r5/IMG_0003.CR3 14:03",
    "r5/IMG_0004.CR3 15:00",
    "phone/IMG_0002.HEIC 15:01?",
    "july/IMG_0001.CR3 07-04 09:00",
    "lost/IMG_0009.xmp undated",
  ]
  expect whole.unaligned_cameras() == ["Phone"]
}

test "the reference is the busiest camera that's in a pair" {
  expect wedding_shoot("IMG_0002.HEIC,DSC_0001.NEF").unaligned_cameras() == ["R5"]
  chain = "IMG_0002.HEIC,DSC_0001.NEF DSC_0002.NEF,IMG_0003.CR3"
  expect wedding_shoot(chain).reference == 0 and wedding_shoot().catalog.cameras[0].name == "R5"
  expect wedding_shoot("").unaligned_cameras() == ["Z6", "Phone"]
}

test "pictures with no camera don't become the reference" {
  expect shoot_of("1.jpg 14:00, 2.jpg 14:00, 3.jpg R5 14:00").unaligned_cameras() == ["(no camera)"]
}

test "a listing may be empty, or have no times" {
  expect shoot_of("").size() == 0
  expect shoot_of("1.jpg R5").size() == 1
}

test "a drifting clock is corrected by a pair with a camera that's paired with the reference" {
  // Only B is ever wrong, and it gains a second a day.
  rows = """
    A1 05-01 12:00, A2 08-19 12:01, A3 08-29 12:00, A4 08-29 12:01
    B1 05-01 12:00, B2 08-19 12:01:50, B3 08-29 12:02
    C2 08-19 12:00, C3 08-29 12:00
    """

  // After its last pair, B's drift isn't known.
  (pair, expected) =
    each(("B3,C3", "A1 B1 B2 C2 A2 A3 B3 C3 A4"), ("B2,C2", "A1 B1 B2 C2 A2 A3 C3 B3 A4"))
  whole = shoot_of(rows, "A1,B1 A3,C3 {pair}")
  expect order_of(whole).map(picture => Text(picture.cut(' ').0)).join(" ") == expected
  expect whole.clocks.set_aside.is_empty()
}

// Camera A is the reference.
fn changed(rows: Str, pairs: Str, changes: Str) -> Shoot {
  whole = shoot_of(rows, pairs, changes)
  reference =
    whole.catalog.cameras.find_where(camera => camera.name == "A") else panic("A has pictures")
  Shoot.new(copy whole.catalog, copy whole.pairs, reference)
}

fn unused_lines(whole: Shoot) -> List<Size> {
  whole.clocks.set_aside.map(pair => pair.line).sorted()
}

test "a stretch is moved back from one that's linked to the reference, and its partners go with it" {
  whole =
    changed("A1 14:30, B1 14:00, B2 14:50, B3 14:05, C1 13:00, C2 13:10", "A1,B3 B1,C1", "B2,B3,")
  expect order_of(whole)
    == ["B1 13:40?", "C1 13:40?", "C2 13:50?", "B2 14:30?", "B3 14:30", "A1 14:30"]
}

test "a stretch that's linked to a later one of the reference can be moved with it" {
  whole = changed("A1 10:00, A2 11:00, B1 09:00, B2 12:00, B3 13:00", "A1,B1 A2,B3", ",A2, ,B3,")
  expect order_of(whole) == ["B1 10:00", "A1 10:00", "B2 13:00", "B3 13:00", "A2 13:00"]
  expect unused_lines(whole).is_empty()
}

test "if a stretch is too long for the gap that pairs leave it, the later line isn't used" {
  rows = "A1 10:00, A2 10:30, A3 10:40, B1 10:00, B2 11:00, B3 12:00, B4 13:00, C1 10:00"
  (pairs, line) = each(("A1,B1 A2,B4 A3,C1", 3), ("A3,C1 A2,B4 A1,B1", 4), ("A1,B1 C1,B4 A3,C1", 4))
  expect unused_lines(changed(rows, pairs, ",B2, ,B4,")) == [line]
}

test "pairs that put two cameras' stretches in opposite orders contradict each other" {
  rows = "A1 09:00, B1 10:00, B2 10:10, B3 11:00, C1 10:00, C2 11:00"
  expect unused_lines(changed(rows, "B1,C2 B3,C1", ",B3, ,C2,")) == [3]
}

test "an overlap that a later line takes away is no contradiction" {
  rows = "A1 10:00, A2 17:59, A3 18:00, B1 10:00, B2 18:01, B3 20:00"
  expect unused_lines(changed(rows, "A1,B1 A3,B3", ",B3,")) == [3]
  expect unused_lines(changed(rows, "A1,B1 A3,B3 A2,B2", ",B3,")).is_empty()
}

test "a flat battery that resets the zone too leaves the first stretch its time" {
  rows = "A1 14:00:00+02:00, A2 2000-01-01 00:00:10+09:00, A3 16:00:00+02:00, A4 18:00:00+03:00"
  expect order_of(changed(rows, "", "A1,A2, A2,A3,"))
    == ["A1 14:00", "A2 14:00", "A3 16:00", "A4 17:00"]
}

test "by is taken out beyond the change of zone that the files give" {
  rows = "A1 14:00:00+02:00, A2 14:10:00+01:00"
  expect order_of(changed(rows, "", ",A2,+10m")) == ["A1 14:00", "A2 15:00"]
}

test "the reference keeps its only pair, so deleting the unused line doesn't pick another" {
  // There's room for C's stretches if D sets the pace, and none if A does, as it does for B.
  rows = """
    A1 08:00, A2 09:30
    B1 09:30, B2 10:00, B3 11:00, B4 12:00, B5 13:00
    C1 09:00, C2 10:00, C3 10:20
    D1 09:00, D2 09:40, D3 09:50, D4 09:55
    """
  (pairs, changes) = ("C1,D1 A2,C3 A1,C2 D2,C3 A2,B1", ",C2,")
  whole = shoot_of(rows, pairs, changes)
  expect unused_lines(whole) == [5]
  without = shoot_of(rows, pairs.replace("D2,C3", ""), changes)
  expect whole.reference == without.reference and whole.placed == without.placed
}
