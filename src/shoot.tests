import ./fixtures { shoot_of, wedding }

test "the pictures are in true order, with the undated ones last" {
  whole = shoot_of()
  expect List.filled_by(whole.size(), at => whole.picture_at(at).files[0]) == [
    "r5/IMG_0001.CR3",
    "z6/DSC_0001.NEF",
    "r5/IMG_0002.CR3",
    "z6/DSC_0002.NEF",
    "r5/IMG_0003.CR3",
    "r5/IMG_0004.CR3",
    "phone/IMG_0002.HEIC",
    "july/IMG_0001.CR3",
    "lost/IMG_0009.xmp",
  ]
  expect whole.unaligned_cameras() == ["Phone"]
}

test "the reference is the busiest camera that's in a pair" {
  expect shoot_of(wedding, "first,second\nIMG_0002.HEIC,DSC_0001.NEF").unaligned_cameras() == ["R5"]
  chain = "first,second\nIMG_0002.HEIC,DSC_0001.NEF\nDSC_0002.NEF,IMG_0003.CR3"
  expect shoot_of(wedding, chain).reference == 0 and shoot_of().catalog.cameras[0].name == "R5"
  expect shoot_of(wedding, "first,second").unaligned_cameras() == ["Z6", "Phone"]
}

test "pictures with no camera don't become the reference" {
  rows =
    "file,camera,time\n1,,2026-06-13 14:00:00\n2,,2026-06-13 14:00:00\n3,R5,2026-06-13 14:00:00"
  expect shoot_of(rows, "first,second").unaligned_cameras() == ["(no camera)"]
}

test "a listing may be empty, or have no times" {
  expect shoot_of("file,camera,time", "first,second").size() == 0
  expect shoot_of("file,camera,time\n1.jpg,R5,", "first,second").size() == 1
}

test "a drifting clock is corrected by a pair with a camera that's paired with the reference" {
  // Only B is ever wrong, and it gains a second a day.
  rows = """
    file,camera,time
    a1,A,2026-05-01 12:00:00
    a2,A,2026-08-19 12:01:00
    a3,A,2026-08-29 12:00:00
    a4,A,2026-08-29 12:01:00
    b1,B,2026-05-01 12:00:00
    b2,B,2026-08-19 12:01:50
    b3,B,2026-08-29 12:02:00
    c2,C,2026-08-19 12:00:00
    c3,C,2026-08-29 12:00:00
    """

  // After its last pair, B's drift isn't known.
  (pair, expected) =
    each(("b3,c3", "a1 b1 b2 c2 a2 a3 b3 c3 a4"), ("b2,c2", "a1 b1 b2 c2 a2 a3 c3 b3 a4"))
  whole = shoot_of(rows, "first,second\na1,b1\na3,c3\n{pair}")
  expect List.filled_by(whole.size(), at => whole.picture_at(at).files[0]).join(" ") == expected
  expect whole.clocks.set_aside.is_empty()
}
