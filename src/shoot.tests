import ./fixtures { shoot_of, wedding }

test "the pictures are in true order, with the undated ones last" {
  whole = shoot_of()
  expect List.filled_by(whole.size(), at => whole.picture_at(at).files[0]) == [
    "r5/IMG_0001.CR3",
    "z6/DSC_0001.NEF",
    "r5/IMG_0002.CR3",
    "z6/DSC_0002.NEF",
    "r5/IMG_0003.CR3",
    "r5/IMG_0004.CR3",
    "phone/IMG_0002.HEIC",
    "july/IMG_0001.CR3",
    "lost/IMG_0009.xmp",
  ]
  expect whole.unaligned_cameras() == ["Phone"]
}

test "the reference is the busiest camera that's in a pair" {
  expect shoot_of(wedding, "first,second\nIMG_0002.HEIC,DSC_0001.NEF").unaligned_cameras() == ["R5"]
  chain = "first,second\nIMG_0002.HEIC,DSC_0001.NEF\nDSC_0002.NEF,IMG_0003.CR3"
  expect shoot_of(wedding, chain).reference == 0 and shoot_of().catalog.cameras[0].name == "R5"
  expect shoot_of(wedding, "first,second").unaligned_cameras() == ["Z6", "Phone"]
}

test "pictures with no camera don't become the reference" {
  rows =
    "file,camera,time\n1,,2026-06-13 14:00:00\n2,,2026-06-13 14:00:00\n3,R5,2026-06-13 14:00:00"
  expect shoot_of(rows, "first,second").unaligned_cameras() == ["(no camera)"]
}

test "a listing may be empty, or have no times" {
  expect shoot_of("file,camera,time", "first,second").size() == 0
  expect shoot_of("file,camera,time\n1.jpg,R5,", "first,second").size() == 1
}
