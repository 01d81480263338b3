import ./fixtures { catalog_of, wedding }

test "a picture is named by any of its files, with as much of the folder as it takes" {
  catalog = catalog_of(wedding)
  name = each("r5/IMG_0001.CR3", "IMG_0001.JPG", "IMG_0001.xmp")
  [pair] = parse("first,second\n{name}, DSC_0001.NEF", catalog) else panic("there's one row")
  expect pair.line == 2 and pair.second.own - pair.first.own == 3_600_000
}

test "a camera tells two pictures with one name apart" {
  catalog = catalog_of("file,camera,time\n1.jpg,A,1970-01-01 00:00:01\n1.jpg,B,1970-01-01 00:00:02")
  expect parse("first,first_camera,second,second_camera\n1.jpg,B,1.jpg,A", catalog)[0].first
    == Reading { camera: 1, own: 2000 }
}

test "a time tells apart two pictures that one camera gave the same name" {
  catalog = catalog_of("""
    file,camera,time
    1.CR3,A,1970-01-01 00:00:01
    1.CR3,A,1970-01-01 00:01:00
    1.NEF,B,1970-01-01 00:00:02
    """)
  expect parse("first,first_time,second\n1.CR3,1970-01-01 00:01:00,1.NEF", catalog)[0].first
    == Reading { camera: 0, own: 60_000 }
}

test "a pair that can't be used is refused" {
  (name, message) = each(
    ("", "first is blank"),
    ("_0003.CR3", "_0003.CR3 isn't in the listing"),
    ("IMG_0001.CR3", "IMG_0001.CR3 could be any of 2 pictures, so give its folder or first_camera"),
    ("IMG_0009.xmp", "IMG_0009.xmp has no time"),
    ("scan.tif", "scan.tif has no camera"),
    ("DSC_0002.NEF", "both pictures are from Z6"),
  )
  catalog = catalog_of("{wedding}\nscan.tif,,2026-06-13 14:00:00,,")
  expect parse("first,second\n{name},DSC_0001.NEF", catalog) fails BadLine(bad)
    and bad == BadLine { line: 2, message }
}
