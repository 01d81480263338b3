import ./alignment { Reading }
import ./fixtures { Few, catalog_of, listing_of, wedding }
import ./times

test "a picture is named by any of its files, with as much of the folder as it takes" {
  catalog = catalog_of(wedding)
  name = each("r5/IMG_0001.CR3", "IMG_0001.JPG", "IMG_0001.xmp")
  [pair] = parse("first,second\n{name}, DSC_0001.NEF", catalog) else panic("there's one row")
  expect pair.line == 2 and pair.second.own - pair.first.own == 3_600_000
}

test "a camera tells two pictures with one name apart" {
  catalog = catalog_of(listing_of("1.jpg A 1970-01-01 00:00:01, 1.jpg B 1970-01-01 00:00:02"))
  expect parse("first,first_camera,second,second_camera\n1.jpg,B,1.jpg,A", catalog)[0].first
    == Reading { clock: 1, own: 2000 }
}

test "a time tells apart two pictures that one camera gave the same name" {
  catalog = catalog_of(
    listing_of("1.CR3 A 1970-01-01 00:00:01, 1.CR3 A 1970-01-01 00:01, 1.NEF B 1970-01-01 00:00:02")
  )
  expect parse("first,first_time,second\n1.CR3,1970-01-01 00:01:00,1.NEF", catalog)[0].first
    == Reading { clock: 0, own: 60_000 }
}

test "a pair that can't be used is refused" {
  (name, message) = each(
    ("", "first is blank"),
    ("_0003.CR3", "_0003.CR3 isn't in the listing"),
    (
      "IMG_0001.CR3",
      "IMG_0001.CR3 could be any of 2 pictures, so give its folder, first_camera or first_time",
    ),
    ("IMG_0009.xmp", "IMG_0009.xmp has no time"),
    ("scan.tif", "scan.tif has no camera"),
    ("DSC_0002.NEF", "both pictures are from Z6"),
  )
  catalog = catalog_of("{wedding}\nscan.tif,,2026-06-13 14:00:00,,")
  expect parse("first,second\n{name},DSC_0001.NEF", catalog) fails BadLine(bad)
    and bad == BadLine { line: 2, message }
}

type Shot { folder: Few, number: Few, camera: Few, day: Few }

// The photographers are in another zone each day.
fn Shot.row(self) -> Text {
  "{["", "a/", "b/a/"][@folder]}{@number}.CR3,camera {@camera},2026-06-1{@day} 14:00:0{@folder * 3}+0{@day}:00"
}

test "any picture can be named by copying the file, camera and time from its row" (
  shots: List<Shot>,
) {
  rows = shots.first_items(20).map(shot => shot.row())
  catalog = catalog_of("file,camera,time\nx.NEF,X,2026-06-13 14:00:00\n{rows.join("\n")}")
  for row in rows {
    [pair] = parse("first,first_camera,first_time,second\n{row},x.NEF", catalog)
      else panic("there's one row")
    picture = catalog.pictures.first_where(picture => {
      written = (picture.taken else panic("every row has a time")).stamp().time
      row.starts_with(
        "{picture.files[0]},{picture.camera},{times.date(written)} {times.of_day(written)}"
      )
    }) else panic("every row is a picture")

    expect catalog.cameras[pair.first.clock].name == picture.camera
      and picture.taken?.time == pair.first.own
  }
}

test "a time that no such picture has is refused, and a companion's will do" {
  (catalog, header) = (catalog_of(wedding), "first,first_time,second")
  expect parse("{header}\nIMG_0003.CR3,2026-06-13 14:03:02,DSC_0001.NEF", catalog).size == 1
  expect parse("{header}\nIMG_0003.CR3,2026-06-13 14:03:03,DSC_0001.NEF", catalog) fails BadLine(
    bad
  ) and bad.message == "IMG_0003.CR3 at 2026-06-13 14:03:03 isn't in the listing"
}
