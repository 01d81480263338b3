import ./doubts
import ./fixtures { listing_of, sheet_of, shoot_of }

fn warnings_for(listing: Str, changes: Str = "") -> List<Text> {
  doubts.about_changes(shoot_of(listing, "first,second", sheet_of("before,after,by", changes)))
}

test "the next frame has to be earlier by over a minute, but under a day" {
  (time, count) = each(
    ("15:00:00", 0),
    ("13:59:00", 0),
    ("13:58:59.999", 1),
    ("06-12 14:00:00.001", 1),
    ("06-12 14:00:00", 0),
  )
  expect warnings_for(listing_of("A7 14:00, A8 {time}")).size == count
}

test "the numbers have to be consecutive, and 0001 follows 9999" {
  (first, second, count) = each(
    ("IMG_0099", "_MG_0100", 1),
    ("IMG_9999", "IMG_0001", 1),
    ("A7309999", "A7300001", 1),
    ("IMG_9999", "IMG_10000", 1),
    ("IMG_0001", "IMG_0003", 0),
    ("IMG_0002", "IMG_0001", 0),
    ("20260613_150000", "20260613_140001", 0),
  )
  expect warnings_for(listing_of("{first} A 15:00, {second} A 14:00")).size == count
}

test "only a camera's stills in one folder count, and only if neither number is reused there" {
  (rows, count) = each(
    ("a/2.CR3,A,2026-06-13 14:00:00", 1),
    ("b/2.CR3,A,2026-06-13 14:00:00", 0),
    ("a/2.CR3,B,2026-06-13 14:00:00", 0),
    ("a/2.MP4,A,2026-06-13 14:00:00", 0),
    ("a/0.MP4,A,2026-06-13 16:00:00", 0),
    ("a/3.CR3,,2026-06-13 14:00:00\na/4.CR3,,2026-06-13 13:00:00", 0),
    ("a/2.CR3,A,2026-06-13 14:00:00\na/2.JPG,A,2026-06-13 14:00:00", 1),
    ("a/2.CR3,A,2026-06-13 14:00:00\na/2.CR3,A,2026-07-13 14:00:00", 0),
    ("a/2.CR3,A,2026-06-13 14:00:00\na/1.CR3,A,2026-05-13 14:00:00", 0),
    ("a/2.CR3,A,2026-06-13 14:00:00\nb/1.CR3,A,2026-05-13 14:00:00", 1),
  )
  expect warnings_for("file,camera,time\na/1.CR3,A,2026-06-13 15:00:00\n{rows}").size == count
}

test "a change of zone that the files give isn't a clock set back" {
  expect warnings_for(listing_of("A1 02:50:00+02:00, A2 02:10:00+01:00")).is_empty()
}

test "a line that leaves out before is still warned of, and the one that names both isn't" {
  listing = listing_of("A1 14:00, A2 14:50, A3 14:05")
  expect warnings_for(listing, ",A3,-1h")
    == ["A's clock seems to have been set back between A/A2.CR3 and A/A3.CR3."]
  expect warnings_for(listing, "A2,A3,-1h").is_empty()
}
