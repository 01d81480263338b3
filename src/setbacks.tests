import ./doubts
import ./fixtures { shoot_of }

fn warnings_for(rows: Str, changes: Str = "") -> List<Text> {
  doubts.about_changes(shoot_of(rows, "", changes))
}

test "the next frame has to be earlier by over a minute, but under a day" {
  (time, count) = each(
    ("15:00:00", 0),
    ("13:59:00", 0),
    ("13:58:59.999", 1),
    ("06-12 14:00:00.001", 1),
    ("06-12 14:00:00", 0),
  )
  expect warnings_for("A7 14:00, A8 {time}").size == count
}

test "the numbers have to be consecutive, and 0001 follows 9999" {
  (first, second, count) = each(
    ("IMG_0099", "_MG_0100", 1),
    ("IMG_9999", "IMG_0001", 1),
    ("A7309999", "A7300001", 1),
    ("IMG_9999", "IMG_10000", 1),
    ("IMG_0001", "IMG_0003", 0),
    ("IMG_0002", "IMG_0001", 0),
    ("20260613_150000", "20260613_140001", 0),
  )
  expect warnings_for("{first} A 15:00, {second} A 14:00").size == count
}

test "only a camera's stills in one folder count, and only if neither number is reused there" {
  (rows, count) = each(
    ("a/2.CR3 A 14:00", 1),
    ("b/2.CR3 A 14:00", 0),
    ("a/2.CR3 B 14:00", 0),
    ("a/2.MP4 A 14:00", 0),
    ("a/0.MP4 A 16:00", 0),
    ("a/3.CR3 14:00, a/4.CR3 13:00", 0),
    ("a/2.CR3 A 14:00, a/2.JPG A 14:00", 1),
    ("a/2.CR3 A 14:00, a/2.CR3 A 07-13 14:00", 0),
    ("a/2.CR3 A 14:00, a/1.CR3 A 05-13 14:00", 0),
    ("a/2.CR3 A 14:00, b/1.CR3 A 05-13 14:00", 1),
  )
  expect warnings_for("a/1.CR3 A 15:00, {rows}").size == count
}

test "a change of zone that the files give isn't a clock set back" {
  expect warnings_for("A1 02:50:00+02:00, A2 02:10:00+01:00").is_empty()
}

test "a line that leaves out before is still warned of, and the one that names both isn't" {
  rows = "A1 14:00, A2 14:50, A3 14:05"
  expect warnings_for(rows, ",A3,-1h")
    == ["A's clock seems to have been set back between A/A2.CR3 and A/A3.CR3."]
  expect warnings_for(rows, "A2,A3,-1h").is_empty()
}
