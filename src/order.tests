import ./alignment { Pair }
import ./fixtures { at_ms, shuffled }
import ./stretches { Marked }

fn first_files(rows: [(Str, Time?)]) -> Text {
  unsorted =
    rows.map(((path, taken)) => Picture { files: [path], camera: "R5", taken: taken.map(at_ms) })
  by_own_clock(unsorted).map(picture => picture.files[0]).join(" ")
}

test "time comes before the name, and undated pictures come last" {
  expect first_files([("0.jpg", none), ("1.jpg", 9), ("2.jpg", -8)]) == "2.jpg 1.jpg 0.jpg"
}

test "frames in one second are in order of their numbers" {
  expect first_files([("a/P10.jpg", 5), ("b/P9.jpg", 5), ("a/P10_2.jpg", 5)])
    == "b/P9.jpg a/P10.jpg a/P10_2.jpg"
}

test "frames with one time and one number are in order of their paths" {
  expect first_files([("b/P1.jpg", 5), ("a/P1.jpg", 5)]) == "a/P1.jpg b/P1.jpg"
}

test "a burst stays in order when the counter rolls over" {
  expect first_files([("I_0001.jpg", 5), ("I_9999.jpg", 5), ("I_9998.jpg", 5), ("I_0002.jpg", 5)])
    == "I_9998.jpg I_9999.jpg I_0001.jpg I_0002.jpg"
}

type Counter = Int where 1 <= it <= 9999

test "a burst is in the order that it was counted, whatever its frames are called" (
  start: Counter,
  picks: List<u8>,
  seed: u64,
) {
  first = each(start, 9995)
  var burst = List<Text>()
  for at, pick in picks.first_items(12) {
    prefix = ["IMG_", "MVI_", "IMG_E", "_MG_", "kiss ", "", "100CANON/DSC"][pick % 7]
    burst.push("{prefix}{((first + at - 1) % 9999 + 1).zero_pad(4)}.{["CR3", "MP4"][pick % 2]}")
  }

  rows = burst.map(path => (path[..], some(5)))
  expect first_files(shuffled(rows, seed)) == burst.join(" ")
}

test "a name with no digit goes first, whatever its folder and its extension" {
  expect first_files([("a0.jpg", 5), ("9/z.MP4", 5), ("y.jpg", 5)]) == "y.jpg 9/z.MP4 a0.jpg"
}

test "undated pictures are in order of their whole names" {
  expect first_files([("z.jpg", none), ("b1.jpg", none), ("a2.jpg", none)]) == "a2.jpg b1.jpg z.jpg"
}

test "two cameras are interleaved by true time" {
  cut = Stretches.new(
    [(0, 10), (0, 30), (1, 1000), (1, 1010), (1, 1030)].map(((camera, taken)) => Marked {
      camera,
      taken,
    })
  )
  pair = Pair { line: 2, first: cut.reading(cut.shots[0]), second: cut.reading(cut.shots[2]) }
  expect by_true_time(cut, alignment.align(2, [pair], [0]), [0, 0])
      .map(placed => (placed.picture, placed.time))
    == [(0, 10), (2, 10), (3, 20), (1, 30), (4, 40)]
}
