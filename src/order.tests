import ./alignment { Pair }
import ./stretches { Marked }

fn first_files(rows: [(Str, Time?)]) -> Text {
  unsorted = rows.map(((path, taken)) => Picture { files: [path], camera: "R5", taken })
  by_own_clock(unsorted).map(picture => picture.files[0]).join(" ")
}

test "time comes before the name, and undated pictures come last" {
  expect first_files([("0.jpg", none), ("1.jpg", 9), ("2.jpg", -8)]) == "2.jpg 1.jpg 0.jpg"
}

test "frames in one second are in order of their numbers" {
  expect first_files([("a/P10.jpg", 5), ("b/P9.jpg", 5), ("a/P10_2.jpg", 5)])
    == "b/P9.jpg a/P10.jpg a/P10_2.jpg"
}

test "frames with one time and one number are in order of their paths" {
  expect first_files([("b/P1.jpg", 5), ("a/P1.jpg", 5)]) == "a/P1.jpg b/P1.jpg"
}

test "a burst stays in order when the counter rolls over" {
  expect first_files([("I_0001.jpg", 5), ("I_9999.jpg", 5), ("I_9998.jpg", 5), ("I_0002.jpg", 5)])
    == "I_9998.jpg I_9999.jpg I_0001.jpg I_0002.jpg"
}

test "two cameras are interleaved by true time" {
  cut = Stretches.new(
    [(0, 10), (0, 30), (1, 1000), (1, 1010), (1, 1030)].map(((camera, taken)) => Marked {
      camera,
      taken,
    })
  )
  pair = Pair { line: 2, first: cut.reading(cut.shots[0]), second: cut.reading(cut.shots[2]) }
  expect by_true_time(cut, alignment.align(2, [pair], [0]), [0, 0])
      .map(placed => (placed.picture, placed.time))
    == [(0, 10), (2, 10), (3, 20), (1, 30), (4, 40)]
}
