fn after_line(line: Size, by_ms: Int?) -> Change { Change { line, before: none, after: 0, by_ms } }

test "a camera's stretches are in the order of its lines, whatever their times" {
  cut = Stretches.new([
    Marked { camera: 1, taken: 5, change: after_line(2, none) },
    Marked { camera: 1, taken: 10 },
    Marked { camera: 0, taken: 15 },
    Marked { camera: 1, taken: 20, change: after_line(2, none) },
  ])

  expect cut.shots.map(shot => shot.stretch) == [2, 1, 0, 2] and cut.of_camera(1) == [1, 2]
  expect cut.all.map(each => (each.first_picture, each.picture_count, each.start, each.end))
    == [(2, 1, 15, 15), (1, 1, 10, 10), (0, 2, 5, 20)]
}

test "known changes add up on one clock, and an unknown one starts another" {
  cut = Stretches.new([
    Marked { camera: 0, taken: 100 },
    Marked { camera: 0, taken: 200, change: after_line(2, 10) },
    Marked { camera: 0, taken: 300, change: after_line(3, -30) },
    Marked { camera: 0, taken: 400, change: after_line(4, none) },
    Marked { camera: 0, taken: 500, change: after_line(5, 1) },
    Marked { camera: 1, taken: 600, change: after_line(6, 2) },
  ])

  expect cut.shots.map(shot => cut.reading(shot)).map(reading => (reading.clock, reading.own))
    == [(0, 100), (0, 190), (0, 320), (3, 400), (3, 499), (5, 598)]
}
