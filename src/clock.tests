fn clock_with(anchors: [(Time, Time)]) -> Clock {
  var clock = Clock.new()
  for (own, truth) in anchors { _ = clock.add(Anchor { own, truth }) }
  clock
}

test "one anchor shifts every time alike" {
  clock = clock_with([(100, 5100)])
  expect [0, 100, 900].map(own => clock.correct(own)) == [5000, 5100, 5900]
}

test "drift is spread between two anchors, and isn't carried beyond them" {
  clock = clock_with([(2000, 2110), (1000, 1100)])
  expect [0, 1000, 1500, 2000, 9000].map(own => clock.correct(own)) == [100, 1100, 1605, 2110, 9110]
}

test "an anchor that would reverse, stop or jump the clock is refused" {
  var clock = clock_with([(100, 200)])
  (own, truth) = each((101, 199), (99, 201), (101, 200), (100, 201))
  expect not clock.add(Anchor { own, truth })
  expect clock.add(Anchor { own: 100, truth: 200 }) and clock.anchors.size == 1
}

test "anchors that are thousands of years apart don't overflow" {
  far = 250_000_000_000_000
  expect clock_with([(0, 0), (far, 2 * far)]).correct(far / 2) == far
}
