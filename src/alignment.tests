import random
import ./indexes
import ./sifting
import ./stretches { Marked, Stretch, Stretches }

// Each row is a camera and its time, and then another camera and its time.
fn pairs_of(rows: [(Size, Time, Size, Time)]) -> List<Pair> {
  var pairs = List<Pair>()
  for line, (a, a_time, b, b_time) in rows {
    pairs.push(Pair {
      line,
      first: Reading { clock: a, own: a_time },
      second: Reading { clock: b, own: b_time },
    })
  }

  pairs
}

// One stretch for each of this many cameras.
fn unchanged(count: Size) -> List<Stretch> {
  Stretches.new(List.filled_by(count, camera => Marked { camera, taken: 0 })).all
}

fn leads(alignment: Alignment) -> List<Size> { alignment.settings.map(setting => setting.lead) }

test "a camera is set through a chain, whichever way round its pairs are written" {
  alignment = align(4, pairs_of([(2, 70, 1, 1000), (0, 100, 1, 400)]), references: [0])
  expect leads(alignment) == [0, 0, 0, 3]
  expect alignment.correct(Reading { clock: 2, own: 75 }) == 705
  expect alignment.correct(Reading { clock: 3, own: 75 }) == 75
}

test "cameras that are cut off from the reference are lined up with each other" {
  alignment = align(3, pairs_of([(1, 100, 2, 900)]), references: [0])
  expect leads(alignment) == [0, 1, 1]
  expect alignment.correct(Reading { clock: 2, own: 900 }) == 100
}

test "a later clock of the reference is set by a chain to an earlier one, and otherwise leads" {
  pairs = pairs_of([(0, 10, 3, 500), (1, 70, 4, 200), (2, 100, 1, 50), (5, 0, 0, 20)])
  alignment = align(6, pairs, references: [2, 3, 4, 5])
  expect leads(alignment) == [3, 2, 2, 3, 2, 3]
  expect alignment.correct(Reading { clock: 4, own: 200 }) == 120
  expect alignment.correct(Reading { clock: 5, own: 0 }) == 510
}

test "of two pairs that would reorder a camera's pictures, the later line is set aside" {
  alignment = align(2, pairs_of([(0, 100, 1, 500), (0, 200, 1, 400)]), references: [0])
  expect alignment.set_aside.map(pair => pair.line) == [1]
  expect alignment.correct(Reading { clock: 1, own: 400 }) == 0
}

test "a camera with one pair doesn't pass its drift on to a camera with two" {
  // Only camera 1 drifts, by 1 in 100.
  pairs = pairs_of([(0, 0, 1, 0), (0, 0, 2, 0), (0, 2000, 2, 2000), (1, 1010, 2, 1000)])
  alignment = align(3, pairs, references: [0])
  expect alignment.correct(Reading { clock: 2, own: 1000 }) == 1000
  expect alignment.correct(Reading { clock: 1, own: 1010 }) == 1000
}

type Camera = Size where it < 5

test "clocks that are only offset are recovered exactly, for just the linked cameras" (
  moments: List<(Camera, Camera, u16)>,
  offsets: [i32; 5],
  reference: Camera,
) {
  links = moments.filter(((a, b, _)) => a != b)
  rows = links.map(
    ((a, b, truth)) => (Size(a), Int(truth) + offsets[a], Size(b), Int(truth) + offsets[b])
  )
  alignment = align(5, pairs_of(rows), [reference])
  expect alignment.set_aside.is_empty()

  var linked = Set.of([reference])
  for _ in 0..5 {
    for (a, b, _) in links {
      if linked.has(a) or linked.has(b) { linked.extend([a, b]) }
    }
  }

  for camera in 0..5 {
    expect (alignment.settings[camera].lead == reference) == linked.has(camera)
    if linked.has(camera) {
      expect alignment.correct(Reading { clock: camera, own: offsets[camera] })
        == offsets[reference]
    }
  }
}

const day = 86_400_000

type Drift = Int where -2 <= it <= 2
type Day = Int where 1 <= it <= 99

// A clock that's off by `offset`, and gains `drift` seconds a day.
type Quartz { offset: i32, drift: Drift }

fn Quartz.shows(self, truth: Time) -> Time { truth + @offset + truth * @drift * 1000 / day }

// Enough pairs to link every camera, in any pattern, made `step` apart.
fn session(clocks: [Quartz], start: Time, step: Int, edit rng: random.Rng) -> List<Pair> {
  var cameras = indexes.below(clocks.size)
  rng.shuffle(edit cameras)
  var rows = List<(Size, Time, Size, Time)>()
  for at in 1..cameras.size {
    (a, b, truth) = (cameras[at], cameras[rng.below(at)], start + at * step)
    rows.push((a, clocks[a].shows(truth), b, clocks[b].shows(truth)))
  }

  pairs_of(rows)
}

test "drifting clocks are recovered from true pairs, whichever cameras each one links" (
  clocks: [Quartz; 5],
  further: List<(Camera, Camera, Day)>,
  is_one_moment: Bool,
  reference: Camera,
  seed: u64,
) {
  var rng = random.new(seed)
  step = if is_one_moment { 0 } else { 10_000 }
  var pairs = session(clocks, 0, step, edit rng) + session(clocks, 100 * day, step, edit rng)
  for (a, b, on) in further.first_items(9) {
    if a == b { continue }
    pairs.append(pairs_of([(a, clocks[a].shows(on * day), b, clocks[b].shows(on * day))]))
  }

  rng.shuffle(edit pairs)
  alignment = align(5, pairs, [reference])
  expect alignment.set_aside.is_empty()
  for camera, quartz in clocks {
    for on in 0..=100 {
      found = alignment.correct(Reading { clock: camera, own: quartz.shows(on * day) })
      expect (found - clocks[reference].shows(on * day)).abs() <= 20  // Only rounding is left.
    }
  }
}

// Each camera is only paired with its parent, so there's no loop. The times can be anything.
fn tree_of(parents: [u8; 5], moments: [(Camera, u8, u8)]) -> List<Pair> {
  pairs_of(
    moments
      .filter(((camera, _, _)) => camera > 0)
      .map(
        ((camera, own, other)) => (
          Size(camera),
          Int(own),
          Size(parents[camera] % camera),
          Int(other),
        )
      )
  )
}

test "with no loop, each anchor has the time given by a camera that was set before" (
  parents: [u8; 5],
  moments: List<(Camera, u8, u8)>,
  reference: Camera,
) {
  pairs = tree_of(parents, moments)
  alignment = align(5, pairs, [reference])
  for camera, setting in alignment.settings {
    for anchor in setting.fitted.anchors {
      expect pairs.any(pair => {
        pair.seen_from(camera) is some((mine, theirs))
          and alignment.settings[theirs.clock].turn < setting.turn
          and anchor == Anchor { own: mine.own, truth: alignment.correct(theirs) }
      })
    }
  }
}

test "with no loop, sifting keeps the same pairs and clocks, so each unused pair stays overruled" (
  parents: [u8; 5],
  moments: List<(Camera, u8, u8)>,
  reference: Camera,
) {
  pairs = tree_of(parents, moments)
  (sifted, first_try) =
    (sifting.sift(unchanged(5), pairs, [reference]), align(5, pairs, [reference]))
  expect Set.of(sifted.set_aside) == Set.of(first_try.set_aside)
  expect sifted.settings.map(setting => setting.fitted)
    == first_try.settings.map(setting => setting.fitted)
}

test "a true pair is used, though it was overruled by a wrong one that isn't" {
  pairs = pairs_of([(0, 80, 2, 80), (1, 60, 2, 60), (0, 50, 1, 90), (0, 70, 1, 70)])
  expect align(3, pairs, references: [0]).set_aside.first() == pairs[3]
  expect sifting.sift(unchanged(3), pairs, references: [0]).set_aside == [pairs[2]]
}
