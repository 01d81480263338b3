// Pairs may leave a camera's stretches overlapping or out of order. This moves them apart, keeping
// together the clocks that pairs link, which are those with the same lead.
import ./alignment { Alignment, Reading }
import ./clock
import ./stretches { Stretch }
import ./times { Time }

// Where one of a camera's stretches meets the next. Their clocks have the leads `earlier` and
// `later`, and the second has to be moved by at least `overlap` more than the first.
type Seam { earlier: Size, later: Size, overlap: Int }

// How far each clock has to be moved, or none if no move helps. `fixed` is a lead that stays put.
pub fn moves_for(all: [Stretch], clocks: Alignment, fixed: Size) -> List<Int>? {
  var seams = List<Seam>()
  for at in 1..all.size {
    (earlier, later) = (all[at - 1], all[at])
    if earlier.camera != later.camera { continue }
    seams.push(Seam {
      earlier: clocks.settings[earlier.clock].lead,
      later: clocks.settings[later.clock].lead,
      overlap: clocks.correct(earlier.reading(earlier.end))
        - clocks.correct(later.reading(later.start)),
    })
  }

  by_lead = try least_moves(clocks.settings.size, seams, fixed)
  clocks.settings.map(setting => by_lead[setting.lead])
}

pub fn true_time(clocks: Alignment, moves: [Int], reading: Reading) -> Time {
  clocks.correct(reading) + moves[reading.clock]
}

// The true time of a picture in this stretch, in exact arithmetic.
pub spec fn moved_time(clocks: Alignment, moves: [Int], stretch: Stretch, taken: Int) -> Int {
  clock.true_time(clocks.settings[stretch.clock].fitted, taken - stretch.taken_out)
    + moves[stretch.clock]
}

// A lead only moves back if what follows it can't move on. All other overlaps push the later one.
fn least_moves(count: Size, seams: [Seam], fixed: Size) -> List<Int>? {
  var moves = limits(count, seams, fixed).map(limit => min(limit else 0, 0))

  // A push is passed on at least one seam further each time, unless it's going round in a circle.
  for _ in 0..=seams.size {
    if seams.all(seam => moves[seam.later] - moves[seam.earlier] >= seam.overlap) { return moves }
    for seam in seams {
      if seam.later != fixed {
        moves[seam.later] = max(moves[seam.later], moves[seam.earlier] + seam.overlap)
      }
    }
  }

  none
}

// The most that each lead can be moved by, if it has to come before the fixed one.
fn limits(count: Size, seams: [Seam], fixed: Size) -> List<Int?> {
  var found: List<Int?> = List.filled(count, none)
  found[fixed] = 0
  for _ in seams {
    for seam in seams {
      if seam.earlier != fixed and found[seam.later] is some(limit) {
        found[seam.earlier] = min(found[seam.earlier] else Int.max_value(), limit - seam.overlap)
      }
    }
  }

  found
}
