// Pairs may leave a camera's stretches overlapping or out of order. This moves them apart, keeping
// together the clocks that pairs link, which are those with the same lead.
import ./alignment { Alignment, Reading }
import ./clock
import ./stretches { Shot, Stretch, Stretches }
import ./times { Time }

// Where one of a camera's stretches meets the next. Their clocks have the leads `earlier` and
// `later`, and the second has to be moved by at least `overlap` more than the first.
type Seam { earlier: Size, later: Size, overlap: Int }

// How far each clock has to be moved, or none if no move helps. `fixed` is a lead that stays put.
pub fn moves_for(all: [Stretch], clocks: Alignment, fixed: Size) -> List<Int>? {
  require all.all(stretch => stretch.clock < clocks.settings.size)

  claim if result is some(moves) {
    are_in_order(all, clocks, moves) and keep_leads(clocks, moves, fixed)
  }

  claim if has_no_changes(all) {
    result is some(moves) and every move in moves { move == 0 }
  }

  var seams = List<Seam>()
  for at in 1..all.size {
    invariant if has_no_changes(all) { seams.is_empty() }
    invariant every i in 1..at {
      all[i - 1].camera != all[i].camera
        or any seam in seams { is_between(seam, clocks, all[i - 1], all[i]) }
    }

    (earlier, later) = (all[at - 1], all[at])
    if earlier.camera != later.camera { continue }
    seams.push(Seam {
      earlier: clocks.settings[earlier.clock].lead,
      later: clocks.settings[later.clock].lead,
      overlap: clocks.correct(earlier.reading(earlier.end))
        - clocks.correct(later.reading(later.start)),
    })
  }

  by_lead = try least_moves(clocks.settings.size, seams, fixed)
  clocks.settings.map(setting => by_lead[setting.lead])
}

spec fn is_between(seam: Seam, clocks: Alignment, earlier: Stretch, later: Stretch) -> Bool {
  (first, second) = (clocks.settings[earlier.clock], clocks.settings[later.clock])
  seam.earlier == first.lead
    and seam.later == second.lead
    and seam.overlap
      == clock.true_time(first.fitted, earlier.end - earlier.taken_out)
        - clock.true_time(second.fitted, later.start - later.taken_out)
}

pub fn true_time(clocks: Alignment, moves: [Int], reading: Reading) -> Time {
  clocks.correct(reading) + moves[reading.clock]
}

// The true time of a picture in this stretch, in exact arithmetic.
pub spec fn moved_time(clocks: Alignment, moves: [Int], stretch: Stretch, taken: Int) -> Int {
  clock.true_time(clocks.settings[stretch.clock].fitted, taken - stretch.taken_out)
    + moves[stretch.clock]
}

pub spec fn has_no_changes(all: [Stretch]) -> Bool {
  every at in 1..all.size { all[at - 1].camera != all[at].camera }
}

// Each of a camera's stretches ends by the time that the next one starts.
pub spec fn are_in_order(all: [Stretch], clocks: Alignment, moves: [Int]) -> Bool {
  every at in 1..all.size {
    if all[at - 1].camera == all[at].camera {
      moved_time(clocks, moves, all[at - 1], all[at - 1].end)
        <= moved_time(clocks, moves, all[at], all[at].start)
    }
  }
}

// Clocks with one lead are moved together, and those that `fixed` leads aren't moved at all.
pub spec fn keep_leads(clocks: Alignment, moves: [Int], fixed: Size) -> Bool {
  moves.size == clocks.settings.size and every a, first in clocks.settings {
    (first.lead != fixed or moves[a] == 0)
      and every b, second in clocks.settings { first.lead != second.lead or moves[a] == moves[b] }
  }
}

// So a picture's true time is never later than that of one which its camera took after it.
pub proof fn shots_follow(cut: Stretches, clocks: Alignment, moves: [Int], a: Shot, b: Shot) {
  require clocks.settings.size == cut.all.size, moves.size == cut.all.size
  require are_in_order(cut.all, clocks, moves), cut.shots.has(a), cut.shots.has(b)

  claim if a.camera == b.camera
      and (a.stretch < b.stretch or (a.stretch == b.stretch and a.taken <= b.taken)) {
    moved_time(clocks, moves, cut.all[a.stretch], a.taken)
      <= moved_time(clocks, moves, cut.all[b.stretch], b.taken)
  }

  (first, second) = (cut.all[a.stretch], cut.all[b.stretch])
  if a.camera == b.camera and a.stretch < b.stretch {
    never_runs_backward(clocks, moves, first, a.taken, first.end)
    stretches_follow(cut, clocks, moves, a.stretch, b.stretch)
    never_runs_backward(clocks, moves, second, second.start, b.taken)
  }
}

proof fn stretches_follow(
  cut: Stretches,
  clocks: Alignment,
  moves: [Int],
  earlier: Size,
  later: Size,
) {
  require clocks.settings.size == cut.all.size, moves.size == cut.all.size
  require are_in_order(cut.all, clocks, moves)
  require earlier < later < cut.all.size, cut.all[earlier].camera == cut.all[later].camera

  claim moved_time(clocks, moves, cut.all[earlier], cut.all[earlier].end)
    <= moved_time(clocks, moves, cut.all[later], cut.all[later].start)

  if earlier + 1 < later {
    previous = cut.all[later - 1]
    stretches_follow(cut, clocks, moves, earlier, later - 1)
    never_runs_backward(clocks, moves, previous, previous.start, previous.end)
  }
}

proof fn never_runs_backward(
  clocks: Alignment,
  moves: [Int],
  stretch: Stretch,
  earlier: Int,
  later: Int,
) {
  require stretch.clock < clocks.settings.size, stretch.clock < moves.size

  claim if earlier <= later {
    moved_time(clocks, moves, stretch, earlier) <= moved_time(clocks, moves, stretch, later)
  }

  clock.never_runs_backward(
    clocks.settings[stretch.clock].fitted,
    earlier - stretch.taken_out,
    later - stretch.taken_out,
  )
}

// A lead only moves back if what follows it can't move on. All other overlaps push the later one.
fn least_moves(count: Size, seams: [Seam], fixed: Size) -> List<Int>? {
  claim if result is some(moves) {
    moves.size == count
      and moves[fixed] == 0
      and every seam in seams { moves[seam.later] - moves[seam.earlier] >= seam.overlap }
  }

  claim if seams.is_empty() {
    result is some(moves) and every move in moves { move == 0 }
  }

  var moves = limits(count, seams, fixed).map(limit => min(limit else 0, 0))

  // A push is passed on at least one seam further each time, unless it's going round in a circle.
  for _ in 0..=seams.size {
    if seams.all(seam => moves[seam.later] - moves[seam.earlier] >= seam.overlap) { return moves }
    for seam in seams {
      if seam.later != fixed {
        moves[seam.later] = max(moves[seam.later], moves[seam.earlier] + seam.overlap)
      }
    }
  }

  none
}

// The most that each lead can be moved by, if it has to come before the fixed one.
fn limits(count: Size, seams: [Seam], fixed: Size) -> List<Int?> {
  claim result.size == count and result[fixed] == 0

  var found: List<Int?> = List.filled(count, none)
  found[fixed] = 0
  for _ in seams {
    for seam in seams {
      if seam.earlier != fixed and found[seam.later] is some(limit) {
        found[seam.earlier] = min(found[seam.earlier] else Int.max_value(), limit - seam.overlap)
      }
    }
  }

  found
}
