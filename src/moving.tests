fn seams_of(rows: [(Size, Size, Int)]) -> List<Seam> {
  rows.map(((earlier, later, overlap)) => Seam { earlier, later, overlap })
}

test "if either could move, the later does, and pushes the next just far enough" {
  expect least_moves(4, seams_of([(1, 2, 30), (2, 3, -10)]), fixed: 0) == [0, 0, 30, 20]
  expect least_moves(4, seams_of([(1, 2, 30), (2, 3, -40)]), fixed: 0) == [0, 0, 30, 0]
}

test "the earlier moves back by as much as the later has no room for" {
  expect least_moves(2, seams_of([(1, 0, 30)]), fixed: 0) == [0, -30]
  expect least_moves(3, seams_of([(1, 2, 30), (2, 0, -10)]), fixed: 0) == [0, -20, 10]
}

test "one that moves back doesn't push another that it's then clear of" {
  expect least_moves(3, seams_of([(1, 2, 30), (1, 0, 40)]), fixed: 0) == [0, -40, 0]
}

test "no move helps linked stretches that overlap, or one that's too long for its gap" {
  rows: List<(Size, Size, Int)> =
    each([(0, 0, 1)], [(1, 1, 1)], [(0, 1, 5), (1, 0, -4)], [(1, 2, 5), (2, 1, -4)])
  expect least_moves(3, seams_of(rows), fixed: 0) is none
}

type Lead = Size where it < 4
type Overlap = Int where -3 <= it <= 2

// Every way of moving leads 1 to 3 that leaves no overlap, as far as three seams could take one.
fn all_that_help(seams: [Seam]) -> List<List<Int>> {
  var found = List<List<Int>>()
  for a in -6..=6 {
    for b in -6..=6 {
      for c in -6..=6 {
        moves = [0, a, b, c]
        if seams.all(seam => moves[seam.earlier] + seam.overlap <= moves[seam.later]) {
          found.push(copy moves[..])
        }
      }
    }
  }

  found
}

test "moves are found if any help, and none goes further back, or then further on, than it must" (
  rows: List<(Lead, Lead, Overlap)>,
) {
  seams = rows.first_items(6).map(((earlier, later, overlap)) => Seam { earlier, later, overlap })
  var ways = all_that_help(seams)
  for lead in 1..4 {
    furthest = ways.map(way => way[lead]).max() else break
    ways.retain(way => way[lead] >= min(furthest, 0))
  }

  expect least_moves(4, seams, fixed: 0) == ways.min()
}
