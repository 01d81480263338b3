// How pairs link clocks, for the claims. `sides` puts each clock on a side, and a chain of pairs
// links two clocks if every way of putting them on different sides leaves some pair crossing.
import ./alignment { Pair }

pub spec fn crosses(sides: [Size], pair: Pair) -> Bool {
  sides.get(pair.first.clock) != sides.get(pair.second.clock)
}

// The pair's two clocks are also linked by way of a third. Several pairs between the same two
// clocks aren't a loop.
pub spec fn is_in_a_loop(pairs: [Pair], pair: Pair) -> Bool {
  every sides: List<Size> {
    if crosses(sides, pair) {
      any other in pairs {
        crosses(sides, other)
          and not (has_clock(other, pair.first.clock) and has_clock(other, pair.second.clock))
      }
    }
  }
}

pub spec fn has_clock(pair: Pair, clock: Int) -> Bool {
  pair.first.clock == clock or pair.second.clock == clock
}

// Any two clocks that `all` link are linked by `fewer`.
pub spec fn link_as_much(fewer: [Pair], all: [Pair]) -> Bool {
  every sides: List<Size> {
    if every pair in fewer { not crosses(sides, pair) } {
      every pair in all { not crosses(sides, pair) }
    }
  }
}

// The pair's two clocks are linked without it.
pub spec fn is_spare(pairs: [Pair], pair: Pair) -> Bool {
  every sides: List<Size> {
    if crosses(sides, pair) {
      any other in pairs { other != pair and crosses(sides, other) }
    }
  }
}

// If `fewer` lacks no more than one spare pair of `before`, it links as much as that did.
pub proof fn needs_no_spare(fewer: [Pair], before: [Pair], all: [Pair], spare: Pair) {
  require link_as_much(before, all), is_spare(before, spare)
  require every pair in before { pair == spare or fewer.has(pair) }

  claim link_as_much(fewer, all)
}
