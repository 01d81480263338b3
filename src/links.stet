// How pairs link cameras, for the claims. `sides` puts each camera on a side, and a chain of pairs
// links two cameras if every way of putting them on different sides leaves some pair crossing.
import ./alignment { Pair }

pub spec fn crosses(sides: [Size], pair: Pair) -> Bool {
  sides.get(pair.first.camera) != sides.get(pair.second.camera)
}

// The pair's two cameras are also linked by way of a third. Several pairs between the same two
// cameras aren't a loop.
pub spec fn is_in_a_loop(pairs: [Pair], pair: Pair) -> Bool {
  every sides: List<Size> {
    if crosses(sides, pair) {
      any other in pairs {
        crosses(sides, other)
          and not (has_camera(other, pair.first.camera) and has_camera(other, pair.second.camera))
      }
    }
  }
}

pub spec fn has_camera(pair: Pair, camera: Int) -> Bool {
  pair.first.camera == camera or pair.second.camera == camera
}

// Any two cameras that `all` link are linked by `fewer`.
pub spec fn link_as_much(fewer: [Pair], all: [Pair]) -> Bool {
  every sides: List<Size> {
    if every pair in fewer { not crosses(sides, pair) } {
      every pair in all { not crosses(sides, pair) }
    }
  }
}

// The pair's two cameras are linked without it.
pub spec fn is_spare(pairs: [Pair], pair: Pair) -> Bool {
  every sides: List<Size> {
    if crosses(sides, pair) {
      any other in pairs { other != pair and crosses(sides, other) }
    }
  }
}
