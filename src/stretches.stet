// A camera's pictures are cut into stretches wherever its clock was changed.
import ./alignment { Reading }
import ./indexes
import ./times { Time }

// A line of the changes file, with the pictures on each side of it. The clock was moved by `by_ms`.
pub data Change { line: Size, before: Size?, after: Size, by_ms: Int? }

// A dated picture, with the last of its camera's changes that came before it.
pub data Marked { camera: Size, taken: Time, change: Change? = none }

// A dated picture, with the position of its stretch.
pub data Shot { camera: Size, taken: Time, stretch: Size }

// `start` and `end` are the listing's times for its first and last pictures. If its change says how
// far the clock was moved, that's `taken_out`, and the clock is the same as before. A clock is
// known by the position of its first stretch.
pub data Stretch {
  camera: Size,
  change: Change?,
  first_picture: Size,
  picture_count: Size,
  start: Time,
  end: Time,
  clock: Size,
  taken_out: Int,
} where start <= end

// What the stretch's clock would have shown at this listed time, but for the known changes.
pub fn Stretch.reading(self, taken: Time) -> Reading {
  Reading { clock: @clock, own: taken - @taken_out }
}

// `all` is in order of camera, and then as they happened. `shots` has each dated picture.
pub type Stretches { pub readonly all: List<Stretch>, pub readonly shots: List<Shot> }
  claim every j in 0..@all.size {
    every i in 0..j { @all[i].camera <= @all[j].camera }
  }
  claim every shot in @shots { shot.stretch < @all.size and holds(@all[shot.stretch], shot) }
  claim every at, stretch in @all {
    stretch.clock <= at and @all[stretch.clock].camera == stretch.camera
  }

  // No clock runs across a change, which it would take for drift, unless just that is taken out.
  claim every at, stretch in @all {
    if at > 0 and @all[at - 1].camera == stretch.camera and stretch.change?.by_ms is some(ms) {
      stretch.clock == @all[at - 1].clock and stretch.taken_out == @all[at - 1].taken_out + ms
    } else {
      stretch.clock == at
    }
  }

spec fn holds(stretch: Stretch, shot: Shot) -> Bool {
  stretch.camera == shot.camera and stretch.start <= shot.taken <= stretch.end
}

// The pictures are in order of their listed times. A stretch that would be empty is left out.
// `zone_moves` has how far a camera was moved from its first zone, which is taken out again.
pub fn Stretches.new(pictures: [Marked], zone_moves: Map<Size, Int> = Map()) -> Stretches {
  claim result.shots.size == pictures.size
  claim every id, shot in result.shots {
    shot.camera == pictures[id].camera and shot.taken == pictures[id].taken
  }

  claim every stretch in result.all {
    any picture in pictures { picture.camera == stretch.camera }
  }

  // A camera's stretches are in the order of its lines.
  claim every a, first in result.shots {
    every b, second in result.shots {
      if first.camera == second.camera
          and (pictures[a].change?.line else 0) < (pictures[b].change?.line else 0) {
        first.stretch < second.stretch
      }
    }
  }

  keys = Set.of(pictures.map(key_of)).keys().sorted()
  shots = pictures.map(picture => Shot {
    camera: picture.camera,
    taken: picture.taken,
    stretch: keys.find(key_of(picture)) else panic("every picture's key was added"),
  })

  members = indexes.below(shots.size).group_by(id => shots[id].stretch)
  var all = List<Stretch>()
  for at, (camera, _) in keys {
    invariant all.size == at and every i, stretch in all { stretch.camera == keys[i].0 }
    invariant every shot in shots { shot.stretch >= at or holds(all[shot.stretch], shot) }

    ids = members.get(at) else panic("every key is some picture's")
    (change, taken) = (pictures[ids[0]].change, ids.map(id => shots[id].taken))
    prove every id, shot in shots {
      shot.stretch != at or (ids.has(id) and taken.has(shot.taken))
    }

    var clock = at, taken_out = zone_moves.get(camera) else 0
    if change?.by_ms is some(ms) {
      if all.last() is some(previous) and previous.camera == camera {
        (clock, taken_out) = (previous.clock, previous.taken_out)
      }

      taken_out += ms
    }

    all.push(Stretch {
      camera,
      change,
      first_picture: ids[0],
      picture_count: ids.size,
      start: taken.min() else panic("a stretch has a picture"),
      end: taken.max() else panic("a stretch has a picture"),
      clock,
      taken_out,
    })
  }

  Stretches { all, shots }
}

fn key_of(picture: Marked) -> (Size, Size) { (picture.camera, picture.change?.line else 0) }

pub fn Stretches.reading(self, shot: Shot) -> Reading { @all[shot.stretch].reading(shot.taken) }

// The positions of the camera's stretches.
pub fn Stretches.of_camera(self, camera: Size) -> List<Size> {
  claim every at in result { at < @all.size }
  claim every at, stretch in @all { result.has(at) == (stretch.camera == camera) }
  claim result.is_sorted()

  indexes.below(@all.size).filter(at => @all[at].camera == camera)
}
