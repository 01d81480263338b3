// A camera's pictures are cut into stretches wherever its clock was changed.
import ./alignment { Reading }
import ./times { Time }

// A line of the changes file, with the pictures on each side of it. The clock was moved by `by_ms`.
pub data Change { line: Size, before: Size?, after: Size, by_ms: Int? }

// A dated picture, with the last of its camera's changes that came before it. A still that gives a
// zone has `moved_ms`, as in a Picture.
pub data Marked { camera: Size, taken: Time, change: Change? = none, moved_ms: Int? = none }

// A dated picture, with the position of its stretch.
pub data Shot { camera: Size, taken: Time, stretch: Size }

// `start` and `end` are the listing's times for its first and last pictures. If its change says how
// far the clock was moved, that's `taken_out`, and the clock is the same as before. A clock is
// known by the position of its first stretch.
pub data Stretch {
  camera: Size,
  change: Change?,
  first_picture: Size,
  picture_count: Size,
  start: Time,
  end: Time,
  clock: Size,
  taken_out: Int,
} where start <= end

// What the stretch's clock would have shown at this listed time, but for the known changes.
pub fn Stretch.reading(self, taken: Time) -> Reading {
  Reading { clock: @clock, own: taken - @taken_out }
}

// `all` is in order of camera, and then as they happened. `shots` has each dated picture.
pub type Stretches { pub readonly all: List<Stretch>, pub readonly shots: List<Shot> }

// The pictures are in order of their listed times. A stretch that would be empty is left out.
pub fn Stretches.new(pictures: [Marked]) -> Stretches {
  keys = Set.of(pictures.map(key_of)).keys().sorted()
  shots = pictures.map(picture => Shot {
    camera: picture.camera,
    taken: picture.taken,
    stretch: keys.find(key_of(picture)) else panic("every picture's key was added"),
  })

  members = List.filled_by(shots.size, id => Size(id)).group_by(id => shots[id].stretch)
  first_zones = moves_from_first_zones(pictures)
  var all = List<Stretch>()
  for at, (camera, _) in keys {
    ids = members.get(at) else panic("every key is some picture's")
    change = pictures[ids[0]].change
    var clock = at, taken_out = first_zones.get(camera) else 0
    if change?.by_ms is some(ms) {
      if all.last() is some(previous) and previous.camera == camera {
        (clock, taken_out) = (previous.clock, previous.taken_out)
      }

      taken_out += ms
    }

    all.push(Stretch {
      camera,
      change,
      first_picture: ids[0],
      picture_count: ids.size,
      start: shots[ids[0]].taken,
      end: shots[ids[ids.size - 1]].taken,
      clock,
      taken_out,
    })
  }

  Stretches { all, shots }
}

// Times were moved to the zone of each camera's earliest still, but after a flat battery that isn't
// its first. This is how far the first was moved, which is taken out again.
fn moves_from_first_zones(pictures: [Marked]) -> Map<Size, Int> {
  var found = Map<Size, Int>()
  for picture in pictures.filter(picture => picture.moved_ms is not none).sorted_by(key_of) {
    if picture.moved_ms is some(ms) { _ = found.get_or_insert(picture.camera, ms) }
  }

  found
}

fn key_of(picture: Marked) -> (Size, Size) { (picture.camera, picture.change?.line else 0) }

pub fn Stretches.reading(self, shot: Shot) -> Reading { @all[shot.stretch].reading(shot.taken) }

// The positions of the camera's stretches.
pub fn Stretches.of_camera(self, camera: Size) -> List<Size> {
  List.filled_by(@all.size, at => Size(at)).filter(at => @all[at].camera == camera)
}
