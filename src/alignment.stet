// Sets every camera's clock by following pairs outward from the reference camera.
import ./clock { Anchor, Clock }
import ./times { Time }

// What one camera's clock showed at some moment. A camera is known by its position.
pub data Reading { camera: Size, own: Time }

// Two cameras saw the same moment, according to this line of the pairs file.
pub data Pair { line: Size, first: Reading, second: Reading } where first.camera != second.camera

// `lead` is the camera whose time this clock now keeps. Clocks were set in the order of `turn`.
pub data Setting { clock: Clock, lead: Size, turn: Size }

// `set_aside` has the pairs that contradict others.
pub data Alignment { settings: List<Setting>, set_aside: List<Pair> }

pub fn Alignment.correct(self, reading: Reading) -> Time {
  @settings[reading.camera].clock.correct(reading.own)
}

// Cameras that are linked to each other but not to the reference are still lined up among
// themselves, and the first of them leads.
pub fn align(camera_count: Size, pairs: [Pair], reference: Size) -> Alignment {
  require reference < camera_count
  require pairs.all(pair => pair.first.camera < camera_count and pair.second.camera < camera_count)

  var settings = List.filled(camera_count, Setting { clock: Clock.new(), lead: 0, turn: 0 })
  var is_set = List.filled(camera_count, false), set_aside = List<Pair>()
  var camera = reference, lead = reference, turn = 0
  loop {
    var fitted = Clock.new()
    for pair in pairs {
      (mine, theirs) = pair.seen_from(camera) else continue
      if not is_set[theirs.camera] { continue }
      truth = settings[theirs.camera].clock.correct(theirs.own)
      if not fitted.add(Anchor { own: mine.own, truth }) { set_aside.push(pair) }
    }

    settings[camera] = Setting { clock: fitted, lead, turn }
    is_set[camera] = true
    turn += 1

    if best_linked(is_set, pairs) is some(next) {
      camera = next
    } else {
      camera = is_set.find(false) else return Alignment { settings, set_aside }
      lead = camera
    }
  }
}

// This camera's reading and then the other's, if it's one of the two.
fn Pair.seen_from(self, camera: Size) -> (Reading, Reading)? {
  if @first.camera == camera { return (@first, @second) }
  if @second.camera == camera { (@second, @first) } else { none }
}

// The camera that has the most pairs with those that are set. Its drift is the best known, so it
// passes on the least error to the cameras that are set after it.
fn best_linked(is_set: [Bool], pairs: [Pair]) -> Size? {
  waiting = pairs
    .filter(pair => is_set[pair.first.camera] != is_set[pair.second.camera])
    .map(pair => if is_set[pair.first.camera] { pair.second.camera } else { pair.first.camera })
  waiting.max_by(camera => waiting.count(other => other == camera))
}
