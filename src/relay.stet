// Cameras are set one at a time, but pairs can link them in a loop. If B was paired with the
// reference in May, and with C in August when C was paired with the reference too, then only C can
// tell how far B has drifted. So the time is relayed to B through C, though C isn't set yet.
import ./alignment { Pair, Reading, Setting }
import ./clock { Anchor, Clock }
import ./links

// A pair, as used to pass the time from one of its cameras to the other.
type Hop { from: Reading, to: Reading }

// Gives the camera's clock an anchor at each of its pairs with a camera that isn't set, if the time
// that's relayed there is surer than its own. Nothing reaches it unless the pairs form a loop.
pub fn refine(
  edit fitted: Clock,
  camera: Size,
  pairs: [Pair],
  settings: [Setting],
  is_set: [Bool],
) {
  require settings.size == is_set.size
  require pairs.all(pair => pair.first.camera < is_set.size and pair.second.camera < is_set.size)
  proved require every other, setting in settings {
    is_set[other] or setting.clock.anchors.size == 0
  }

  claim every anchor in old fitted.anchors { fitted.anchors.has(anchor) }
  claim if (old fitted.anchors).is_empty() { fitted.anchors.is_empty() }
  claim every anchor in fitted.anchors {
    (old fitted.anchors).has(anchor) or any pair in pairs {
      is_open_at(is_set, pair, camera, anchor.own) and is_reached(is_set, pairs, pair, camera)
    }
  }

  if fitted.anchors.is_empty() { return }

  // The clocks of the cameras that aren't set are only drafts, and are thrown away.
  var clocks = settings.map(setting => setting.clock)
  var hops = (
    pairs.map(pair => Hop { from: pair.first, to: pair.second })
      + pairs.map(pair => Hop { from: pair.second, to: pair.first })
  ).filter(hop => hop.from.camera != camera and not is_set[hop.to.camera])

  // The surest hop goes first, and a relayed time is as doubtful as its worst hop.
  var worst = 0
  while surest(hops, clocks, is_set) is some((at, doubt)) {
    invariant every hop in hops {
      any pair in pairs {
        (hop.from == pair.first and hop.to == pair.second)
          or (hop.from == pair.second and hop.to == pair.first)
      }
    }

    invariant every hop in hops { hop.from.camera != camera and not is_set[hop.to.camera] }
    invariant every sides: List<Size> {
      if bounds_the_relay(sides, is_set, pairs, camera) {
        every other, draft in clocks {
          is_set[other] or draft.anchors.size == 0 or sides.get(other) == sides.get(camera)
        }
      }
    }

    Hop { from, to } = hops.remove(at)
    worst = max(worst, doubt)
    anchor = Anchor { own: to.own, truth: clocks[from.camera].correct(from.own) }
    if to.camera != camera {
      offer(edit clocks[to.camera], anchor, worst)
    } else if not is_set[from.camera] {
      offer(edit fitted, anchor, worst)
    }
  }
}

// The pair links this camera, at this time of its own, to one that isn't set.
pub spec fn is_open_at(is_set: [Bool], pair: Pair, camera: Int, own: Int) -> Bool {
  (pair.first.camera == camera and pair.first.own == own and not is_set[pair.second.camera])
    or (pair.second.camera == camera and pair.second.own == own and not is_set[pair.first.camera])
}

// A chain that avoids this camera leads to the pair's other one, from a camera that's set.
pub spec fn is_reached(is_set: [Bool], pairs: [Pair], pair: Pair, camera: Int) -> Bool {
  every sides: List<Size> {
    if bounds_the_relay(sides, is_set, pairs, camera) { not links.crosses(sides, pair) }
  }
}

// Every hop from a camera that's set starts on this camera's side, and only its own pairs leave it.
pub spec fn bounds_the_relay(sides: [Size], is_set: [Bool], pairs: [Pair], camera: Int) -> Bool {
  every pair in pairs {
    (links.has_camera(pair, camera) or not links.crosses(sides, pair))
      and (is_set[pair.first.camera] == is_set[pair.second.camera]
        or sides.get(alignment.set_end(is_set, pair)) == sides.get(camera))
  }
}

// The position and the doubt of the hop whose start is best known, if any is known at all.
fn surest(hops: [Hop], clocks: [Clock], is_set: [Bool]) -> (Size, Int)? {
  claim if result is some((at, _)) {
    at < hops.size
      and (is_set[hops[at].from.camera] or clocks[hops[at].from.camera].anchors.size > 0)
  }

  doubts = hops.map(hop => {
    if is_set[hop.from.camera] { 0 } else { doubt_at(clocks[hop.from.camera], hop.from.own) }
  })

  at = try doubts.find_min_by(doubt => doubt else Int.max_value())
  (at, try doubts[at])
}

// An anchor that contradicts the clock is left out. Its pair is judged when its other camera is
// set.
fn offer(edit clock: Clock, anchor: Anchor, doubt: Int) {
  if doubt_at(clock, anchor.own) is not some(own_doubt) or doubt < own_doubt {
    _ = clock.add(anchor)
  }
}

// Between two anchors a clock's drift is corrected, and only its unevenness is left.
const drift_to_unevenness = 100

// How wrong the corrected clock could be at this time, in no particular unit. That grows with the
// distance from the nearest anchor, so a clock with no anchors has no answer.
fn doubt_at(clock: Clock, own: Int) -> Int? {
  anchors = clock.anchors
  next = anchors.partition_point(anchor => anchor.own <= own)
  if next == 0 {
    return ((try anchors.first()).own - own) * drift_to_unevenness
  }

  since = own - anchors[next - 1].own
  if next == anchors.size {
    since * drift_to_unevenness
  } else {
    min(since, anchors[next].own - own)
  }
}
