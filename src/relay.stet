// Clocks are set one at a time, but pairs can link them in a loop. If B was paired with the
// reference in May, and with C in August when C was paired with the reference too, then only C can
// tell how far B has drifted. So the time is relayed to B through C, though C isn't set yet.
import ./alignment { Pair, Reading, Setting }
import ./clock { Anchor, Clock }
import ./links

// A pair, as used to pass the time from one of its clocks to the other.
type Hop { from: Reading, to: Reading }

// Gives the clock an anchor at each of its pairs with a clock that isn't set, if the time that's
// relayed there is surer than its own. Nothing reaches it unless the pairs form a loop.
pub fn refine(edit fitted: Clock, clock: Size, pairs: [Pair], settings: [Setting], is_set: [Bool]) {
  require settings.size == is_set.size
  require pairs.all(pair => pair.first.clock < is_set.size and pair.second.clock < is_set.size)
  proved require every other, setting in settings {
    is_set[other] or setting.fitted.anchors.size == 0
  }

  claim every anchor in old fitted.anchors { fitted.anchors.has(anchor) }
  claim if (old fitted.anchors).is_empty() { fitted.anchors.is_empty() }
  claim every anchor in fitted.anchors {
    (old fitted.anchors).has(anchor) or any pair in pairs {
      is_open_at(is_set, pair, clock, anchor.own) and is_reached(is_set, pairs, pair, clock)
    }
  }

  if fitted.anchors.is_empty() { return }

  // The clocks that aren't set are only drafts, and are thrown away.
  var clocks = settings.map(setting => setting.fitted)
  var hops = (
    pairs.map(pair => Hop { from: pair.first, to: pair.second })
      + pairs.map(pair => Hop { from: pair.second, to: pair.first })
  ).filter(hop => hop.from.clock != clock and not is_set[hop.to.clock])

  // The surest hop goes first, and a relayed time is as doubtful as its worst hop.
  var worst = 0
  while surest(hops, clocks, is_set) is some((at, doubt)) {
    invariant every hop in hops {
      any pair in pairs {
        (hop.from == pair.first and hop.to == pair.second)
          or (hop.from == pair.second and hop.to == pair.first)
      }
    }

    invariant every hop in hops { hop.from.clock != clock and not is_set[hop.to.clock] }
    invariant every sides: List<Size> {
      if bounds_the_relay(sides, is_set, pairs, clock) {
        every other, draft in clocks {
          is_set[other] or draft.anchors.size == 0 or sides.get(other) == sides.get(clock)
        }
      }
    }

    Hop { from, to } = hops.remove(at)
    worst = max(worst, doubt)
    anchor = Anchor { own: to.own, truth: clocks[from.clock].correct(from.own) }
    if to.clock != clock {
      offer(edit clocks[to.clock], anchor, worst)
    } else if not is_set[from.clock] {
      offer(edit fitted, anchor, worst)
    }
  }
}

// The pair links this clock, at this time of its own, to one that isn't set.
pub spec fn is_open_at(is_set: [Bool], pair: Pair, clock: Int, own: Int) -> Bool {
  (pair.first.clock == clock and pair.first.own == own and not is_set[pair.second.clock])
    or (pair.second.clock == clock and pair.second.own == own and not is_set[pair.first.clock])
}

// A chain that avoids this clock leads to the pair's other one, from a clock that's set.
pub spec fn is_reached(is_set: [Bool], pairs: [Pair], pair: Pair, clock: Int) -> Bool {
  every sides: List<Size> {
    if bounds_the_relay(sides, is_set, pairs, clock) { not links.crosses(sides, pair) }
  }
}

// Every hop from a clock that's set starts on this clock's side, and only its own pairs leave it.
pub spec fn bounds_the_relay(sides: [Size], is_set: [Bool], pairs: [Pair], clock: Int) -> Bool {
  every pair in pairs {
    (links.has_clock(pair, clock) or not links.crosses(sides, pair))
      and (is_set[pair.first.clock] == is_set[pair.second.clock]
        or sides.get(alignment.set_end(is_set, pair)) == sides.get(clock))
  }
}

// The position and the doubt of the hop whose start is best known, if any is known at all.
fn surest(hops: [Hop], clocks: [Clock], is_set: [Bool]) -> (Size, Int)? {
  claim if result is some((at, _)) {
    at < hops.size and (is_set[hops[at].from.clock] or clocks[hops[at].from.clock].anchors.size > 0)
  }

  doubts = hops.map(hop => {
    if is_set[hop.from.clock] { 0 } else { doubt_at(clocks[hop.from.clock], hop.from.own) }
  })

  at = try doubts.find_min_by(doubt => doubt else Int.max_value())
  (at, try doubts[at])
}

// An anchor that contradicts the clock is left out. Its pair is judged when its other clock is set.
fn offer(edit fitted: Clock, anchor: Anchor, doubt: Int) {
  if doubt_at(fitted, anchor.own) is not some(own_doubt) or doubt < own_doubt {
    _ = fitted.add(anchor)
  }
}

// Between two anchors a clock's drift is corrected, and only its unevenness is left.
const drift_to_unevenness = 100

// How wrong the corrected clock could be at this time, in no particular unit. That grows with the
// distance from the nearest anchor, so a clock with no anchors has no answer.
fn doubt_at(fitted: Clock, own: Int) -> Int? {
  anchors = fitted.anchors
  next = anchors.partition_point(anchor => anchor.own <= own)
  if next == 0 {
    return ((try anchors.first()).own - own) * drift_to_unevenness
  }

  since = own - anchors[next - 1].own
  if next == anchors.size {
    since * drift_to_unevenness
  } else {
    min(since, anchors[next].own - own)
  }
}
