// Sets every camera's clock by following pairs outward from the reference camera.
import ./clock { Anchor, Clock }
import ./links
import ./relay
import ./times { Time }

// What one camera's clock showed at some moment. A camera is known by its position.
pub data Reading { camera: Size, own: Time }

// Two cameras saw the same moment, according to this line of the pairs file.
pub data Pair { line: Size, first: Reading, second: Reading } where first.camera != second.camera

// `lead` is the camera whose time this clock now keeps. Clocks were set in the order of `turn`.
pub data Setting { clock: Clock, lead: Size, turn: Size }

// `set_aside` has the pairs that contradict others.
pub data Alignment { settings: List<Setting>, set_aside: List<Pair> }

pub fn Alignment.correct(self, reading: Reading) -> Time {
  claim result == truth_of(@settings, reading)

  @settings[reading.camera].clock.correct(reading.own)
}

// Cameras that are linked to each other but not to the reference are still lined up among
// themselves, and the first of them leads. A pair that's set aside here may still have moved the
// clocks, so the program calls this through `sifting.sift`.
pub fn align(camera_count: Size, pairs: [Pair], reference: Size) -> Alignment {
  require reference < camera_count
  require pairs.all(pair => pair.first.camera < camera_count and pair.second.camera < camera_count)

  claim result.settings.size == camera_count
  claim follows_chains(result.settings, pairs, reference)
  claim meets_pairs(result, pairs)
  claim has_only_given_anchors(result.settings, pairs)
  claim every pair in result.set_aside { links.is_spare(pairs, pair) }

  var settings = List.filled(camera_count, Setting { clock: Clock.new(), lead: 0, turn: 0 })
  var is_set = List.filled(camera_count, false), set_aside = List<Pair>()
  var camera = reference, lead = reference, turn = 0
  loop {
    // `camera` is the next to be set, and the reference is set first.
    invariant camera < camera_count and not is_set[camera]
    invariant if is_set[reference] {
      settings[reference].lead == reference and settings[reference].clock.anchors.is_empty()
    } else {
      camera == reference
        and lead == reference
        and every other in 0..camera_count { not is_set[other] }
    }

    invariant every other in 0..camera_count {
      if is_set[other] { settings[other].turn < turn }
    }

    invariant every pair in pairs {
      if is_set[pair.first.camera] and is_set[pair.second.camera] { shares_a_lead(settings, pair) }
    }

    invariant every pair in pairs {
      if is_set[pair.first.camera] != is_set[pair.second.camera] {
        settings[set_end(is_set, pair)].lead == lead
      }
    }

    // Each camera either leads, or is set by a pair with one that had an earlier turn.
    invariant lead == camera or any pair in pairs { waits_on(is_set, pair, camera) }
    invariant every other in 0..camera_count {
      if is_set[other] {
        settings[other].lead == other or any pair in pairs {
          is_set[pair.first.camera]
            and is_set[pair.second.camera]
            and was_set_by(settings, pair, other)
        }
      }
    }

    invariant every pair in pairs {
      if is_set[pair.first.camera] and is_set[pair.second.camera] {
        set_aside.has(pair) or is_met(settings, pair)
      }
    }

    invariant every other in 0..camera_count {
      if is_set[other] {
        every anchor in settings[other].clock.anchors {
          any pair in pairs {
            (relay.is_open_at(is_set, pair, other, anchor.own) and links.is_in_a_loop(pairs, pair))
              or (are_set(is_set, pair) and accounts_for(settings, pairs, pair, other, anchor))
          }
        }
      }
    }

    invariant every other in 0..camera_count {
      is_set[other] or settings[other].clock.anchors.size == 0
    }

    invariant are_linked_to_leads(settings, is_set, pairs)
    invariant every pair in set_aside { links.is_spare(pairs, pair) }

    invariant every pair in set_aside {
      any j in 0..pairs.size {
        pairs[j] == pair and any i in 0..j {
          are_set(is_set, pairs[i])
            and are_set(is_set, pair)
            and overrules(settings, pairs[i], pair)
        }
      }
    }

    var fitted = fit(camera, pairs, settings, is_set, edit set_aside)
    relay.refine(edit fitted, camera, pairs, settings, is_set)
    proof clock.meets_its_anchors(fitted)
    proof if lead != camera { relays_only_in_loops(settings, is_set, pairs, camera, lead) }
    spec before = settings
    spec was_set = is_set
    settings[camera] = Setting { clock: fitted, lead, turn }
    is_set[camera] = true
    turn += 1

    // A pair that was just refused is overruled by the one whose anchor it contradicts.
    prove every used in pairs {
      every pair in pairs {
        if waits_on(was_set, used, camera)
            and waits_on(was_set, pair, camera)
            and has_anchor(settings[camera].clock, before, used, camera)
            and contradict(before, used, pair, camera) {
          overrules(settings, used, pair)
        }
      }
    }

    // A pair stays overruled, since a clock never changes once it's set.
    prove every used in pairs {
      every pair in pairs {
        if are_set(was_set, used) and are_set(was_set, pair) and overrules(before, used, pair) {
          overrules(settings, used, pair)
        }
      }
    }

    // That covers all the pairs that are set aside.
    prove every pair in set_aside { is_overruled(settings, pairs, pair) }

    if best_linked(is_set, pairs) is some(next) {
      camera = next
    } else {
      camera = is_set.find(false) else return Alignment { settings, set_aside }
      lead = camera
    }
  }
}

pub spec fn follows_chains(settings: [Setting], pairs: [Pair], reference: Size) -> Bool {
  // The reference keeps its own time.
  settings[reference].lead == reference
    and settings[reference].clock.anchors.size == 0
    // A pair's cameras have the same lead, so a camera with a chain to the reference is led by it.
    and (every pair in pairs { shares_a_lead(settings, pair) })
    // Only such a camera is led by it, since pairs lead back from each camera to its lead.
    and every camera in 0..settings.size { leads_back(settings, pairs, camera) }
}

// Both pictures of a pair get the same time, unless the pair is set aside. It's only set aside if
// it contradicts an earlier one that's used.
pub spec fn meets_pairs(clocks: Alignment, pairs: [Pair]) -> Bool {
  meets_used_pairs(clocks, pairs)
    and every pair in clocks.set_aside { is_overruled(clocks.settings, pairs, pair) }
}

pub spec fn meets_used_pairs(clocks: Alignment, pairs: [Pair]) -> Bool {
  every pair in pairs { clocks.set_aside.has(pair) or is_met(clocks.settings, pair) }
}

// Each anchor of a clock is at one of its camera's pairs, and has the time given by a camera that
// was set before, unless that pair is in a loop.
pub spec fn has_only_given_anchors(settings: [Setting], pairs: [Pair]) -> Bool {
  every camera in 0..settings.size {
    every anchor in settings[camera].clock.anchors {
      any pair in pairs { accounts_for(settings, pairs, pair, camera, anchor) }
    }
  }
}

// If the pair's other camera was set first, it gave the anchor its true time. Otherwise that was
// relayed around a loop, and `meets_pairs` says that the other camera agrees with it.
spec fn accounts_for(
  settings: [Setting],
  pairs: [Pair],
  pair: Pair,
  camera: Int,
  anchor: Anchor,
) -> Bool {
  links.has_camera(pair, camera)
    and anchor.own == own_time(pair, camera)
    and if was_set_by(settings, pair, camera) {
      gives(settings, pair, camera, anchor)
    } else {
      links.is_in_a_loop(pairs, pair)
    }
}

// Pairs between the cameras that are set link each of them to its lead.
spec fn are_linked_to_leads(settings: [Setting], is_set: [Bool], pairs: [Pair]) -> Bool {
  every sides: List<Size> {
    if every pair in pairs { not (are_set(is_set, pair) and links.crosses(sides, pair)) } {
      every camera, setting in settings {
        if is_set[camera] { sides.get(camera) == sides.get(setting.lead) }
      }
    }
  }
}

// The relay's chain and this camera both lead back to `lead`, which closes the loop.
proof fn relays_only_in_loops(
  settings: [Setting],
  is_set: [Bool],
  pairs: [Pair],
  camera: Size,
  lead: Size,
) {
  require settings.size == is_set.size, camera < is_set.size, not is_set[camera]
  require every pair in pairs {
    pair.first.camera < is_set.size and pair.second.camera < is_set.size
  }

  require are_linked_to_leads(settings, is_set, pairs)
  require any pair in pairs { waits_on(is_set, pair, camera) }
  require every pair in pairs {
    if is_set[pair.first.camera] != is_set[pair.second.camera] {
      settings[set_end(is_set, pair)].lead == lead
    }
  }

  claim every pair in pairs {
    if links.has_camera(pair, camera)
        and not is_set[pair.first.camera]
        and not is_set[pair.second.camera]
        and relay.is_reached(is_set, pairs, pair, camera) {
      links.is_in_a_loop(pairs, pair)
    }
  }
}

spec fn shares_a_lead(settings: [Setting], pair: Pair) -> Bool {
  settings[pair.first.camera].lead == settings[pair.second.camera].lead
}

spec fn is_met(settings: [Setting], pair: Pair) -> Bool {
  truth_of(settings, pair.first) == truth_of(settings, pair.second)
}

pub spec fn truth_of(settings: [Setting], reading: Reading) -> Int {
  clock.true_time(settings[reading.camera].clock, reading.own)
}

// What this camera's clock showed at the pair's moment.
spec fn own_time(pair: Pair, camera: Int) -> Int {
  if pair.first.camera == camera { pair.first.own } else { pair.second.own }
}

// The true time of that moment, according to the pair's other camera.
spec fn told_time(settings: [Setting], pair: Pair, camera: Int) -> Int {
  truth_of(settings, if pair.first.camera == camera { pair.second } else { pair.first })
}

spec fn gives(settings: [Setting], pair: Pair, camera: Int, anchor: Anchor) -> Bool {
  anchor.own == own_time(pair, camera) and anchor.truth == told_time(settings, pair, camera)
}

spec fn has_anchor(fitted: Clock, settings: [Setting], pair: Pair, camera: Int) -> Bool {
  any anchor in fitted.anchors { gives(settings, pair, camera, anchor) }
}

// To meet both pairs, this camera's clock would have had to stop, jump or run backward.
spec fn contradict(settings: [Setting], a: Pair, b: Pair, camera: Int) -> Bool {
  (own_time(a, camera) < own_time(b, camera))
      != (told_time(settings, a, camera) < told_time(settings, b, camera))
    or (own_time(a, camera) == own_time(b, camera))
      != (told_time(settings, a, camera) == told_time(settings, b, camera))
}

// Both pairs bear on one camera's clock, and it meets `used`, which contradicts `pair`.
spec fn overrules(settings: [Setting], used: Pair, pair: Pair) -> Bool {
  camera = if was_set_by(settings, pair, pair.first.camera) {
    pair.first.camera
  } else {
    pair.second.camera
  }

  was_set_by(settings, used, camera)
    and is_met(settings, used)
    and contradict(settings, used, pair, camera)
}

spec fn is_overruled(settings: [Setting], pairs: [Pair], pair: Pair) -> Bool {
  any j in 0..pairs.size {
    pairs[j] == pair and any i in 0..j { overrules(settings, pairs[i], pair) }
  }
}

spec fn are_set(is_set: [Bool], pair: Pair) -> Bool {
  is_set[pair.first.camera] and is_set[pair.second.camera]
}

spec fn leads_back(settings: [Setting], pairs: [Pair], camera: Int) -> Bool {
  settings[camera].lead == camera or any pair in pairs { was_set_by(settings, pair, camera) }
}

// The pair links this camera to one that was set before it.
pub spec fn was_set_by(settings: [Setting], pair: Pair, camera: Int) -> Bool {
  (pair.first.camera == camera and settings[pair.second.camera].turn < settings[camera].turn)
    or (pair.second.camera == camera and settings[pair.first.camera].turn < settings[camera].turn)
}

pub spec fn set_end(is_set: [Bool], pair: Pair) -> Int {
  if is_set[pair.first.camera] { pair.first.camera } else { pair.second.camera }
}

spec fn waits_on(is_set: [Bool], pair: Pair, camera: Int) -> Bool {
  (pair.first.camera == camera and is_set[pair.second.camera])
    or (pair.second.camera == camera and is_set[pair.first.camera])
}

// The clock has an anchor from an earlier pair, which contradicts this one.
spec fn is_refused(
  fitted: Clock,
  settings: [Setting],
  is_set: [Bool],
  pairs: [Pair],
  pair: Pair,
  camera: Int,
) -> Bool {
  any j in 0..pairs.size {
    pairs[j] == pair and waits_on(is_set, pair, camera) and any i in 0..j {
      waits_on(is_set, pairs[i], camera)
        and has_anchor(fitted, settings, pairs[i], camera)
        and contradict(settings, pairs[i], pair, camera)
    }
  }
}

// Gives the camera an anchor for each of its pairs with a camera that's already set.
fn fit(
  camera: Size,
  pairs: [Pair],
  settings: [Setting],
  is_set: [Bool],
  edit set_aside: List<Pair>,
) -> Clock {
  require settings.size == is_set.size
  require pairs.all(pair => pair.first.camera < is_set.size and pair.second.camera < is_set.size)

  claim if is_set.all(done => not done) { result.anchors.is_empty() }
  claim every pair in old set_aside { set_aside.has(pair) }
  claim every pair in pairs {
    if waits_on(is_set, pair, camera) {
      set_aside.has(pair) or has_anchor(result, settings, pair, camera)
    }
  }

  claim every anchor in result.anchors {
    any pair in pairs {
      waits_on(is_set, pair, camera) and gives(settings, pair, camera, anchor)
    }
  }

  claim every pair in set_aside {
    (old set_aside).has(pair) or is_refused(result, settings, is_set, pairs, pair, camera)
  }

  var fitted = Clock.new()
  for at, pair in pairs {
    invariant every anchor in fitted.anchors {
      any i in 0..at {
        waits_on(is_set, pairs[i], camera) and gives(settings, pairs[i], camera, anchor)
      }
    }

    (mine, theirs) = pair.seen_from(camera) else continue
    if not is_set[theirs.camera] { continue }
    truth = settings[theirs.camera].clock.correct(theirs.own)
    if not fitted.add(Anchor { own: mine.own, truth }) { set_aside.push(pair) }
  }

  fitted
}

// This camera's reading and then the other's, if it's one of the two.
fn Pair.seen_from(self, camera: Size) -> (Reading, Reading)? {
  if @first.camera == camera { return (@first, @second) }
  if @second.camera == camera { (@second, @first) } else { none }
}

// The camera that has the most pairs with those that are set. Its drift is the best known, so it
// passes on the least error to the cameras that are set after it.
fn best_linked(is_set: [Bool], pairs: [Pair]) -> Size? {
  require pairs.all(pair => pair.first.camera < is_set.size and pair.second.camera < is_set.size)

  claim if result is some(camera) {
    camera < is_set.size
      and not is_set[camera]
      and any pair in pairs { waits_on(is_set, pair, camera) }
  } else {
    every pair in pairs { is_set[pair.first.camera] == is_set[pair.second.camera] }
  }

  waiting = pairs
    .filter(pair => is_set[pair.first.camera] != is_set[pair.second.camera])
    .map(pair => if is_set[pair.first.camera] { pair.second.camera } else { pair.first.camera })
  waiting.max_by(camera => waiting.count(other => other == camera))
}
