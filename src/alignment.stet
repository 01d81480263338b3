// Sets every clock by following pairs outward from the reference camera's.
import ./clock { Anchor, Clock, meets_its_anchors, true_time }
import ./links
import ./relay
import ./times { Time }

// What one clock showed at some moment. A clock is known by its position.
pub data Reading { clock: Size, own: Time }

// Two clocks were read at the same moment, according to this line of the pairs file.
pub data Pair { line: Size, first: Reading, second: Reading } where first.clock != second.clock

// `lead` is the clock whose time this one now keeps. Clocks were set in the order of `turn`.
pub data Setting { fitted: Clock, lead: Size, turn: Size }

// `set_aside` has the pairs that contradict others.
pub data Alignment { settings: List<Setting>, set_aside: List<Pair> }

pub fn Alignment.correct(self, reading: Reading) -> Time {
  claim result == truth_of(@settings, reading)

  @settings[reading.clock].fitted.correct(reading.own)
}

// `references` has the reference camera's clocks, in order, and each leads unless a chain links it
// to an earlier one. Clocks that are linked to each other but to none of those are still lined up
// among themselves, and the first of them leads. A pair that's set aside here may still have moved
// the clocks, so the program calls this through `sifting.sift`.
pub fn align(clock_count: Size, pairs: [Pair], references: [Size]) -> Alignment {
  require references.size > 0 and references.all(clock => clock < clock_count)
  require pairs.all(pair => pair.first.clock < clock_count and pair.second.clock < clock_count)

  claim result.settings.size == clock_count
  claim every setting in result.settings { setting.lead < clock_count }
  claim follows_chains(result.settings, pairs, references)
  claim meets_pairs(result, pairs)
  claim has_only_given_anchors(result.settings, pairs)
  claim every pair in result.set_aside { links.is_spare(pairs, pair) }

  var settings = List.filled(clock_count, Setting { fitted: Clock.new(), lead: 0, turn: 0 })
  var is_set = List.filled(clock_count, false), set_aside = List<Pair>()
  reference = references[0]
  var clock = reference, lead = reference, turn = 0
  loop {
    // `clock` is the next to be set, and the reference is set first.
    invariant clock < clock_count and not is_set[clock]

    // Once it's set, the reference leads itself and isn't corrected.
    invariant if is_set[reference] {
      settings[reference].lead == reference and settings[reference].fitted.anchors.is_empty()
    } else {
      clock == reference
        and lead == reference
        and every other in 0..clock_count { not is_set[other] }
    }

    invariant every other in 0..clock_count {
      if is_set[other] { settings[other].turn < turn }
    }

    // The reference's clocks take the lead in order, and before any other does.
    invariant every at, other in references {
      references[..at + 1].has(if is_set[other] { settings[other].lead } else { lead })
    }

    invariant if lead == clock {
      every pair in pairs { is_set[pair.first.clock] == is_set[pair.second.clock] }
    } else {
      lead < clock_count and is_set[lead]
    }

    invariant every other, setting in settings {
      setting.lead != other or setting.fitted.anchors.size == 0
    }

    invariant every pair in pairs {
      if is_set[pair.first.clock] and is_set[pair.second.clock] { shares_a_lead(settings, pair) }
    }

    invariant every pair in pairs {
      if is_set[pair.first.clock] != is_set[pair.second.clock] {
        settings[set_end(is_set, pair)].lead == lead
      }
    }

    // Each clock either leads, or is set by a pair with one that had an earlier turn.
    invariant lead == clock or any pair in pairs { waits_on(is_set, pair, clock) }
    invariant every other in 0..clock_count {
      if is_set[other] {
        settings[other].lead == other or any pair in pairs {
          is_set[pair.first.clock]
            and is_set[pair.second.clock]
            and was_set_by(settings, pair, other)
        }
      }
    }

    invariant every pair in pairs {
      if is_set[pair.first.clock] and is_set[pair.second.clock] {
        set_aside.has(pair) or is_met(settings, pair)
      }
    }

    invariant every other in 0..clock_count {
      if is_set[other] {
        every anchor in settings[other].fitted.anchors {
          any pair in pairs {
            (relay.is_open_at(is_set, pair, other, anchor.own) and links.is_in_a_loop(pairs, pair))
              or (are_set(is_set, pair) and accounts_for(settings, pairs, pair, other, anchor))
          }
        }
      }
    }

    invariant are_linked_to_leads(settings, is_set, pairs)
    invariant every pair in set_aside { links.is_spare(pairs, pair) }

    invariant every pair in set_aside {
      any j in 0..pairs.size {
        pairs[j] == pair and any i in 0..j {
          are_set(is_set, pairs[i])
            and are_set(is_set, pair)
            and overrules(settings, pairs[i], pair)
        }
      }
    }

    var fitted = fit(clock, pairs, settings, is_set, edit set_aside)
    relay.refine(edit fitted, clock, pairs, settings, is_set)
    proof meets_its_anchors(fitted)
    proof if lead != clock { relays_only_in_loops(settings, is_set, pairs, clock, lead) }
    spec before = settings
    spec was_set = is_set
    settings[clock] = Setting { fitted: fitted, lead, turn }
    is_set[clock] = true
    turn += 1

    // A pair that was just refused is overruled by the one whose anchor it contradicts.
    prove every used in pairs {
      every pair in pairs {
        if waits_on(was_set, used, clock)
            and waits_on(was_set, pair, clock)
            and has_anchor(settings[clock].fitted, before, used, clock)
            and contradict(before, used, pair, clock) {
          overrules(settings, used, pair)
        }
      }
    }

    // A pair stays overruled, since a clock never changes once it's set.
    prove every used in pairs {
      every pair in pairs {
        if are_set(was_set, used) and are_set(was_set, pair) and overrules(before, used, pair) {
          overrules(settings, used, pair)
        }
      }
    }

    // That covers all the pairs that are set aside.
    prove every pair in set_aside { is_overruled(settings, pairs, pair) }

    if best_linked(is_set, pairs) is some(next) {
      clock = next
    } else {
      clock = references.first_where(later => not is_set[later])
        else is_set.find(false)
        else return Alignment { settings, set_aside }
      lead = clock
    }
  }
}

pub spec fn follows_chains(settings: [Setting], pairs: [Pair], references: [Size]) -> Bool {
  // The reference's first clock leads, and a lead keeps its own time.
  settings[references[0]].lead == references[0]
    and (every clock, setting in settings {
      setting.lead != clock or setting.fitted.anchors.size == 0
    })
    // Each of its later clocks is led by an earlier one, or else leads.
    and (every at, clock in references { references[..at + 1].has(settings[clock].lead) })
    // A pair's clocks have the same lead, so a clock with a chain to the reference is led by it.
    and (every pair in pairs { shares_a_lead(settings, pair) })
    // Only such a clock is led by it, since pairs lead back from each clock to its lead.
    and every clock in 0..settings.size { leads_back(settings, pairs, clock) }
}

// Both pictures of a pair get the same time, unless the pair is set aside. It's only set aside if
// it contradicts an earlier one that's used.
pub spec fn meets_pairs(clocks: Alignment, pairs: [Pair]) -> Bool {
  meets_used_pairs(clocks, pairs)
    and every pair in clocks.set_aside { is_overruled(clocks.settings, pairs, pair) }
}

pub spec fn meets_used_pairs(clocks: Alignment, pairs: [Pair]) -> Bool {
  every pair in pairs { clocks.set_aside.has(pair) or is_met(clocks.settings, pair) }
}

// Each anchor of a clock is at one of its own pairs, and has the time given by a clock that
// was set before, unless that pair is in a loop.
pub spec fn has_only_given_anchors(settings: [Setting], pairs: [Pair]) -> Bool {
  every clock in 0..settings.size {
    every anchor in settings[clock].fitted.anchors {
      any pair in pairs { accounts_for(settings, pairs, pair, clock, anchor) }
    }
  }
}

// If the pair's other clock was set first, it gave the anchor its true time. Otherwise that was
// relayed around a loop, and `meets_pairs` says that the other clock agrees with it.
spec fn accounts_for(
  settings: [Setting],
  pairs: [Pair],
  pair: Pair,
  clock: Int,
  anchor: Anchor,
) -> Bool {
  links.has_clock(pair, clock)
    and anchor.own == own_time(pair, clock)
    and if was_set_by(settings, pair, clock) {
      gives(settings, pair, clock, anchor)
    } else {
      links.is_in_a_loop(pairs, pair)
    }
}

// Pairs between the clocks that are set link each of them to its lead.
spec fn are_linked_to_leads(settings: [Setting], is_set: [Bool], pairs: [Pair]) -> Bool {
  every sides: List<Size> {
    if every pair in pairs { not (are_set(is_set, pair) and links.crosses(sides, pair)) } {
      every clock, setting in settings {
        if is_set[clock] { sides.get(clock) == sides.get(setting.lead) }
      }
    }
  }
}

// The relay's chain and this clock both lead back to `lead`, which closes the loop.
proof fn relays_only_in_loops(
  settings: [Setting],
  is_set: [Bool],
  pairs: [Pair],
  clock: Size,
  lead: Size,
) {
  require settings.size == is_set.size, clock < is_set.size, not is_set[clock]
  require every pair in pairs {
    pair.first.clock < is_set.size and pair.second.clock < is_set.size
  }

  require are_linked_to_leads(settings, is_set, pairs)
  require any pair in pairs { waits_on(is_set, pair, clock) }
  require every pair in pairs {
    if is_set[pair.first.clock] != is_set[pair.second.clock] {
      settings[set_end(is_set, pair)].lead == lead
    }
  }

  claim every pair in pairs {
    if links.has_clock(pair, clock)
        and not is_set[pair.first.clock]
        and not is_set[pair.second.clock]
        and relay.is_reached(is_set, pairs, pair, clock) {
      links.is_in_a_loop(pairs, pair)
    }
  }
}

spec fn shares_a_lead(settings: [Setting], pair: Pair) -> Bool {
  settings[pair.first.clock].lead == settings[pair.second.clock].lead
}

spec fn is_met(settings: [Setting], pair: Pair) -> Bool {
  truth_of(settings, pair.first) == truth_of(settings, pair.second)
}

pub spec fn truth_of(settings: [Setting], reading: Reading) -> Int {
  true_time(settings[reading.clock].fitted, reading.own)
}

// What this clock showed at the pair's moment.
spec fn own_time(pair: Pair, clock: Int) -> Int {
  if pair.first.clock == clock { pair.first.own } else { pair.second.own }
}

// The true time of that moment, according to the pair's other clock.
spec fn told_time(settings: [Setting], pair: Pair, clock: Int) -> Int {
  truth_of(settings, if pair.first.clock == clock { pair.second } else { pair.first })
}

spec fn gives(settings: [Setting], pair: Pair, clock: Int, anchor: Anchor) -> Bool {
  anchor.own == own_time(pair, clock) and anchor.truth == told_time(settings, pair, clock)
}

spec fn has_anchor(fitted: Clock, settings: [Setting], pair: Pair, clock: Int) -> Bool {
  any anchor in fitted.anchors { gives(settings, pair, clock, anchor) }
}

// To meet both pairs, this clock would have had to stop, jump or run backward.
spec fn contradict(settings: [Setting], a: Pair, b: Pair, clock: Int) -> Bool {
  (own_time(a, clock) < own_time(b, clock))
      != (told_time(settings, a, clock) < told_time(settings, b, clock))
    or (own_time(a, clock) == own_time(b, clock))
      != (told_time(settings, a, clock) == told_time(settings, b, clock))
}

// Both pairs bear on one clock, and it meets `used`, which contradicts `pair`.
spec fn overrules(settings: [Setting], used: Pair, pair: Pair) -> Bool {
  clock = if was_set_by(settings, pair, pair.first.clock) {
    pair.first.clock
  } else {
    pair.second.clock
  }

  was_set_by(settings, used, clock)
    and is_met(settings, used)
    and contradict(settings, used, pair, clock)
}

spec fn is_overruled(settings: [Setting], pairs: [Pair], pair: Pair) -> Bool {
  any j in 0..pairs.size {
    pairs[j] == pair and any i in 0..j { overrules(settings, pairs[i], pair) }
  }
}

spec fn are_set(is_set: [Bool], pair: Pair) -> Bool {
  is_set[pair.first.clock] and is_set[pair.second.clock]
}

spec fn leads_back(settings: [Setting], pairs: [Pair], clock: Int) -> Bool {
  settings[clock].lead == clock or any pair in pairs { was_set_by(settings, pair, clock) }
}

// The pair links this clock to one that was set before it.
pub spec fn was_set_by(settings: [Setting], pair: Pair, clock: Int) -> Bool {
  (pair.first.clock == clock and settings[pair.second.clock].turn < settings[clock].turn)
    or (pair.second.clock == clock and settings[pair.first.clock].turn < settings[clock].turn)
}

pub spec fn set_end(is_set: [Bool], pair: Pair) -> Int {
  if is_set[pair.first.clock] { pair.first.clock } else { pair.second.clock }
}

spec fn waits_on(is_set: [Bool], pair: Pair, clock: Int) -> Bool {
  (pair.first.clock == clock and is_set[pair.second.clock])
    or (pair.second.clock == clock and is_set[pair.first.clock])
}

// The clock has an anchor from an earlier pair, which contradicts this one.
spec fn is_refused(
  fitted: Clock,
  settings: [Setting],
  is_set: [Bool],
  pairs: [Pair],
  pair: Pair,
  clock: Int,
) -> Bool {
  any j in 0..pairs.size {
    pairs[j] == pair and waits_on(is_set, pair, clock) and any i in 0..j {
      waits_on(is_set, pairs[i], clock)
        and has_anchor(fitted, settings, pairs[i], clock)
        and contradict(settings, pairs[i], pair, clock)
    }
  }
}

// Gives the clock an anchor for each of its pairs with a clock that's already set.
fn fit(
  clock: Size,
  pairs: [Pair],
  settings: [Setting],
  is_set: [Bool],
  edit set_aside: List<Pair>,
) -> Clock {
  require settings.size == is_set.size
  require pairs.all(pair => pair.first.clock < is_set.size and pair.second.clock < is_set.size)

  claim if is_set.all(done => not done) { result.anchors.is_empty() }
  claim every pair in old set_aside { set_aside.has(pair) }
  claim every pair in pairs {
    if waits_on(is_set, pair, clock) {
      set_aside.has(pair) or has_anchor(result, settings, pair, clock)
    }
  }

  claim every anchor in result.anchors {
    any pair in pairs {
      waits_on(is_set, pair, clock) and gives(settings, pair, clock, anchor)
    }
  }

  claim every pair in set_aside {
    (old set_aside).has(pair) or is_refused(result, settings, is_set, pairs, pair, clock)
  }

  var fitted = Clock.new()
  for at, pair in pairs {
    invariant every anchor in fitted.anchors {
      any i in 0..at {
        waits_on(is_set, pairs[i], clock) and gives(settings, pairs[i], clock, anchor)
      }
    }

    (mine, theirs) = pair.seen_from(clock) else continue
    if not is_set[theirs.clock] { continue }
    truth = settings[theirs.clock].fitted.correct(theirs.own)
    if not fitted.add(Anchor { own: mine.own, truth }) { set_aside.push(pair) }
  }

  fitted
}

// This clock's reading and then the other's, if it's one of the two.
fn Pair.seen_from(self, clock: Size) -> (Reading, Reading)? {
  if @first.clock == clock { return (@first, @second) }
  if @second.clock == clock { (@second, @first) } else { none }
}

// The clock that has the most pairs with those that are set. Its drift is the best known, so it
// passes on the least error to the clocks that are set after it.
fn best_linked(is_set: [Bool], pairs: [Pair]) -> Size? {
  require pairs.all(pair => pair.first.clock < is_set.size and pair.second.clock < is_set.size)

  claim if result is some(clock) {
    clock < is_set.size
      and not is_set[clock]
      and any pair in pairs { waits_on(is_set, pair, clock) }
  } else {
    every pair in pairs { is_set[pair.first.clock] == is_set[pair.second.clock] }
  }

  waiting = pairs
    .filter(pair => is_set[pair.first.clock] != is_set[pair.second.clock])
    .map(pair => if is_set[pair.first.clock] { pair.second.clock } else { pair.first.clock })
  waiting.max_by(clock => waiting.count(other => other == clock))
}
