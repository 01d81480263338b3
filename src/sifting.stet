// Decides which pairs are used, and sets the clocks from those alone.
//
// A pair counts in choosing the next clock, and in the relay, before it's known to contradict
// anything. So clocks that were set with such a pair are thrown away, and set again without it.
import ./alignment { Alignment, Pair }
import ./links

pub fn sift(clock_count: Size, pairs: [Pair], references: [Size]) -> Alignment {
  require references.size > 0 and references.all(clock => clock < clock_count)
  require pairs.all(pair => pair.first.clock < clock_count and pair.second.clock < clock_count)

  // The clocks come from the pairs that are used and from no others, and those all agree.
  claim alignment.align(clock_count, without(pairs, result.set_aside), references) returns _
    and alignment.align(clock_count, without(pairs, result.set_aside), references)
      == Alignment { settings: result.settings, set_aside: [] }
  claim result.settings.size == clock_count
  claim alignment.follows_chains(result.settings, pairs, references)
  claim alignment.meets_used_pairs(result, pairs)
  claim alignment.has_only_given_anchors(result.settings, without(pairs, result.set_aside))

  // A pair is only set aside if an earlier line overruled it, and putting it back would bring back
  // a contradiction.
  claim every pair in result.set_aside { was_overruled(clock_count, pairs, references, pair) }
  claim every pair in result.set_aside {
    not agree(clock_count, without(pairs, without(result.set_aside, [pair])), references)
  }

  claim if alignment.align(clock_count, pairs, references) returns clocks {
    if clocks.set_aside.is_empty() { result == clocks }
  }

  // They go one at a time, since the first may be all that's wrong with the others.
  var unused = List<Pair>()
  while alignment.align(clock_count, without(pairs, unused), references).set_aside.first()
      is some(pair) {
    invariant links.link_as_much(without(pairs, unused), pairs)
    invariant if agree(clock_count, pairs, references) { unused.is_empty() }

    unused.push(pair)
  }

  // One may also have been overruled only because of a pair that went after it.
  while pairs.first_where(
    pair => unused.has(pair)
      and agree(clock_count, without(pairs, without(unused, [pair])), references)
  ) is some(pair) {
    invariant every each in unused {
      pairs.has(each) and was_overruled(clock_count, pairs, references, each)
    }

    invariant links.link_as_much(without(pairs, unused), pairs)

    spec before = without(pairs, unused)
    unused = without(unused, [pair])
    prove every each in before { without(pairs, unused).has(each) }
  }

  clocks = alignment.align(clock_count, without(pairs, unused), references)

  // No pair that's used crosses between two leads' clocks, so no other pair does.
  spec leads = clocks.settings.map(setting => setting.lead)
  prove every pair in without(pairs, unused) { not links.crosses(leads, pair) }
  Alignment { settings: clocks.settings, set_aside: unused }
}

pub fn without(pairs: [Pair], unused: [Pair]) -> List<Pair> {
  pairs.filter(pair => not unused.has(pair))
}

fn agree(clock_count: Size, pairs: [Pair], references: [Size]) -> Bool {
  alignment.align(clock_count, pairs, references).set_aside.is_empty()
}

// `meets_pairs` says when `align` may set a pair aside.
spec fn was_overruled(clock_count: Size, pairs: [Pair], references: [Size], pair: Pair) -> Bool {
  any others: List<Pair> {
    alignment.align(clock_count, without(pairs, others), references).set_aside.has(pair)
  }
}

// With the unused pairs deleted, the clocks are the same, and all the other pairs are still used.
pub proof fn unused_pairs_change_nothing(clock_count: Size, pairs: [Pair], references: [Size]) {
  require references.size > 0 and references.all(clock => clock < clock_count)
  require pairs.all(pair => pair.first.clock < clock_count and pair.second.clock < clock_count)

  claim if sift(clock_count, pairs, references) returns clocks {
    if sift(clock_count, without(pairs, clocks.set_aside), references) returns again {
      again.settings == clocks.settings and again.set_aside.size == 0
    }
  }
}
