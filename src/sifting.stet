// Decides which pairs are used, and sets the clocks from those alone.
//
// A pair counts in choosing the next camera, and in the relay, before it's known to contradict
// anything. So clocks that were set with such a pair are thrown away, and set again without it.
import ./alignment { Alignment, Pair }
import ./links

pub fn sift(camera_count: Size, pairs: [Pair], reference: Size) -> Alignment {
  require reference < camera_count
  require pairs.all(pair => pair.first.camera < camera_count and pair.second.camera < camera_count)

  // The clocks come from the pairs that are used and from no others, and those all agree.
  claim alignment.align(camera_count, without(pairs, result.set_aside), reference) returns _
    and alignment.align(camera_count, without(pairs, result.set_aside), reference)
      == Alignment { settings: result.settings, set_aside: [] }
  claim result.settings.size == camera_count
  claim alignment.follows_chains(result.settings, pairs, reference)
  claim alignment.meets_used_pairs(result, pairs)
  claim alignment.has_only_given_anchors(result.settings, without(pairs, result.set_aside))

  // A pair is only set aside if an earlier line overruled it, and putting it back would bring back
  // a contradiction.
  claim every pair in result.set_aside { was_overruled(camera_count, pairs, reference, pair) }
  claim every pair in result.set_aside {
    not agree(camera_count, without(pairs, without(result.set_aside, [pair])), reference)
  }

  claim if alignment.align(camera_count, pairs, reference) returns clocks {
    if clocks.set_aside.is_empty() { result == clocks }
  }

  // They go one at a time, since the first may be all that's wrong with the others.
  var unused = List<Pair>()
  while alignment.align(camera_count, without(pairs, unused), reference).set_aside.first()
      is some(pair) {
    invariant links.link_as_much(without(pairs, unused), pairs)
    invariant if agree(camera_count, pairs, reference) { unused.is_empty() }

    unused.push(pair)
  }

  // One may also have been overruled only because of a pair that went after it.
  while pairs.first_where(
    pair => unused.has(pair)
      and agree(camera_count, without(pairs, without(unused, [pair])), reference)
  ) is some(pair) {
    invariant every each in unused {
      pairs.has(each) and was_overruled(camera_count, pairs, reference, each)
    }

    invariant links.link_as_much(without(pairs, unused), pairs)

    spec before = without(pairs, unused)
    unused = without(unused, [pair])
    prove every each in before { without(pairs, unused).has(each) }
  }

  clocks = alignment.align(camera_count, without(pairs, unused), reference)

  // No pair that's used crosses between two leads' cameras, so no other pair does.
  spec leads = clocks.settings.map(setting => setting.lead)
  prove every pair in without(pairs, unused) { not links.crosses(leads, pair) }
  Alignment { settings: clocks.settings, set_aside: unused }
}

pub fn without(pairs: [Pair], unused: [Pair]) -> List<Pair> {
  pairs.filter(pair => not unused.has(pair))
}

fn agree(camera_count: Size, pairs: [Pair], reference: Size) -> Bool {
  alignment.align(camera_count, pairs, reference).set_aside.is_empty()
}

// `meets_pairs` says when `align` may set a pair aside.
spec fn was_overruled(camera_count: Size, pairs: [Pair], reference: Size, pair: Pair) -> Bool {
  any others: List<Pair> {
    alignment.align(camera_count, without(pairs, others), reference).set_aside.has(pair)
  }
}

// With the unused pairs deleted, the clocks are the same, and all the other pairs are still used.
pub proof fn unused_pairs_change_nothing(camera_count: Size, pairs: [Pair], reference: Size) {
  require reference < camera_count
  require pairs.all(pair => pair.first.camera < camera_count and pair.second.camera < camera_count)

  claim if sift(camera_count, pairs, reference) returns clocks {
    if sift(camera_count, without(pairs, clocks.set_aside), reference) returns again {
      again.settings == clocks.settings and again.set_aside.size == 0
    }
  }
}
