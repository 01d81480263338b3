// Decides which pairs are used, and sets the clocks from those alone.
//
// A pair counts in choosing the next clock, and in the relay, before it's known to contradict
// anything. So clocks that were set with such a pair are thrown away, and set again without it.
import ./alignment { Alignment, Pair }
import ./links
import ./moving
import ./stretches { Stretch }

pub fn sift(all: [Stretch], pairs: [Pair], references: [Size]) -> Alignment {
  require references.size > 0 and references.all(clock => clock < all.size)
  require pairs.all(pair => pair.first.clock < all.size and pair.second.clock < all.size)

  // The clocks come from the pairs that are used and from no others, and those all agree.
  claim alignment.align(all.size, without(pairs, result.set_aside), references) returns _
    and alignment.align(all.size, without(pairs, result.set_aside), references)
      == Alignment { settings: result.settings, set_aside: [] }
  claim result.settings.size == all.size
  claim every setting in result.settings { setting.lead < all.size }
  claim agree(all, without(pairs, result.set_aside), references) returns _
    and agree(all, without(pairs, result.set_aside), references)
  claim alignment.follows_chains(result.settings, without(pairs, result.set_aside), references)
  claim if moving.has_no_changes(all) {
    alignment.follows_chains(result.settings, pairs, references)
  }

  claim alignment.meets_used_pairs(result, pairs)
  claim alignment.has_only_given_anchors(result.settings, without(pairs, result.set_aside))

  // A pair is only set aside if an earlier line overruled it, or the earlier lines left no room for
  // it, and putting it back would bring back a contradiction.
  claim every pair in result.set_aside { was_overruled(all, pairs, references, pair) }
  claim every pair in result.set_aside {
    not agree(all, without(pairs, without(result.set_aside, [pair])), references)
  }

  claim if alignment.align(all.size, pairs, references) returns clocks {
    if clocks.set_aside.is_empty()
        and (moving.has_no_changes(all) or agree(all, pairs, references)) {
      result == clocks
    }
  }

  prove identical(without(pairs, []), pairs)

  // They go one at a time, since the first may be all that's wrong with the others.
  var unused = List<Pair>()
  while first_to_go(all, without(pairs, unused), references) is some(pair) {
    // With no changes only spare pairs go, so those that are left link as much as they all did.
    invariant if moving.has_no_changes(all) { links.link_as_much(without(pairs, unused), pairs) }

    spec before = without(pairs, unused)
    unused.push(pair)
    prove every each in before { each == pair or without(pairs, unused).has(each) }
    proof if moving.has_no_changes(all) {
      links.needs_no_spare(without(pairs, unused), before, pairs, pair)
    }
  }

  // One may also have been overruled only because of a pair that went after it.
  while pairs.first_where(
    pair => unused.has(pair) and agree(all, without(pairs, without(unused, [pair])), references)
  ) is some(pair) {
    invariant every each in unused {
      pairs.has(each) and was_overruled(all, pairs, references, each)
    }

    invariant if moving.has_no_changes(all) { links.link_as_much(without(pairs, unused), pairs) }

    spec before = without(pairs, unused)
    unused = without(unused, [pair])
    prove every each in before { without(pairs, unused).has(each) }
  }

  clocks = alignment.align(all.size, without(pairs, unused), references)

  // No pair that's used crosses between two leads' clocks, so no other pair does.
  spec leads = clocks.settings.map(setting => setting.lead)
  prove every pair in without(pairs, unused) { not links.crosses(leads, pair) }
  Alignment { settings: clocks.settings, set_aside: unused }
}

pub fn without(pairs: [Pair], unused: [Pair]) -> List<Pair> {
  pairs.filter(pair => not unused.has(pair))
}

fn agree(all: [Stretch], pairs: [Pair], references: [Size]) -> Bool {
  clocks = alignment.align(all.size, pairs, references)
  clocks.set_aside.is_empty() and moving.moves_for(all, clocks, references[0]) is not none
}

// There's none if the pairs agree.
fn first_to_go(all: [Stretch], pairs: [Pair], references: [Size]) -> Pair? {
  claim (result is none) == agree(all, pairs, references)
  claim if result is some(pair) { pairs.has(pair) }
  claim if result is some(pair) and moving.has_no_changes(all) { links.is_spare(pairs, pair) }
  claim if result is some(pair) {
    alignment.align(all.size, pairs, references).set_aside.has(pair)
      or is_one_too_many(all, pairs, references, pair)
  }

  clocks = alignment.align(all.size, pairs, references)
  if clocks.set_aside.first() is some(pair) { return pair }
  if moving.moves_for(all, clocks, references[0]) is not none { return none }

  // With one pair or none, every stretch can be moved into its place. So some line is one too many.
  var enough = 0, too_many = pairs.size
  while too_many - enough > 1 {
    invariant enough == 0 or leave_room(all, first_lines(pairs, enough, references), references)
    invariant not leave_room(all, first_lines(pairs, too_many, references), references)

    middle = (enough + too_many) / 2
    if leave_room(all, first_lines(pairs, middle, references), references) {
      enough = middle
    } else {
      too_many = middle
    }
  }

  pairs[enough]
}

// The reference's first pair is always among them, so it's never the one too many. If the reference
// were left in no pair, deleting the unused lines would make another camera the reference.
fn first_lines(pairs: [Pair], count: Size, references: [Size]) -> List<Pair> {
  var lines = copy pairs[..count]
  if pairs.find_where(pair => references.has(pair.first.clock) or references.has(pair.second.clock))
        is some(at)
      and at >= count {
    lines.push(pairs[at])
  }

  lines
}

// Whether the stretches can be put in order, once these pairs have set the clocks.
fn leave_room(all: [Stretch], pairs: [Pair], references: [Size]) -> Bool {
  moving.moves_for(all, alignment.align(all.size, pairs, references), references[0]) is not none
}

// `meets_pairs` says when `align` may set a pair aside.
spec fn was_overruled(all: [Stretch], pairs: [Pair], references: [Size], pair: Pair) -> Bool {
  any others: List<Pair> {
    alignment.align(all.size, without(pairs, others), references).set_aside.has(pair)
      or is_one_too_many(all, without(pairs, others), references, pair)
  }
}

// The lines above it leave room for the stretches, and with it they don't.
spec fn is_one_too_many(all: [Stretch], pairs: [Pair], references: [Size], pair: Pair) -> Bool {
  opaque
  not moving.has_no_changes(all) and any at in 0..pairs.size {
    pairs[at] == pair
      and (at == 0 or leave_room(all, first_lines(pairs, at, references), references))
      and not leave_room(all, first_lines(pairs, at + 1, references), references)
  }
}

// With the unused pairs deleted, the clocks are the same, and all the other pairs are still used.
pub proof fn unused_pairs_change_nothing(all: [Stretch], pairs: [Pair], references: [Size]) {
  require references.size > 0 and references.all(clock => clock < all.size)
  require pairs.all(pair => pair.first.clock < all.size and pair.second.clock < all.size)

  claim if sift(all, pairs, references) returns clocks {
    if sift(all, without(pairs, clocks.set_aside), references) returns again {
      again.settings == clocks.settings and again.set_aside.size == 0
    }
  }
}
