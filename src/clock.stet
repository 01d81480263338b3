// Turns one camera's times into true ones.
//
// A clock is known at a few anchors. Between two of them it's taken to drift evenly, and beyond the
// first or the last it's taken to stay as far off as it was there.
import ./times { Time }

// The camera's clock showed `own` when the true time was `truth`.
pub data Anchor { own: Time, truth: Time }

pub fn Anchor.correction(self) -> Int { @truth - @own }

pub type Clock { pub readonly anchors: List<Anchor> }
  // Of two anchors, the one that's later by the camera's clock is truly later.
  claim every j in 0..@anchors.size {
    every i in 0..j { precedes(@anchors[i], @anchors[j]) }
  }

fn precedes(a: Anchor, b: Anchor) -> Bool { a.own < b.own and a.truth < b.truth }

// A clock with no anchors is taken at its word.
pub fn Clock.new() -> Clock { Clock { anchors: [] } }

// Returns false, and changes nothing, if the clock would have had to stop, jump or run backward to
// meet both this anchor and an earlier one.
pub fn Clock.add(edit self, anchor: Anchor) -> Bool {
  claim result == every other in old @anchors {
    other == anchor or (other.own - anchor.own) * (other.truth - anchor.truth) > 0
  }

  claim if result { @anchors.has(anchor) } else { @anchors == old @anchors }
  claim every other in old @anchors { @anchors.has(other) }
  claim every other in @anchors { other == anchor or (old @anchors).has(other) }

  if @anchors.has(anchor) { return true }
  if not @anchors.all(other => precedes(other, anchor) or precedes(anchor, other)) { return false }
  at = @anchors.find_where(other => anchor.own < other.own) else @anchors.size
  @anchors.insert(at, anchor)
  true
}

pub fn Clock.correct(self, own: Time) -> Time {
  // Both pictures of a pair get the same time.
  claim every anchor in @anchors {
    if anchor.own == own { result == anchor.truth }
  }

  claim if @anchors.is_empty() { result == own }
  claim result == true_time(self, own)

  if @anchors.is_empty() { return own }
  next = @anchors.find_where(anchor => own < anchor.own) else @anchors.size
  if next == 0 { return shifted(@anchors[0], own) }
  if next == @anchors.size { return shifted(@anchors[next - 1], own) }
  between(@anchors[next - 1], @anchors[next], own)
}

// What `correct` gives, in exact arithmetic, for claims about several clocks.
pub spec fn true_time(clock: Clock, own: Int) -> Int {
  if clock.anchors.size == 0 { return own }
  next = clock.anchors.find_where(anchor => own < anchor.own) else clock.anchors.size
  from = clock.anchors[max(next - 1, 0)]
  if next == 0 or next == clock.anchors.size { return from.truth + own - from.own }
  to = clock.anchors[next]
  from.truth + (to.truth - from.truth) * (own - from.own) / (to.own - from.own)
}

pub proof fn meets_its_anchors(clock: Clock) {
  claim every anchor in clock.anchors { true_time(clock, anchor.own) == anchor.truth }
}

fn shifted(anchor: Anchor, own: Time) -> Time { anchor.truth + (own - anchor.own) }

fn between(from: Anchor, to: Anchor, own: Time) -> Time {
  require precedes(from, to), from.own <= own < to.own

  elapsed = (to.truth - from.truth).mul_div(own - from.own, to.own - from.own, :floor)
    else panic("a share is no larger than the whole")
  from.truth + elapsed
}

// Whatever its anchors are, a corrected clock never runs backward.
pub proof fn never_runs_backward(clock: Clock, earlier: Int, later: Int) {
  claim if earlier <= later { true_time(clock, earlier) <= true_time(clock, later) }
}
