// Moves a solved gap's part onto one of the rail's marks.

import ./focus
import ./layout { Extent }
import ./length { Distance, Length }
import ./rail { Rail, Slide, is_within }
import ./surd { Surd }

// The distance between marks. The first is at the rail's 0.
pub type Pitch = Extent

// The rail with a part on a mark, and the position of a nearer mark, if one had to be passed over.
pub data Choice { marked: Rail, passed_over: Length? }

// Puts the slide's first part on the mark that's nearest to where `gap` puts it, or the higher in a
// tie. Only marks that keep the parts in order count, so there may be none.
pub fn nearest(closed: Rail, slide: Slide, gap: Surd, pitch: Pitch) -> Choice? {
  proved require slide.first < closed.mounts.size, focus.is_possible(gap, closed.room(slide))

  // The rest of the slide moves with that part, and nothing else does.
  spec closed_at = closed.mounts[slide.first].position.value()
  claim if result is some(Choice { marked, .. }) {
    chosen = marked.mounts[slide.first].position.value() - closed_at
    is_best(chosen, gap, closed_at, closed.room(slide), pitch)
      and marked.object == closed.object
      and marked.with_gap(none, 0) == closed.with_gap(slide, chosen)
  }

  // A nearer mark is never passed over in silence, and none is named that isn't nearer.
  claim if result is some(Choice { marked, passed_over }) {
    chosen = marked.mounts[slide.first].position.value() - closed_at
    names_nearer_mark(passed_over, chosen, gap, closed_at, closed.room(slide), pitch)
  }

  claim if result is none { no_mark_fits(closed_at, closed.room(slide), pitch) }

  start = closed.mounts[slide.first].position
  (best, passed_over) = try best_gap(gap, start, closed.room(slide), pitch)
  Choice { marked: closed.moved(slide, best), passed_over }
}

spec fn is_mark(position: Int, pitch: Pitch) -> Bool {
  opaque

  position % pitch.value() == 0
}

// Whether `exact` is on `chosen`'s side of the point halfway to `other`. That point itself counts
// for the higher of the two.
spec fn favors(exact: Surd, chosen: Int, other: Int) -> Bool {
  other == chosen or (other < chosen) == (exact.excess_over_halves(chosen + other) >= 0)
}

// Whether the gap `chosen` fits and reaches a mark from `start`, and no other such gap is better.
spec fn is_best(chosen: Int, exact: Surd, start: Int, room: Distance?, pitch: Pitch) -> Bool {
  is_mark(start + chosen, pitch) and is_within(chosen, room) and every position: Length {
    other = position.value() - start
    if is_mark(position.value(), pitch) and is_within(other, room) { favors(exact, chosen, other) }
  }
}

// Whether `exact` is strictly on `other`'s side of the point halfway from `chosen`.
spec fn is_nearer(exact: Surd, other: Int, chosen: Int) -> Bool {
  past_halfway = exact.excess_over_halves(chosen + other)
  (other < chosen and past_halfway < 0) or (other > chosen and past_halfway > 0)
}

// Whether the marks that are nearer than the one that `chosen` reaches are just `named`, and that
// one is on the rail but doesn't fit.
spec fn names_nearer_mark(
  named: Length?,
  chosen: Int,
  exact: Surd,
  start: Int,
  room: Distance?,
  pitch: Pitch,
) -> Bool {
  (if named is some(mark) {
    mark.value() >= 0 and not is_within(mark.value() - start, room)
  } else {
    true
  })
    and every position: Length {
      (is_mark(position.value(), pitch) and is_nearer(exact, position.value() - start, chosen))
        == (named is some(mark) and mark.value() == position.value())
    }
}

spec fn no_mark_fits(start: Int, room: Distance?, pitch: Pitch) -> Bool {
  every position: Length {
    not (is_mark(position.value(), pitch) and is_within(position.value() - start, room))
  }
}

// Returns the gap that reaches the best mark, and the position of any nearer one.
fn best_gap(exact: Surd, start: Distance, room: Distance?, pitch: Pitch) -> (Distance, Length?)? {
  proved require focus.is_possible(exact, room)
  claim if result is some((chosen, _)) {
    is_best(chosen.value(), exact, start.value(), room, pitch)
  }

  claim if result is some((chosen, passed_over)) {
    names_nearer_mark(passed_over, chosen.value(), exact, start.value(), room, pitch)
  }

  claim if result is none { no_mark_fits(start.value(), room, pitch) }

  below = exact.floor()
  prove is_within(below.value(), room) by {
    surd.excess_falls(exact, below.value() + 1, 0)
    if room is some(most) { surd.excess_falls(exact, most.value(), below.value()) }
  }

  // These gaps reach the marks on either side. Any other mark is farther, and no likelier to fit.
  lower = last_mark_up_to(start.add(below), pitch).sub(start)
  higher = lower.add(pitch)
  proof surd.floor_bounds_halves(exact, below.value(), lower.value() + higher.value())
  past_halfway = exact.compare_halves(lower.add(higher))
  (nearer, farther) = if past_halfway < 0 { (lower, higher) } else { (higher, lower) }
  best = try (if_room_for(nearer, room) else if_room_for(farther, room))
  prove every position: Length {
    other = position.value() - start.value()
    if is_mark(position.value(), pitch) and is_within(other, room) {
      favors(exact, best.value(), other)
    }
  } by {
    surd.floor_bounds_halves(exact, below.value(), best.value() + position.value() - start.value())
  }

  is_passed_over = past_halfway != 0 and best.compare(nearer) != 0
  prove every position: Length {
    other = position.value() - start.value()
    (is_mark(position.value(), pitch) and is_nearer(exact, other, best.value()))
      == (is_passed_over and other == nearer.value())
  } by {
    surd.floor_bounds_halves(exact, below.value(), best.value() + position.value() - start.value())
  }

  (best, if is_passed_over { some(start.add(nearer)) } else { none })
}

fn last_mark_up_to(position: Length, pitch: Pitch) -> Length {
  spec step = pitch.value()
  claim result.value() <= position.value() < result.value() + step
  claim is_mark(result.value(), pitch) and is_mark(result.value() + step, pitch)

  // Every other mark is at least a step from those two.
  claim every other: Length {
    offset = other.value() - result.value()
    if -step < offset < 2 * step and is_mark(other.value(), pitch) { offset == 0 or offset == step }
  }

  passed = position.div_rem_floor(pitch) else panic("a pitch is positive")
  passed.quotient.mul(pitch)
}

fn if_room_for(gap: Length, room: Distance?) -> Distance? {
  claim (result is not none) == is_within(gap.value(), room)

  if gap.sign() < 0 or (room is some(most) and gap.compare(most) > 0) { return none }
  some(gap)
}
