// Moves a solved gap's part onto one of the rail's marks.

import ./layout { Extent }
import ./length { Length }
import ./rail { Rail, Slide }
import ./surd { Surd }

// The distance between marks. The first is at the rail's 0.
pub type Pitch = Extent

// Returns the rail with the slide's first part on the mark that's nearest to where `gap` puts it,
// or the higher in a tie. Only marks that keep the parts in order count, so there may be none.
pub fn nearest(closed: Rail, slide: Slide, gap: Surd, pitch: Pitch) -> Rail? {
  start = closed.mounts[slide.first].position
  passed = start.add(gap.floor()).div_rem_floor(pitch) else panic("a pitch is positive")

  // These gaps reach the marks on either side. Any other mark is farther, and no likelier to fit.
  lower = passed.quotient.mul(pitch).sub(start)
  higher = lower.add(pitch)
  is_lower_nearer = gap.compare_halves(lower.add(higher)) < 0
  (nearer, farther) = if is_lower_nearer { (lower, higher) } else { (higher, lower) }
  moved_if_room(closed, slide, nearer) else moved_if_room(closed, slide, farther)
}

fn moved_if_room(closed: Rail, slide: Slide, gap: Length) -> Rail? {
  if gap.negative or (closed.room(slide) is some(most) and gap.compare(most) > 0) { return none }
  closed.moved(slide, gap)
}
