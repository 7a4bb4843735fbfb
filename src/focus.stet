// Solves for the unknown gap that brings the screen into focus.

import ./length { Distance, Length }
import ./quadratic { Quadratic }
import ./surd { Surd }

pub type Focus =
  | gaps(List<Surd>)  // one or two, shortest first
  | every_gap
  | no_fit  // Only a gap that's negative, or longer than there's room for, would do it.
  | impossible

// Whether the gap is at least 0, and at most the room that there is.
pub spec fn is_possible(gap: Surd, room: Distance?) -> Bool {
  gap.excess(0) >= 0 and if room is some(most) { gap.excess(most.value()) <= 0 } else { true }
}

fn fits(gap: Surd, room: Distance?) -> Bool {
  claim result == is_possible(gap, room)

  if room is some(most) and gap.compare(most) > 0 { return false }
  gap.sign() >= 0
}

// The screen is in focus where `blur`, the traced ray's height on it, is 0.
pub fn solve(blur: Quadratic, room: Distance?) -> Focus {
  claim (result is :every_gap) == blur.is_zero()
  claim if result is :gaps(gaps) {
    1 <= gaps.size <= 2 and every gap in gaps { is_possible(gap, room) and blur.is_zero_at(gap) }
  }

  // No answer is left out.
  claim if not blur.is_zero() {
    every root in blur.roots() {
      if is_possible(root, room) { result is :gaps(gaps) and gaps.has(root) }
    }
  }

  if blur.is_zero() { return :every_gap }

  roots = blur.roots()
  if roots.is_empty() { return :impossible }

  gaps = roots.filter(root => fits(root, room))
  if gaps.is_empty() { :no_fit } else { :gaps(gaps) }
}

// Rounds a solved gap to the micrometer, which is how it's shown.
pub fn shown(gap: Surd, room: Distance?) -> Length {
  proved require is_possible(gap, room)
  claim result.value() >= 0
  claim if room is some(most) { result.value() <= most.value() }

  rounded = gap.rounded()
  proof surd.excess_falls(gap, rounded.value() + 1, 0)
  if room is some(most) {
    proof surd.excess_falls(gap, most.value(), rounded.value() - 1)
  }

  rounded
}
