// Solves for the unknown gap that brings the screen into focus.

part proofs/focus

import ./exact
import ./layout { Layout }
import ./length { Distance, Length }
import ./quadratic { Quadratic }
import ./rail { is_within }
import ./ray { Ray }
import ./surd { Surd }
import ./thin_lens

pub type Focus =
  | gaps(List<Surd>)  // one or two, shortest first
  | every_gap
  | no_fit  // Only a gap that's negative, or longer than there's room for, would do it.
  | impossible

// What `is_within` says of a whole gap, for one that may be a fraction or have a root in it.
pub spec fn is_possible(gap: Surd, room: Distance?) -> Bool {
  gap.excess(0) >= 0 and if room is some(most) { gap.excess(most.value()) <= 0 } else { true }
}

// The screen is in focus where this is 0. `last` is the ray as it leaves the last mount, which is
// the screen itself unless that's at infinity.
pub fn blur_of(last: Ray, has_distant_screen: Bool) -> Quadratic {
  if has_distant_screen { last.slope } else { last.height }
}

// Whether `ray` is the one that meets the layout's screen, whatever length the unknown gap has.
// That's said of whole micrometers, but three of those are enough to fix a quadratic everywhere.
pub spec fn is_on_screen(ray: Ray, layout: Layout) -> Bool {
  every gap: Length {
    ray.leaves(layout.with_gap(gap.value()), layout.steps.size - 1, gap)
  }
}

// Whether `blur` = 0 is the layout's own equation.
pub spec fn is_blur_in(blur: Quadratic, layout: Layout) -> Bool {
  any ray: Ray {
    blur_of(ray, layout.has_distant_screen) == blur and is_on_screen(ray, layout)
  }
}

pub spec fn is_room_in(room: Distance?, layout: Layout) -> Bool {
  every gap: Length {
    is_within(gap.value(), room) == layout.has_room_for(gap.value())
  }
}

// Whether the gap fits in the layout, and the textbook puts the last image on the screen.
pub spec fn is_answer(gap: Length, layout: Layout) -> Bool {
  layout.has_room_for(gap.value()) and thin_lens.is_in_focus(layout.with_gap(gap.value()))
}

// Whether each of these that's a whole number of micrometers is an answer.
pub spec fn are_only_answers(gaps: [Surd], layout: Layout) -> Bool {
  every x: Length {
    every gap in gaps {
      if gap.is_exactly(x) { is_answer(x, layout) }
    }
  }
}

pub spec fn include_every_answer(gaps: [Surd], layout: Layout) -> Bool {
  every x: Length {
    if is_answer(x, layout) {
      any gap in gaps { gap.is_exactly(x) }
    }
  }
}

pub spec fn is_always_in_focus(layout: Layout) -> Bool {
  every gap: Length { thin_lens.is_in_focus(layout.with_gap(gap.value())) }
}

pub spec fn has_no_answer(layout: Layout) -> Bool {
  every gap: Length { not is_answer(gap, layout) }
}

fn fits(gap: Surd, room: Distance?) -> Bool {
  claim result == is_possible(gap, room)

  if room is some(most) and gap.compare(most) > 0 { return false }
  gap.sign() >= 0
}

// The screen is in focus where `blur` is 0.
pub fn solve(blur: Quadratic, room: Distance?) -> Focus {
  claim (result is :every_gap) == blur.is_zero()
  claim if result is :gaps(gaps) {
    1 <= gaps.size <= 2 and every gap in gaps { is_possible(gap, room) and blur.is_zero_at(gap) }
  }

  claim if result is :every_gap {
    every x: Length { blur.value(x) == 0 }
  }

  // No answer is given twice.
  claim if result is :gaps(gaps) and gaps.size == 2 { gaps[0].differs_from(gaps[1]) }

  // No answer is left out.
  claim if not blur.is_zero() {
    every root in blur.roots() {
      if is_possible(root, room) { result is :gaps(gaps) and gaps.has(root) }
    }
  }

  claim every x: Length {
    if blur.value(x) == 0 and is_within(x.value(), room) {
      result is :every_gap or (result is :gaps(gaps) and any gap in gaps { gap.is_exactly(x) })
    }
  }

  if blur.is_zero() { return :every_gap }

  roots = blur.roots()
  prove every x: Length {
    every root in roots {
      if root.is_exactly(x) and is_within(x.value(), room) { is_possible(root, room) }
    }
  } by {
    surd.whole_number_has_no_excess(root, x)
    surd.excess_falls(root, 0, x.value())
    if room is some(most) { surd.excess_falls(root, x.value(), most.value()) }
  }

  if roots.is_empty() { return :impossible }

  gaps = roots.filter(root => fits(root, room))
  if gaps.is_empty() { :no_fit } else { :gaps(gaps) }
}

// Rounds a solved gap to the micrometer, which is how it's shown.
pub fn shown(gap: Surd, room: Distance?) -> Length {
  proved require is_possible(gap, room)
  claim gap.rounds_to(result.value())
  claim is_within(result.value(), room)

  rounded = gap.rounded()
  proof surd.excess_falls(gap, rounded.value() + 1, 0)
  if room is some(most) {
    proof surd.excess_falls(gap, most.value(), rounded.value() - 1)
  }

  rounded
}
