// A layout as positions along the rail, and the conversions to and from gaps.

part proofs/rail, promises/rail

import ./layout { Bench, Layout, Object, Part, Placed, Spacing, Step }
import ./length { Distance, Length }

pub data Mount { part: Part, position: Distance }

pub type Rail {
  pub readonly object: Object,
  pub readonly mounts: List<Mount>,
  pub readonly has_distant_screen: Bool,
}
  // No part is ever in front of the one that's listed before it.
  claim every at, mount in @mounts {
    position_before(@object, @mounts, at).value() <= mount.position.value()
  }

// A part's @ position is less than `earliest`, which is as far as the line before it reaches.
pub data OutOfOrder { step: Step, earliest: Length }

// Returns the position of whatever comes just before mount `at`.
fn position_before(object: Object, mounts: [Mount], at: Size) -> Distance {
  if at == 0 { object.origin() } else { mounts[at - 1].position }
}

// Puts each part on the rail. An unknown gap is closed, to 0.
pub fn Rail.of(layout: Layout) -> Rail {
  claim succeeds
    == every at in 0..layout.steps.size { layout.reach(at, 0) <= layout.reach(at + 1, 0) }
  claim if succeeds {
    result.object == layout.object
      and result.mounts.size == layout.steps.size
      and result.has_distant_screen == layout.has_distant_screen
  }

  claim if succeeds {
    every at, mount in result.mounts {
      mount.part == layout.steps[at].part and mount.position.value() == layout.reach(at + 1, 0)
    }
  }

  var mounts = List<Mount>()
  for at, step in layout.steps {
    earliest = position_before(layout.object, mounts, at)
    position = match step.spacing {
      :gap(gap) => earliest.add(gap)
      :unknown => earliest
      :held(held_at) => held_at
    }

    if position.compare(earliest) < 0 { fail OutOfOrder { step, earliest } }
    mounts.push(Mount { part: step.part, position })
  }

  Rail { object: layout.object, mounts, has_distant_screen: layout.has_distant_screen }
}

pub fn Rail.gap_before(self, at: Size) -> Distance {
  require at < @mounts.size

  @mounts[at].position.sub(position_before(@object, @mounts, at))
}

pub fn Rail.as_gaps(self) -> Layout {
  claim result.object == @object and result.steps.size == @mounts.size
  claim result.has_distant_screen == @has_distant_screen
  claim every at, step in result.steps {
    step == Step { spacing: :gap(@gap_before(at)), part: @mounts[at].part }
  }

  var steps = List<Step>()
  for at, mount in @mounts {
    steps.push(Step { spacing: :gap(@gap_before(at)), part: mount.part })
  }

  Layout { object: @object, steps, has_distant_screen: @has_distant_screen }
}

pub fn Mount.as_step(self) -> Step { Step { spacing: :held(@position), part: @part } }

pub fn Rail.as_positions(self) -> Layout {
  steps = @mounts.map(mount => mount.as_step())
  Layout { object: @object, steps, has_distant_screen: @has_distant_screen }
}

// The mounts from `first` up to, but not including, `end`. These move together as an unknown gap
// opens.
pub data Slide { first: Size, end: Size } where first < end

// The slide starts after the unknown gap, and ends at the next part that's held by an @ position.
pub spec fn Slide.is_for(self, layout: Layout) -> Bool {
  @end <= layout.steps.size
    and layout.steps[@first].spacing is :unknown
    and (every at in @first..@end { layout.steps[at].spacing is not :held(_) })
    and (@end == layout.steps.size or layout.steps[@end].spacing is :held(_))
}

pub fn Slide.of(layout: Layout) -> Slide? {
  claim (result is none) == layout.steps.all(step => step.spacing is not :unknown)
  claim if result is some(slide) { slide.end <= layout.steps.size and slide.is_for(layout) }

  first = try layout.steps.find_where(step => step.spacing is :unknown)
  after = layout.steps[first + 1..]
  followers = after.find_where(step => step.spacing is :held(_)) else after.size
  Slide { first, end: first + 1 + followers }
}

pub fn Slide.has(self, at: Int) -> Bool { @first <= at < @end }

// Returns how far the slide can move before it touches a held part, or none if nothing stops it.
pub fn Rail.room(self, slide: Slide) -> Distance? {
  if slide.end < @mounts.size { some(@gap_before(slide.end)) } else { none }
}

// Whether a gap of whole micrometers fits in a slide's room. This is how every claim says so. Keep
// it apart from the code that it checks, such as `fits` in focus.stet and `if_room_for` in
// marks.stet.
pub spec fn is_within(gap: Int, room: Distance?) -> Bool {
  gap >= 0 and if room is some(most) { gap <= most.value() } else { true }
}

// Where the parts are once the slide has moved by `gap`.
pub spec fn Rail.with_gap(self, slide: Slide?, gap: Int) -> Bench {
  parts = range_list(0, @mounts.size).map(at => {
    shift = if slide is some(moving) and moving.first <= at < moving.end { gap } else { 0 }
    Placed { part: @mounts[at].part, position: @mounts[at].position.value() + shift }
  })

  Bench { object: @object.place, parts, has_distant_screen: @has_distant_screen }
}

pub fn Rail.moved(self, slide: Slide, distance: Distance) -> Rail {
  proved require is_within(distance.value(), @room(slide))
  claim result.object == @object and result.with_gap(none, 0) == @with_gap(slide, distance.value())

  var mounts = List<Mount>()
  for at, mount in @mounts {
    invariant every done, placed in mounts {
      placed.part == @mounts[done].part
        and placed.position.value()
          == @mounts[done].position.value() + if slide.has(done) { distance.value() } else { 0 }
    }

    position = if slide.has(at) { mount.position.add(distance) } else { mount.position }
    mounts.push(Mount { part: mount.part, position })
  }

  Rail { object: @object, mounts, has_distant_screen: @has_distant_screen }
}
