// A layout as positions along the rail, and the conversions to and from gaps.

import ./layout { Layout, Object, Part, Spacing, Step }
import ./length { Distance, Length }

pub data Mount { part: Part, position: Distance }

pub type Rail { pub readonly object: Object, pub readonly mounts: List<Mount> }
  // No part is ever in front of the one that's listed before it.
  claim every at, mount in @mounts {
    position_before(@object, @mounts, at).value() <= mount.position.value()
  }

// A part's @ position is less than `earliest`, which is as far as the line before it reaches.
pub data OutOfOrder { step: Step, earliest: Length }

// Returns the position of whatever comes just before mount `at`.
fn position_before(object: Object, mounts: [Mount], at: Size) -> Distance {
  if at == 0 { object.position } else { mounts[at - 1].position }
}

// Puts each part on the rail. An unknown gap is closed, to 0.
pub fn Rail.of(layout: Layout) -> Rail {
  var mounts = List<Mount>()
  for at, step in layout.steps {
    earliest = position_before(layout.object, mounts, at)
    position = match step.spacing {
      :gap(gap) => earliest.add(gap)
      :unknown => earliest
      :mark(mark) => mark
    }

    if position.compare(earliest) < 0 { fail OutOfOrder { step, earliest } }
    mounts.push(Mount { part: step.part, position })
  }

  Rail { object: layout.object, mounts }
}

pub fn Rail.gap_before(self, at: Size) -> Distance {
  require at < @mounts.size

  @mounts[at].position.sub(position_before(@object, @mounts, at))
}

pub fn Rail.as_gaps(self) -> Layout {
  var steps = List<Step>()
  for at, mount in @mounts {
    steps.push(Step { spacing: :gap(@gap_before(at)), part: mount.part })
  }

  Layout { object: @object, steps }
}

pub fn Mount.as_step(self) -> Step { Step { spacing: :mark(@position), part: @part } }

pub fn Rail.as_positions(self) -> Layout {
  Layout { object: @object, steps: @mounts.map(mount => mount.as_step()) }
}
