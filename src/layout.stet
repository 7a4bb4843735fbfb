// A layout as the student wrote it: the object, and then each part with what places it.

import ./length { Distance, Length }

pub type FocalLength = Length where not it.is_zero()
pub type Extent = Length where not it.negative and not it.is_zero()

pub data Object { height: Extent?, position: Distance }

pub type Part = lens(FocalLength) | opening(diameter: Extent) | screen

pub type Spacing =
  | gap(Distance)   // from the part before, as in `80 A12`
  | unknown         // `? A12`
  | mark(Distance)  // held at a position on the rail, as in `A12@230`

pub data Step { spacing: Spacing, part: Part }
pub data Layout { object: Object, steps: List<Step> }

// There's at least one part, and a screen can only be the last. At most one gap is unknown, and
// then there has to be a screen.
pub spec fn Layout.makes_sense(self) -> Bool {
  @steps.size > 0 and every at, step in @steps {
    (step.part is not :screen or at == @steps.size - 1)
      and (step.spacing is not :unknown
        or (@steps[@steps.size - 1].part is :screen
          and every earlier in 0..at { @steps[earlier].spacing is not :unknown }))
  }
}

// Where the line has reached after its first `count` steps, with `gap` in place of a `?`.
pub spec fn Layout.reach(self, count: Int, gap: Int) -> Int {
  decreases count

  if count <= 0 or count > @steps.size { return @object.position.value() }
  match @steps[count - 1].spacing {
    :gap(known) => @reach(count - 1, gap) + known.value()
    :unknown => @reach(count - 1, gap) + gap
    :mark(mark) => mark.value()
  }
}

pub spec fn Layout.has_room_for(self, gap: Int) -> Bool {
  every at in 0..@steps.size { @reach(at, gap) <= @reach(at + 1, gap) }
}

// Where the object and each part are, in micrometers, as claims speak of them.
pub spec data Bench { origin: Int, parts: List<Placed> }
pub spec data Placed { part: Part, position: Int }

pub spec fn Layout.with_gap(self, gap: Int) -> Bench {
  parts = range_list(0, @steps.size)
    .map(at => Placed { part: @steps[at].part, position: @reach(at + 1, gap) })
  Bench { origin: @object.position.value(), parts }
}

pub fn Part.text(self) -> Text {
  match self {
    :lens(focal_length) => "L{length.signed_text(focal_length)}"
    :opening(diameter) => "A{length.text(diameter)}"
    :screen => "S"
  }
}

pub fn Step.text(self) -> Text {
  match @spacing {
    :gap(gap) => "{length.text(gap)} {@part.text()}"
    :unknown => "? {@part.text()}"
    :mark(position) => "{@part.text()}@{length.text(position)}"
  }
}

// The object's position is left out if it's 0, unless other parts have positions too.
pub fn Layout.text(self) -> Text {
  var line = "O"
  if @object.height is some(height) { line.add(length.text(height)) }
  if not @object.position.is_zero() or @steps.any(step => step.spacing is :mark(_)) {
    line.add("@{length.text(@object.position)}")
  }

  for step in @steps { line.add(" {step.text()}") }

  line
}
