// A layout as the student wrote it: the object, and then each part with what places it.

import big { Integer }
import ./length { Distance, Length }

pub type FocalLength = Length where not it.is_zero()
pub type Extent = Length where not it.negative and not it.is_zero()

pub type Place = at(Distance) | infinity

// A distant object's size is an angle, in microradians. Any other's is its height.
pub data Object { size: Extent?, place: Place }

pub fn Object.is_distant(self) -> Bool { @place is :infinity }

// Returns the rail position that the first gap counts from.
pub fn Object.origin(self) -> Distance {
  match @place {
    :at(position) => position
    :infinity => Integer.from_int(0)
  }
}

pub type Part = lens(FocalLength) | opening(diameter: Extent) | screen

pub type Spacing =
  | gap(Distance)   // from the part before, as in `80 A12`
  | unknown         // `? A12`
  | held(Distance)  // at a position on the rail, as in `A12@230`

pub data Step { spacing: Spacing, part: Part }

// A screen at infinity isn't one of the steps, since it has no gap and isn't on the rail.
pub data Layout { object: Object, steps: List<Step>, has_distant_screen: Bool = false }

pub fn Layout.has_infinity(self) -> Bool { @object.is_distant() or @has_distant_screen }

pub fn Layout.has_lens(self) -> Bool { @steps.any(step => step.part is :lens(_)) }

// There's at least one part, and a screen can only be the last. At most one gap is unknown, and
// then there has to be a screen. With anything at infinity, there has to be a lens.
pub spec fn Layout.makes_sense(self) -> Bool {
  needs_lens = @object.place is :infinity or @has_distant_screen
  @steps.size > 0
    and (not needs_lens or any step in @steps { step.part is :lens(_) })
    and every at, step in @steps {
      (step.part is not :screen or (at == @steps.size - 1 and not @has_distant_screen))
        and (step.spacing is not :unknown
          or ((@steps[@steps.size - 1].part is :screen or @has_distant_screen)
            and every earlier in 0..at { @steps[earlier].spacing is not :unknown }))
    }
}

// Where the line has reached after its first `count` steps, with `gap` in place of a `?`.
pub spec fn Layout.reach(self, count: Int, gap: Int) -> Int {
  decreases count

  if count <= 0 or count > @steps.size {
    return if @object.place is :at(position) { position.value() } else { 0 }
  }

  match @steps[count - 1].spacing {
    :gap(known) => @reach(count - 1, gap) + known.value()
    :unknown => @reach(count - 1, gap) + gap
    :held(held_at) => held_at.value()
  }
}

pub spec fn Layout.has_room_for(self, gap: Int) -> Bool {
  every at in 0..@steps.size { @reach(at, gap) <= @reach(at + 1, gap) }
}

// Where the object and each part are, in micrometers, as claims speak of them.
pub spec data Bench { object: Place, parts: List<Placed>, has_distant_screen: Bool }
pub spec data Placed { part: Part, position: Int }

pub spec fn Layout.with_gap(self, gap: Int) -> Bench {
  parts = range_list(0, @steps.size)
    .map(at => Placed { part: @steps[at].part, position: @reach(at + 1, gap) })
  Bench { object: @object.place, parts, has_distant_screen: @has_distant_screen }
}

pub fn Part.text(self) -> Text {
  match self {
    :lens(focal_length) => "L{length.signed_text(focal_length)}"
    :opening(diameter) => "A{length.text(diameter)}"
    :screen => "S"
  }
}

pub fn Step.text(self) -> Text {
  match @spacing {
    :gap(gap) => "{length.text(gap)} {@part.text()}"
    :unknown => "? {@part.text()}"
    :held(position) => "{@part.text()}@{length.text(position)}"
  }
}

// The object's position is left out if it's 0, unless other parts have positions too. So is a gap
// of 0 after a distant object.
pub fn Layout.text(self) -> Text {
  var line = "O"
  if @object.size is some(size) { line.add(length.text(size)) }
  match @object.place {
    :at(position) => if not position.is_zero() or @steps.any(step => step.spacing is :held(_)) {
      line.add("@{length.text(position)}")
    }
    :infinity => line.add("@inf")
  }

  for at, step in @steps {
    is_gap_implied =
      at == 0 and @object.is_distant() and step.spacing is :gap(gap) and gap.is_zero()
    line.add(" {if is_gap_implied { step.part.text() } else { step.text() }}")
  }

  if @has_distant_screen { line.add(" S@inf") }

  line
}
