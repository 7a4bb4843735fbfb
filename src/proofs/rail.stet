// Why a slide on the rail can stand for a layout's unknown gap.

part of rail

// Moving the slide is the same as writing a length in place of the `?`, and there's room for just
// those lengths that keep the parts in order.
pub proof fn slide_follows_layout(layout: Layout, rail: Rail, slide: Slide?) {
  require layout.makes_sense(), Rail.of(layout) returns rail, Slide.of(layout) == slide

  claim every gap: Length {
    rail.with_gap(slide, gap.value()) == layout.with_gap(gap.value())
  } by {
    gap_moves_slide(layout, slide, gap.value())
  }

  claim every gap: Length {
    if slide is some(moving) {
      layout.has_room_for(gap.value()) == is_within(gap.value(), rail.room(moving))
    }
  }
}

proof fn gap_moves_slide(layout: Layout, slide: Slide?, gap: Int) {
  require layout.makes_sense(), Slide.of(layout) == slide

  claim every count in 0..=layout.steps.size {
    shift = if slide is some(moving) and moving.first < count <= moving.end { gap } else { 0 }
    layout.reach(count, gap) == layout.reach(count, 0) + shift
  }
}
