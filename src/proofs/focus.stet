// Why solving for no blur finds the textbook's answers.

part of focus

proof fn no_blur_is_focus(ray: Ray, layout: Layout) {
  require is_on_screen(ray, layout)
  claim every gap: Length {
    (blur_of(ray, layout.has_distant_screen).value(gap) == 0)
      == thin_lens.is_in_focus(layout.with_gap(gap.value()))
  } by {
    bench = layout.with_gap(gap.value())
    thin_lens.no_height_is_focus(ray.with_gap(gap), thin_lens.image(bench, layout.steps.size))
  }
}

// A solved gap that's a whole number of micrometers is an answer by the textbook.
proof fn whole_root_is_answer(gap: Surd, x: Length, ray: Ray, room: Distance?, layout: Layout) {
  spec blur = blur_of(ray, layout.has_distant_screen)

  require is_on_screen(ray, layout), is_room_in(room, layout)
  require blur.is_zero_at(gap), is_possible(gap, room), gap.is_exactly(x)

  claim is_answer(x, layout)

  no_blur_is_focus(ray, layout)
  quadratic.values_agree(blur, gap, x)
  at_gap = blur.exact_value(gap.value())
  exact.same_fraction(at_gap, at_gap, blur.value(x), 1)
  prove blur.value(x) == 0
  surd.whole_number_has_no_excess(gap, x)
  surd.excess_falls(gap, x.value(), 0)
  if room is some(most) { surd.excess_falls(gap, most.value(), x.value()) }
}

// What `solve` says of the layout's own equation is what the textbook says of the layout.
pub proof fn verdict_is_textbooks(found: Focus, ray: Ray, room: Distance?, layout: Layout) {
  require is_on_screen(ray, layout), is_room_in(room, layout)
  require solve(blur_of(ray, layout.has_distant_screen), room) == found

  claim match found {
    :gaps(gaps) => are_only_answers(gaps, layout) and include_every_answer(gaps, layout)
    :every_gap => is_always_in_focus(layout)
    :no_fit | :impossible => has_no_answer(layout)
  }

  no_blur_is_focus(ray, layout)
  if found is :gaps(gaps) {
    prove every x: Length {
      every gap in gaps {
        if gap.is_exactly(x) { is_answer(x, layout) }
      }
    } by {
      whole_root_is_answer(gap, x, ray, room, layout)
    }
  }
}
