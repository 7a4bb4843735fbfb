// Solves a layout, and chooses what its report says. The words are in wording.stet.

import ./focus
import ./layout { Layout }
import ./length { Length }
import ./marks { Pitch }
import ./optics
import ./rail { Rail, Slide, slide_follows_layout }
import ./ray { Ray }
import ./surd { Surd }
import ./wording

pub data Report { text: Text, has_no_answer: Bool = false }

// With a `pitch`, each solved answer also says which of the rail's marks to use.
pub fn Report.of(layout: Layout, pitch: Pitch? = none) -> Report {
  proved require layout.makes_sense()

  // A line is only refused if its parts are out of order, and its `?` is never passed over.
  claim succeeds == layout.has_room_for(0)
  claim if succeeds and Slide.of(layout) is not none and not result.has_no_answer {
    describe_answers called or wording.describe_every_gap called
  }

  // Whatever is said of the light comes from this layout, and so does the equation that's solved.
  claim before optics.stations_of(_, rays, _) { ray.are_traced_in(rays, layout) }
  claim before focus.solve(blur, room) {
    focus.is_blur_in(blur, layout) and focus.is_room_in(room, layout)
  }

  // The answers that are given are the ones that were found. None is wrong, and none is left out.
  claim before describe_answers(_, _, _, gaps, _) { focus.solve returned :gaps(gaps) }
  claim before describe_answers(_, _, _, gaps, _) { focus.are_only_answers(gaps, layout) }
  claim before describe_answers(_, _, _, gaps, _) { focus.include_every_answer(gaps, layout) }

  // A student is only told that every gap is an answer, or that none is, if that's so.
  claim before wording.describe_every_gap(_, _, _) { focus.is_always_in_focus(layout) }
  claim if succeeds and result.has_no_answer { focus.has_no_answer(layout) }

  // A mark is sought among the layouts that the line gives with a length in place of its `?`.
  claim before marks.nearest(closed, slide, _, _) {
    focus.is_room_in(closed.room(slide), layout) and every gap: Length {
      closed.with_gap(slide, gap.value()) == layout.with_gap(gap.value())
    }
  }

  (rail, unknown) = (Rail.of(layout), Slide.of(layout))
  proof slide_follows_layout(layout, rail, unknown)
  rays = ray.follow(rail, unknown)
  slide = unknown else return Report { text: wording.describe(rail, rays, Surd.zero()) }

  on_screen = rays.last() else panic("an unknown gap has a part after it")
  room = rail.room(slide)
  found = focus.solve(focus.blur_of(on_screen, rail.has_distant_screen), room)
  proof focus.verdict_is_textbooks(found, on_screen, room, layout)
  match found {
    :gaps(gaps) => Report { text: describe_answers(rail, slide, rays, gaps, pitch) }
    :every_gap => Report { text: wording.describe_every_gap(rail, slide, rays) }
    :no_fit | :impossible => Report {
      text: wording.describe_unsolved(rail, slide, rays, found is :no_fit),
      has_no_answer: true,
    }
  }
}

fn describe_answers(closed: Rail, slide: Slide, rays: [Ray], gaps: [Surd], pitch: Pitch?) -> Text {
  proved require every gap in gaps { focus.is_possible(gap, closed.room(slide)) }
  proved require slide.first < closed.mounts.size

  // The light is described at an exact answer, and never at its rounding.
  claim before optics.stations_of(_, _, used) { gaps.has(used) }

  // A mark is chosen for an exact answer too.
  claim before marks.nearest(_, _, used, apart) { gaps.has(used) and pitch == some(apart) }
  claim before wording.describe_mark(choice) { last marks.nearest returned some(choice) }

  var text = wording.answers_heading(gaps.size)
  for gap in gaps {
    shown = focus.shown(gap, closed.room(slide))
    text.add(wording.answer_line(gap, shown))
    text.add(wording.describe(closed.moved(slide, shown), rays, gap))
    if pitch is some(apart) {
      text.add(match marks.nearest(closed, slide, gap, apart) {
        some(choice) => wording.describe_mark(choice)
        none => wording.no_mark_line
      })
    }
  }

  text
}
