import ./rail { Rail, Slide }
import ./ray
import ./shorthand

fn answers(line: Str) -> Text {
  layout = shorthand.parse(line)
  rail = Rail.of(layout)
  slide = Slide.of(layout) else panic("each of these has an unknown gap")
  rays = ray.follow(rail, slide)
  match solve(blur_of(rays[rays.size - 1], rail.has_distant_screen), rail.room(slide)) {
    :gaps(gaps) => gaps.map(gap => length.text(gap.rounded())).join(" ")
    :every_gap => "every gap"
    :no_fit => "no fit"
    :impossible => "impossible"
  }
}

// The unknown can be after the lenses, before them or between them.
expect answers("O 150 L+100 80 A12 ? S") == "220"
expect answers("O ? L+100 300 S") == "150"
expect answers("O 150 L+100 ? L-50 100 S") == "266.667"

// A gap of 0 is an answer, and one that's barely negative isn't.
expect answers("O 150 L+100 300 A12 ? S") == "0"
expect answers("O 150 L+100 300.001 A12 ? S") == "no fit"
expect answers("O 50 L+100 ? S") == "no fit"

// The image, or else the object, would have to be at infinity.
expect answers("O 100 L+100 ? S") == "impossible"
expect answers("O ? L+100 100 S") == "impossible"

// The light is parallel across the gap.
expect answers("O 100 L+100 ? L+50 50 S") == "every gap"
expect answers("O 100 L+100 ? L+50 51 S") == "impossible"

// A sliding lens has two places if the screen is more than four focal lengths away.
expect answers("O ? L+100 S@450") == "150 300"
expect answers("O ? L+100 S@500") == "138.197 361.803"
expect answers("O ? L+100 S@400") == "200"
expect answers("O ? L+100 S@399.999") == "impossible"
expect answers("O ? L-100 S@450") == "no fit"

// Parallel light comes to the focal point, wherever the lens is.
expect answers("O@inf L+100 ? S") == "100"
expect answers("O@inf ? L+100 S@450") == "350"
expect answers("O@inf ? L+100 100 S") == "every gap"
expect answers("O@inf ? L+100 100.001 S") == "impossible"
expect answers("O@inf L-100 ? S") == "no fit"

// A screen at infinity needs parallel light, and leaves any amount of room.
expect answers("O ? L+100 S@inf") == "100"
expect answers("O@inf L+2000000 ? L+50 S@inf") == "2000050"
expect answers("O@inf L+100 ? L-100 S@inf") == "0"
expect answers("O@inf L+100 ? L-100.001 S@inf") == "no fit"
expect answers("O@inf L+100 ? L+50 L+100@450 S@inf") == "169.098 280.902"
expect answers("O 100 L+100 ? A5 S@inf") == "every gap"
expect answers("O@inf ? L+100 S@inf") == "impossible"

// Another part may be in the way of either.
expect answers("O ? L+100 A12@300 S@450") == "150 300"
expect answers("O ? L+100 A12@299.999 S@450") == "150"
expect answers("O 200 A12 ? L+100 S@450") == "100"
