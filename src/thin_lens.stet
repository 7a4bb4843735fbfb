// Where the textbook puts each image, for claims. It traces no rays: it takes each image as the
// next lens's object. None of this runs.

import ./layout { Bench, Place }

pub spec data Ratio { top: Int, bottom: Int } where bottom != 0

spec fn whole(n: Int) -> Ratio { Ratio { top: n, bottom: 1 } }

spec fn Ratio.neg(self) -> Ratio { Ratio { top: -@top, bottom: @bottom } }

spec fn Ratio.plus(self, n: Int) -> Ratio { Ratio { top: @top + n * @bottom, bottom: @bottom } }

spec fn Ratio.times(self, other: Ratio) -> Ratio {
  Ratio { top: @top * other.top, bottom: @bottom * other.bottom }
}

spec fn Ratio.over(self, other: Ratio) -> Ratio {
  require other.top != 0

  Ratio { top: @top * other.bottom, bottom: @bottom * other.top }
}

// An angle is the slope of the light from the image's top.
pub spec type Image = at(position: Ratio, height: Ratio) | infinity(angle: Ratio)

// The image of this one in a lens of focal length f.
pub spec fn Image.through(self, lens_position: Int, f: Int) -> Image {
  opaque

  require f != 0

  match self {
    :infinity(angle) => :at(whole(lens_position + f), angle.times(whole(f)))
    :at(position, height) => {
      u = position.neg().plus(lens_position)
      if u.plus(-f).top == 0 { return :infinity(height.over(whole(-f))) }

      // 1/u + 1/v = 1/f, and the magnification is -v/u.
      ratio = whole(f).over(u.plus(-f))
      :at(u.times(ratio).plus(lens_position), height.times(ratio.neg()))
    }
  }
}

// A near object is 1 high, and a distant one spans an angle of 1. Both are upright.
spec fn object(place: Place) -> Image {
  match place {
    :at(position) => :at(whole(position.value()), whole(1))
    :infinity => :infinity(whole(-1))
  }
}

// The image that's been formed once the light has passed the first `count` parts.
pub spec fn image(bench: Bench, count: Int) -> Image {
  decreases count

  if count <= 0 or count > bench.parts.size { return object(bench.object) }
  (before, last) = (image(bench, count - 1), bench.parts[count - 1])
  if last.part is :lens(f) { before.through(last.position, f.value()) } else { before }
}

// The angle of an image at infinity, over the object's own. A near object is seen from 250 mm.
pub spec fn angular_magnification(place: Place, angle: Ratio) -> Ratio {
  angle.over(match object(place) {
    :infinity(own) => own
    :at(_, height) => height.over(whole(-250_000))
  })
}

// Whether the last image is on the screen, which is either at infinity or the last part.
pub spec fn is_in_focus(bench: Bench) -> Bool {
  if bench.has_distant_screen { return image(bench, bench.parts.size) is :infinity(_) }

  bench.parts.last() is some(screen)
    and image(bench, bench.parts.size) is :at(position, _)
    and position.top == screen.position * position.bottom
}

// One ray at `position` on a Bench, whose true height and slope are these divided by `scale`.
pub spec data BenchRay { position: Int, height: Int, slope: Int, scale: Int }

// Whether it meets the axis at the image, and its slope there is 1 over the image's height. For an
// image at infinity, it's parallel to the axis, at a height of -1 over the image's angle.
pub spec fn BenchRay.shows(self, shown: Image) -> Bool {
  opaque

  @scale != 0 and match shown {
    :at(position, height) => @slope != 0
      and @slope * height.top == @scale * height.bottom
      and @height * position.bottom == (@position * position.bottom - position.top) * @slope
    :infinity(angle) => @slope == 0 and @height * angle.top == -@scale * angle.bottom
  }
}

pub spec fn BenchRay.moved_to(self, position: Int) -> BenchRay {
  BenchRay { ..self, position, height: @height + (position - @position) * @slope }
}

pub spec fn BenchRay.bent(self, f: Int) -> BenchRay {
  BenchRay { ..self, height: @height * f, slope: @slope * f - @height, scale: @scale * f }
}

pub proof fn going_straight_keeps_image(ray: BenchRay, shown: Image, position: Int) {
  require ray.shows(shown)
  claim ray.moved_to(position).shows(shown)
}

pub proof fn bending_moves_image(before: BenchRay, shown: Image, f: Int) {
  require before.shows(shown), f != 0
  claim before.bent(f).shows(shown.through(before.position, f))

  after = before.bent(f)
  if shown is :at(position, height) {
    lead = (before.position - f) * position.bottom - position.top
    if lead == 0 { prove after.slope == 0 } else { prove after.slope != 0 }
  }
}

pub proof fn no_height_is_focus(ray: BenchRay, shown: Image) {
  require ray.shows(shown)
  claim (ray.height == 0)
    == (shown is :at(position, _) and position.top == ray.position * position.bottom)
}
