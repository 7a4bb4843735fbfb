// Traces one ray, close to the axis, through thin lenses. It leaves the foot of the object with a
// slope of 1. That ray is enough: it meets the axis at each image, its slope there gives the
// magnification, and every other ray from that point is a multiple of it.

import big { Integer }
import ./exact
import ./layout { FocalLength }
import ./quadratic { Quadratic }
import ./rail { Rail, Slide }
import ./surd { Surd }

// The ray at one position, in terms of the unknown gap. Its true height and slope are these divided
// by `scale`, which keeps them whole numbers.
pub data Ray { position: Quadratic, height: Quadratic, slope: Quadratic, scale: Integer }

// The ray as it leaves a part, once the gap is known.
pub data Crossing { position: Surd, height: Surd, slope: Surd }

fn Ray.travel_to(edit self, position: Quadratic) {
  // Between parts, it goes straight.
  claim @position == position and @slope == old @slope and @scale == old @scale
  claim every x: Int {
    @height.value(x) - (old @height).value(x)
      == (position.value(x) - (old @position).value(x)) * @slope.value(x)
  }

  @height = @height.add(position.sub(@position).mul(@slope))
  @position = position
}

fn Ray.refract(edit self, focal_length: FocalLength) {
  // A thin lens leaves its true height alone, and obeys 1/v - 1/u = 1/f, where the ray meets the
  // axis at u = -height/slope as it comes in, and at v as it goes out.
  claim @position == old @position and @scale.is_zero() == (old @scale).is_zero()
  claim every x: Int {
    @height.value(x) * (old @scale).value() == (old @height).value(x) * @scale.value()
  }

  claim every x: Int {
    focal_length.value()
        * ((old @slope).value(x) * @height.value(x) - @slope.value(x) * (old @height).value(x))
      == (old @height).value(x) * @height.value(x)
  }

  // That equation says nothing of a ray through the lens's center, which isn't bent.
  claim every x: Int {
    if @height.value(x) == 0 {
      @slope.value(x) * (old @scale).value() == (old @slope).value(x) * @scale.value()
    }
  }

  @slope = @slope.scaled(focal_length).sub(@height)
  @height = @height.scaled(focal_length)
  @scale = @scale.mul(focal_length)
}

// Returns the ray as it leaves each mount. Only the gaps at the two ends of the slide depend on the
// unknown, so nothing here is more than quadratic in it.
pub fn follow(rail: Rail, slide: Slide?) -> List<Ray> {
  var ray = Ray {
    position: Quadratic.fixed(rail.object.position),
    height: Quadratic.fixed(Integer.from_int(0)),
    slope: Quadratic.fixed(Integer.from_int(1)),
    scale: Integer.from_int(1),
  }

  var rays = List<Ray>()
  for at, mount in rail.mounts {
    position = if slide is some(moving) and moving.has(at) {
      Quadratic.unknown_plus(mount.position)
    } else {
      Quadratic.fixed(mount.position)
    }

    ray.travel_to(position)
    if mount.part is :lens(focal_length) { ray.refract(focal_length) }
    rays.push(ray)
  }

  rays
}

// Whether `crossing` is this ray at the exact gap, with its true height and slope.
pub spec fn Ray.gives(self, gap: Surd, crossing: Crossing) -> Bool {
  scale = exact.whole(@scale.value())
  crossing.position.value().is_same(@position.exact_value(gap.value()))
    and crossing.height.value().times(scale).is_same(@height.exact_value(gap.value()))
    and crossing.slope.value().times(scale).is_same(@slope.exact_value(gap.value()))
}

pub fn Ray.at(self, gap: Surd) -> Crossing {
  claim @gives(gap, result)
  claim result.height.value().has_radicand(gap.radicand.value())

  unscale = Surd.fraction(Integer.from_int(1), @scale)
  (height, slope) = (@height.at(gap), @slope.at(gap))
  proof exact.unscaling_is_undone(height.value(), @scale.value(), @height.exact_value(gap.value()))
  proof exact.unscaling_is_undone(slope.value(), @scale.value(), @slope.exact_value(gap.value()))
  Crossing { position: @position.at(gap), height: height.mul(unscale), slope: slope.mul(unscale) }
}

// Returns how far ahead the ray meets the axis, which is negative if it only seems to come from
// there. Returns none if it's parallel to the axis.
pub fn Crossing.distance_to_axis(self) -> Surd? { @height.neg().div(@slope) }
