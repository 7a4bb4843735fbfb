// Traces one ray, close to the axis, through thin lenses. It leaves the foot of the object with a
// slope of 1, or comes from a distant one at a height of 1, parallel to the axis. That ray is
// enough: it meets the axis at each image, its slope there gives the magnification, and every other
// ray from that point is a multiple of it.

part proofs/ray, promises/ray

import big { Integer }
import ./exact
import ./layout { Bench, FocalLength, Layout }
import ./length { Length }
import ./quadratic { Quadratic }
import ./rail { Rail, Slide }
import ./surd { Surd }
import ./thin_lens { BenchRay }

// The ray at one position, in terms of the unknown gap. Its true height and slope are these divided
// by `scale`, which keeps them whole numbers.
pub data Ray { position: Quadratic, height: Quadratic, slope: Quadratic, scale: Integer }

// The ray as it leaves a part, once the gap is known.
pub data Crossing { position: Surd, height: Surd, slope: Surd }

pub spec fn Ray.with_gap(self, gap: Length) -> BenchRay {
  opaque

  BenchRay {
    position: @position.value(gap),
    height: @height.value(gap),
    slope: @slope.value(gap),
    scale: @scale.value(),
  }
}

fn Ray.travel_to(edit self, position: Quadratic) {
  // Between parts, it goes straight.
  claim @position == position and @slope == old @slope and @scale == old @scale
  claim every x: Integer {
    @height.value(x) - (old @height).value(x)
      == (position.value(x) - (old @position).value(x)) * @slope.value(x)
  }

  claim every gap: Length {
    @with_gap(gap) == (old self).with_gap(gap).moved_to(position.value(gap))
  }

  @height = @height.add(position.sub(@position).mul(@slope))
  @position = position
}

fn Ray.refract(edit self, focal_length: FocalLength) {
  // A thin lens leaves its true height alone, and obeys 1/v - 1/u = 1/f, where the ray meets the
  // axis at u = -height/slope as it comes in, and at v as it goes out.
  claim @position == old @position and @scale.is_zero() == (old @scale).is_zero()
  claim every x: Integer {
    @height.value(x) * (old @scale).value() == (old @height).value(x) * @scale.value()
  }

  claim every x: Integer {
    focal_length.value()
        * ((old @slope).value(x) * @height.value(x) - @slope.value(x) * (old @height).value(x))
      == (old @height).value(x) * @height.value(x)
  }

  // That equation says nothing of a ray through the lens's center, which isn't bent.
  claim every x: Integer {
    if @height.value(x) == 0 {
      @slope.value(x) * (old @scale).value() == (old @slope).value(x) * @scale.value()
    }
  }

  claim every gap: Length {
    @with_gap(gap) == (old self).with_gap(gap).bent(focal_length.value())
  }

  @slope = @slope.scaled(focal_length).sub(@height)
  @height = @height.scaled(focal_length)
  @scale = @scale.mul(focal_length)
}

// Whether it's the same ray, however long the unknown gap is.
pub fn Ray.is_fixed(self) -> Bool {
  claim if result {
    every a: Length {
      every b: Length { @with_gap(a) == @with_gap(b) }
    }
  }

  @position.degree() == 0 and @height.degree() == 0 and @slope.degree() == 0
}

// Whether this ray is at the bench's part `at`, and shows the image that the textbook has there.
pub spec fn Ray.leaves(self, bench: Bench, at: Int, gap: Length) -> Bool {
  0 <= at < bench.parts.size
    and @with_gap(gap).position == bench.parts[at].position
    and @with_gap(gap).shows(thin_lens.image(bench, at + 1))
}

// Whether these leave the layout's parts in turn, whatever length the unknown gap has.
pub spec fn are_traced_in(rays: [Ray], layout: Layout) -> Bool {
  every gap: Length {
    every at, traced in rays { traced.leaves(layout.with_gap(gap.value()), at, gap) }
  }
}

// Returns the ray as it leaves each mount. Only the gaps at the two ends of the slide depend on the
// unknown, so nothing here is more than quadratic in it.
pub fn follow(rail: Rail, slide: Slide?) -> List<Ray> {
  claim result.size == rail.mounts.size
  claim every gap: Length {
    every at, ray in result { ray.leaves(rail.with_gap(slide, gap.value()), at, gap) }
  }

  (height, slope) = if rail.object.is_distant() { (1, 0) } else { (0, 1) }
  var ray = Ray {
    position: Quadratic.fixed(rail.object.origin()),
    height: Quadratic.fixed(Integer.from_int(height)),
    slope: Quadratic.fixed(Integer.from_int(slope)),
    scale: Integer.from_int(1),
  }

  var rays = List<Ray>()
  for at, mount in rail.mounts {
    invariant every gap: Length {
      ray.with_gap(gap).shows(thin_lens.image(rail.with_gap(slide, gap.value()), at))
    }

    position = if slide is some(moving) and moving.has(at) {
      Quadratic.unknown_plus(mount.position)
    } else {
      Quadratic.fixed(mount.position)
    }

    spec before = ray
    ray.travel_to(position)
    spec arriving = ray
    if mount.part is :lens(focal_length) { ray.refract(focal_length) }
    prove every gap: Length { ray.leaves(rail.with_gap(slide, gap.value()), at, gap) } by {
      shown = thin_lens.image(rail.with_gap(slide, gap.value()), at)
      thin_lens.going_straight_keeps_image(before.with_gap(gap), shown, position.value(gap))
      if mount.part is :lens(focal_length) {
        thin_lens.bending_moves_image(arriving.with_gap(gap), shown, focal_length.value())
      }
    }

    rays.push(ray)
  }

  rays
}

// Whether `crossing` is this ray at the exact gap, with its true height and slope.
pub spec fn Ray.gives(self, gap: Surd, crossing: Crossing) -> Bool {
  scale = exact.whole(@scale.value())
  crossing.position.value().is_same(@position.exact_value(gap.value()))
    and crossing.height.value().times(scale).is_same(@height.exact_value(gap.value()))
    and crossing.slope.value().times(scale).is_same(@slope.exact_value(gap.value()))
}

pub fn Ray.at(self, gap: Surd) -> Crossing {
  claim @gives(gap, result)
  claim result.height.value().has_radicand(gap.radicand.value())

  unscale = Surd.fraction(Integer.from_int(1), @scale)
  (height, slope) = (@height.at(gap), @slope.at(gap))
  proof exact.unscaling_is_undone(height.value(), @scale.value(), @height.exact_value(gap.value()))
  proof exact.unscaling_is_undone(slope.value(), @scale.value(), @slope.exact_value(gap.value()))
  Crossing { position: @position.at(gap), height: height.mul(unscale), slope: slope.mul(unscale) }
}

pub spec fn Crossing.matches(self, ray: BenchRay) -> Bool {
  @position.value().is_fraction(ray.position, 1)
    and @height.value().is_fraction(ray.height, ray.scale)
    and @slope.value().is_fraction(ray.slope, ray.scale)
}

// Returns how far ahead the ray meets the axis, which is negative if it only seems to come from
// there. Returns none if it's parallel to the axis.
pub fn Crossing.distance_to_axis(self) -> Surd? { @height.neg().div(@slope) }

// Whether it's at the bench's last part, and shows the textbook's last image.
pub spec fn Crossing.ends(self, bench: Bench) -> Bool {
  bench.parts.last() is some(last) and any ray: BenchRay {
    @matches(ray)
      and ray.position == last.position
      and ray.shows(thin_lens.image(bench, bench.parts.size))
  }
}

// Returns the ray as it leaves the last mount, with every part where the rail has it.
pub fn last_crossing(rail: Rail) -> Crossing {
  claim result.ends(rail.with_gap(none, 0))

  traced = follow(rail, none).last() else panic("a layout has a part")
  zero_gap = Integer.from_int(0)
  crossing = traced.at(Surd.of(zero_gap))
  proof crossing_matches_ray(traced, Surd.of(zero_gap), zero_gap, crossing)
  crossing
}
