// What the traced ray shows at a given gap: the images, the stops and the width of the light.

part proofs/optics, promises/optics

import big { Integer }
import ./exact { Exact }
import ./layout { Object }
import ./length { Length }
import ./rail { Mount, Rail, Slide }
import ./ray { Crossing, Ray }
import ./surd { Surd }
import ./thin_lens

// A near object is compared with itself seen from this far off.
pub const near_point_micrometers = 250_000

const microradians_per_radian = 1_000_000

// A part, and the ray as it leaves it.
pub data Station { mount: Mount, ray: Crossing }

pub fn stations_of(mounts: [Mount], rays: [Ray], gap: Surd) -> List<Station> {
  claim result.size == mounts.size and have_one_root(result)
  claim every at, station in result {
    station.mount == mounts[at]
      and rays[at].gives(gap, station.ray)
      and station.ray.height.value().has_radicand(gap.radicand.value())
  }

  List.filled_by(mounts.size, at => Station { mount: mounts[at], ray: rays[at].at(gap) })
}

pub type Kind =
  | real
  | virtual
  | on_lens
  | intercepted   // It would be real, but the light reaches another lens first.
  | real_if_wide  // It's intercepted unless the unknown gap is wide enough.

// Where along the rail a lens can be. With no `farthest`, nothing holds it back.
pub data Span { nearest: Surd, farthest: Surd? }

fn Station.span(self) -> Span { Span { nearest: @ray.position, farthest: @ray.position } }

// Returns where the first lens after the unknown gap can be, if there is such a lens.
pub fn next_lens_span(closed: Rail, slide: Slide) -> Span? {
  at = slide.first + try closed.mounts[slide.first..].find_where(mount => mount.part is :lens(_))
  nearest = Surd.of(closed.mounts[at].position)
  room = closed.room(slide) else return Span { nearest, farthest: none }
  Span { nearest, farthest: Surd.of(closed.moved(slide, room).mounts[at].position) }
}

// The distance is from the lens. The relative height is the image's height over the object's size,
// and is negative if the image is inverted. A near object's size is a height, which makes that the
// magnification. A distant one's is an angle, in radians.
pub data Finite { position: Surd, distance: Surd, relative_height: Surd, kind: Kind }

// For a distant object's image, returns the effective focal length of all the lenses so far.
pub fn Finite.combined_focal_length(self) -> Surd { @relative_height.neg() }

// Returns none unless the object has a size. It's positive, whichever way up the image is.
pub fn Finite.height(self, object: Object) -> Surd? {
  size = try object.size
  unit = Integer.from_int(if object.is_distant() { microradians_per_radian } else { 1 })
  Surd.fraction(size, unit).mul(@relative_height.abs())
}

pub type Image = finite(Finite) | at_infinity

fn image_kind(distance: Surd, position: Surd, next_lens: Span?) -> Kind {
  match distance.sign() {
    -1 => :virtual
    0 => :on_lens
    else => {
      next = next_lens else return :real
      if position.sub(next.nearest).sign() <= 0 { return :real }

      is_always_past = next.farthest is some(farthest) and position.sub(farthest).sign() > 0
      if is_always_past { :intercepted } else { :real_if_wide }
    }
  }
}

// Whether the image is where the ray that leaves `lens` meets the axis, and is magnified by as much
// as the ray's slope has been reduced.
pub spec fn Image.is_formed_by(self, lens: Crossing) -> Bool {
  slope = lens.slope.value()
  :finite(image) = self else return slope.sign() == 0
  slope.sign() != 0
    and image.distance.value().times(slope).is_same(lens.height.value().neg())
    and image.position.value() == lens.position.value().plus(image.distance.value())
    and image.relative_height.value().times(slope).is_same(exact.whole(1))
}

fn image_after(lens: Crossing, next_lens: Span?) -> Image {
  claim result.is_formed_by(lens)
  claim (result is :at_infinity) == (lens.slope.excess(0) == 0)

  distance = lens.distance_to_axis() else return :at_infinity
  position = lens.position.add(distance)

  // An image's height times the ray's slope there is the same for every image, and for the object.
  relative_height =
    Surd.of(Integer.from_int(1)).div(lens.slope) else panic("the ray isn't parallel")
  :finite(Finite {
    position,
    distance,
    relative_height,
    kind: image_kind(distance, position, next_lens),
  })
}

// Returns each lens, with the image that it forms. `further_lens` is where the first lens beyond
// these stations can be.
pub fn images(stations: [Station], further_lens: Span? = none) -> List<(Mount, Image)> {
  spec formers = stations.filter(station => station.mount.part is :lens(_))
  claim result.size == formers.size
  claim every at, lens in formers {
    result[at].0 == lens.mount and result[at].1.is_formed_by(lens.ray)
  }

  lenses = stations.filter(station => station.mount.part is :lens(_))
  var found = List<(Mount, Image)>()
  for at, lens in lenses {
    next_lens = lenses.get(at + 1).map(next => next.span()) else further_lens
    found.push((lens.mount, image_after(lens.ray, next_lens)))
  }

  found
}

// How much of an opening's diameter the ray's height takes up. As the cone of light widens, that
// grows in proportion at every opening, so the fullest is the first to cut any off.
pub spec fn Station.fill(self) -> Exact {
  opaque

  claim result.multiple == 0
    or (@ray.height.multiple.value() != 0 and result.radicand == @ray.height.radicand.value())

  :opening(diameter) = @mount.part else return exact.whole(0)
  @ray.height.value().abs().times(exact.fraction(1, diameter.value()))
}

// Whether this is an opening that the ray doesn't pass through the middle of.
pub spec fn Station.can_cut_light(self) -> Bool {
  @mount.part is :opening(_) and @ray.height.value().sign() != 0
}

// This is so if they're all for the same gap.
pub spec fn have_one_root(stations: [Station]) -> Bool {
  every a in stations {
    every b in stations { a.fill().shares_root(b.fill()) }
  }
}

pub spec fn is_stop(station: Station, stations: [Station]) -> Bool {
  station.can_cut_light() and every other in stations {
    if other.can_cut_light() { station.fill().compare(other.fill()) >= 0 }
  }
}

// Returns the opening that passes the narrowest cone or parallel beam from the foot of the object,
// or all of them if there's a tie. That's the one that the ray fills the most. An opening at the
// object or at an image passes every cone, so it's never a stop.
pub fn aperture_stops(stations: [Station]) -> List<Station> {
  proved require have_one_root(stations)
  claim every stop in result { stations.has(stop) and is_stop(stop, stations) }
  claim every station in stations {
    if is_stop(station, stations) { result.has(station) }
  }

  claim result.is_empty() == every station in stations { not station.can_cut_light() }

  var stops = List<Station>(), fullest = Surd.zero()
  for at, station in stations {
    invariant are_fullest(stops, fullest.value(), stations, at)

    :opening(diameter) = station.mount.part else continue
    if station.ray.height.sign() == 0 { continue }

    filled = station.ray.height.abs().mul(Surd.fraction(Integer.from_int(1), diameter))
    order = filled.sub(fullest).sign()
    proof next_opening(stops, fullest.value(), stations, at)
    if order > 0 {
      stops.clear()
      fullest = filled
    }

    if order >= 0 { stops.push(station) }
  }

  proof fullest_are_stops(stops, fullest.value(), stations)
  stops
}

// Whether this is an opening that's exactly at the object or at an image.
pub fn Station.is_field_stop(self) -> Bool {
  // No opening is overlooked: it's either weighed as the aperture stop, or it's a field stop.
  claim result == (@mount.part is :opening(_) and not @can_cut_light())

  @mount.part is :opening(_) and @ray.height.sign() == 0
}

// Whether light that's `width` times as wide as the traced ray is high gets through this part.
pub spec fn Station.passes(self, width: Exact) -> Bool {
  exact.whole(1).compare(width.times(@fill())) >= 0
}

// The light that just fills `stop` is this many times as wide as the traced ray is high, all along
// the rail.
pub fn spread(stop: Station) -> Surd {
  claim result.value().times(stop.fill()).is_same(exact.whole(1))
  claim result.value().has_radicand(stop.ray.height.radicand.value())

  :opening(diameter) = stop.mount.part else panic("a stop is an opening")
  height = stop.ray.height.abs()
  width = Surd.of(diameter).div(height) else panic("a stop isn't at an image")
  proof exact.share_is_whole(width.value(), height.value(), diameter.value())
  width
}

// Returns the diameter, before the first part, of the widest parallel beam that gets through
// `stop`. Returns none for a near object, whose light comes in as a cone.
pub fn beam_in(object: Object, stop: Station) -> Surd? {
  claim (result is not none) == (object.place is :infinity)
  claim if result is some(diameter) { diameter == spread(stop) }

  // A distant object's ray comes in at a height of 1.
  if object.is_distant() { some(spread(stop)) } else { none }
}

// Returns the diameter at `last` of the light from the object's foot that just fills `stop`.
pub fn beam_out(stop: Station, last: Crossing) -> Surd {
  claim result.value() == spread(stop).value().times(last.height.value().abs())

  spread(stop).mul(last.height.abs())
}

// Returns none unless the light leaves parallel. It's negative if the image is inverted.
pub fn angular_magnification(object: Object, last: Crossing) -> Surd? {
  claim (result is none) == (last.slope.value().sign() != 0)
  claim if result is some(power) {
    unaided = if object.place is :infinity { 1 } else { 250_000 }
    power.value().times(last.height.value()).is_same(exact.whole(unaided))
      and power.value().has_radicand(last.height.radicand.value())
  }

  if last.slope.sign() != 0 { return none }

  // A beam's angle grows by as much as its width shrinks. Left alone, the ray would meet the eye at
  // this height.
  unaided = Integer.from_int(if object.is_distant() { 1 } else { near_point_micrometers })
  Surd.of(unaided).div(last.height) else panic("the ray isn't the axis")
}
