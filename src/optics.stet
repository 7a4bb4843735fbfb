// What the traced ray shows once every gap is known.

import big { Integer }
import ./exact
import ./rail { Mount }
import ./ray { Crossing }
import ./surd { Surd }

// A part, and the ray as it leaves it.
pub data Station { mount: Mount, ray: Crossing }

pub type Kind =
  | real
  | virtual
  | on_lens
  | intercepted  // It would be real, but the light reaches another lens first.

// The distance is from the lens, and the magnification is from the object, through every lens so
// far. That's negative if the image is inverted.
pub data Finite { position: Surd, distance: Surd, magnification: Surd, kind: Kind }

pub type Image = finite(Finite) | at_infinity

fn image_kind(distance: Surd, position: Surd, next_lens: Surd?) -> Kind {
  match distance.sign() {
    -1 => :virtual
    0 => :on_lens
    else => {
      is_past_next = next_lens is some(next) and position.sub(next).sign() > 0
      if is_past_next { :intercepted } else { :real }
    }
  }
}

// Whether the image is where the ray that leaves `lens` meets the axis, and is magnified by as much
// as the ray's slope has been reduced.
pub spec fn Image.is_formed_by(self, lens: Crossing) -> Bool {
  slope = lens.slope.value()
  :finite(image) = self else return slope.sign() == 0
  slope.sign() != 0
    and image.distance.value().times(slope).is_same(lens.height.value().neg())
    and image.position.value() == lens.position.value().plus(image.distance.value())
    and image.magnification.value().times(slope).is_same(exact.whole(1))
}

fn image_after(lens: Crossing, next_lens: Surd?) -> Image {
  claim result.is_formed_by(lens)
  claim (result is :at_infinity) == (lens.slope.excess(0) == 0)

  distance = lens.distance_to_axis() else return :at_infinity
  position = lens.position.add(distance)

  // An image's height times the ray's slope there is the same for every image, and for the object.
  magnification = Surd.of(Integer.from_int(1)).div(lens.slope) else panic("the ray isn't parallel")
  :finite(Finite {
    position,
    distance,
    magnification,
    kind: image_kind(distance, position, next_lens),
  })
}

// Returns each lens, with the image that it forms. `further_lens` is the position of the first lens
// beyond these stations.
pub fn images(stations: [Station], further_lens: Surd?) -> List<(Mount, Image)> {
  spec formers = stations.filter(station => station.mount.part is :lens(_))
  claim result.size == formers.size
  claim every at, lens in formers {
    result[at].0 == lens.mount and result[at].1.is_formed_by(lens.ray)
  }

  lenses = stations.filter(station => station.mount.part is :lens(_))
  var found = List<(Mount, Image)>()
  for at, lens in lenses {
    next_lens = lenses.get(at + 1)?.ray.position else further_lens
    found.push((lens.mount, image_after(lens.ray, next_lens)))
  }

  found
}

// Returns the opening that passes the narrowest cone of light from the foot of the object, or all
// of them if there's a tie. That's the one that the ray fills the most. An opening at the object or
// at an image passes every cone, so it's never a stop.
pub fn aperture_stops(stations: [Station]) -> List<Mount> {
  var stops = List<Mount>(), fullest = Surd.of(Integer.from_int(0))
  for station in stations {
    :opening(diameter) = station.mount.part else continue
    if station.ray.height.sign() == 0 { continue }

    filled = station.ray.height.abs().mul(Surd.fraction(Integer.from_int(1), diameter))
    order = filled.sub(fullest).sign()
    if order > 0 {
      stops.clear()
      fullest = filled
    }

    if order >= 0 { stops.push(station.mount) }
  }

  stops
}
