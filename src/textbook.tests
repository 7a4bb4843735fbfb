// A plain model for the tests, which shares nothing with the program. It traces no rays. As a
// student would, it takes each image as the next lens's object, in exact fractions of a millimeter.

import big { Integer }

pub type Fraction { top: Integer, bottom: Integer }

pub fn fraction(top: Int, bottom: Int = 1) -> Fraction {
  Fraction { top: Integer.from_int(top), bottom: Integer.from_int(bottom) }
}

pub fn Fraction.plus(self, other: Fraction) -> Fraction {
  Fraction {
    top: @top.mul(other.bottom).add(other.top.mul(@bottom)),
    bottom: @bottom.mul(other.bottom),
  }
}

pub fn Fraction.times(self, other: Fraction) -> Fraction {
  Fraction { top: @top.mul(other.top), bottom: @bottom.mul(other.bottom) }
}

pub fn Fraction.minus(self, other: Fraction) -> Fraction { @plus(other.times(fraction(-1))) }

pub fn Fraction.over(self, other: Fraction) -> Fraction {
  require other.sign() != 0

  @times(Fraction { top: other.bottom, bottom: other.top })
}

pub fn Fraction.sign(self) -> Int { @top.sign() * @bottom.sign() }

pub fn Fraction.abs(self) -> Fraction { @times(fraction(@sign())) }

pub data Lens { position: Fraction, focal_length: Fraction }

// The object is 1 high.
pub type Image = at(position: Fraction, height: Fraction) | infinity(angle: Fraction)

pub fn image_through(object_position: Fraction, lenses: [Lens]) -> Image {
  var image = Image.at(object_position, fraction(1))
  for lens in lenses {
    f = lens.focal_length
    image = match image {
      :infinity(angle) => :at(lens.position.plus(f), angle.times(f))
      :at(position, height) => {
        u = lens.position.minus(position)
        if u.minus(f).sign() == 0 {
          :infinity(fraction(0).minus(height.over(f)))
        } else {
          // 1/u + 1/v = 1/f, and the magnification is -v/u.
          v = u.times(f).over(u.minus(f))
          :at(lens.position.plus(v), height.times(f).over(f.minus(u)))
        }
      }
    }
  }

  image
}

// Returns how large an opening looks from an object at 0, through the lenses that are before it.
// Returns none if it's imaged onto the object itself.
pub fn apparent_size(position: Fraction, diameter: Fraction, lenses: [Lens]) -> Fraction? {
  backward =
    lenses.reversed().map(lens => Lens { ..lens, position: fraction(0).minus(lens.position) })
  match image_through(fraction(0).minus(position), backward) {
    :infinity(angle) => diameter.times(angle).abs()
    :at(pupil, height) if pupil.sign() != 0 => diameter.times(height).over(pupil).abs()
    :at(_, _) => none
  }
}

// This is 0 if the screen is in focus. As a lens moves, it changes sign only by passing through 0.
// It's none while the image is at infinity.
pub fn focus_error(lenses: [Lens], screen: Fraction) -> Int? {
  :at(position, height) = image_through(fraction(0), lenses) else return none
  screen.minus(position).sign() * height.sign()
}
