// A plain model for the tests, which shares nothing with the program. It traces no rays. As a
// student would, it takes each image as the next lens's object, in exact millimeters.

import ./textbook_number { Number, number }

pub data Lens { position: Number, focal_length: Number }

// The object is 1 high.
pub type Image = at(position: Number, height: Number) | infinity(angle: Number)

pub fn Image.is_same(self, other: Image) -> Bool {
  match self {
    :at(position, height) => other is :at(other_position, other_height)
      and position.is_same(other_position)
      and height.is_same(other_height)
    :infinity(angle) => other is :infinity(other_angle) and angle.is_same(other_angle)
  }
}

pub fn image_through(object_position: Number, lenses: [Lens]) -> Image {
  var image = Image.at(object_position, number(1))
  for lens in lenses {
    f = lens.focal_length
    image = match image {
      :infinity(angle) => :at(lens.position.plus(f), angle.times(f))
      :at(position, height) => {
        u = lens.position.minus(position)
        if u.minus(f).sign() == 0 {
          :infinity(height.over(f).neg())
        } else {
          // 1/u + 1/v = 1/f, and the magnification is -v/u.
          v = u.times(f).over(u.minus(f))
          :at(lens.position.plus(v), height.times(f).over(f.minus(u)))
        }
      }
    }
  }

  image
}

// Returns how large an opening looks from an object at 0, through the lenses that are before it.
// Returns none if it's imaged onto the object itself.
pub fn apparent_size(position: Number, diameter: Number, lenses: [Lens]) -> Number? {
  backward = lenses.reversed().map(lens => Lens { ..lens, position: lens.position.neg() })
  match image_through(position.neg(), backward) {
    :infinity(angle) => diameter.times(angle).abs()
    :at(pupil, height) if pupil.sign() != 0 => diameter.times(height).over(pupil).abs()
    :at(_, _) => none
  }
}

// This is 0 if the screen is in focus. As a lens moves, it changes sign only by passing through 0.
// It's none while the image is at infinity.
pub fn focus_error(lenses: [Lens], screen: Number) -> Int? {
  :at(position, height) = image_through(number(0), lenses) else return none
  screen.minus(position).sign() * height.sign()
}

// Returns how wide the patch of light on the screen is, for a cone of a fixed angle at the object.
// It's negative once the cone has turned over.
pub fn blur(lenses: [Lens], screen: Number) -> Number {
  match image_through(number(0), lenses) {
    :at(position, height) => screen.minus(position).over(height)
    :infinity(angle) => number(-1).over(angle)
  }
}
