// A plain model for the tests, which shares nothing with the program. It traces no rays. As a
// student would, it takes each image as the next lens's object, in exact millimeters.

import ./textbook_number { Number, number }

pub data Lens { position: Number, focal_length: Number }

// An angle is the slope of the light from the image's top.
pub type Image = at(position: Number, height: Number) | infinity(angle: Number)

// A near object is 1 high.
pub fn near_object(position: Number = number(0)) -> Image { :at(position, number(1)) }

// A distant one looks 1 high for each unit of distance, so the light from its top slopes down.
pub fn distant_object() -> Image { :infinity(number(-1)) }

pub fn Image.is_same(self, other: Image) -> Bool {
  match self {
    :at(position, height) => other is :at(other_position, other_height)
      and position.is_same(other_position)
      and height.is_same(other_height)
    :infinity(angle) => other is :infinity(other_angle) and angle.is_same(other_angle)
  }
}

pub fn image_through(object: Image, lenses: [Lens]) -> Image {
  var image = object
  for lens in lenses {
    f = lens.focal_length
    image = match image {
      :infinity(angle) => :at(lens.position.plus(f), angle.times(f))
      :at(position, height) => {
        u = lens.position.minus(position)
        if u.minus(f).sign() == 0 {
          :infinity(height.over(f).neg())
        } else {
          // 1/u + 1/v = 1/f, and the magnification is -v/u.
          v = u.times(f).over(u.minus(f))
          :at(lens.position.plus(v), height.times(f).over(f.minus(u)))
        }
      }
    }
  }

  image
}

// Returns the image of an opening in the lenses that are before it, with the rail turned round.
fn seen_from_front(position: Number, lenses: [Lens]) -> Image {
  backward = lenses.reversed().map(lens => Lens { ..lens, position: lens.position.neg() })
  image_through(near_object(position.neg()), backward)
}

// Returns the widest parallel beam that an opening passes, through the lenses that are before it.
// Returns none if it's imaged to infinity, and so passes them all.
pub fn widest_beam(position: Number, diameter: Number, lenses: [Lens]) -> Number? {
  :at(_, height) = seen_from_front(position, lenses) else return none
  diameter.times(height).abs()
}

// Returns how large an opening looks from an object at 0, through the lenses that are before it.
// Returns none if it's imaged onto the object itself.
pub fn apparent_size(position: Number, diameter: Number, lenses: [Lens]) -> Number? {
  match seen_from_front(position, lenses) {
    :infinity(angle) => diameter.times(angle).abs()
    :at(pupil, height) if pupil.sign() != 0 => diameter.times(height).over(pupil).abs()
    :at(_, _) => none
  }
}

// This is 0 if the screen is in focus. As a lens moves, it changes sign only by passing through 0.
// It's none while the image is at infinity.
pub fn focus_error(lenses: [Lens], screen: Number) -> Int? {
  :at(position, height) = image_through(near_object(), lenses) else return none
  screen.minus(position).sign() * height.sign()
}

// Returns how wide the patch of light on the screen is, for a fixed cone or beam from the object.
// It's negative once the light has turned over.
pub fn blur(last_image: Image, screen: Number) -> Number {
  match last_image {
    :at(position, height) => screen.minus(position).over(height)
    :infinity(angle) => number(-1).over(angle)
  }
}

// The same for a screen at infinity, where the patch's size is an angle.
pub fn blur_at_infinity(last_image: Image) -> Number {
  match last_image {
    :at(_, height) => number(1).over(height)
    :infinity(_) => number(0)
  }
}
