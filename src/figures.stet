// Prints the sizes that are worked out, such as magnifications, heights and a beam's width.

import big { Integer }
import ./length
import ./surd { Surd }

const significant_digits = 3

// A tiny image is given more decimal places than usual, so that it isn't shown as having no size.
pub fn size_text(size: Surd) -> Text {
  inverse = Surd.of(Integer.from_int(1)).div(size.abs()) else panic("an image has a size")

  // The size's first digit is as many places after the point as its inverse has digits before it.
  decimals = max(length.places, inverse.floor().decimal().size + significant_digits - 1)
  units = size.mul(Surd.of(Integer.from_int(10).pow(decimals))).rounded()
  length.decimal_text(units, decimals)
}

// Takes micrometers, and writes millimeters.
pub fn extent_text(extent: Surd) -> Text {
  size_text(extent.mul(Surd.fraction(Integer.from_int(1), Integer.from_int(10).pow(length.places))))
}
