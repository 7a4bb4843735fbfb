// Lengths are written in millimeters, and kept exactly, as whole micrometers.

import big { Integer }

// The decimal places of a millimeter that a Length holds.
pub const places = 3

pub type Length = Integer
pub type Distance = Length where not it.negative

pub type Unreadable = not_a_number | too_fine

// Reads millimeters, such as 150, +12.5 or -.25.
pub fn read(text: Str) -> Length {
  is_negative = text.starts_with("-")
  unsigned = text.strip_prefix("-") else text.trim_prefix("+")
  (whole, after_point) = unsigned.cut('.')
  fraction = after_point else ""
  digits = "{whole}{fraction}"
  if digits.is_empty() or not digits.bytes.all(byte => byte.is_digit()) {
    fail Unreadable.not_a_number
  }

  (kept, finer) = (fraction.first_bytes(places), fraction.bytes[min(places, fraction.size)..])
  if finer.any(digit => digit != '0') { fail Unreadable.too_fine }

  micrometers = "{whole}{kept.pad_end(places, '0')}"
  size = Integer.parse_decimal(micrometers, micrometers.size) else panic("these are all digits")
  if is_negative { size.neg() } else { size }
}

// Writes millimeters, with no trailing zeros.
pub fn text(length: Length) -> Text { decimal_text(length, places) }

// The same, with a plus sign before a positive length.
pub fn signed_text(length: Length) -> Text {
  if length.sign() > 0 { "+{text(length)}" } else { text(length) }
}

// Writes `units` / 10^`decimals`, with no trailing zeros.
pub fn decimal_text(units: Integer, decimals: Size) -> Text {
  digits = units.abs().decimal().pad_start(decimals + 1, '0')
  point = digits.size - decimals
  sign = if units.negative { "-" } else { "" }
  last = digits[point..].bytes.find_last_where(digit => digit != '0')
    else return "{sign}{digits[..point]}"
  "{sign}{digits[..point]}.{digits[point..point + last + 1]}"
}
