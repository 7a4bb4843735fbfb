// Exact numbers for the textbook model. They share nothing with the program's, and are slow and
// plain: fractions in lowest terms, and rounding by a search.

import big { Integer }

type Fraction { top: Integer, bottom: Integer }

fn lowest_terms(top: Integer, bottom: Integer) -> Fraction {
  common = top.magnitude.gcd(bottom.magnitude).to_integer().mul_int(bottom.sign())
  Fraction { top: quotient(top, common), bottom: quotient(bottom, common) }
}

fn quotient(top: Integer, bottom: Integer) -> Integer {
  top.div_rem_floor(bottom)?.quotient else panic("divided by 0")
}

fn fraction(top: Int, bottom: Int = 1) -> Fraction {
  lowest_terms(Integer.from_int(top), Integer.from_int(bottom))
}

fn Fraction.plus(self, other: Fraction) -> Fraction {
  lowest_terms(@top.mul(other.bottom).add(other.top.mul(@bottom)), @bottom.mul(other.bottom))
}

fn Fraction.times(self, other: Fraction) -> Fraction {
  lowest_terms(@top.mul(other.top), @bottom.mul(other.bottom))
}

fn Fraction.neg(self) -> Fraction { Fraction { ..self, top: @top.neg() } }

// plain + multiple * √radicand. The numbers in one calculation have the same root, or none.
pub type Number { plain: Fraction, multiple: Fraction, radicand: Fraction }

fn rational(plain: Fraction) -> Number {
  Number { plain, multiple: fraction(0), radicand: fraction(0) }
}

pub fn number(top: Int, bottom: Int = 1) -> Number { rational(fraction(top, bottom)) }

pub fn Number.has_root(self) -> Bool { not @multiple.top.is_zero() }

pub fn Number.square_root(self) -> Number {
  require not @has_root(), @sign() >= 0

  root = lowest_terms(
    @plain.top.magnitude.sqrt().to_integer(),
    @plain.bottom.magnitude.sqrt().to_integer(),
  )

  if root.times(root) == @plain { return rational(root) }
  Number { plain: fraction(0), multiple: fraction(1), radicand: @plain }
}

pub fn Number.plus(self, other: Number) -> Number {
  Number {
    plain: @plain.plus(other.plain),
    multiple: @multiple.plus(other.multiple),
    radicand: if @has_root() { @radicand } else { other.radicand },
  }
}

pub fn Number.neg(self) -> Number {
  Number { ..self, plain: @plain.neg(), multiple: @multiple.neg() }
}

pub fn Number.minus(self, other: Number) -> Number { @plus(other.neg()) }

pub fn Number.times(self, other: Number) -> Number {
  if not @has_root() and not other.has_root() { return rational(@plain.times(other.plain)) }

  radicand = if @has_root() { @radicand } else { other.radicand }
  Number {
    plain: @plain.times(other.plain).plus(@multiple.times(other.multiple).times(radicand)),
    multiple: @plain.times(other.multiple).plus(@multiple.times(other.plain)),
    radicand,
  }
}

pub fn Number.over(self, other: Number) -> Number {
  require other.sign() != 0

  conjugate = Number { ..other, multiple: other.multiple.neg() }
  norm = other.times(conjugate).plain
  @times(conjugate).times(rational(lowest_terms(norm.bottom, norm.top)))
}

// That's the sign of whichever term is larger.
pub fn Number.sign(self) -> Int {
  if not @has_root() { return @plain.top.sign() }

  lead = @plain.times(@plain).plus(@multiple.times(@multiple).times(@radicand).neg())
  if lead.top.sign() > 0 { @plain.top.sign() } else { @multiple.top.sign() }
}

pub fn Number.abs(self) -> Number {
  if @sign() < 0 { @neg() } else { self }
}

pub fn Number.is_below(self, other: Number) -> Bool { @minus(other).sign() < 0 }

pub fn Number.is_same(self, other: Number) -> Bool { @minus(other).sign() == 0 }

// Rounds a number that isn't negative down, a bit at a time.
fn Number.whole_part(self) -> Integer {
  if not @has_root() { return quotient(@plain.top, @plain.bottom) }

  var bit = number(1), whole = number(0)
  while bit.is_below(self) { bit = bit.plus(bit) }
  while not bit.is_below(number(1)) {
    if not @is_below(whole.plus(bit)) { whole = whole.plus(bit) }
    bit = bit.times(number(1, 2))
  }

  whole.plain.top
}

fn power_of_ten(places: Size) -> Number {
  rational(Fraction { top: Integer.from_int(10).pow(places), bottom: Integer.from_int(1) })
}

// A half goes away from 0.
pub fn Number.rounded(self, places: Size = 3) -> Number {
  units = @abs().times(power_of_ten(places)).plus(number(1, 2)).whole_part()
  rational(lowest_terms(units.mul_int(@sign()), Integer.from_int(10).pow(places)))
}

// Rounds, and writes the digits by long division.
pub fn Number.printed(self, places: Size = 3) -> Text {
  var rest = @rounded(places)
  var text = if rest.sign() < 0 { "-" } else { "" }
  rest = rest.abs()
  for at in 0..=places {
    if at > 0 and rest.sign() == 0 { break }
    if at == 1 { text.add(".") }
    digits = rest.whole_part()
    text.add(digits.decimal())
    rest = rest.minus(rational(lowest_terms(digits, Integer.from_int(1)))).times(number(10))
  }

  text
}

expect number(-1, 2000).printed() == "-0.001"
expect number(-1, 2001).printed() == "0"
expect number(12_050, 1000).printed() == "12.05"
expect number(9, 4).square_root().is_same(number(3, 2))
expect number(2).square_root().neg().printed(6) == "-1.414214"
expect number(2).over(number(5).square_root().minus(number(1))).printed() == "1.618"
