// Exact numbers with one square root in them, which is what solving for a gap gives. With floats,
// rounding would decide whether an image is at infinity, or whether a gap of 0 is negative.

part proofs/surd

import big { Integer }
import ./exact { Exact, signed_square, signed_square_keeps_order }

pub type Natural = Integer where not it.negative
pub type Positive = Integer where not it.negative and not it.is_zero()

// The number (whole + multiple * √radicand) / denominator. It isn't kept in lowest terms, so `==`
// doesn't compare values. The radicand is 0, or else isn't a square, which `div` relies on.
pub type Surd {
  pub readonly whole: Integer,
  pub readonly multiple: Integer,
  pub readonly radicand: Natural,
  pub readonly denominator: Positive,
}

pub spec fn Surd.value(self) -> Exact {
  Exact {
    whole: @whole.value(),
    multiple: @multiple.value(),
    radicand: @radicand.value(),
    denominator: @denominator.value(),
  }
}

pub spec fn Surd.is_exactly(self, n: Integer) -> Bool { @value().is_same(exact.whole(n.value())) }

// Rounds down. The library's root isn't proved, so it's checked here.
fn square_root(square: Natural) -> Natural {
  claim result.value() * result.value() <= square.value()
  claim square.value() < (result.value() + 1) * (result.value() + 1)

  root = square.magnitude.sqrt().to_integer()
  next = root.add_int(1)
  if root.mul(root).compare(square) > 0 or next.mul(next).compare(square) <= 0 {
    panic("big's square root is wrong")
  }

  root
}

pub fn Surd.fraction(numerator: Integer, denominator: Integer) -> Surd {
  require not denominator.is_zero()
  claim result.value() == exact.fraction(numerator.value(), denominator.value())

  zero = Integer.from_int(0)
  from_parts(numerator, zero, zero, denominator)
}

pub fn Surd.of(whole: Integer) -> Surd { Surd.fraction(whole, Integer.from_int(1)) }

pub fn Surd.zero() -> Surd { Surd.of(Integer.from_int(0)) }

// Whether this is (whole ± √radicand) / denominator, with the root either worked out or kept.
pub spec fn Surd.is_plus_or_minus(self, whole: Int, radicand: Int, denominator: Int) -> Bool {
  offset = @whole.value() - whole
  @denominator.value() == denominator
    and if @multiple.value() == 0 {
      offset * offset == radicand
    } else {
      offset == 0 and @multiple.value().abs() == 1 and @radicand.value() == radicand
    }
}

// Returns (whole - √radicand) / denominator and (whole + √radicand) / denominator.
pub fn Surd.plus_or_minus(
  whole: Integer,
  radicand: Natural,
  denominator: Positive,
) -> (Surd, Surd) {
  claim result.0.is_plus_or_minus(whole.value(), radicand.value(), denominator.value())
  claim result.1.is_plus_or_minus(whole.value(), radicand.value(), denominator.value())
  claim if radicand.value() > 0 {
    result.0.differs_from(result.1)
  } else {
    result.0.value() == result.1.value()
  }

  claim every n: Integer {
    offset = n.value() * denominator.value() - whole.value()
    if offset * offset == radicand.value() { result.0.is_exactly(n) or result.1.is_exactly(n) }
  }

  root = square_root(radicand)
  prove every n: Integer {
    offset = n.value() * denominator.value() - whole.value()
    if offset * offset == radicand.value() { offset.abs() == root.value() }
  }

  if root.mul(root).compare(radicand) == 0 {
    (Surd.fraction(whole.sub(root), denominator), Surd.fraction(whole.add(root), denominator))
  } else {
    (
      Surd { whole, multiple: Integer.from_int(-1), radicand, denominator },
      Surd { whole, multiple: Integer.from_int(1), radicand, denominator },
    )
  }
}

fn from_parts(whole: Integer, multiple: Integer, radicand: Natural, denominator: Integer) -> Surd {
  require not denominator.is_zero()

  if denominator.negative {
    Surd { whole: whole.neg(), multiple: multiple.neg(), radicand, denominator: denominator.neg() }
  } else {
    Surd { whole, multiple, radicand, denominator }
  }
}

// Returns the same square root that both numbers have, unless one is a plain fraction.
fn shared_radicand(a: Surd, b: Surd) -> Natural {
  require a.multiple.is_zero() or b.multiple.is_zero() or a.radicand == b.radicand

  if a.multiple.is_zero() { b.radicand } else { a.radicand }
}

pub fn Surd.neg(self) -> Surd {
  claim result.value() == @value().neg()

  Surd { ..self, whole: @whole.neg(), multiple: @multiple.neg() }
}

pub fn Surd.abs(self) -> Surd {
  claim result.value() == @value().abs()

  if @sign() < 0 { @neg() } else { self }
}

pub fn Surd.add(self, other: Surd) -> Surd {
  claim result.value() == @value().plus(other.value())

  Surd {
    whole: @whole.mul(other.denominator).add(other.whole.mul(@denominator)),
    multiple: @multiple.mul(other.denominator).add(other.multiple.mul(@denominator)),
    radicand: shared_radicand(self, other),
    denominator: @denominator.mul(other.denominator),
  }
}

pub fn Surd.sub(self, other: Surd) -> Surd {
  claim result.value() == @value().plus(other.value().neg())
  claim result.value().plus(other.value()).is_same(@value())

  @add(other.neg())
}

pub fn Surd.mul(self, other: Surd) -> Surd {
  claim result.value() == @value().times(other.value())

  radicand = shared_radicand(self, other)
  Surd {
    whole: @whole.mul(other.whole).add(@multiple.mul(other.multiple).mul(radicand)),
    multiple: @whole.mul(other.multiple).add(@multiple.mul(other.whole)),
    radicand,
    denominator: @denominator.mul(other.denominator),
  }
}

// Returns none if `other` is 0.
pub fn Surd.div(self, other: Surd) -> Surd? {
  claim (result is none) == (other.value().sign() == 0)
  claim if result is some(ratio) { ratio.value().times(other.value()).is_same(@value()) }
  claim if result is some(ratio) and @multiple.is_zero() { ratio.radicand == other.radicand }

  if other.sign() == 0 { return none }

  // 1 / (a + b√r) is (a - b√r) / (a² - b²r).
  Surd { whole, multiple, radicand, denominator } = other
  norm = whole.mul(whole).sub(multiple.mul(multiple).mul(radicand))
  inverse = from_parts(whole.mul(denominator), multiple.neg().mul(denominator), radicand, norm)
  quotient = @mul(inverse)
  proof exact.conjugate_divides(@value(), other.value(), inverse.value())
  quotient
}

// Whether two numbers with the same radicand have different values.
pub spec fn Surd.differs_from(self, other: Surd) -> Bool {
  (mine, theirs) = (@denominator.value(), other.denominator.value())
  @radicand.value() == other.radicand.value()
    and (@whole.value() * theirs != other.whole.value() * mine
      or (@radicand.value() > 0 and @multiple.value() * theirs != other.multiple.value() * mine))
}

// This has the same sign as the number minus `n`.
pub spec fn Surd.excess(self, n: Int) -> Int {
  opaque

  signed_square(@whole.value() - n * @denominator.value())
    + signed_square(@multiple.value()) * @radicand.value()
}

// Returns -1, 0 or 1, as this number is less than, equal to or greater than `n`.
pub fn Surd.compare(self, n: Integer) -> Int {
  claim result == @excess(n.value()).sign()

  offset = @whole.sub(n.mul(@denominator))
  offset.mul(offset.abs()).add(@multiple.mul(@multiple.abs()).mul(@radicand)).sign()
}

pub fn Surd.sign(self) -> Int {
  claim result == @value().sign()

  @compare(Integer.from_int(0))
}

// Returns multiple * √radicand, rounded down.
fn root_floor(multiple: Integer, radicand: Natural) -> Integer {
  spec target = signed_square(multiple.value()) * radicand.value()
  claim signed_square(result.value()) <= target < signed_square(result.value() + 1)

  square = multiple.mul(multiple).mul(radicand)
  root = square_root(square)
  if not multiple.negative { return root }
  if root.mul(root).compare(square) == 0 { root.neg() } else { root.neg().sub_int(1) }
}

pub fn Surd.floor(self) -> Integer {
  claim @excess(result.value()) >= 0 and @excess(result.value() + 1) < 0

  root = root_floor(@multiple, @radicand)
  division = @whole.add(root).div_rem_floor(@denominator) else panic("a denominator is positive")

  spec needed = division.quotient.value() * @denominator.value() - @whole.value()
  proof signed_square_keeps_order(needed, root.value())
  proof signed_square_keeps_order(root.value() + 1, needed + @denominator.value())
  division.quotient
}

// This has the same sign as the number minus `halves` / 2.
pub spec fn Surd.excess_over_halves(self, halves: Int) -> Int {
  opaque

  signed_square(2 * @whole.value() - halves * @denominator.value())
    + signed_square(2 * @multiple.value()) * @radicand.value()
}

// Returns -1, 0 or 1, as this number is less than, equal to or greater than `halves` / 2.
pub fn Surd.compare_halves(self, halves: Integer) -> Int {
  claim result == @excess_over_halves(halves.value()).sign()

  doubled = Surd { ..self, whole: @whole.mul_int(2), multiple: @multiple.mul_int(2) }
  doubled.compare(halves)
}

// Whether no whole number is nearer to this than `n` is.
pub spec fn Surd.rounds_to(self, n: Int) -> Bool {
  opaque

  @excess_over_halves(2 * n - 1) >= 0 and @excess_over_halves(2 * n + 1) <= 0
}

// Returns the nearest whole number, and rounds a half away from 0.
pub fn Surd.rounded(self) -> Integer {
  claim @rounds_to(result.value())

  // It's less than 1 from the number, so it never rounds past a whole number.
  claim @excess(result.value() - 1) > 0 and @excess(result.value() + 1) < 0

  below = @floor()
  proof excess_falls(self, below.value() - 1, below.value())
  proof excess_falls(self, below.value() + 1, below.value() + 2)
  proof halves_agree(self, below.value())
  proof halves_agree(self, below.value() + 1)
  if @compare(below) == 0 { return below }

  past_half = @compare_halves(below.mul_int(2).add_int(1))
  if past_half > 0 or (past_half == 0 and not below.negative) { below.add_int(1) } else { below }
}
