// A quantity that depends on the unknown gap, x.

part proofs/quadratic

import big { Integer }
import ./exact { Exact }
import ./surd { Natural, Surd }

// constant + linear * x + square * x²
pub data Quadratic { constant: Integer, linear: Integer, square: Integer }

pub spec fn Quadratic.value(self, x: Integer) -> Int {
  @constant.value() + @linear.value() * x.value() + @square.value() * x.value() * x.value()
}

pub fn Quadratic.fixed(constant: Integer) -> Quadratic {
  Quadratic { constant, linear: Integer.from_int(0), square: Integer.from_int(0) }
}

// Returns x + `constant`.
pub fn Quadratic.unknown_plus(constant: Integer) -> Quadratic {
  Quadratic { ..Quadratic.fixed(constant), linear: Integer.from_int(1) }
}

pub fn Quadratic.degree(self) -> Int {
  if not @square.is_zero() { 2 } else if not @linear.is_zero() { 1 } else { 0 }
}

pub fn Quadratic.is_zero(self) -> Bool { @degree() == 0 and @constant.is_zero() }

pub fn Quadratic.add(self, other: Quadratic) -> Quadratic {
  claim every x: Integer { result.value(x) == @value(x) + other.value(x) }

  Quadratic {
    constant: @constant.add(other.constant),
    linear: @linear.add(other.linear),
    square: @square.add(other.square),
  }
}

pub fn Quadratic.scaled(self, factor: Integer) -> Quadratic {
  claim every x: Integer { result.value(x) == @value(x) * factor.value() }

  Quadratic {
    constant: @constant.mul(factor),
    linear: @linear.mul(factor),
    square: @square.mul(factor),
  }
}

pub fn Quadratic.sub(self, other: Quadratic) -> Quadratic {
  @add(other.scaled(Integer.from_int(-1)))
}

pub fn Quadratic.mul(self, other: Quadratic) -> Quadratic {
  require @degree() + other.degree() <= 2
  claim every x: Integer { result.value(x) == @value(x) * other.value(x) }

  if @degree() == 0 { return other.scaled(@constant) }
  if other.degree() == 0 { return @scaled(other.constant) }
  Quadratic {
    constant: @constant.mul(other.constant),
    linear: @constant.mul(other.linear).add(@linear.mul(other.constant)),
    square: @linear.mul(other.linear),
  }
}

// Put x = (a + b√r) / d into the quadratic, and multiply it out.
pub spec fn Quadratic.exact_value(self, x: Exact) -> Exact {
  (a, b, r, d) = (x.whole, x.multiple, x.radicand, x.denominator)
  Exact {
    whole: @square.value() * (a * a + b * b * r)
      + @linear.value() * a * d
      + @constant.value() * d * d,
    multiple: @square.value() * 2 * a * b + @linear.value() * b * d,
    radicand: r,
    denominator: d * d,
  }
}

pub fn Quadratic.at(self, x: Surd) -> Surd {
  claim result.value().is_same(@exact_value(x.value()))
  claim result.value().has_radicand(x.radicand.value())

  proof nesting_gives_value(self, x.value())
  Surd.of(@square).mul(x).add(Surd.of(@linear)).mul(x).add(Surd.of(@constant))
}

pub spec fn Quadratic.is_zero_at(self, x: Surd) -> Bool {
  value = @exact_value(x.value())
  value.whole == 0 and value.multiple == 0
}

pub spec fn Quadratic.root_count(self) -> Int {
  (a, b, c) = (@square.value(), @linear.value(), @constant.value())
  if a != 0 { 1 + (b * b - 4 * a * c).sign() } else if b != 0 { 1 } else { 0 }
}

// Returns each x at which this is 0, lowest first.
pub fn Quadratic.roots(self) -> List<Surd> {
  require not @is_zero()
  claim result.size == @root_count()
  claim every root in result { @is_zero_at(root) }
  claim if result.size == 2 { result[0].differs_from(result[1]) }

  // This doesn't rely on the count.
  claim every x: Integer {
    if @value(x) == 0 {
      any root in result { root.is_exactly(x) }
    }
  }

  if @degree() == 0 { return [] }
  if @degree() == 1 { return [Surd.fraction(@constant.neg(), @linear)] }

  prove every x: Integer {
    offset = 2 * @square.value() * x.value() + @linear.value()
    if @value(x) == 0 {
      offset * offset == @linear.value() * @linear.value() - 4 * @square.value() * @constant.value()
    }
  }

  discriminant =
    Natural.of(@linear.mul(@linear).sub(@square.mul(@constant).mul_int(4))) else return []

  // The usual formula, (-b ± √discriminant) / 2a, with its signs turned so that 2a is positive.
  whole = if @square.negative { @linear } else { @linear.neg() }
  denominator = @square.abs().mul_int(2)
  (low, high) = Surd.plus_or_minus(whole, discriminant, denominator)
  proof formula_gives_root(self, whole.value(), discriminant.value(), low)
  proof formula_gives_root(self, whole.value(), discriminant.value(), high)
  if discriminant.is_zero() { [low] } else { [low, high] }
}
