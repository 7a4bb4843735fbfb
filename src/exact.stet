// Numbers with a square root in them, as claims speak of them. None of this runs.

part proofs/exact, promises/exact

// The number (whole + multiple * √radicand) / denominator.
pub spec data Exact { whole: Int, multiple: Int, radicand: Int, denominator: Int }
  where radicand >= 0 and denominator > 0

pub spec fn fraction(top: Int, bottom: Int) -> Exact {
  require bottom != 0

  Exact {
    whole: if bottom < 0 { -top } else { top },
    multiple: 0,
    radicand: 0,
    denominator: bottom.abs(),
  }
}

pub spec fn whole(n: Int) -> Exact { fraction(n, 1) }

pub spec fn Exact.has_radicand(self, radicand: Int) -> Bool {
  @multiple == 0 or @radicand == radicand
}

// Numbers can only be combined or compared if they have the same root, or one has none.
pub spec fn Exact.shares_root(self, other: Exact) -> Bool {
  @multiple == 0 or other.multiple == 0 or @radicand == other.radicand
}

pub spec fn Exact.is_same(self, other: Exact) -> Bool {
  @shares_root(other)
    and @whole * other.denominator == other.whole * @denominator
    and @multiple * other.denominator == other.multiple * @denominator
}

pub spec fn Exact.is_fraction(self, top: Int, bottom: Int) -> Bool {
  opaque

  bottom != 0 and @multiple == 0 and @whole * bottom == top * @denominator
}

pub spec fn Exact.neg(self) -> Exact { Exact { ..self, whole: -@whole, multiple: -@multiple } }

pub spec fn Exact.plus(self, other: Exact) -> Exact {
  Exact {
    whole: @whole * other.denominator + other.whole * @denominator,
    multiple: @multiple * other.denominator + other.multiple * @denominator,
    radicand: if @multiple == 0 { other.radicand } else { @radicand },
    denominator: @denominator * other.denominator,
  }
}

pub spec fn Exact.times(self, other: Exact) -> Exact {
  Exact {
    whole: @whole * other.whole + @multiple * other.multiple * @radicand,
    multiple: @whole * other.multiple + @multiple * other.whole,
    radicand: if @multiple == 0 { other.radicand } else { @radicand },
    denominator: @denominator * other.denominator,
  }
}

// Unlike n², this keeps numbers in order, so it can clear a square root from a comparison.
pub spec fn signed_square(n: Int) -> Int {
  if n < 0 { -(n * n) } else { n * n }
}

pub proof fn signed_square_keeps_order(a: Int, b: Int) {
  claim (a <= b) == (signed_square(a) <= signed_square(b))
}

// This has the same sign as a + b√r.
spec fn squared(a: Int, b: Int, r: Int) -> Int {
  opaque

  signed_square(a) + signed_square(b) * r
}

pub spec fn Exact.sign(self) -> Int { squared(@whole, @multiple, @radicand).sign() }

pub spec fn Exact.abs(self) -> Exact {
  if @sign() < 0 { @neg() } else { self }
}

// Returns -1, 0 or 1, as this number is less than, equal to or greater than `other`.
pub spec fn Exact.compare(self, other: Exact) -> Int {
  opaque

  @plus(other.neg()).sign()
}

pub proof fn order_reverses(x: Exact, y: Exact) {
  require x.shares_root(y)
  claim y.compare(x) == -x.compare(y)
  claim x.compare(x) == 0 and x.compare(whole(0)) == x.sign()

  r = if x.multiple == 0 { y.radicand } else { x.radicand }
  compares_by_difference(x, y, r)
  compares_by_difference(y, x, r)
  compares_by_difference(x, x, r)
  compares_by_difference(x, whole(0), r)
}

pub proof fn order_is_transitive(x: Exact, y: Exact, z: Exact) {
  require x.shares_root(y), y.shares_root(z), x.shares_root(z)
  claim if x.compare(y) >= 0 and y.compare(z) >= 0 {
    x.compare(z) == max(x.compare(y), y.compare(z))
  }

  r = if x.multiple != 0 { x.radicand } else if y.multiple != 0 { y.radicand } else { z.radicand }

  // Each comparison is the sign of a difference.
  compares_by_difference(x, y, r)
  compares_by_difference(y, z, r)
  if x.compare(y) >= 0 and y.compare(z) >= 0 {
    // x - z is the sum of x - y and y - z.
    ((a, b), (c, d), (e, f)) = (difference(x, y), difference(y, z), difference(x, z))
    weighted_sum_sign(a, b, z.denominator, c, d, x.denominator, r)
    prove a * z.denominator + c * x.denominator == e * y.denominator
    prove b * z.denominator + d * x.denominator == f * y.denominator
    scaling_keeps_sign(e, f, r, y.denominator)
  }
}

pub proof fn signs_multiply(x: Exact, y: Exact, r: Int) {
  require x.has_radicand(r), y.has_radicand(r), r >= 0
  claim x.times(y).sign() == x.sign() * y.sign()

  product_sign(x.whole, x.multiple, y.whole, y.multiple, r)
}

pub proof fn multiplying_keeps_order(x: Exact, y: Exact, factor: Exact, r: Int) {
  require x.has_radicand(r), y.has_radicand(r), factor.has_radicand(r), r >= 0, factor.sign() > 0
  claim x.times(factor).compare(y.times(factor)) == x.compare(y)
  claim factor.times(x).compare(factor.times(y)) == x.compare(y)

  // The difference of the products is the difference times the factor.
  ((a, b), c, d) = (difference(x, y), factor.whole, factor.multiple)
  product_sign(a, b, c, d, r)
  scaling_keeps_sign(a * c + b * d * r, a * d + b * c, r, factor.denominator)
  compares_by_difference(x, y, r)
  difference_of_products(x, y, factor, r)
  compares_by_difference(x.times(factor), y.times(factor), r)
  compares_by_difference(factor.times(x), factor.times(y), r)
}

pub proof fn same_numbers_tie(x: Exact, y: Exact) {
  require x.is_same(y)
  claim x.compare(y) == 0 and y.compare(x) == 0 and x.sign() == y.sign()

  r = if x.multiple == 0 { y.radicand } else { x.radicand }
  compares_by_difference(x, y, r)
  compares_by_difference(y, x, r)
  scaling_keeps_sign(x.whole, x.multiple, r, y.denominator)
  scaling_keeps_sign(y.whole, y.multiple, r, x.denominator)
}

// Multiplying by (a - b√r) / (a² - b²r) undoes multiplying by a + b√r.
pub proof fn conjugate_divides(x: Exact, y: Exact, inverse: Exact) {
  spec norm = y.whole * y.whole - y.multiple * y.multiple * y.radicand

  require x.shares_root(y), inverse.radicand == y.radicand, inverse.denominator == norm.abs()
  require inverse.whole == (if norm < 0 { -y.whole } else { y.whole }) * y.denominator
  require inverse.multiple == (if norm < 0 { y.multiple } else { -y.multiple }) * y.denominator

  claim x.times(inverse).times(y).is_same(x) by { cases norm < 0, x.multiple == 0, y.multiple == 0 }
}

pub proof fn unscaling_is_undone(x: Exact, scale: Int, target: Exact) {
  require scale != 0, x.is_same(target)
  claim x.times(fraction(1, scale)).times(whole(scale)).is_same(target)
}

pub proof fn share_is_whole(x: Exact, y: Exact, n: Int) {
  require n > 0, x.times(y).is_same(whole(n))
  claim x.times(y.times(fraction(1, n))).is_same(whole(1))
}

pub proof fn sizes_cancel(x: Exact, y: Exact, inverse: Exact, r: Int) {
  require x.has_radicand(r), y.has_radicand(r), inverse.has_radicand(r), r >= 0
  require inverse.times(y).is_same(whole(1))

  claim x.times(y.abs()).times(inverse.abs()).is_same(x)

  // The two have the same sign, so their sizes multiply to 1 too.
  same_numbers_tie(inverse.times(y), whole(1))
  signs_multiply(inverse, y, r)
  inverse_undoes(x, y.abs(), inverse.abs(), r)
}

proof fn inverse_undoes(x: Exact, y: Exact, inverse: Exact, r: Int) {
  require x.has_radicand(r), y.has_radicand(r), inverse.has_radicand(r)
  require inverse.times(y).is_same(whole(1))

  claim x.times(y).times(inverse).is_same(x)

  product_parts(inverse, y, r)
  product_parts(x, y, r)
  product_parts(x.times(y), inverse, r)
}

pub proof fn same_fraction(x: Exact, y: Exact, top: Int, bottom: Int) {
  require x.is_same(y), y.is_fraction(top, bottom)
  claim x.is_fraction(top, bottom)
  claim (x.sign() == 0) == (top == 0)
}

// x is a/b, and a/b is c/d.
pub proof fn equal_fractions(x: Exact, a: Int, b: Int, c: Int, d: Int) {
  require x.is_fraction(a, b), d != 0, a * d == c * b
  claim x.is_fraction(c, d)
}

// x times a/b is c/b.
pub proof fn fractions_divide(x: Exact, y: Exact, product: Exact, a: Int, b: Int, c: Int) {
  require x.times(y).is_same(product), y.is_fraction(a, b), product.is_fraction(c, b), a != 0
  claim x.is_fraction(c, a)

  same_fraction(x.times(y), product, c, b)
  prove y.whole != 0 and x.multiple == 0
  multiply_both_sides(y.whole * b, a * y.denominator, x.whole)
}

// x is n, and y is a/b.
pub proof fn fractions_add(x: Exact, y: Exact, n: Int, a: Int, b: Int) {
  require x.is_fraction(n, 1), y.is_fraction(a, b)
  claim x.plus(y).is_fraction(n * b + a, b)
  claim y.neg().is_fraction(-a, b)
}
