// Lemmas about the sign of a + b√r, for whole numbers a, b and r.

part of exact

proof fn negating_flips_sign(a: Int, b: Int, r: Int) {
  claim squared(-a, -b, r) == -squared(a, b, r)
}

proof fn signed_square_of_product(a: Int, b: Int) {
  claim signed_square(a * b) == signed_square(a) * signed_square(b)
}

proof fn scaling_keeps_sign(a: Int, b: Int, r: Int, factor: Int) {
  require factor >= 0
  claim squared(a * factor, b * factor, r).sign()
    == if factor == 0 { 0 } else { squared(a, b, r).sign() }

  signed_square_of_product(a, factor)
  signed_square_of_product(b, factor)
}

proof fn raising_keeps_sign(low: Int, high: Int, b: Int, r: Int) {
  require low <= high
  claim squared(low, b, r) <= squared(high, b, r)
}

// Scaled to the same multiple of the root, c + d√r is at least a + b√r.
proof fn larger_is_not_negative(a: Int, b: Int, c: Int, d: Int, r: Int) {
  require squared(a, b, r) >= 0, b != 0, b * d >= 0, a * d.abs() <= c * b.abs()
  claim squared(c, d, r) >= 0

  scaling_keeps_sign(a, b, r, d.abs())
  scaling_keeps_sign(c, d, r, b.abs())
  raising_keeps_sign(a * d.abs(), c * b.abs(), d * b.abs(), r)
}

// Scaled so that their roots cancel, the two leave a whole number that isn't negative.
proof fn opposite_roots_cancel(a: Int, b: Int, c: Int, d: Int, r: Int) {
  require squared(a, b, r) >= 0, squared(c, d, r) >= 0, b > 0, d < 0
  claim a * -d + c * b >= 0

  scaling_keeps_sign(a, b, r, -d)
  scaling_keeps_sign(c, d, r, b)
  signed_square_keeps_order(-(c * b), a * -d)
}

proof fn sum_is_not_negative(a: Int, b: Int, c: Int, d: Int, r: Int) {
  require squared(a, b, r) >= 0, squared(c, d, r) >= 0
  claim squared(a + c, b + d, r) >= 0

  // The sum is at least a multiple of one of the two.
  if b != 0 and d != 0 {
    if b > 0 and d < 0 { opposite_roots_cancel(a, b, c, d, r) }
    if b < 0 and d > 0 { opposite_roots_cancel(c, d, a, b, r) }
    is_first = if (b > 0) == (d > 0) { a * d.abs() <= c * b.abs() } else { b.abs() >= d.abs() }
    if is_first {
      larger_is_not_negative(a, b, a + c, b + d, r)
    } else {
      larger_is_not_negative(c, d, a + c, b + d, r)
    }
  }
}

proof fn sum_sign(a: Int, b: Int, c: Int, d: Int, r: Int) {
  require squared(a, b, r) >= 0, squared(c, d, r) >= 0
  claim squared(a + c, b + d, r).sign() == max(squared(a, b, r).sign(), squared(c, d, r).sign())

  // Each number is the sum minus the other, and minus the sum is the sum of their negatives.
  sum_is_not_negative(a, b, c, d, r)
  if squared(a + c, b + d, r) == 0 {
    sum_is_not_negative(-(a + c), -(b + d), a, b, r)
    sum_is_not_negative(-(a + c), -(b + d), c, d, r)
  } else if squared(a, b, r) == 0 and squared(c, d, r) == 0 {
    sum_is_not_negative(-a, -b, -c, -d, r)
  }
}

// The sign of (a + b√r)m + (c + d√r)n.
proof fn weighted_sum_sign(a: Int, b: Int, m: Int, c: Int, d: Int, n: Int, r: Int) {
  require squared(a, b, r) >= 0, squared(c, d, r) >= 0, m > 0, n > 0
  claim squared(a * m + c * n, b * m + d * n, r).sign()
    == max(squared(a, b, r).sign(), squared(c, d, r).sign())

  scaling_keeps_sign(a, b, r, m)
  scaling_keeps_sign(c, d, r, n)
  sum_sign(a * m, b * m, c * n, d * n, r)
}

// With no minus signs in a + b√r, the product is a sum of two numbers that aren't negative.
proof fn plain_product_sign(a: Int, b: Int, c: Int, d: Int, r: Int) {
  require a >= 0, b >= 0, squared(c, d, r) >= 0, r >= 0
  claim squared(a * c + b * d * r, a * d + b * c, r) >= 0
  claim if (a > 0 or (b > 0 and r > 0)) and squared(c, d, r) > 0 {
    squared(a * c + b * d * r, a * d + b * c, r) > 0
  }

  prove squared(d * r, c, r) == squared(c, d, r) * r

  scaling_keeps_sign(c, d, r, a)
  scaling_keeps_sign(d * r, c, r, b)
  sum_sign(c * a, d * a, d * r * b, c * b, r)
}

proof fn product_is_not_negative(a: Int, b: Int, c: Int, d: Int, r: Int) {
  require squared(a, b, r) >= 0, squared(c, d, r) >= 0, r >= 0
  claim squared(a * c + b * d * r, a * d + b * c, r) >= 0

  (whole_part, multiple) = (a * c + b * d * r, a * d + b * c)
  if a >= 0 and b >= 0 {
    plain_product_sign(a, b, c, d, r)
  } else if r > 0 and squared(whole_part, multiple, r) < 0 {
    // Multiplying by |a| + |b|√r turns a + b√r into a whole number that isn't negative.
    prove a * b < 0
    plain_product_sign(a.abs(), b.abs(), -whole_part, -multiple, r)
    norm = squared(a, b, r)
    prove a.abs() * -whole_part + b.abs() * -multiple * r == -(c * norm)
    prove a.abs() * -multiple + b.abs() * -whole_part == -(d * norm)
    scaling_keeps_sign(c, d, r, norm)
    negating_flips_sign(c * norm, d * norm, r)
  }
}

proof fn product_is_positive(a: Int, b: Int, c: Int, d: Int, r: Int) {
  require squared(a, b, r) > 0, squared(c, d, r) > 0, r >= 0
  claim squared(a * c + b * d * r, a * d + b * c, r) > 0

  (whole_part, multiple) = (a * c + b * d * r, a * d + b * c)
  if a >= 0 and b >= 0 {
    plain_product_sign(a, b, c, d, r)
  } else if r > 0 and squared(whole_part, multiple, r) <= 0 {
    // As above, multiplying by |a| + |b|√r turns a + b√r into a whole number, here a positive one.
    prove a * b < 0
    plain_product_sign(a.abs(), b.abs(), -whole_part, -multiple, r)
    norm = squared(a, b, r)
    prove a.abs() * -whole_part + b.abs() * -multiple * r == -(c * norm)
    prove a.abs() * -multiple + b.abs() * -whole_part == -(d * norm)
    scaling_keeps_sign(c, d, r, norm)
    negating_flips_sign(c * norm, d * norm, r)
  }
}

proof fn product_sign(a: Int, b: Int, c: Int, d: Int, r: Int) {
  require r >= 0
  claim squared(a * c + b * d * r, a * d + b * c, r).sign()
    == squared(a, b, r).sign() * squared(c, d, r).sign()

  // Turn each number so that it isn't negative. One that's 0 can be turned either way.
  (first, second) = (squared(a, b, r), squared(c, d, r))
  if first >= 0 and second >= 0 { product_is_not_negative(a, b, c, d, r) }
  if first >= 0 and second <= 0 { product_is_not_negative(a, b, -c, -d, r) }
  if first <= 0 and second >= 0 { product_is_not_negative(-a, -b, c, d, r) }
  if first <= 0 and second <= 0 { product_is_not_negative(-a, -b, -c, -d, r) }
  if first > 0 and second > 0 { product_is_positive(a, b, c, d, r) }
  if first > 0 and second < 0 { product_is_positive(a, b, -c, -d, r) }
  if first < 0 and second > 0 { product_is_positive(-a, -b, c, d, r) }
  if first < 0 and second < 0 { product_is_positive(-a, -b, -c, -d, r) }
}

proof fn product_parts(x: Exact, y: Exact, r: Int) {
  require x.has_radicand(r), y.has_radicand(r)
  claim x.times(y).has_radicand(r)
  claim x.times(y).whole == x.whole * y.whole + x.multiple * y.multiple * r
}

proof fn difference_of_products(x: Exact, y: Exact, factor: Exact, r: Int) {
  spec gap = difference(x, y)
  spec scaled = (
    (gap.0 * factor.whole + gap.1 * factor.multiple * r) * factor.denominator,
    (gap.0 * factor.multiple + gap.1 * factor.whole) * factor.denominator,
  )

  require x.has_radicand(r), y.has_radicand(r), factor.has_radicand(r)

  claim difference(x.times(factor), y.times(factor)) == scaled
  claim difference(factor.times(x), factor.times(y)) == scaled
}

// The whole part and the multiple of x - y, once the denominators are cleared.
spec fn difference(x: Exact, y: Exact) -> (Int, Int) {
  (
    x.whole * y.denominator - y.whole * x.denominator,
    x.multiple * y.denominator - y.multiple * x.denominator,
  )
}

proof fn compares_by_difference(x: Exact, y: Exact, r: Int) {
  require x.has_radicand(r), y.has_radicand(r)
  claim x.compare(y) == squared(difference(x, y).0, difference(x, y).1, r).sign()
}
