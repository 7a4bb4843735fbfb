// Nothing calls this. It stands behind what README.md calls proved under "Arithmetic".

part of exact

// The arithmetic agrees with the order, which is defined without it.
pub proof fn signs_follow_arithmetic(x: Exact, y: Exact) {
  require x.shares_root(y), x.sign() >= 0, y.sign() >= 0

  claim x.neg().sign() == -x.sign()
  claim x.plus(y).sign() == max(x.sign(), y.sign())
  claim x.times(y).sign() >= 0

  r = if x.multiple == 0 { y.radicand } else { x.radicand }
  weighted_sum_sign(x.whole, x.multiple, y.denominator, y.whole, y.multiple, x.denominator, r)
  product_is_not_negative(x.whole, x.multiple, y.whole, y.multiple, r)
}
