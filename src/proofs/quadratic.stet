// Why the ways of evaluating a quadratic agree, and why the formula gives its roots.

part of quadratic

proof fn nesting_gives_value(curve: Quadratic, x: Exact) {
  spec inner = exact.whole(curve.square.value()).times(x).plus(exact.whole(curve.linear.value()))

  claim inner.times(x).plus(exact.whole(curve.constant.value())).is_same(curve.exact_value(x))

  cases curve.square.value() * x.multiple == 0
}

pub proof fn values_agree(curve: Quadratic, x: Surd, n: Integer) {
  require x.is_exactly(n)
  claim curve.exact_value(x.value()).is_fraction(curve.value(n), 1)

  prove x.multiple.value() == 0 and x.whole.value() == n.value() * x.denominator.value()
}

proof fn formula_gives_root(curve: Quadratic, whole: Int, discriminant: Int, x: Surd) {
  spec a = curve.square.value()
  spec b = curve.linear.value()

  require discriminant == b * b - 4 * a * curve.constant.value()
  require whole == if a < 0 { b } else { -b }
  require x.is_plus_or_minus(whole, discriminant, 2 * a.abs())

  claim curve.is_zero_at(x)
}
