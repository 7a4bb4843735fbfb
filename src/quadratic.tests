fn quadratic(square: Int, linear: Int, constant: Int) -> Quadratic {
  Quadratic {
    constant: Integer.from_int(constant),
    linear: Integer.from_int(linear),
    square: Integer.from_int(square),
  }
}

fn nearest_roots(square: Int, linear: Int, constant: Int) -> List<Text> {
  quadratic(square, linear, constant).roots().map(root => root.rounded().decimal())
}

expect nearest_roots(1, -450, 45_000) == ["150", "300"]
expect nearest_roots(-1, 450, -45_000) == ["150", "300"]
expect nearest_roots(1, -400, 40_000) == ["200"]
expect nearest_roots(1, 0, -2_000_000) == ["-1414", "1414"]
expect nearest_roots(1, -399, 39_900).is_empty()
expect nearest_roots(0, -2, 440) == ["220"]
expect nearest_roots(0, 0, 7).is_empty()

test "a quadratic is 0 at its roots, which rise" (square: i8, linear: i8, constant: i8) {
  curve = quadratic(square, linear, constant)
  if curve.is_zero() { return }

  roots = curve.roots()
  expect roots.all(root => curve.at(root).sign() == 0)
  if roots is [low, high] { expect high.sub(low).sign() == 1 }
}

test "a product's roots are those of its factors" (first: i32, second: i32) {
  (a, b) = (Integer.from_int(first), Integer.from_int(second))
  product = Quadratic.unknown_plus(a.neg()).mul(Quadratic.unknown_plus(b.neg()))
  expect product.roots().any(root => root.compare(a) == 0)
  expect product.roots().any(root => root.compare(b) == 0)
}
