fn surd(whole: Int, multiple: Int, radicand: Size, denominator: Int) -> Surd {
  (_, root) =
    Surd.plus_or_minus(Integer.from_int(0), Integer.from_int(radicand), Integer.from_int(1))
  Surd.of(Integer.from_int(multiple))
    .mul(root)
    .add(Surd.of(Integer.from_int(whole)))
    .mul(Surd.fraction(Integer.from_int(1), Integer.from_int(denominator)))
}

fn nearest(number: Surd) -> Int? { number.rounded().to_int() }

expect nearest(surd(0, 1000, 2, 1)) == 1414
expect nearest(surd(0, -1000, 3, 1)) == -1732
expect nearest(surd(5, 0, 0, 2)) == 3
expect nearest(surd(5, 0, 0, -2)) == -3
expect nearest(surd(-1, 0, 0, 3)) == 0
expect surd(-6, 2, 9, 1).sign() == 0
expect surd(1, 0, 0, 1).div(surd(-6, 2, 9, 1)) is none
expect surd(12, 0, 0, 1).div(surd(3, 1, 9, 1)).map(quotient => nearest(quotient)) == some(some(2))

// These two differ by less than a float can show.
expect surd(1_023_286_908_188_737, -723_573_111_879_672, 2, 1).sign() == 1

type Small = Int where -20 <= it <= 20
type Divisor = Small where it != 0
type Parts { whole: Small, multiple: Small, denominator: Divisor }

fn Parts.exact(self, radicand: u8) -> Surd { surd(@whole, @multiple, radicand, @denominator) }

fn Parts.float(self, radicand: u8) -> F64 {
  (F64(@whole) + F64(@multiple) * F64(radicand).sqrt()) / F64(@denominator)
}

fn is_near(number: Surd, expected: F64) -> Bool {
  millionths = number.mul(surd(1_000_000, 0, 0, 1)).rounded().to_float() else return false
  (millionths - expected * 1e6).abs() <= 0.51
}

test "the arithmetic agrees with floats" (a: Parts, b: Parts, radicand: u8) {
  (x, y) = (a.exact(radicand), b.exact(radicand))
  (float_x, float_y) = (a.float(radicand), b.float(radicand))
  expect is_near(x.add(y), float_x + float_y)
  expect is_near(x.sub(y), float_x - float_y)
  expect is_near(x.mul(y), float_x * float_y)
  expect is_near(x.abs(), float_x.abs())
  match x.div(y) {
    some(quotient) =>
      expect is_near(quotient, float_x / float_y) and quotient.mul(y).sub(x).sign() == 0
    none => expect float_y == 0.0
  }
}
