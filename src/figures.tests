// A size has three places, and more only if three significant digits need them.
fn size(numerator: Int, denominator: Int) -> Text {
  size_text(Surd.fraction(Integer.from_int(numerator), Integer.from_int(denominator)))
}

test size {
  123_456, 1000     => "123.456"
  12_345, 10_000    => "1.235"
  -1005, 10_000     => "-0.101"
  1004, 10_000      => "0.1"
  1, 10             => "0.1"
  9994, 100_000     => "0.0999"
  9995, 100_000     => "0.1"
  1004, 100_000     => "0.01"
  1005, 100_000     => "0.0101"
  -9994, 10_000_000 => "-0.000999"
}
