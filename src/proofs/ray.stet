// Why a Crossing at a whole gap is the claims' own ray, and so meets the axis at the image.

part of ray

pub proof fn crossing_matches_ray(ray: Ray, gap: Surd, n: Length, crossing: Crossing) {
  require gap.is_exactly(n), ray.gives(gap, crossing), ray.with_gap(n).scale != 0
  claim crossing.matches(ray.with_gap(n))

  (x, scale) = (gap.value(), ray.scale.value())

  // Each quadratic has the same value at the gap, whichever way that's written.
  quadratic.values_agree(ray.position, gap, n)
  quadratic.values_agree(ray.height, gap, n)

  // The prover doesn't need this step. It stays to show that the slope follows in the same way.
  quadratic.values_agree(ray.slope, gap, n)

  exact.same_fraction(
    crossing.position.value(),
    ray.position.exact_value(x),
    ray.position.value(n),
    1,
  )
  exact.fractions_divide(
    crossing.height.value(),
    exact.whole(scale),
    ray.height.exact_value(x),
    scale,
    1,
    ray.height.value(n),
  )
  exact.fractions_divide(
    crossing.slope.value(),
    exact.whole(scale),
    ray.slope.exact_value(x),
    scale,
    1,
    ray.slope.value(n),
  )
}

proof fn axis_is_met_at_image(
  last: Crossing,
  distance: Surd?,
  ray: BenchRay,
  image: thin_lens.Image,
) {
  require last.matches(ray), ray.shows(image), last.distance_to_axis() == distance
  claim leads_to(distance, last, ray.position, image)

  (slope, drop) = (last.slope.value(), last.height.value().neg())
  exact.same_fraction(slope, slope, ray.slope, ray.scale)
  if distance is some(ahead) and image is :at(position, _) {
    top = position.top - ray.position * position.bottom
    exact.fractions_divide(ahead.value(), slope, drop, ray.slope, ray.scale, -ray.height)
    exact.equal_fractions(ahead.value(), -ray.height, ray.slope, top, position.bottom)
    exact.fractions_add(last.position.value(), ahead.value(), ray.position, top, position.bottom)
  }
}
