// Nothing calls these. They stand behind what README.md calls proved under "Images and openings".

part of optics

// An image that's formed by the traced ray is the textbook's, if the unknown gap is a whole number
// of micrometers. That includes a line with no unknown gap.
pub proof fn image_is_textbooks(
  image: Image,
  lens: Crossing,
  traced: Ray,
  gap: Surd,
  micrometers: Length,
  textbook: thin_lens.Image,
) {
  require image.is_formed_by(lens), traced.gives(gap, lens), gap.is_exactly(micrometers)
  require traced.with_gap(micrometers).shows(textbook)

  claim match textbook {
    :infinity(_) => image is :at_infinity
    :at(position, height) => image is :finite(found)
      and found.position.value().is_fraction(position.top, position.bottom)
      and found.relative_height.value().is_fraction(height.top, height.bottom)
  }

  bench_ray = traced.with_gap(micrometers)
  ray.crossing_matches_ray(traced, gap, micrometers, lens)
  slope = lens.slope.value()
  exact.same_fraction(slope, slope, bench_ray.slope, bench_ray.scale)
  if image is :finite(found) and textbook is :at(position, height) {
    (distance, relative_height) = (found.distance.value(), found.relative_height.value())
    exact.fractions_divide(
      distance,
      slope,
      lens.height.value().neg(),
      bench_ray.slope,
      bench_ray.scale,
      -bench_ray.height,
    )
    exact.fractions_add(
      lens.position.value(),
      distance,
      bench_ray.position,
      -bench_ray.height,
      bench_ray.slope,
    )
    exact.equal_fractions(
      found.position.value(),
      bench_ray.position * bench_ray.slope - bench_ray.height,
      bench_ray.slope,
      position.top,
      position.bottom,
    )
    exact.fractions_divide(
      relative_height,
      slope,
      exact.whole(1),
      bench_ray.slope,
      bench_ray.scale,
      bench_ray.scale,
    )
  }
}

// The angular magnification is the textbook's, if the unknown gap is a whole number of micrometers.
pub proof fn angular_magnification_is_textbooks(
  object: Object,
  last: Crossing,
  traced: Ray,
  gap: Surd,
  micrometers: Length,
  textbook: thin_lens.Image,
) {
  spec found = angular_magnification(object, last)

  require traced.gives(gap, last), gap.is_exactly(micrometers)
  require traced.with_gap(micrometers).shows(textbook),
    angular_magnification(object, last) returns _

  claim match textbook {
    :at(_, _) => found is none
    :infinity(angle) => {
      power = thin_lens.angular_magnification(object.place, angle)
      found is some(exact_power) and exact_power.value().is_fraction(power.top, power.bottom)
    }
  }

  bench_ray = traced.with_gap(micrometers)
  ray.crossing_matches_ray(traced, gap, micrometers, last)
  exact.same_fraction(last.slope.value(), last.slope.value(), bench_ray.slope, bench_ray.scale)
  if found is some(exact_power) and textbook is :infinity(angle) {
    unaided = if object.place is :infinity { 1 } else { 250_000 }
    power = thin_lens.angular_magnification(object.place, angle)
    exact.fractions_divide(
      exact_power.value(),
      last.height.value(),
      exact.whole(unaided),
      bench_ray.height,
      bench_ray.scale,
      unaided * bench_ray.scale,
    )
    exact.equal_fractions(
      exact_power.value(),
      unaided * bench_ray.scale,
      bench_ray.height,
      power.top,
      power.bottom,
    )
  }
}

// The field stops are just the openings where the textbook has the object or an image, if the
// unknown gap is a whole number of micrometers.
pub proof fn field_stop_is_at_image(
  station: Station,
  traced: Ray,
  gap: Surd,
  micrometers: Length,
  textbook: thin_lens.Image,
) {
  spec bench_ray = traced.with_gap(micrometers)

  require traced.gives(gap, station.ray), gap.is_exactly(micrometers), bench_ray.shows(textbook)

  claim station.is_field_stop()
    == (station.mount.part is :opening(_)
      and textbook is :at(position, _)
      and position.top == bench_ray.position * position.bottom)

  height = station.ray.height.value()
  ray.crossing_matches_ray(traced, gap, micrometers, station.ray)
  exact.same_fraction(height, height, bench_ray.height, bench_ray.scale)
  thin_lens.no_height_is_focus(bench_ray, textbook)
}

// Light with a stop's `spread` gets through every opening, and no wider light does.
pub proof fn spread_is_widest(stations: [Station], stop: Station, width: Surd, r: Int) {
  require every station in stations { station.ray.height.value().has_radicand(r) }, r >= 0
  require stations.has(stop), is_stop(stop, stations), spread(stop) == width

  claim every station in stations { station.passes(width.value()) } by {
    fuller_opening_passes_less(stop, station, width.value(), r)
  }

  claim every wider: Exact {
    if wider.has_radicand(r) and wider.compare(width.value()) > 0 { not stop.passes(wider) }
  } by {
    wider_beam_is_cut(stop, width.value(), wider, r)
  }
}

// If a distant object's light leaves parallel, its width in is its width out times the size of the
// angular magnification.
pub proof fn widths_give_magnification(
  object: Object,
  stop: Station,
  last: Crossing,
  power: Surd,
  r: Int,
) {
  spec width_in = spread(stop).value()
  spec width_out = beam_out(stop, last).value()

  require object.place is :infinity, angular_magnification(object, last) == some(power)
  require stop.ray.height.value().has_radicand(r), last.height.value().has_radicand(r), r >= 0
  require beam_out(stop, last) returns _

  claim width_out.times(power.value().abs()).is_same(width_in)

  exact.sizes_cancel(width_in, last.height.value(), power.value(), r)
}
