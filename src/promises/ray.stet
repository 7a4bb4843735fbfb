// Nothing calls this lemma. It stands behind what README.md calls proved under "Marks".

part of ray

// The last ray meets the axis at the textbook's last image.
pub proof fn last_image_is_textbooks(last: Crossing, distance: Surd?, bench: Bench) {
  spec image = thin_lens.image(bench, bench.parts.size)

  require last.ends(bench), last.distance_to_axis() == distance

  claim leads_to(distance, last, bench.parts[bench.parts.size - 1].position, image)

  prove every ray: BenchRay {
    if last.matches(ray) and ray.shows(image) { leads_to(distance, last, ray.position, image) }
  } by {
    axis_is_met_at_image(last, distance, ray, image)
  }
}

// Whether `distance` is none just if the image is at infinity, and otherwise leads to it from
// `crossing`, which is at `start`.
spec fn leads_to(distance: Surd?, crossing: Crossing, start: Int, image: thin_lens.Image) -> Bool {
  :at(position, _) = image else return distance is none
  distance is some(ahead)
    and ahead.value().is_fraction(position.top - start * position.bottom, position.bottom)
    and crossing.position.value().plus(ahead.value()).is_fraction(position.top, position.bottom)
}
