// Why the search in `aperture_stops` finds just the stops, and why a stop sets the beam's width.

part of optics

// Of the first `count` stations, `chosen` has the openings whose fill is `fullest`, and no other is
// as full.
spec fn are_fullest(chosen: [Station], fullest: Exact, stations: [Station], count: Int) -> Bool {
  require 0 <= count <= stations.size

  fullest == (if chosen.is_empty() { exact.whole(0) } else { chosen[0].fill() })
    and (every stop in chosen {
      stations.has(stop) and stop.can_cut_light() and stop.fill().compare(fullest) == 0
    })
    and every seen in stations[..count] {
      order = fullest.compare(seen.fill())
      if seen.can_cut_light() {
        not chosen.is_empty() and (order > 0 or (order == 0 and chosen.has(seen)))
      }
    }
}

proof fn next_opening(chosen: [Station], fullest: Exact, stations: [Station], at: Int) {
  require 0 <= at < stations.size, have_one_root(stations), stations[at].can_cut_light()
  require are_fullest(chosen, fullest, stations, at)

  spec next = stations[at]
  claim match next.fill().compare(fullest) {
    1 => are_fullest([next], next.fill(), stations, at + 1)
    0 => are_fullest(chosen + [next], fullest, stations, at + 1)
    else => are_fullest(chosen, fullest, stations, at + 1)
  }

  exact.order_reverses(next.fill(), fullest)
  prove -1 <= next.fill().compare(fullest) <= 1
  if next.fill().compare(fullest) > 0 {
    prove every seen in stations[..at] {
      if seen.can_cut_light() { next.fill().compare(seen.fill()) > 0 }
    } by {
      exact.order_is_transitive(next.fill(), fullest, seen.fill())
    }
  }
}

proof fn fullest_are_stops(chosen: [Station], fullest: Exact, stations: [Station]) {
  require have_one_root(stations), are_fullest(chosen, fullest, stations, stations.size)

  claim every stop in chosen {
    every other in stations {
      if other.can_cut_light() { stop.fill().compare(other.fill()) >= 0 }
    }
  } by {
    exact.order_is_transitive(stop.fill(), fullest, other.fill())
  }

  claim every station in stations {
    if is_stop(station, stations) { chosen.has(station) }
  } by {
    exact.order_reverses(station.fill(), fullest)
  }
}

proof fn fill_is_positive(station: Station, r: Int) {
  require station.ray.height.value().has_radicand(r), r >= 0
  claim station.fill().has_radicand(r)
  claim station.fill().sign() == if station.can_cut_light() { 1 } else { 0 }
}

proof fn fuller_opening_passes_less(stop: Station, other: Station, width: Exact, r: Int) {
  require stop.ray.height.value().has_radicand(r), other.ray.height.value().has_radicand(r), r >= 0
  require width.has_radicand(r), width.times(stop.fill()).is_same(exact.whole(1))
  require stop.can_cut_light(), if other.can_cut_light() { stop.fill().compare(other.fill()) >= 0 }

  claim other.passes(width)

  (one, at_stop, at_other) = (exact.whole(1), width.times(stop.fill()), width.times(other.fill()))
  fill_is_positive(stop, r)
  fill_is_positive(other, r)
  exact.same_numbers_tie(at_stop, one)
  exact.signs_multiply(width, stop.fill(), r)
  if not other.can_cut_light() {
    exact.order_reverses(stop.fill(), exact.whole(0))
    exact.order_reverses(other.fill(), exact.whole(0))
    exact.order_is_transitive(stop.fill(), exact.whole(0), other.fill())
  }

  exact.multiplying_keeps_order(stop.fill(), other.fill(), width, r)
  exact.order_is_transitive(one, at_stop, at_other)
}

proof fn wider_beam_is_cut(stop: Station, width: Exact, wider: Exact, r: Int) {
  require stop.ray.height.value().has_radicand(r), stop.can_cut_light(), r >= 0
  require width.has_radicand(r), width.times(stop.fill()).is_same(exact.whole(1))
  require wider.has_radicand(r), wider.compare(width) > 0

  claim not stop.passes(wider)

  (one, filled, overfilled) = (exact.whole(1), width.times(stop.fill()), wider.times(stop.fill()))
  fill_is_positive(stop, r)
  exact.same_numbers_tie(filled, one)
  exact.multiplying_keeps_order(wider, width, stop.fill(), r)
  exact.order_is_transitive(overfilled, filled, one)
}
