// Why the search in `aperture_stops` finds just the stops.

part of optics

// Of the first `count` stations, `chosen` has the openings whose fill is `fullest`, and no other is
// as full.
spec fn are_fullest(chosen: [Station], fullest: Exact, stations: [Station], count: Int) -> Bool {
  require 0 <= count <= stations.size

  fullest == (if chosen.is_empty() { exact.whole(0) } else { chosen[0].fill() })
    and (every stop in chosen {
      stations.has(stop) and stop.can_cut_light() and stop.fill().compare(fullest) == 0
    })
    and every seen in stations[..count] {
      order = fullest.compare(seen.fill())
      if seen.can_cut_light() {
        not chosen.is_empty() and (order > 0 or (order == 0 and chosen.has(seen)))
      }
    }
}

proof fn next_opening(chosen: [Station], fullest: Exact, stations: [Station], at: Int) {
  require 0 <= at < stations.size, have_one_root(stations), stations[at].can_cut_light()
  require are_fullest(chosen, fullest, stations, at)

  spec next = stations[at]
  claim match next.fill().compare(fullest) {
    1 => are_fullest([next], next.fill(), stations, at + 1)
    0 => are_fullest(chosen + [next], fullest, stations, at + 1)
    else => are_fullest(chosen, fullest, stations, at + 1)
  }

  exact.order_reverses(next.fill(), fullest)
  prove -1 <= next.fill().compare(fullest) <= 1
  if next.fill().compare(fullest) > 0 {
    prove every seen in stations[..at] {
      if seen.can_cut_light() { next.fill().compare(seen.fill()) > 0 }
    } by {
      exact.order_is_transitive(next.fill(), fullest, seen.fill())
    }
  }
}

proof fn fullest_are_stops(chosen: [Station], fullest: Exact, stations: [Station]) {
  require have_one_root(stations), are_fullest(chosen, fullest, stations, stations.size)

  claim every stop in chosen {
    every other in stations {
      if other.can_cut_light() { stop.fill().compare(other.fill()) >= 0 }
    }
  } by {
    exact.order_is_transitive(stop.fill(), fullest, other.fill())
  }

  claim every station in stations {
    if is_stop(station, stations) { chosen.has(station) }
  } by {
    exact.order_reverses(station.fill(), fullest)
  }
}
