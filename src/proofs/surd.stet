// How a number compares with the whole numbers and halves around it, for the proofs about rounding.

part of surd

pub proof fn excess_falls(number: Surd, low: Int, high: Int) {
  claim if low < high { number.excess(low) > number.excess(high) }
}

pub proof fn whole_number_has_no_excess(number: Surd, n: Integer) {
  claim if number.is_exactly(n) { number.excess(n.value()) == 0 }
}

proof fn excess_over_halves_falls(number: Surd, low: Int, high: Int) {
  claim if low <= high {
    number.excess_over_halves(low) >= number.excess_over_halves(high)
  }
}

// Only the half that's just above a number's floor can be on either side of the number.
pub proof fn floor_bounds_halves(number: Surd, floor: Int, halves: Int) {
  require number.excess(floor) >= 0, number.excess(floor + 1) < 0
  claim halves == 2 * floor + 1 or (number.excess_over_halves(halves) >= 0) == (halves <= 2 * floor)

  // Count the floor and the next whole number in halves, and work outward from each.
  halves_agree(number, floor)

  // The prover doesn't need this step. It stays to show where the last step's bound comes from.
  halves_agree(number, floor + 1)

  excess_over_halves_falls(number, halves, 2 * floor)
  excess_over_halves_falls(number, 2 * (floor + 1), halves)
}

proof fn halves_agree(number: Surd, n: Int) {
  claim number.excess_over_halves(2 * n) == 4 * number.excess(n)
  claim number.excess_over_halves(2 * n - 1) > number.excess_over_halves(2 * n)
  claim number.excess_over_halves(2 * n) > number.excess_over_halves(2 * n + 1)
}
