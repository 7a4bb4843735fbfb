// Nothing calls this. It stands behind what README.md calls proved under "Reading a line".

part of rail

// Converting gaps to rail positions and back always succeeds, and gives the same layout.
pub proof fn gaps_come_back(layout: Layout) {
  require layout.steps.all(step => step.spacing is :gap(_))

  claim Rail.of(Rail.of(layout).as_positions()).as_gaps() == layout

  rail = Rail.of(layout)
  positions = rail.as_positions()
  prove every at in 0..=layout.steps.size { positions.reach(at, 0) == layout.reach(at, 0) }
  again = Rail.of(positions)
  prove every at, step in layout.steps { again.as_gaps().steps[at] == step } by {
    if step.spacing is :gap(gap) { gap.equals_by_value(again.gap_before(at)) }
  }
}
