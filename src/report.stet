// Words what's known about a layout.

import ./rail { Rail }

pub fn describe(rail: Rail) -> Text {
  "Gaps: {rail.as_gaps().text()}\nRail: {rail.as_positions().text()}\n"
}
