// Gets a line's report, and picks out pieces of it, for report.tests and benches.tests.

import ./report { Report }
import ./shorthand

pub fn report_for(line: Str) -> Text { Report.of(shorthand.parse(line)).text }

pub fn single_spaced(text: Str) -> Text {
  text.split('\n').map(line => line.words().list().join(" ")).join("\n")
}

// The row for each image in a report, or in a piece of one, with one space between its cells.
pub fn image_rows(text: Str) -> List<Text> {
  rows = text.lines().filter(line => line.starts_with("L+") or line.starts_with("L-"))
  rows.map(row => single_spaced(row))
}

// What the line's report says of the limiting opening.
pub fn stop(line: Str) -> Text {
  text = report_for(line)
  text.lines().first_where(each_line => each_line.contains("limit")) else "no line"
}
