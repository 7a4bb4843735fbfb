// Examples of what each piece of a report says. Tests on generated benches go in benches.tests.

import ./length
import ./report_lines { image_rows, report_for, single_spaced, stop }
import ./shorthand

// The report's row for a lens, with one space between its cells.
fn row(line: Str, lens: Str) -> Text {
  text = report_for(line)
  found = text.lines().first_where(each_line => each_line.starts_with(lens)) else return "no row"
  single_spaced(found)
}

expect report_for("O20 150 L+100 400 L+100 50 L-75 100 S") == """
  Gaps: O20 150 L+100 400 L+100 50 L-75 100 S
  Rail: O20@0 L+100@150 L+100@550 L-75@600 S@700

  Lens       Image at  From lens  Magnification  Height  Kind
  L+100@150       450       +300             -2      40  inverted, real
  L+100@550  infinity
  L-75@600        525        -75           -1.5      30  inverted, virtual

  No opening limits the light.
  The screen is out of focus: the last image is 175 mm before it.

  """

expect row("O 50 L+100", "L+") == "L+100@50 -50 -100 2 upright, virtual"
expect row("O 0 L+100", "L+") == "L+100@0 0 0 1 upright, on the lens"
expect row("O 130 L+100", "L+") == "L+100@130 563.333 +433.333 -3.333 inverted, real"
expect row("O 150 L+100 300 L+50", "L+100") == "L+100@150 450 +300 -2 inverted, real"

expect row("O 150 L+100 299 L+50", "L+100")
  == "L+100@150 450 +300 -2 inverted, virtual object for the next lens"

// Floats would miss this infinity, since 0.1 + 0.2 isn't 0.3 in them.
expect row("O 0.1 A5 0.2 L+0.3", "L+") == "L+0.3@0.3 infinity"
expect row("O 100.001 L+100", "L+") == "L+100@100.001 10000200.001 +10000100 -100000 inverted, real"
expect row("O2 300010 L+10", "L+") == "L+10@300010 300020 +10 -0.0000333 0.0000667 inverted, real"

// A distant object's image is described by the combined focal length, and sized by its angle.
expect row("O9@inf L+200", "Lens") == "Lens Image at From lens Combined f Height Kind"
expect row("O9@inf L+200", "L+") == "L+200@0 200 +200 +200 1.8 inverted, real"
expect row("O@inf 20 L-25", "L-") == "L-25@20 -5 -25 -25 upright, virtual"
expect row("O@inf L+100 50 L-150", "L-") == "L-150@50 125 +75 +150 inverted, real"

expect row("O1@inf L+0.001 0 L+0.002", "L+0.002")
  == "L+0.002@0 0.001 +0.001 +0.000667 0.000000667 inverted, real"

// What the report says of the screen at its last answer's mark, or else its last line.
fn at_mark(line: Str, pitch: Str) -> Text {
  text = Report.of(shorthand.parse(line), some(length.read(pitch))).text
  lines = text.lines().filter(each_line => not each_line.starts_with("The mark at "))
  last = lines.last() else panic("a report has a line")
  last.trim_prefix("There, the screen is ")
}

test at_mark {
  "O 150 L+100 ? S", "25"         => "in focus."
  "O 130 L+100 ? S", "0.001"      => "in focus, to the nearest 0.001 mm."
  "O 130 L+100 ? S", "1"          => "out of focus: the last image is 0.333 mm beyond it."
  "O@3 ? S", "5"                  => "out of focus: the object is 2 mm before it."
  "O ? L+10 2000 S", "1"          => "out of focus: the last image is at infinity."
  "O ? L+100 S@inf", "25"         => "in focus."
  "O ? L+100 S@inf", "150"        => "out of focus: the last image is at 450, not at infinity."

  // The mark at 425 is nearer, but it's in front of the opening.
  "O 160 L+100 266 A12 ? S", "25" => "out of focus: the last image is 23.333 mm before it."
}

expect at_mark("O 130 A9 ? L+100 A9@145 S@500", "25") == "No mark keeps the parts in order."

expect row("O 530 L+50", "L+") == "L+50@530 585.208 +55.208 -0.104 inverted, real"
expect row("O0.1 530 L+50", "L+") == "L+50@530 585.208 +55.208 -0.104 0.0104 inverted, real"

expect report_for("O 150 L+100 300 S").ends_with("The screen is in focus.\n")
expect report_for("O 130 L+100 433.333 S").ends_with("in focus, to the nearest 0.001 mm.\n")
expect report_for("O 150 L+100 299.999 S").ends_with("the last image is 0.001 mm beyond it.\n")
expect report_for("O 100 L+100 50 S").ends_with("out of focus: the last image is at infinity.\n")
expect report_for("O 100 S").ends_with("out of focus: the object is 100 mm before it.\n")

// The image is at 0.0045, and a miss of 0.0005 mm is too much to be allowed for.
expect report_for("O 0.003 L+0.001 0.001 S").ends_with("the last image is 0.001 mm beyond it.\n")
expect report_for("O 0.003 L+0.001 0.002 S").ends_with("the last image is 0.001 mm before it.\n")

expect report_for("O 100 L+100 S@inf").ends_with("The screen is in focus.\n")
expect report_for("O 99.999 L+100 S@inf").ends_with("is at -9999800.001, not at infinity.\n")
expect report_for("O@inf L+100 500 A5 S@inf").ends_with("is at 100, not at infinity.\n")

expect stop("O 150 L+100 80 A12 220 S") == "A12@230 limits the light."
expect stop("O 100 A10 100 A20") == "A10@100 and A20@200 limit the light equally."
expect stop("O 100 A10 100 A20.001") == "A10@100 limits the light."

// The smallest opening isn't the stop if the beam is narrow there.
expect stop("O 150 L+100 0 A30 280 A5") == "A30@150 limits the light."

// Past an image, the ray is on the other side of the axis.
expect stop("O 150 L+100 0 A30 700 A30") == "A30@850 limits the light."
expect stop("O 0 A1 150 L+100 300 A1") == "No opening limits the light."

// The rail's 0 isn't where a distant object is, so an opening there counts.
expect stop("O@inf A20 100 L+100 50 A12") == "A20@0 limits the light."
expect stop("O@inf A25 100 L+100 50 A12") == "A12@150 limits the light."
expect stop("O@inf L+100 100 A1") == "No opening limits the light."

fn field_stops(line: Str) -> Text {
  text = report_for(line)
  ending = " is a field stop: it can crop the view, but not dim it."
  text.lines().filter_map(each_line => each_line.strip_suffix(ending)).join(" ")
}

test field_stops {
  "O1 150 L+100 300 A999 0 A1 0 L+50 0 A2" => "A999@450 A1@450 A2@450"
  "O 150 L+100 299.999 A1 0.002 A1"        => ""

  // The light doesn't pass through these images, so an opening there can limit it.
  "O 150 L+100 100 L+50 200 A1"            => ""
  "O@inf A1 25 L-25"                       => ""

  // An answer is judged at its exact gap, and an example at its own.
  "O 130 L+100 ? A1 0 S"                   => "A1@563.333"
  "O 130 L+100 433.333 A1 ? S"             => ""
  "O ? L+100 A1@500 0 S"                   => "A1@500 A1@500"
  "O ? A1 L+100@150 S@450"                 => "A1@0"

  // This has no answer, and so no line about the limiting opening.
  "O 0 A1 150 L+100 ? A12 S@460"           => ""
}

// The lines after the one about the limiting opening.
fn ending(line: Str) -> List<Text> {
  text = report_for(line)
  rest = text.cut_text("the light").1 else panic("each of these speaks of the limiting opening")
  rest.lines()[1..].map(each_line => "{each_line}")
}

// An opening in the light that leaves counts too, and one that ties changes nothing.
expect ending(each("O@inf A25 0 L+200 250 L+50", "O@inf A25 0 L+200 250 L+50 9 A6.25"))
  == ["Beam in: 25 mm wide.", "Beam out: 6.25 mm wide.", "Angular magnification: -4 (inverted)."]

expect ending("O@inf A25 0 L+200 250 L+50 9 A2")
  == ["Beam in: 8 mm wide.", "Beam out: 2 mm wide.", "Angular magnification: -4 (inverted)."]

expect ending("O@inf A0.01 0 L+300 299 L-1") == [
  "Beam in: 0.01 mm wide.",
  "Beam out: 0.0000333 mm wide.",
  "Angular magnification: 300 (upright).",
]

// An opening at an image, or at the object, gives the beam no width.
expect ending("O@inf L+200 200 A1 50 L+50 10 S") == [
  "A1@200 is a field stop: it can crop the view, but not dim it.",
  "Angular magnification: -4 (inverted).",
  "The screen is out of focus: the last image is at infinity.",
]

expect ending("O 0 A1 50 L+50 S@inf") == [
  "A1@0 is a field stop: it can crop the view, but not dim it.",
  "Angular magnification: 5 (upright), compared with the object at 250 mm.",
  "The screen is in focus.",
]

// Light that's nearly parallel isn't parallel.
expect ending("O@inf A25 0 L+200 250.001 L+50") == ["Beam in: 25 mm wide."]

// An example gap has these lines, but not a line with no answer, or one with no inf.
expect ending("O@inf A5 ? L+100 100 S") == ["Beam in: 5 mm wide.", "The screen is in focus."]
expect ending(each("O@inf A5 0 L-100 ? S", "O 50 L+50 0 A5")).is_empty()

expect report_for("O5 ? L+100 0 A20 S@500") == """
  Two gaps bring the screen into focus.

  ? = 138.197 mm (rounded)
  Gaps: O5 138.197 L+100 0 A20 361.803 S
  Rail: O5@0 L+100@138.197 A20@138.197 S@500

  Lens           Image at  From lens  Magnification  Height  Kind
  L+100@138.197       500   +361.803         -2.618   13.09  inverted, real

  A20@138.197 limits the light.
  The screen is in focus at the exact gap.

  ? = 361.803 mm (rounded)
  Gaps: O5 361.803 L+100 0 A20 138.197 S
  Rail: O5@0 L+100@361.803 A20@361.803 S@500

  Lens           Image at  From lens  Magnification  Height  Kind
  L+100@361.803       500   +138.197         -0.382    1.91  inverted, real

  A20@361.803 limits the light.
  The screen is in focus at the exact gap.

  """

// The second answer's magnification is a positive fraction minus a larger root.
expect row("O ? L+100 50 L+50 S@500", "L+100@419")
  == "L+100@419.034 550.379 +131.345 -0.313 inverted, virtual object for the next lens"

expect report_for("O 100 L+100 80 A12 ? S") == """
  No gap brings the screen into focus.

  Before the unknown gap:
  Lens       Image at  From lens  Magnification  Kind
  L+100@100  infinity

  A12@180 limits the light.

  """

// Sliding an opening moves no image, so those of the held lenses after it are known.
expect row("O ? A5 L+100@100 200 S", "L+") == "L+100@100 infinity"
expect row("O ? A5 L+100@150 S@460", "L+") == "L+100@150 450 +300 -2 inverted, real"

// Nor does sliding a telescope along parallel light, though sliding one lens does.
expect row("O 100 L+100 ? L+50 75 L+25 L+80@400 70 S", "L+80")
  == "L+80@400 480 +80 1.6 upright, real"

expect row("O 100 L+100 ? L+500 L+80@400 700 S", "L+80") == "no row"

// An opening after the unknown gap may or may not be the stop, so nothing is said.
expect stop(each("O 150 L+100 ? A12 S@460", "O 150 L+100 0 A1 ? A12 S@460")) == "no line"

// The light can't reach the first image unless the next lens can be at 450 or beyond.
expect row(
  each("O 150 L+100 ? A5 L+50@449.999 10 S", "O 150 L+100 ? L-500 A5@449.999 0 S"),
  "L+100",
) == "L+100@150 450 +300 -2 inverted, virtual object for the next lens"

// It always does if that lens can't be before 450, or there isn't one.
expect row(
  each(
    "O 150 L+100 ? A5 L+50@450 10 S",
    "O 150 L+100 ? A5 300 L-50 50 S",
    "O 150 L+100 400 A5 ? S",
  ),
  "L+100",
) == "L+100@150 450 +300 -2 inverted, real"

// Otherwise it depends on the gap, even if only the widest will do, or all but the narrowest.
expect row(
  each(
    "O 150 L+100 ? L+50 50 S",
    "O 150 L+100 ? L+500 A5@450 10 S",
    "O 150 L+100 299.999 A5 ? L+50 50 S",
  ),
  "L+100",
) == "L+100@150 450 +300 -2 inverted, real if the gap is wide enough"

expect row("O 150 L+100 400 L+50 ? L+50 50 S", "L+50@550")
  == "L+50@550 650 +100 2 upright, real if the gap is wide enough"

expect report_for("O 50 L+100 ? S")
  .starts_with("No gap brings the screen into focus: it would have to be negative.\n")

expect report_for("O ? L+100 A12@100 S@450")
  == "No gap brings the screen into focus: it would have to be negative, or more than 100 mm.\n"

expect report_for("O 100 L+100 ? L+50 50 S").starts_with(
  "Every gap of 0 or more brings the screen into focus.\n\nFor example, ? = 0 mm\nGaps: O 100 L+100 0 L+50"
)

expect report_for("O 100 L+100 ? A9 L+50@300 50 S").starts_with("Every gap from 0 to 200 mm brings")

// The gap is irrational, and the second lens's image is still exactly at infinity.
expect row("O ? L+100 L+50@550 100 L+80 80 S", "L+50") == "L+50@550 infinity"
