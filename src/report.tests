import ./shorthand

fn report(line: Str) -> Text { Report.of(shorthand.parse(line)).text }

// The report's row for a lens, with one space between its cells.
fn row(line: Str, lens: Str) -> Text {
  text = report(line)
  found = text.lines().first_where(each_line => each_line.starts_with(lens)) else return "no row"
  found.words().list().join(" ")
}

expect report("O20 150 L+100 400 L+100 50 L-75 100 S") == """
  Gaps: O20 150 L+100 400 L+100 50 L-75 100 S
  Rail: O20@0 L+100@150 L+100@550 L-75@600 S@700

  Lens       Image at  From lens  Magnification  Height  Kind
  L+100@150       450       +300             -2      40  inverted, real
  L+100@550  infinity
  L-75@600        525        -75           -1.5      30  inverted, virtual

  No opening limits the light.
  The screen is out of focus: the last image is 175 mm before it.

  """

expect row("O 50 L+100", "L+") == "L+100@50 -50 -100 2 upright, virtual"
expect row("O 0 L+100", "L+") == "L+100@0 0 0 1 upright, on the lens"
expect row("O 130 L+100", "L+") == "L+100@130 563.333 +433.333 -3.333 inverted, real"
expect row("O 150 L+100 300 L+50", "L+100") == "L+100@150 450 +300 -2 inverted, real"

expect row("O 150 L+100 299 L+50", "L+100")
  == "L+100@150 450 +300 -2 inverted, virtual object for the next lens"

// Floats would miss this infinity, since 0.1 + 0.2 isn't 0.3 in them.
expect row("O 0.1 A5 0.2 L+0.3", "L+") == "L+0.3@0.3 infinity"
expect row("O 100.001 L+100", "L+") == "L+100@100.001 10000200.001 +10000100 -100000 inverted, real"
expect row("O2 300010 L+10", "L+") == "L+10@300010 300020 +10 -0.0000333 0.0000667 inverted, real"

expect report("O 150 L+100 300 S").ends_with("The screen is in focus.\n")
expect report("O 130 L+100 433.333 S").ends_with("in focus, to the nearest 0.001 mm.\n")
expect report("O 150 L+100 299.999 S").ends_with("the last image is 0.001 mm beyond it.\n")
expect report("O 100 L+100 50 S").ends_with("out of focus: the last image is at infinity.\n")
expect report("O 100 S").ends_with("out of focus: the object is 100 mm before it.\n")

fn stop(line: Str) -> Text {
  text = report(line)
  text.lines().first_where(each_line => each_line.contains("limit")) else "no line"
}

expect stop("O 150 L+100 80 A12 220 S") == "A12@230 limits the light."
expect stop("O 100 A10 100 A20") == "A10@100 and A20@200 limit the light equally."
expect stop("O 100 A10 100 A20.001") == "A10@100 limits the light."

// The smallest opening isn't the stop if the beam is narrow there.
expect stop("O 150 L+100 0 A30 280 A5") == "A30@150 limits the light."

// Past an image, the ray is on the other side of the axis.
expect stop("O 150 L+100 0 A30 700 A30") == "A30@850 limits the light."
expect stop("O 0 A1 150 L+100 300 A1") == "No opening limits the light."

expect report("O5 ? L+100 0 A20 S@500") == """
  Two gaps bring the screen into focus.

  ? = 138.197 mm (rounded)
  Gaps: O5 138.197 L+100 0 A20 361.803 S
  Rail: O5@0 L+100@138.197 A20@138.197 S@500

  Lens           Image at  From lens  Magnification  Height  Kind
  L+100@138.197       500   +361.803         -2.618   13.09  inverted, real

  A20@138.197 limits the light.
  The screen is in focus.

  ? = 361.803 mm (rounded)
  Gaps: O5 361.803 L+100 0 A20 138.197 S
  Rail: O5@0 L+100@361.803 A20@361.803 S@500

  Lens           Image at  From lens  Magnification  Height  Kind
  L+100@361.803       500   +138.197         -0.382    1.91  inverted, real

  A20@361.803 limits the light.
  The screen is in focus.

  """

expect report("O 100 L+100 80 A12 ? S") == """
  No gap brings the screen into focus.

  Before the unknown gap:
  Lens       Image at  From lens  Magnification  Kind
  L+100@100  infinity

  A12@180 limits the light.

  """

expect report("O 50 L+100 ? S")
  .starts_with("No gap brings the screen into focus: it would have to be negative.\n")

expect report("O ? L+100 A12@100 S@450")
  == "No gap brings the screen into focus: it would have to be negative, or more than 100 mm.\n"

expect report("O 100 L+100 ? L+50 50 S").starts_with(
  "Every gap of 0 or more brings the screen into focus.\n\nFor example, ? = 0 mm\nGaps: O 100 L+100 0 L+50"
)

expect report("O 100 L+100 ? A9 L+50@300 50 S").starts_with("Every gap from 0 to 200 mm brings")

// The gap is irrational, and the second lens's image is still exactly at infinity.
expect row("O ? L+100 L+50@550 100 L+80 80 S", "L+50") == "L+50@550 infinity"
