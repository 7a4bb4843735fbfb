// Runs the whole command. The tests are grouped by subject, so put a new one under its heading.

import server/scenarios { CommandResult, run_command }

fn with_tool(scene: fn()) { scenarios.run(main, autostart: false, scene) }

fn expect_report(arguments: Str, stdout: Str, exit_code: Int = 0) {
  with_tool(() => {
    expect run_command(arguments) == CommandResult { exit_code, stdout }
  })
}

fn expect_no_answer(arguments: Str, stdout: Str) { expect_report(arguments, stdout, exit_code: 1) }

fn refusal(reason: Str) -> CommandResult {
  CommandResult { exit_code: 2, stderr: "bench: {reason}\n" }
}

// ---- The command line and its help

test "a line is rewritten both ways, with or without quotes" with scenarios {
  with_tool(() => {
    expected = run_command("'O 150 S'")
    expect expected.stdout.starts_with("Gaps: O 150 S\nRail: O@0 S@150\n")
    expect run_command("O@0 S@150") == expected
  })
}

test "--marks is written as any length is, before the layout or after it" with scenarios {
  with_tool(() => {
    expected = run_command("--marks 0.5 'O 130 L+100 ? S'")
    expect expected.stdout.contains("Nearest mark: O@0 L+100@130 S@563.5\n")
    for pitch in [".5", "+0.5", "00.50000"] {
      expect run_command("'O 130 L+100 ? S' --marks {pitch}") == expected
    }
  })
}

test "the help shows the usage" with scenarios {
  with_tool(() => { expect run_command("--help").stdout.contains("usage") })
}

test "the help shows a telescope that works" with scenarios {
  telescope = "'O@inf A25 0 L+200 ? L+50 S@inf'"
  with_tool(() => {
    expect run_command("--help").stdout.contains(telescope)
    expect run_command(telescope).stdout.contains("Angular magnification: -4 (inverted).")
  })
}

test "the help shows a use of --marks that works" with scenarios {
  example = "--marks 5 'O ? L+100 S@500'"
  with_tool(() => {
    expect run_command("--help").stdout.contains(example)
    expect run_command(example).stdout.contains("Nearest mark: O@0 L+100@140 S@500\n")
  })
}

test "it exits with 1 only if the unknown gap has no answer" with scenarios {
  with_tool(() => {
    expect run_command("'O 50 L+100 ? S'").exit_code == 1
    expect run_command("'O 100 L+100 ? S'").exit_code == 1
    expect run_command("'O 100 L+100 ? L+50 50 S'").exit_code == 0
    expect run_command("'O 50 L+100 20 S'").exit_code == 0
  })
}

// ---- Refusals

test "a mistake is refused with its reason" with scenarios {
  with_tool(() => {
    expect run_command("O -5 S")
      == refusal("word 2, '-5': a gap or a rail position can't be negative")
    for line in ["O 150 L+100 S@90", "'O 150 L+100 S@90'"] {
      expect run_command(line) == refusal("'S@90' is out of order: the line before it reaches 150")
    }

    expect run_command("' '") == refusal("the layout is empty. Try 'O 150 L+100 80 A12 ? S'")
    expect run_command("").exit_code == 2
  })
}

test "a misused inf is refused with its reason" with scenarios {
  with_tool(() => {
    expect run_command("'O@inf A5 S@inf'")
      == refusal("word 1, 'O@inf': a layout with inf needs a lens")
    expect run_command("'O@-inf L+100'")
      == refusal("word 1, 'O@-inf': infinity can only be written as O@inf or S@inf")
    expect run_command("'O 100 L+100 5 S@inf'")
      == refusal("word 5, 'S@inf': S@inf takes no gap: put it right after the last lens or opening")
  })
}

test "--marks is refused unless it's a length of more than 0" with scenarios {
  reason = "--marks must be more than 0 millimeters, with at most three decimal places (see --help)"
  with_tool(() => {
    for pitch in ["0", "-0", "0.000", "-5", "1.0001", "5mm", "1e3", "inf", ".", ""] {
      expect run_command("--marks '{pitch}' 'O 150 L+100 ? S'") == refusal(reason)
    }

    expect run_command("--marks 0 'O 150 S'") == refusal(reason)
    expect run_command("--marks 'O 150 L+100 ? S'")
      == refusal("--marks needs a length and a layout. Try --marks 5 'O ? L+100 S@500'")
  })
}

// ---- Images and solved gaps, with both ends on the rail

test "the spec's line is solved" with scenarios {
  expect_report(
    "'O 150 L+100 80 A12 ? S'",
    """
      One gap brings the screen into focus.

      ? = 220 mm
      Gaps: O 150 L+100 80 A12 220 S
      Rail: O@0 L+100@150 A12@230 S@450

      Lens       Image at  From lens  Magnification  Kind
      L+100@150       450       +300             -2  inverted, real

      A12@230 limits the light.
      The screen is in focus.

      """,
  )
}

test "a screen that barely misses is in focus to the nearest 0.001 mm" with scenarios {
  expect_report(
    "'O 200.001 L+100 199.999 S'",
    """
      Gaps: O 200.001 L+100 199.999 S
      Rail: O@0 L+100@200.001 S@400

      Lens           Image at  From lens  Magnification  Kind
      L+100@200.001       400   +199.999             -1  inverted, real

      No opening limits the light.
      The screen is in focus, to the nearest 0.001 mm.

      """,
  )
}

test "a line in lower case is read, and a tiny image keeps its size" with scenarios {
  expect_report(
    "'o2 300010 l10'",
    """
      Gaps: O2 300010 L+10
      Rail: O2@0 L+10@300010

      Lens         Image at  From lens  Magnification     Height  Kind
      L+10@300010    300020        +10     -0.0000333  0.0000667  inverted, real

      No opening limits the light.

      """,
  )
}

test "an image can be on its own lens" with scenarios {
  expect_report(
    "'O5 ? L+100 L+50@400 0 S'",
    """
      One gap brings the screen into focus.

      ? = 200 mm
      Gaps: O5 200 L+100 200 L+50 0 S
      Rail: O5@0 L+100@200 L+50@400 S@400

      Lens       Image at  From lens  Magnification  Height  Kind
      L+100@200       400       +200             -1       5  inverted, real
      L+50@400        400          0             -1       5  inverted, on the lens

      No opening limits the light.
      The screen is in focus.

      """,
  )
}

// ---- An end at infinity

test "a telescope is focused for a relaxed eye" with scenarios {
  expect_report(
    "'O9@inf A25 0 L+200 ? L+50 S@inf'",
    """
      One gap brings the screen into focus.

      ? = 250 mm
      Gaps: O9@inf A25 0 L+200 250 L+50 S@inf
      Rail: O9@inf A25@0 L+200@0 L+50@250 S@inf

      Lens      Image at  From lens  Combined f  Height  Kind
      L+200@0        200       +200        +200     1.8  inverted, real
      L+50@250  infinity

      A25@0 limits the light.
      Beam in: 25 mm wide.
      Beam out: 6.25 mm wide.
      Angular magnification: -4 (inverted).
      The screen is in focus.

      """,
  )
}

test "a telephoto lens has a combined focal length" with scenarios {
  expect_report(
    "'O@inf 100 L+100 50 A12 0 L-150 ? S'",
    """
      One gap brings the screen into focus.

      ? = 75 mm
      Gaps: O@inf 100 L+100 50 A12 0 L-150 75 S
      Rail: O@inf L+100@100 A12@150 L-150@150 S@225

      Lens       Image at  From lens  Combined f  Kind
      L+100@100       200       +100        +100  inverted, virtual object for the next lens
      L-150@150       225        +75        +150  inverted, real

      A12@150 limits the light.
      Beam in: 24 mm wide.
      The screen is in focus.

      """,
  )
}

test "a microscope is compared with the object at 250 mm" with scenarios {
  expect_report(
    "'O0.1 20 L+16 0 A8 ? L+25 S@inf'",
    """
      One gap brings the screen into focus.

      ? = 105 mm
      Gaps: O0.1 20 L+16 0 A8 105 L+25 S@inf
      Rail: O0.1@0 L+16@20 A8@20 L+25@125 S@inf

      Lens      Image at  From lens  Magnification  Height  Kind
      L+16@20        100        +80             -4     0.4  inverted, real
      L+25@125  infinity

      A8@20 limits the light.
      Beam out: 2.5 mm wide.
      Angular magnification: -40 (inverted), compared with the object at 250 mm.
      The screen is in focus.

      """,
  )
}

test "a beam expander's input is limited by an opening at its output" with scenarios {
  expect_report(
    "'O@inf A2 20 L-25 ? L+150 0 A10 S@inf'",
    """
      One gap brings the screen into focus.

      ? = 125 mm
      Gaps: O@inf A2 20 L-25 125 L+150 0 A10 S@inf
      Rail: O@inf A2@0 L-25@20 L+150@145 A10@145 S@inf

      Lens       Image at  From lens  Combined f  Kind
      L-25@20          -5        -25         -25  upright, virtual
      L+150@145  infinity

      A10@145 limits the light.
      Beam in: 1.667 mm wide.
      Beam out: 10 mm wide.
      Angular magnification: 0.167 (upright).
      The screen is in focus.

      """,
  )
}

test "a lens that slides between two held ones has two answers at infinity" with scenarios {
  expect_report(
    "'O@inf L+100 ? L+50 L+100@450 S@inf'",
    """
      Two gaps bring the screen into focus.

      ? = 169.098 mm (rounded)
      Gaps: O@inf L+100 169.098 L+50 280.902 L+100 S@inf
      Rail: O@inf L+100@0 L+50@169.098 L+100@450 S@inf

      Lens          Image at  From lens  Combined f  Kind
      L+100@0            100       +100        +100  inverted, real
      L+50@169.098       350   +180.902    -261.803  upright, real
      L+100@450     infinity

      No opening limits the light.
      Angular magnification: 2.618 (upright).
      The screen is in focus at the exact gap.

      ? = 280.902 mm (rounded)
      Gaps: O@inf L+100 280.902 L+50 169.098 L+100 S@inf
      Rail: O@inf L+100@0 L+50@280.902 L+100@450 S@inf

      Lens          Image at  From lens  Combined f  Kind
      L+100@0            100       +100        +100  inverted, real
      L+50@280.902       350    +69.098     -38.197  upright, real
      L+100@450     infinity

      No opening limits the light.
      Angular magnification: 0.382 (upright).
      The screen is in focus at the exact gap.

      """,
  )
}

test "a screen at infinity is out of focus for a near image" with scenarios {
  expect_report(
    "'O 150 L+100 S@inf'",
    """
      Gaps: O 150 L+100 S@inf
      Rail: O@0 L+100@150 S@inf

      Lens       Image at  From lens  Magnification  Kind
      L+100@150       450       +300             -2  inverted, real

      No opening limits the light.
      The screen is out of focus: the last image is at 450, not at infinity.

      """,
  )
}

// ---- Limiting openings and field stops

test "an opening that hides the image is named as a field stop" with scenarios {
  expect_report(
    "'O20 150 L+100 300 A1 0 S'",
    """
      Gaps: O20 150 L+100 300 A1 0 S
      Rail: O20@0 L+100@150 A1@450 S@450

      Lens       Image at  From lens  Magnification  Height  Kind
      L+100@150       450       +300             -2      40  inverted, real

      No opening limits the light.
      A1@450 is a field stop: it can crop the view, but not dim it.
      The screen is in focus.

      """,
  )
}

test "a field stop comes between the limiting opening and the beam" with scenarios {
  expect_report(
    "'O9@inf A25 0 L+200 200 A4 ? L+50 S@inf'",
    """
      One gap brings the screen into focus.

      ? = 50 mm
      Gaps: O9@inf A25 0 L+200 200 A4 50 L+50 S@inf
      Rail: O9@inf A25@0 L+200@0 A4@200 L+50@250 S@inf

      Lens      Image at  From lens  Combined f  Height  Kind
      L+200@0        200       +200        +200     1.8  inverted, real
      L+50@250  infinity

      A25@0 limits the light.
      A4@200 is a field stop: it can crop the view, but not dim it.
      Beam in: 25 mm wide.
      Beam out: 6.25 mm wide.
      Angular magnification: -4 (inverted).
      The screen is in focus.

      """,
  )
}

test "openings that tie are all named, even with no lens" with scenarios {
  expect_report(
    "'O 100 A10 100 A20 50 S'",
    """
      Gaps: O 100 A10 100 A20 50 S
      Rail: O@0 A10@100 A20@200 S@250

      There's no lens, so there's no image.

      A10@100 and A20@200 limit the light equally.
      The screen is out of focus: the object is 250 mm before it.

      """,
  )
}

// ---- Reports with no answer

test "a telescope that can't be focused has no answer" with scenarios {
  expect_no_answer(
    "'O@inf L+100 ? L-150 S@inf'",
    """
      No gap brings the screen into focus: it would have to be negative.

      Before the unknown gap:
      Lens     Image at  From lens  Combined f  Kind
      L+100@0       100       +100        +100  inverted, real if the gap is wide enough

      No opening limits the light.

      """,
  )
}

test "an image that the next lens may catch is only real if the gap is wide enough" with scenarios {
  expect_no_answer(
    "'O 150 L+100 ? L+50 50 S'",
    """
      No gap brings the screen into focus.

      Before the unknown gap:
      Lens       Image at  From lens  Magnification  Kind
      L+100@150       450       +300             -2  inverted, real if the gap is wide enough

      No opening limits the light.

      """,
  )
}

test "a report with no answer names its field stops, in order" with scenarios {
  expect_no_answer(
    "'O 0 A5 150 L+100 300 A2 ? L+50 50 S'",
    """
      No gap brings the screen into focus.

      Before the unknown gap:
      Lens       Image at  From lens  Magnification  Kind
      L+100@150       450       +300             -2  inverted, real

      No opening limits the light.
      A5@0 is a field stop: it can crop the view, but not dim it.
      A2@450 is a field stop: it can crop the view, but not dim it.

      """,
  )
}

test "a held lens's image is given if the gap can't change it" with scenarios {
  expect_no_answer(
    "'O ? A5 L+100@150 S@460'",
    """
      No gap brings the screen into focus.

      After the unknown gap, however long it is:
      Lens       Image at  From lens  Magnification  Kind
      L+100@150       450       +300             -2  inverted, real

      """,
  )
}

test "a gap that wouldn't fit is explained by the room that there is" with scenarios {
  expect_no_answer(
    "'O ? L+100 A12@100 S@450'",
    """
      No gap brings the screen into focus: it would have to be negative, or more than 100 mm.

      """,
  )
}

// ---- Which mark is used

test "each of two answers gets its nearest mark" with scenarios {
  expect_report(
    "--marks 1 'O20 ? L+100 S@500'",
    """
      Two gaps bring the screen into focus.

      ? = 138.197 mm (rounded)
      Gaps: O20 138.197 L+100 361.803 S
      Rail: O20@0 L+100@138.197 S@500

      Lens           Image at  From lens  Magnification  Height  Kind
      L+100@138.197       500   +361.803         -2.618  52.361  inverted, real

      No opening limits the light.
      The screen is in focus at the exact gap.
      Nearest mark: O20@0 L+100@138 S@500
      There, the screen is out of focus: the last image is 1.158 mm beyond it.

      ? = 361.803 mm (rounded)
      Gaps: O20 361.803 L+100 138.197 S
      Rail: O20@0 L+100@361.803 S@500

      Lens           Image at  From lens  Magnification  Height  Kind
      L+100@361.803       500   +138.197         -0.382   7.639  inverted, real

      No opening limits the light.
      The screen is in focus at the exact gap.
      Nearest mark: O20@0 L+100@362 S@500
      There, the screen is out of focus: the last image is 0.168 mm beyond it.

      """,
  )
}

test "an answer that's on a mark gets both lines too" with scenarios {
  expect_report(
    "--marks 5 'O 150 L+100 80 A12 ? S'",
    """
      One gap brings the screen into focus.

      ? = 220 mm
      Gaps: O 150 L+100 80 A12 220 S
      Rail: O@0 L+100@150 A12@230 S@450

      Lens       Image at  From lens  Magnification  Kind
      L+100@150       450       +300             -2  inverted, real

      A12@230 limits the light.
      The screen is in focus.
      Nearest mark: O@0 L+100@150 A12@230 S@450
      There, the screen is in focus.

      """,
  )
}

test "a tie goes to the higher mark" with scenarios {
  expect_report(
    "--marks 10 'O 150 L+50 ? S'",
    """
      One gap brings the screen into focus.

      ? = 75 mm
      Gaps: O 150 L+50 75 S
      Rail: O@0 L+50@150 S@225

      Lens      Image at  From lens  Magnification  Kind
      L+50@150       225        +75           -0.5  inverted, real

      No opening limits the light.
      The screen is in focus.
      Nearest mark: O@0 L+50@150 S@230
      There, the screen is out of focus: the last image is 5 mm before it.

      """,
  )
}

test "marks count from the rail's 0, and sliding parts keep their gaps" with scenarios {
  expect_report(
    "--marks 5 'O@3 ? L+100 12 A8 S@602'",
    """
      Two gaps bring the screen into focus.

      ? = 126.873 mm (rounded)
      Gaps: O@3 126.873 L+100 12 A8 460.127 S
      Rail: O@3 L+100@129.873 A8@141.873 S@602

      Lens           Image at  From lens  Magnification  Kind
      L+100@129.873       602   +472.127         -3.721  inverted, real

      A8@141.873 limits the light.
      The screen is in focus at the exact gap.
      Nearest mark: O@3 L+100@130 A8@142 S@602
      There, the screen is out of focus: the last image is 1.63 mm before it.

      ? = 472.127 mm (rounded)
      Gaps: O@3 472.127 L+100 12 A8 114.873 S
      Rail: O@3 L+100@475.127 A8@487.127 S@602

      Lens           Image at  From lens  Magnification  Kind
      L+100@475.127       602   +126.873         -0.269  inverted, real

      A8@487.127 limits the light.
      The screen is in focus at the exact gap.
      Nearest mark: O@3 L+100@475 A8@487 S@602
      There, the screen is out of focus: the last image is 0.118 mm before it.

      """,
  )
}

test "the nearest mark is judged from the exact position" with scenarios {
  expect_report(
    "--marks 1 'O ? L+50 S@660'",
    """
      Two gaps bring the screen into focus.

      ? = 54.5 mm (rounded)
      Gaps: O 54.5 L+50 605.5 S
      Rail: O@0 L+50@54.5 S@660

      Lens       Image at  From lens  Magnification  Kind
      L+50@54.5       660     +605.5         -11.11  inverted, real

      No opening limits the light.
      The screen is in focus at the exact gap.
      Nearest mark: O@0 L+50@55 S@660
      There, the screen is out of focus: the last image is 55 mm before it.

      ? = 605.5 mm (rounded)
      Gaps: O 605.5 L+50 54.5 S
      Rail: O@0 L+50@605.5 S@660

      Lens        Image at  From lens  Magnification  Kind
      L+50@605.5       660      +54.5          -0.09  inverted, real

      No opening limits the light.
      The screen is in focus at the exact gap.
      Nearest mark: O@0 L+50@605 S@660
      There, the screen is out of focus: the last image is 0.495 mm before it.

      """,
  )
}

// ---- The screen at a mark

test "a rounded answer is only in focus at the exact gap" with scenarios {
  expect_report(
    "--marks 0.001 'O ? L+10 2000 S'",
    """
      One gap brings the screen into focus.

      ? = 10.05 mm (rounded)
      Gaps: O 10.05 L+10 2000 S
      Rail: O@0 L+10@10.05 S@2010.05

      Lens        Image at  From lens  Magnification  Kind
      L+10@10.05   2010.05      +2000           -199  inverted, real

      No opening limits the light.
      The screen is in focus at the exact gap.
      Nearest mark: O@0 L+10@10.05 S@2010.05
      There, the screen is out of focus: the last image is 10 mm beyond it.

      """,
  )
}

test "a mark can put a screen at infinity out of focus" with scenarios {
  expect_report(
    "--marks 25 'O@inf A25 0 L+200 ? L+40 S@inf'",
    """
      One gap brings the screen into focus.

      ? = 240 mm
      Gaps: O@inf A25 0 L+200 240 L+40 S@inf
      Rail: O@inf A25@0 L+200@0 L+40@240 S@inf

      Lens      Image at  From lens  Combined f  Kind
      L+200@0        200       +200        +200  inverted, real
      L+40@240  infinity

      A25@0 limits the light.
      Beam in: 25 mm wide.
      Beam out: 5 mm wide.
      Angular magnification: -5 (inverted).
      The screen is in focus.
      Nearest mark: O@inf A25@0 L+200@0 L+40@250 S@inf
      There, the screen is out of focus: the last image is at 450, not at infinity.

      """,
  )
}

test "a mark can send the last image to infinity" with scenarios {
  expect_report(
    "--marks 0.5 'O ? L+10 2000 S'",
    """
      One gap brings the screen into focus.

      ? = 10.05 mm (rounded)
      Gaps: O 10.05 L+10 2000 S
      Rail: O@0 L+10@10.05 S@2010.05

      Lens        Image at  From lens  Magnification  Kind
      L+10@10.05   2010.05      +2000           -199  inverted, real

      No opening limits the light.
      The screen is in focus at the exact gap.
      Nearest mark: O@0 L+10@10 S@2010
      There, the screen is out of focus: the last image is at infinity.

      """,
  )
}

// ---- Marks that don't fit

test "a nearer mark that's passed over is named" with scenarios {
  expect_report(
    "--marks 25 'O 160 L+100 266 A12 ? S'",
    """
      One gap brings the screen into focus.

      ? = 0.667 mm (rounded)
      Gaps: O 160 L+100 266 A12 0.667 S
      Rail: O@0 L+100@160 A12@426 S@426.667

      Lens       Image at  From lens  Magnification  Kind
      L+100@160   426.667   +266.667         -1.667  inverted, real

      A12@426 limits the light.
      The screen is in focus at the exact gap.
      Nearest mark: O@0 L+100@160 A12@426 S@450
      There, the screen is out of focus: the last image is 23.333 mm before it.
      The mark at 425 is nearer, but would push one part past another.

      """,
  )
}

test "the higher mark of a tie is passed over without a word" with scenarios {
  expect_report(
    "--marks 20 'O ? L+100 A9@155 S@450'",
    """
      One gap brings the screen into focus.

      ? = 150 mm
      Gaps: O 150 L+100 5 A9 295 S
      Rail: O@0 L+100@150 A9@155 S@450

      Lens       Image at  From lens  Magnification  Kind
      L+100@150       450       +300             -2  inverted, real

      A9@155 limits the light.
      The screen is in focus.
      Nearest mark: O@0 L+100@140 A9@155 S@450
      There, the screen is out of focus: the last image is 40 mm beyond it.

      """,
  )
}

test "an answer that no mark suits is still an answer" with scenarios {
  line = "'O 130 A9 ? L+100 A9@145 S@500'"
  with_tool(() => {
    stdout = "{run_command(line).stdout}No mark keeps the parts in order.\n"
    expect run_command("--marks 25 {line}") == CommandResult { stdout }
  })
}

test "no mark is named as nearer if none is used" with scenarios {
  expect_report(
    "--marks 25 'O@110 ? L+2 A5@120 S@inf'",
    """
      One gap brings the screen into focus.

      ? = 2 mm
      Gaps: O@110 2 L+2 8 A5 S@inf
      Rail: O@110 L+2@112 A5@120 S@inf

      Lens     Image at  From lens  Magnification  Kind
      L+2@112  infinity

      A5@120 limits the light.
      Beam out: 5 mm wide.
      Angular magnification: 125 (upright), compared with the object at 250 mm.
      The screen is in focus.
      No mark keeps the parts in order.

      """,
  )
}

// ---- Reports that get no mark

test "--marks changes nothing where no gap is solved" with scenarios {
  with_tool(() => {
    for line in ["O 151 L+100 299 S", "O 50 L+100 ? S", "O 100 L+100 ? L+50 50 S", "O -5 S"] {
      expect run_command("--marks 7 '{line}'") == run_command("'{line}'")
    }
  })
}

test "if every gap is in focus, the example has its field stop but no mark" with scenarios {
  expect_report(
    "--marks 7 'O ? A1 L+100@150 S@450'",
    """
      Every gap from 0 to 150 mm brings the screen into focus.

      For example, ? = 0 mm
      Gaps: O 0 A1 150 L+100 300 S
      Rail: O@0 A1@0 L+100@150 S@450

      Lens       Image at  From lens  Magnification  Kind
      L+100@150       450       +300             -2  inverted, real

      No opening limits the light.
      A1@0 is a field stop: it can crop the view, but not dim it.
      The screen is in focus.

      """,
  )
}
