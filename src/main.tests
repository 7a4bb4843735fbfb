import server/scenarios { CommandResult, run_command }

fn with_tool(scene: fn()) { scenarios.run(main, autostart: false, scene) }

fn refusal(reason: Str) -> CommandResult {
  CommandResult { exit_code: 2, stderr: "bench: {reason}\n" }
}

test "the spec's line is solved" with scenarios {
  stdout = """
    One gap brings the screen into focus.

    ? = 220 mm
    Gaps: O 150 L+100 80 A12 220 S
    Rail: O@0 L+100@150 A12@230 S@450

    Lens       Image at  From lens  Magnification  Kind
    L+100@150       450       +300             -2  inverted, real

    A12@230 limits the light.
    The screen is in focus.

    """
  with_tool(() => {
    expect run_command("'O 150 L+100 80 A12 ? S'") == CommandResult { stdout }
  })
}

test "it exits with 1 only if the unknown gap has no answer" with scenarios {
  with_tool(() => {
    expect run_command("'O 50 L+100 ? S'").exit_code == 1
    expect run_command("'O 100 L+100 ? S'").exit_code == 1
    expect run_command("'O 100 L+100 ? L+50 50 S'").exit_code == 0
    expect run_command("'O 50 L+100 20 S'").exit_code == 0
  })
}

test "a line is rewritten both ways, with or without quotes" with scenarios {
  with_tool(() => {
    expected = run_command("'O 150 S'")
    expect expected.stdout.starts_with("Gaps: O 150 S\nRail: O@0 S@150\n")
    expect run_command("O@0 S@150") == expected
  })
}

test "a mistake is refused with its reason" with scenarios {
  with_tool(() => {
    expect run_command("O -5 S")
      == refusal("word 2, '-5': a gap or a rail position can't be negative")
    expect run_command("O 150 L+100 S@90")
      == refusal("'S@90' is out of order: the line before it reaches 150")
    expect run_command("' '") == refusal("the layout is empty. Try 'O 150 L+100 80 A12 ? S'")
    expect run_command("").exit_code == 2
    expect run_command("--help").stdout.contains("usage")
  })
}

test "a telescope is focused for a relaxed eye" with scenarios {
  stdout = """
    One gap brings the screen into focus.

    ? = 250 mm
    Gaps: O9@inf A25 0 L+200 250 L+50 S@inf
    Rail: O9@inf A25@0 L+200@0 L+50@250 S@inf

    Lens      Image at  From lens  Combined f  Height  Kind
    L+200@0        200       +200        +200     1.8  inverted, real
    L+50@250  infinity

    A25@0 limits the light.
    Beam in: 25 mm wide.
    Beam out: 6.25 mm wide.
    Angular magnification: -4 (inverted).
    The screen is in focus.

    """
  with_tool(() => {
    expect run_command("'O9@inf A25 0 L+200 ? L+50 S@inf'") == CommandResult { stdout }
  })
}

test "a telephoto lens has a combined focal length" with scenarios {
  stdout = """
    One gap brings the screen into focus.

    ? = 75 mm
    Gaps: O@inf 100 L+100 50 A12 0 L-150 75 S
    Rail: O@inf L+100@100 A12@150 L-150@150 S@225

    Lens       Image at  From lens  Combined f  Kind
    L+100@100       200       +100        +100  inverted, virtual object for the next lens
    L-150@150       225        +75        +150  inverted, real

    A12@150 limits the light.
    Beam in: 24 mm wide.
    The screen is in focus.

    """
  with_tool(() => {
    expect run_command("'O@inf 100 L+100 50 A12 0 L-150 ? S'") == CommandResult { stdout }
  })
}

test "a microscope is compared with the object at 250 mm" with scenarios {
  stdout = """
    One gap brings the screen into focus.

    ? = 105 mm
    Gaps: O0.1 20 L+16 0 A8 105 L+25 S@inf
    Rail: O0.1@0 L+16@20 A8@20 L+25@125 S@inf

    Lens      Image at  From lens  Magnification  Height  Kind
    L+16@20        100        +80             -4     0.4  inverted, real
    L+25@125  infinity

    A8@20 limits the light.
    Beam out: 2.5 mm wide.
    Angular magnification: -40 (inverted), compared with the object at 250 mm.
    The screen is in focus.

    """
  with_tool(() => {
    expect run_command("'O0.1 20 L+16 0 A8 ? L+25 S@inf'") == CommandResult { stdout }
  })
}

test "a beam expander's input is limited by an opening at its output" with scenarios {
  stdout = """
    One gap brings the screen into focus.

    ? = 125 mm
    Gaps: O@inf A2 20 L-25 125 L+150 0 A10 S@inf
    Rail: O@inf A2@0 L-25@20 L+150@145 A10@145 S@inf

    Lens       Image at  From lens  Combined f  Kind
    L-25@20          -5        -25         -25  upright, virtual
    L+150@145  infinity

    A10@145 limits the light.
    Beam in: 1.667 mm wide.
    Beam out: 10 mm wide.
    Angular magnification: 0.167 (upright).
    The screen is in focus.

    """
  with_tool(() => {
    expect run_command("'O@inf A2 20 L-25 ? L+150 0 A10 S@inf'") == CommandResult { stdout }
  })
}

test "a lens that slides between two held ones has two answers at infinity" with scenarios {
  stdout = """
    Two gaps bring the screen into focus.

    ? = 169.098 mm (rounded)
    Gaps: O@inf L+100 169.098 L+50 280.902 L+100 S@inf
    Rail: O@inf L+100@0 L+50@169.098 L+100@450 S@inf

    Lens          Image at  From lens  Combined f  Kind
    L+100@0            100       +100        +100  inverted, real
    L+50@169.098       350   +180.902    -261.803  upright, real
    L+100@450     infinity

    No opening limits the light.
    Angular magnification: 2.618 (upright).
    The screen is in focus.

    ? = 280.902 mm (rounded)
    Gaps: O@inf L+100 280.902 L+50 169.098 L+100 S@inf
    Rail: O@inf L+100@0 L+50@280.902 L+100@450 S@inf

    Lens          Image at  From lens  Combined f  Kind
    L+100@0            100       +100        +100  inverted, real
    L+50@280.902       350    +69.098     -38.197  upright, real
    L+100@450     infinity

    No opening limits the light.
    Angular magnification: 0.382 (upright).
    The screen is in focus.

    """
  with_tool(() => {
    expect run_command("'O@inf L+100 ? L+50 L+100@450 S@inf'") == CommandResult { stdout }
  })
}

test "a screen at infinity is out of focus for a near image" with scenarios {
  stdout = """
    Gaps: O 150 L+100 S@inf
    Rail: O@0 L+100@150 S@inf

    Lens       Image at  From lens  Magnification  Kind
    L+100@150       450       +300             -2  inverted, real

    No opening limits the light.
    The screen is out of focus: the last image is at 450, not at infinity.

    """
  with_tool(() => {
    expect run_command("'O 150 L+100 S@inf'") == CommandResult { stdout }
  })
}

test "a telescope that can't be focused has no answer" with scenarios {
  stdout = """
    No gap brings the screen into focus: it would have to be negative.

    Before the unknown gap:
    Lens     Image at  From lens  Combined f  Kind
    L+100@0       100       +100        +100  inverted, real

    No opening limits the light.

    """
  with_tool(() => {
    expect run_command("'O@inf L+100 ? L-150 S@inf'") == CommandResult { exit_code: 1, stdout }
  })
}

test "a misused inf is refused with its reason" with scenarios {
  with_tool(() => {
    expect run_command("'O@inf A5 S@inf'")
      == refusal("word 1, 'O@inf': a layout with inf needs a lens")
    expect run_command("'O@-inf L+100'")
      == refusal("word 1, 'O@-inf': infinity can only be written as O@inf or S@inf")
    expect run_command("'O 100 L+100 5 S@inf'")
      == refusal("word 5, 'S@inf': S@inf takes no gap: put it right after the last lens or opening")
  })
}

test "the help shows a telescope that works" with scenarios {
  telescope = "'O@inf A25 0 L+200 ? L+50 S@inf'"
  with_tool(() => {
    expect run_command("--help").stdout.contains(telescope)
    expect run_command(telescope).stdout.contains("Angular magnification: -4 (inverted).")
  })
}
