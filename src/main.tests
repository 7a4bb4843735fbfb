import server/scenarios { CommandResult, run_command }

fn with_tool(scene: fn()) { scenarios.run(main, autostart: false, scene) }

fn refusal(reason: Str) -> CommandResult {
  CommandResult { exit_code: 2, stderr: "bench: {reason}\n" }
}

test "the spec's line is solved" with scenarios {
  stdout = """
    One gap brings the screen into focus.

    ? = 220 mm
    Gaps: O 150 L+100 80 A12 220 S
    Rail: O@0 L+100@150 A12@230 S@450

    Lens       Image at  From lens  Magnification  Kind
    L+100@150       450       +300             -2  inverted, real

    A12@230 limits the light.
    The screen is in focus.

    """
  with_tool(() => {
    expect run_command("'O 150 L+100 80 A12 ? S'") == CommandResult { stdout }
  })
}

test "it exits with 1 only if the unknown gap has no answer" with scenarios {
  with_tool(() => {
    expect run_command("'O 50 L+100 ? S'").exit_code == 1
    expect run_command("'O 100 L+100 ? S'").exit_code == 1
    expect run_command("'O 100 L+100 ? L+50 50 S'").exit_code == 0
    expect run_command("'O 50 L+100 20 S'").exit_code == 0
  })
}

test "a line is rewritten both ways, with or without quotes" with scenarios {
  with_tool(() => {
    expected = run_command("'O 150 S'")
    expect expected.stdout.starts_with("Gaps: O 150 S\nRail: O@0 S@150\n")
    expect run_command("O@0 S@150") == expected
  })
}

test "a mistake is refused with its reason" with scenarios {
  with_tool(() => {
    expect run_command("O -5 S")
      == refusal("word 2, '-5': a gap or a rail position can't be negative")
    expect run_command("O 150 L+100 S@90")
      == refusal("'S@90' is out of order: the line before it reaches 150")
    expect run_command("' '") == refusal("the layout is empty. Try 'O 150 L+100 80 A12 ? S'")
    expect run_command("").exit_code == 2
    expect run_command("--help").stdout.contains("usage")
  })
}
