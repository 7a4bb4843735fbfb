import big { Integer }
import ./length
import ./shorthand

fn marked(line: Str, gap: Surd, pitch: Str) -> Text {
  written = shorthand.parse(line)
  slide = Slide.of(written) else panic("the line has a ?")
  found = nearest(Rail.of(written), slide, gap, length.read(pitch)) else return "none"
  rail = found.marked.as_positions().text()
  if found.passed_over is some(mark) { "{rail}, not {length.text(mark)}" } else { rail }
}

fn on_mark(line: Str, gap: Str, pitch: Str) -> Text {
  marked(line, Surd.of(length.read(gap)), pitch)
}

test on_mark {
  "O ? S", "12.499", "5"                       => "O@0 S@10"
  "O ? S", "12.5", "5"                         => "O@0 S@15"
  "O ? S", "15", "5"                           => "O@0 S@15"
  "O ? S", "15", "1000"                        => "O@0 S@0"
  "O ? S", "0.004", "0.003"                    => "O@0 S@0.003"

  // Marks count from the rail's 0, and only the slide moves.
  "O@3 ? S", "10", "5"                         => "O@3 S@15"
  "O 1 A9 ? L+50 12 A8 A7@101 3 S", "20", "25" => "O@0 A9@1 L+50@25 A8@37 A7@101 S@104"

  // Parts may touch, but not pass each other.
  "O@25 ? S", "1", "25"                        => "O@25 S@25"
  "O@25.001 ? S", "1", "25"                    => "O@25.001 S@50, not 25"
  "O ? L+50 5 A8 S@55", "49", "25"             => "O@0 L+50@50 A8@55 S@55"
  "O ? L+50 5 A8 S@54.999", "49", "25"         => "O@0 L+50@25 A8@30 S@54.999, not 50"
  "O@26 ? L+50 S@49", "10", "25"               => "none"

  // Neither mark of a tie is nearer than the other.
  "O ? L+50 S@49", "37.5", "25"                => "O@0 L+50@25 S@49"
  "O ? L+50 S@49", "37.501", "25"              => "O@0 L+50@25 S@49, not 50"
  "O@26 ? S", "11.5", "25"                     => "O@26 S@50"
  "O@26 ? S", "11.499", "25"                   => "O@26 S@50, not 25"
}

test "a gap that only rounds to a tie isn't one" {
  just_under = Surd.fraction(Integer.from_int(124_999), Integer.from_int(10))
  expect marked("O ? S", just_under, "5") == "O@0 S@10"
}

test "a mark that's nearer by less than a micrometer is still nearer" {
  just_over = Surd.fraction(Integer.from_int(375_001), Integer.from_int(10))
  expect marked("O ? L+50 S@49", just_over, "25") == "O@0 L+50@25 S@49, not 50"
}

test "a tie between two micrometers goes to the higher mark" {
  halfway = Surd.fraction(Integer.from_int(9), Integer.from_int(2))
  expect marked("O ? S", halfway, "0.003") == "O@0 S@0.006"
}
