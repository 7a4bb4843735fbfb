// Compares whole reports with the textbook's, digit for digit, on generated benches.

import ./report { Report }
import ./shorthand
import ./textbook_number { Number, number }
import ./textbook_report { Bench, Placed }

// A bench's lengths are small multiples of one unit, so that ties and infinities are common.
table Unit   | micrometers: Int {
  whole      | 25_000
  fractional | 7125
  finest     | 1
  huge       | 1_000_000_000_000_001
}

type Steps = Int where 0 <= it <= 12
type Strength = Int where -3 <= it <= 5 and it != 0
type Width = Int where 1 <= it <= 4
type Micrometers = Int where 1 <= it <= 999_999

type Glass = lens(Strength) | opening(Width)
type Piece { steps: Steps, glass: Glass, is_held: Bool = false }
type Pieces = List<Piece> where it.size <= 6

type Plan {
  unit: Unit = :whole,
  height: Micrometers? = none,
  origin: Micrometers? = none,
  pieces: Pieces,
  screen: Steps,
  is_screen_held: Bool = false,
  // This is added to one gap, to give near misses and numbers that aren't round.
  extra: (Steps, Micrometers)? = none,
}

fn millimeters(micrometers: Int) -> Number { number(micrometers, 1000) }

fn Plan.units(self, count: Int) -> Number { millimeters(@unit.micrometers).times(number(count)) }

fn Plan.bench(self) -> Bench {
  origin = millimeters(@origin else 0)
  var parts = List<Placed>(), position = origin
  for at in 0..=@pieces.size {
    piece = @pieces.get(at)
    position = position.plus(@units(piece?.steps else @screen))
    if @extra is some((place, micrometers)) and place % (@pieces.size + 1) == at {
      position = position.plus(millimeters(micrometers))
    }

    part: textbook_report.Part = match piece?.glass {
      some(:lens(strength)) => :lens(@units(strength))
      some(:opening(width)) => :opening(millimeters(width * 1250))
      none => :screen
    }

    parts.push(Placed { part, position })
  }

  Bench { height: @height.map(height => millimeters(height)), origin, parts }
}

fn Plan.is_held(self, at: Size) -> Bool { @pieces.get(at)?.is_held else @is_screen_held }

fn Plan.line(self, bench: Bench) -> Text {
  var line = bench.start()
  for at, placed in bench.parts {
    line.add(
      if @is_held(at) {
        " {placed.name()}"
      } else {
        " {bench.gap_before(at).printed()} {placed.part.name()}"
      }
    )
  }

  line
}

fn single_spaced(text: Str) -> Text {
  text.split('\n').map(line => line.words().list().join(" ")).join("\n")
}

// The line is put above each report, so that a failure shows it.
fn expect_report(line: Str, expected: Str) {
  found = Report.of(shorthand.parse(line))
  expect "{line}\n{single_spaced(found.text)}" == "{line}\n{expected}"
  expect found.has_no_answer == expected.starts_with("No gap")
}

test "a line with no unknown gap gets the textbook's report" (plan: Plan, has_screen: Bool) {
  var bench = plan.bench()
  if not has_screen and not plan.pieces.is_empty() { _ = bench.parts.pop() }
  expect_report(plan.line(bench), bench.report())
}
