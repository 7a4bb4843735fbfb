// The one generator of benches. A test takes a Plan, and makes from it both the line to type in and
// the textbook model's bench. Such tests go in benches.tests.

import ./textbook_number { Number, number }
import ./textbook_report { Bench, Placed, Puzzle }

// A bench's lengths are small multiples of one unit, so that ties and infinities are common.
pub table Unit | micrometers: Int {
  whole        | 25_000
  fractional   | 7125
  finest       | 1
  huge         | 1_000_000_000_000_001
}

pub type Steps = Int where 0 <= it <= 12
pub type Throw = Int where 0 <= it <= 40
pub type Strength = Int where -4 <= it <= 5 and it != 0
pub type Width = Int where 1 <= it <= 4
pub type Micrometers = Int where 1 <= it <= 999_999

pub type Glass = lens(Strength) | opening(Width)
pub data Piece { steps: Steps, glass: Glass, is_held: Bool = false }
pub type Pieces = List<Piece> where it.size <= 6

// Each test tries every one of these, so that no kind of bench is drawn less for another's sake.
pub table Ends   | is_object_distant: Bool | is_screen_distant: Bool {
  near           | false                   | false
  distant_object | true                    | false
  distant_screen | false                   | true
  both_distant   | true                    | true
}

// Marks that are half a unit apart, or a few such halves, often tie, or leave none that fits.
pub type Marks = half_units(Halves) | micrometers(Micrometers)
pub type Halves = Int where 1 <= it <= 16

pub data Plan {
  unit: Unit = :whole,
  height: Micrometers? = none,
  origin: Micrometers? = none,
  pieces: Pieces,
  screen: Throw,
  is_screen_held: Bool = false,
  // This is added to one gap, to give near misses and numbers that aren't round.
  extra: (Steps, Micrometers)? = none,
  marks: Marks = :half_units(8),
}

pub fn millimeters(micrometers: Int) -> Number { number(micrometers, 1000) }

fn Plan.units(self, count: Int) -> Number { millimeters(@unit.micrometers).times(number(count)) }

pub fn Plan.pitch_micrometers(self) -> Int {
  match @marks {
    :half_units(count) => (@unit.micrometers * count).ceil_div(2)
    :micrometers(count) => count
  }
}

fn Plan.gap_before(self, at: Size) -> Number {
  gap = @units(@pieces.get(at)?.steps else @screen)
  if @extra is some((place, micrometers)) and place % (@pieces.size + 1) == at {
    return gap.plus(millimeters(micrometers))
  }

  gap
}

// The gap before part `unknown`, if there is one, is 0.
pub fn Plan.bench(self, ends: Ends, unknown: Size? = none) -> Bench {
  origin = millimeters(if ends.is_object_distant { 0 } else { @origin else 0 })
  var parts = List<Placed>(), position = origin
  for at in 0..=@pieces.size {
    piece = @pieces.get(at)
    if unknown != at { position = position.plus(@gap_before(at)) }
    part: textbook_report.Part = match piece?.glass {
      some(:lens(strength)) => :lens(@units(strength))
      some(:opening(width)) => :opening(millimeters(width * 1250))
      none if ends.is_screen_distant => break
      none => :screen
    }

    parts.push(Placed { part, position })
  }

  Bench {
    height: @height.map(height => millimeters(height)),
    origin,
    is_object_distant: ends.is_object_distant,
    parts,
    is_screen_distant: ends.is_screen_distant,
  }
}

fn Plan.is_held(self, at: Size) -> Bool { @pieces.get(at)?.is_held else @is_screen_held }

// Returns the first part after part `unknown` that's held at its position.
pub fn Plan.next_held(self, unknown: Size) -> Size? {
  for at in unknown + 1..=@pieces.size {
    if @is_held(at) { return at }
  }

  none
}

// Returns none if part `unknown` is a screen at infinity, which has no gap before it.
pub fn Plan.puzzle(self, ends: Ends, unknown: Size) -> Puzzle? {
  closed = @bench(ends, unknown)
  if unknown == closed.parts.size { return none }

  Puzzle { closed, first: unknown, end: @next_held(unknown) else closed.parts.size }
}

pub fn Plan.line(self, bench: Bench, unknown: Size? = none) -> Text {
  var line = bench.start()
  for at, placed in bench.parts {
    line.add(
      if unknown == at {
        " ? {placed.part.name()}"
      } else if @is_held(at) {
        " {placed.name()}"
      } else {
        " {bench.gap_and_part(at)}"
      }
    )
  }

  "{line}{bench.finish()}"
}
