// The whole report that a bench should get, by README.md and NOTES.md, worked out with the textbook
// model. A table's cells have one space between them.

import ./textbook { Lens }
import ./textbook_number { Number, number }

pub type Part = lens(Number) | opening(Number) | screen

pub data Placed { part: Part, position: Number }

// A distant object's height is in millimeters for each meter, and its origin is 0.
pub data Bench {
  height: Number?,
  origin: Number,
  is_object_distant: Bool,
  parts: List<Placed>,
  is_screen_distant: Bool,
}

fn signed(length: Number) -> Text {
  if length.rounded().sign() > 0 { "+{length.printed()}" } else { length.printed() }
}

fn size(exact: Number) -> Text {
  var places = 3, units = exact.abs().times(number(1000))
  while units.is_below(number(100)) {
    units = units.times(number(10))
    places += 1
  }

  exact.printed(places)
}

pub fn Part.name(self) -> Text {
  match self {
    :lens(focal_length) => "L{signed(focal_length)}"
    :opening(diameter) => "A{diameter.printed()}"
    :screen => "S"
  }
}

pub fn Placed.name(self) -> Text { "{@part.name()}@{@position.printed()}" }

fn Bench.object_name(self) -> Text { "O{@height.map(height => height.printed()) else ""}" }

fn Bench.placed_object(self) -> Text {
  "{@object_name()}@{if @is_object_distant { "inf" } else { @origin.printed() }}"
}

pub fn Bench.start(self) -> Text {
  if @origin.sign() == 0 and not @is_object_distant { @object_name() } else { @placed_object() }
}

pub fn Bench.gap_before(self, at: Size) -> Number {
  @parts[at].position.minus(if at == 0 { @origin } else { @parts[at - 1].position })
}

pub fn Bench.gap_and_part(self, at: Size) -> Text {
  (gap, name) = (@gap_before(at), @parts[at].part.name())
  if at == 0 and @is_object_distant and gap.sign() == 0 { name } else { "{gap.printed()} {name}" }
}

pub fn Bench.finish(self) -> Str {
  if @is_screen_distant { " S@inf" } else { "" }
}

fn Bench.has_inf(self) -> Bool { @is_object_distant or @is_screen_distant }

pub fn Bench.lacks_lens(self) -> Bool { @has_inf() and @lenses(@parts.size).is_empty() }

// The lenses among the first `count` parts, with positions counted from the object.
pub fn Bench.lenses(self, count: Size) -> List<Lens> {
  @parts[..count].filter_map(placed => {
    :lens(focal_length) = placed.part else return none
    Lens { position: placed.position.minus(@origin), focal_length }
  })
}

fn Bench.image_after(self, count: Size) -> textbook.Image {
  object = if @is_object_distant { textbook.distant_object() } else { textbook.near_object() }
  textbook.image_through(object, @lenses(count))
}

// This comes from the lenses' powers and spacings, by Gullstrand's equation, and not from images.
fn Bench.combined_focal_length(self, count: Size) -> Number {
  // `lead` is the combined power so far, times the distance from the rear principal plane.
  var power = number(0), lead = number(0), previous = number(0)
  for lens in @lenses(count) {
    lead = lead.plus(power.times(lens.position.minus(previous)))
    power = power.plus(number(1).minus(lead).over(lens.focal_length))
    previous = lens.position
  }

  number(1).over(power)
}

// The kind of an image at `position` that's formed by part `at`.
fn Bench.kind(self, at: Size, position: Number) -> Text {
  lens = @parts[at]
  next_lens = @parts[at + 1..].first_where(placed => placed.part is :lens(_))
  if position.is_below(lens.position) {
    "virtual"
  } else if position.is_same(lens.position) {
    "on the lens"
  } else if next_lens is some(next) and next.position.is_below(position) {
    "virtual object for the next lens"
  } else {
    "real"
  }
}

// If the unknown gap has no answer, this bench has it at its widest, and `narrowest` has it at 0.
fn Bench.image_row(self, at: Size, narrowest: Bench?) -> Text {
  lens = @parts[at]
  :at(from_object, magnification) = @image_after(at + 1) else return "{lens.name()} infinity"

  position = @origin.plus(from_object)
  var kind = @kind(at, position)
  if narrowest is some(other) and other.kind(at, position) != kind {
    kind = "real if the gap is wide enough"
  }

  var row = "{lens.name()} {position.printed()} {signed(position.minus(lens.position))}"
  if @is_object_distant {
    combined = @combined_focal_length(at + 1)
    row.add(" {if combined.sign() > 0 { "+" } else { "" }}{size(combined)}")
    if @height is some(angle) {
      row.add(" {size(combined.abs().times(angle).over(number(1000)))}")
    }

    return "{row} {if combined.sign() > 0 { "inverted" } else { "upright" }}, {kind}"
  }

  row.add(" {size(magnification)}")
  if @height is some(height) { row.add(" {size(height.times(magnification).abs())}") }
  "{row} {if magnification.sign() < 0 { "inverted" } else { "upright" }}, {kind}"
}

fn Bench.lenses_among(self, first: Size, end: Size) -> List<Size> {
  List.filled_by(end - first, at => Size(first + at)).filter(at => @parts[at].part is :lens(_))
}

fn Bench.image_table(self, lenses: [Size], narrowest: Bench? = none) -> Text {
  if lenses.is_empty() { return "There's no lens, so there's no image.\n" }

  height = if @height is none { "" } else { " Height" }
  scale = if @is_object_distant { "Combined f" } else { "Magnification" }
  var text = "Lens Image at From lens {scale}{height} Kind\n"
  for at in lenses { text.add("{@image_row(at, narrowest)}\n") }
  text
}

// Returns the angle of the widest cone that part `at` passes from a near object, or the width of
// the widest beam from a distant one. Returns none if it passes everything.
fn Bench.light_passed(self, at: Size) -> Number? {
  :opening(diameter) = @parts[at].part else return none
  position = @parts[at].position.minus(@origin)
  if @is_object_distant { return textbook.widest_beam(position, diameter, @lenses(at)) }
  textbook.apparent_size(position, diameter, @lenses(at))
}

// The stop is the opening that looks smallest from the object.
fn Bench.stop_line(self) -> Text {
  var sizes = List<(Text, Number)>()
  for at, placed in @parts {
    looks = @light_passed(at) else continue
    sizes.push((placed.name(), looks))
  }

  names = sizes
    .filter(((_, looks)) => not sizes.any(((_, other)) => other.is_below(looks)))
    .map(((name, _)) => name)
  match names {
    [] => "No opening limits the light.\n"
    [name] => "{name} limits the light.\n"
    else => "{names.join(" and ")} limit the light equally.\n"
  }
}

// A field stop is an opening at the object, or at the image that the lenses before it form.
fn Bench.opening_lines(self) -> Text {
  var text = @stop_line()
  for at, placed in @parts {
    :at(from_object, _) = @image_after(at) else continue
    if placed.part is :opening(_) and @origin.plus(from_object).is_same(placed.position) {
      text.add("{placed.name()} is a field stop: it can crop the view, but not dim it.\n")
    }
  }

  text
}

// Returns the diameter of the parallel light that leaves, by sending it back through the bench:
// it's the widest beam that every opening passes, through the lenses that are after it.
fn Bench.width_out(self) -> Number? {
  var widths = List<Number>()
  for at, placed in @parts {
    :opening(diameter) = placed.part else continue
    later = @lenses(@parts.size)[@lenses(at).size..]
    opening = textbook.near_object(placed.position.minus(@origin))
    :at(_, height) = textbook.image_through(opening, later) else continue
    widths.push(diameter.times(height).abs())
  }

  least(widths)
}

fn least(widths: [Number]) -> Number? {
  widths.first_where(width => not widths.any(other => other.is_below(width)))
}

fn Bench.beam_lines(self) -> Text {
  if not @has_inf() { return "" }

  var text = ""
  width_in = least(List.filled_by(@parts.size, at => at).filter_map(at => @light_passed(at)))
  if @is_object_distant and width_in is some(width) {
    text.add("Beam in: {size(width)} mm wide.\n")
  }

  :infinity(angle) = @image_after(@parts.size) else return text
  if @width_out() is some(width) { text.add("Beam out: {size(width)} mm wide.\n") }

  // The light from the top of an upright object slopes down.
  power = angle.over(if @is_object_distant { number(-1) } else { number(-1, 250) })
  way_up = if power.sign() > 0 { "upright" } else { "inverted" }
  basis = if @is_object_distant { "" } else { ", compared with the object at 250 mm" }
  "{text}Angular magnification: {size(power)} ({way_up}){basis}.\n"
}

fn Bench.screen_line(self) -> Text {
  if @is_screen_distant {
    :at(from_object, _) = @image_after(@parts.size) else return "The screen is in focus.\n"
    position = @origin.plus(from_object).printed()
    return "The screen is out of focus: the last image is at {position}, not at infinity.\n"
  }

  screen = @parts.first_where(placed => placed.part is :screen) else return ""
  :at(from_object, _) = @image_after(@parts.size)
    else return "The screen is out of focus: the last image is at infinity.\n"

  miss = @origin.plus(from_object).minus(screen.position)
  if miss.sign() == 0 { return "The screen is in focus.\n" }
  if miss.rounded().sign() == 0 { return "The screen is in focus, to the nearest 0.001 mm.\n" }

  source = if @lenses(@parts.size).is_empty() { "the object" } else { "the last image" }
  side = if miss.sign() < 0 { "before" } else { "beyond" }
  "The screen is out of focus: {source} is {miss.abs().printed()} mm {side} it.\n"
}

fn Bench.rail(self) -> Text {
  "{@placed_object()} {@parts.map(placed => placed.name()).join(" ")}{@finish()}"
}

fn Bench.layout_lines(self) -> Text {
  var gaps = @start()
  for at in 0..@parts.size { gaps.add(" {@gap_and_part(at)}") }
  "Gaps: {gaps}{@finish()}\nRail: {@rail()}\n"
}

fn Bench.light_lines(self) -> Text {
  "{@image_table(@lenses_among(0, @parts.size))}\n{@opening_lines()}{@beam_lines()}{@screen_line()}"
}

pub fn Bench.report(self) -> Text { "{@layout_lines()}\n{@light_lines()}" }

// The gap before part `first` is unknown, and is 0 in `closed`. The parts from there slide, up to
// but not including `end`. The last part is the screen, unless that's at infinity.
pub data Puzzle { closed: Bench, first: Size, end: Size }

pub fn Puzzle.at(self, gap: Number) -> Bench {
  var bench = @closed
  for at in @first..@end {
    bench.parts[at].position = bench.parts[at].position.plus(gap)
  }

  bench
}

pub fn Puzzle.room(self) -> Number? {
  if @end < @closed.parts.size { some(@closed.gap_before(@end)) } else { none }
}

// If nothing holds the slide back, this takes it past any image of these benches.
pub fn Puzzle.widest_gap(self) -> Number {
  @room() else number(Int.max_value()).times(number(Int.max_value()))
}

fn Puzzle.blur(self, gap: Number) -> Number {
  bench = @at(gap)
  if bench.is_screen_distant {
    return textbook.blur_at_infinity(bench.image_after(bench.parts.size))
  }

  screen = bench.parts[bench.parts.size - 1].position.minus(bench.origin)
  textbook.blur(bench.image_after(bench.parts.size), screen)
}

// Fits ax² + bx + c to the blur at three gaps, and solves that. Returns none if it's always 0.
fn Puzzle.gaps_in_focus(self) -> List<Number>? {
  (before, c, after) = (@blur(number(-1)), @blur(number(0)), @blur(number(1)))
  a = after.plus(before).over(number(2)).minus(c)
  b = after.minus(before).over(number(2))
  expect @blur(number(7)).is_same(a.times(number(49)).plus(b.times(number(7))).plus(c))

  if a.sign() == 0 {
    if b.sign() != 0 { return [c.neg().over(b)] }
    return if c.sign() == 0 { none } else { some([]) }
  }

  middle = b.over(a.times(number(-2)))
  square = middle.times(middle).minus(c.over(a))
  match square.sign() {
    -1 => []
    0 => [middle]
    else => [middle.minus(square.square_root()), middle.plus(square.square_root())]
  }
}

fn Puzzle.fits(self, gap: Number) -> Bool {
  bench = @at(gap)
  every at in 0..bench.parts.size { bench.gap_before(at).sign() >= 0 }
}

fn Puzzle.answer(self, gap: Number) -> Text {
  expect @blur(gap).sign() == 0
  (layout, light) = (@at(gap.rounded()).layout_lines(), @at(gap).light_lines())
  if gap.is_same(gap.rounded()) { return "? = {gap.printed()} mm\n{layout}\n{light}" }

  at_exact_gap = light.replace("is in focus.", "is in focus at the exact gap.")
  "? = {gap.printed()} mm (rounded)\n{layout}\n{at_exact_gap}"
}

// Tries several marks on each side of the part, from the lowest up.
fn Puzzle.mark_lines(self, gap: Number, pitch: Number?) -> Text {
  apart = pitch else return ""
  start = @closed.parts[@first].position
  around = start.plus(gap).over(apart).rounded(0)
  gaps = List.filled_by(5, at => around.plus(number(at - 2)).times(apart).minus(start))
  var best: Number? = none
  for tried in gaps {
    is_farther = best is some(kept) and kept.minus(gap).abs().is_below(tried.minus(gap).abs())
    if not is_farther and @fits(tried) { best = tried }
  }

  chosen = best else return "No mark keeps the parts in order.\n"
  bench = @at(chosen)
  var text = "Nearest mark: {bench.rail()}\n"
  text.add(bench.screen_line().replace("The screen", "There, the screen"))
  for tried in gaps {
    if tried.minus(gap).abs().is_below(chosen.minus(gap).abs()) {
      mark = start.plus(tried).printed()
      text.add("The mark at {mark} is nearer, but would push one part past another.\n")
    }
  }

  text
}

fn Puzzle.is_image_fixed(self, lens: Size) -> Bool {
  closed = @closed.image_after(lens + 1)
  [1, 2, 7].all(gap => @at(number(gap)).image_after(lens + 1).is_same(closed))
}

// Has every lens that stays put, unless the unknown gap changes its image.
fn Puzzle.no_answer(self, would_focus: Bool) -> Text {
  too_long = @room().map(most => ", or more than {most.printed()} mm") else ""
  reason = if would_focus { ": it would have to be negative{too_long}" } else { "" }
  var text = "No gap brings the screen into focus{reason}.\n"

  widest = @at(@widest_gap())
  before = widest.lenses_among(0, @first)
  if not before.is_empty() {
    text.add("\nBefore the unknown gap:\n{widest.image_table(before, @closed)}")
  }

  after = widest.lenses_among(@end, widest.parts.size).filter(lens => @is_image_fixed(lens))
  if not after.is_empty() {
    text.add("\nAfter the unknown gap, however long it is:\n{widest.image_table(after)}")
  }

  last_opening = widest.parts.find_last_where(placed => placed.part is :opening(_))
  if (last_opening else -1) < @first { text.add("\n{widest.opening_lines()}") }

  text
}

pub fn Puzzle.report(self, pitch: Number?) -> Text {
  gaps = @gaps_in_focus() else {
    range = if @room() is some(most) { "from 0 to {most.printed()} mm" } else { "of 0 or more" }
    return "Every gap {range} brings the screen into focus.\n\nFor example, {@answer(number(0))}"
  }

  match gaps.filter(gap => @fits(gap)).map(gap => @answer(gap) + @mark_lines(gap, pitch)) {
    [only] => "One gap brings the screen into focus.\n\n{only}"
    [short, long] => "Two gaps bring the screen into focus.\n\n{short}\n{long}"
    else => @no_answer(not gaps.is_empty())
  }
}
