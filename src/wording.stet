// The words and tables of a report. What they say is worked out elsewhere.

import big { Integer }
import unicode
import ./figures { extent_text, size_text }
import ./layout { Layout, Object }
import ./length { Distance, Length }
import ./marks { Choice }
import ./optics { Finite, Image, Kind, Station }
import ./rail { Mount, Rail, Slide }
import ./ray { Crossing, Ray }
import ./surd { Surd }

fn scale_text(image: Finite, object: Object) -> Text {
  if not object.is_distant() { return size_text(image.relative_height) }

  combined = image.combined_focal_length()
  sign = if combined.sign() > 0 { "+" } else { "" }
  "{sign}{extent_text(combined)}"
}

fn way_up(signed_size: Surd) -> Str {
  if signed_size.sign() < 0 { "inverted" } else { "upright" }
}

table kind_text(kind: Kind) -> Str {
  :real         => "real"
  :virtual      => "virtual"
  :on_lens      => "on the lens"
  :intercepted  => "virtual object for the next lens"
  :real_if_wide => "real if the gap is wide enough"
}

fn finite_cells(image: Finite, object: Object) -> List<Text> {
  var cells: List<Text> = [
    length.text(image.position.rounded()),
    length.signed_text(image.distance.rounded()),
    scale_text(image, object),
  ]

  if image.height(object) is some(height) { cells.push(extent_text(height)) }
  cells + ["{way_up(image.relative_height)}, {kind_text(image.kind)}"]
}

fn image_row(lens: Mount, image: Image, object: Object) -> List<Text> {
  name: List<Text> = [lens.as_step().text()]
  match image {
    :finite(finite) => name + finite_cells(finite, object)
    :at_infinity => name + ["infinity"]
  }
}

fn image_table(images: [(Mount, Image)], object: Object) -> Text {
  if images.is_empty() { return "There's no lens, so there's no image.\n" }

  scale = if object.is_distant() { "Combined f" } else { "Magnification" }
  var heading: List<Text> = ["Lens", "Image at", "From lens", scale]
  if object.size is not none { heading.push("Height") }
  alignments = List.filled_by(heading.size, at => if at == 0 { unicode.Align.left } else { :right })
  heading.push("Kind")

  var rows: List<List<Text>> = [heading]
  for (lens, image) in images { rows.push(image_row(lens, image, object)) }
  unicode.format_table(rows, alignments)
}

fn stop_line(stops: [Station]) -> Text {
  names = stops.map(stop => stop.mount.as_step().text())
  match names.size {
    0 => "No opening limits the light.\n"
    1 => "{names[0]} limits the light.\n"
    else => "{names.join(" and ")} limit the light equally.\n"
  }
}

fn opening_lines(stations: [Station], stops: [Station]) -> Text {
  var text = stop_line(stops)
  for station in stations {
    if not station.is_field_stop() { continue }
    name = station.mount.as_step().text()
    text.add("{name} is a field stop: it can crop the view, but not dim it.\n")
  }

  text
}

// Stops that tie all pass the same light, so any one of them will do.
fn beam_lines(object: Object, stops: [Station], last: Crossing) -> Text {
  var text = ""
  if stops.first() is some(stop) and optics.beam_in(object, stop) is some(diameter) {
    text.add("Beam in: {extent_text(diameter)} mm wide.\n")
  }

  power = optics.angular_magnification(object, last) else return text
  if stops.first() is some(stop) {
    text.add("Beam out: {extent_text(optics.beam_out(stop, last))} mm wide.\n")
  }

  near_point = length.text(Integer.from_int(optics.near_point_micrometers))
  basis = if object.is_distant() { "" } else { ", compared with the object at {near_point} mm" }
  "{text}Angular magnification: {size_text(power)} ({way_up(power)}){basis}.\n"
}

// Returns none if the screen is exactly in focus. With no lens, the light comes straight from the
// object.
fn near_screen_miss(shown: Layout, screen: Crossing) -> Text? {
  distance = screen.distance_to_axis() else return "out of focus: the last image is at infinity"
  if distance.sign() == 0 { return none }

  rounded = distance.rounded()
  if rounded.is_zero() { return "in focus, to the nearest 0.001 mm" }

  side = if rounded.negative { "before" } else { "beyond" }
  source = if shown.has_lens() { "the last image" } else { "the object" }
  "out of focus: {source} is {length.text(rounded.abs())} mm {side} it"
}

fn distant_screen_miss(last: Crossing) -> Text? {
  distance = try last.distance_to_axis()
  position = length.text(last.position.add(distance).rounded())
  "out of focus: the last image is at {position}, not at infinity"
}

// Finishes the sentence "The screen is". `last` is the ray as it leaves the layout's last part, at
// the exact gap if the layout `is_rounded`.
fn screen_state(shown: Layout, last: Crossing, is_rounded: Bool = false) -> Text {
  miss = if shown.has_distant_screen {
    distant_screen_miss(last)
  } else {
    near_screen_miss(shown, last)
  }

  miss else if is_rounded { "in focus at the exact gap" } else { "in focus" }
}

fn needs_rounding(gap: Surd) -> Bool { gap.compare(gap.floor()) != 0 }

// The rail may have been rounded, but what's said of the light comes from the exact `gap`.
pub fn describe(rail: Rail, rays: [Ray], gap: Surd) -> Text {
  stations = optics.stations_of(rail.mounts, rays, gap)
  stops = optics.aperture_stops(stations)
  last = stations.last() else panic("a layout has a part")
  gaps = rail.as_gaps()
  var text = "Gaps: {gaps.text()}\nRail: {rail.as_positions().text()}\n\n"
  text.add(image_table(optics.images(stations), rail.object))
  text.add("\n{opening_lines(stations, stops)}")
  if gaps.has_infinity() { text.add(beam_lines(rail.object, stops, last.ray)) }
  if rail.has_distant_screen or last.mount.part is :screen {
    text.add("The screen is {screen_state(gaps, last.ray, needs_rounding(gap))}.\n")
  }

  text
}

pub fn answers_heading(count: Int) -> Text {
  "{if count == 1 { "One gap brings" } else { "Two gaps bring" }} the screen into focus.\n"
}

pub fn answer_line(gap: Surd, shown: Length) -> Text {
  "\n? = {length.text(shown)} mm{if needs_rounding(gap) { " (rounded)" } else { "" }}\n"
}

pub const no_mark_line = "No mark keeps the parts in order.\n"

pub fn describe_mark(choice: Choice) -> Text {
  // What's said of the screen comes from the textbook's last image for the layout that's shown.
  claim before screen_state(described, last, _) {
    described == choice.marked.as_positions() and last.ends(choice.marked.with_gap(none, 0))
  }

  claim before Rail.as_positions(shown) { shown == choice.marked }

  positions = choice.marked.as_positions()
  state = screen_state(positions, ray.last_crossing(choice.marked))
  text = "Nearest mark: {positions.text()}\nThere, the screen is {state}.\n"
  nearer = choice.passed_over else return text
  "{text}The mark at {length.text(nearer)} is nearer, but would push one part past another.\n"
}

pub fn describe_every_gap(closed: Rail, slide: Slide, rays: [Ray]) -> Text {
  range = if closed.room(slide) is some(most) {
    "from 0 to {length.text(most)} mm"
  } else {
    "of 0 or more"
  }

  example = "For example, ? = 0 mm\n{describe(closed, rays, Surd.zero())}"
  "Every gap {range} brings the screen into focus.\n\n{example}"
}

// `would_focus` is whether a gap that doesn't fit would bring the screen into focus.
fn unsolved_heading(room: Distance?, would_focus: Bool) -> Text {
  too_long = room.map(most => ", or more than {length.text(most)} mm") else ""
  reason = if would_focus { ": it would have to be negative{too_long}" } else { "" }
  "No gap brings the screen into focus{reason}.\n"
}

// Says what's known without the unknown gap, which often shows why it has no answer.
pub fn describe_unsolved(closed: Rail, slide: Slide, rays: [Ray], would_focus: Bool) -> Text {
  stations = optics.stations_of(closed.mounts, rays, Surd.zero())
  (earlier, held) = (stations[..slide.first], stations[slide.end..])
  var text = unsolved_heading(closed.room(slide), would_focus)
  before = optics.images(earlier, optics.next_lens_span(closed, slide))
  if not before.is_empty() {
    text.add("\nBefore the unknown gap:\n{image_table(before, closed.object)}")
  }

  // The slide may leave the light as it is, as when it has only openings.
  if rays.get(slide.end) is some(beyond) and beyond.is_fixed() {
    after = optics.images(held)
    if not after.is_empty() {
      text.add("\nAfter the unknown gap, however long it is:\n{image_table(after, closed.object)}")
    }
  }

  if not closed.mounts[slide.first..].any(mount => mount.part is :opening(_)) {
    text.add("\n{opening_lines(earlier, optics.aperture_stops(earlier))}")
  }

  text
}
