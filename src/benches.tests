// Every test on generated benches. Most compare whole reports with the textbook's, digit for digit,
// with marks and without. The last three each check one part of a report by a plainer route.

import big { Integer }
import ./bench_plan { Ends, Glass, Piece, Pieces, Plan, Steps, Width, millimeters }
import ./marks { Pitch }
import ./report { Report }
import ./report_lines { image_rows, report_for, single_spaced, stop }
import ./shorthand
import ./textbook
import ./textbook_number { Number, number }
import ./textbook_report { Bench, Puzzle }

// The line is put above each report, so that a failure shows it.
fn expect_report(line: Str, expected: Str, pitch: Pitch) {
  layout = shorthand.parse(line)
  found = Report.of(layout, pitch)
  expect_focus_to_type_back(found.text)
  expect "{line}\n{single_spaced(found.text)}" == "{line}\n{expected}"
  expect found.has_no_answer == expected.starts_with("No gap")
  expect Report.of(layout) == Report { ..found, text: without_mark_lines(found.text) }
  expect_marks_to_type_back(found.text)
}

fn without_mark_lines(text: Str) -> Text {
  added = ["Nearest mark: ", "There, ", "The mark at ", "No mark "]
  text.split('\n').filter(line => not added.any(start => line.starts_with(start))).join("\n")
}

// If a report says just that the screen is in focus, so does the report for the Rail line above.
fn expect_focus_to_type_back(text: Str) {
  in_focus = "The screen is in focus."
  var shown = ""
  for line in text.lines() {
    if line.strip_prefix("Rail: ") is some(rail) { shown = rail }
    if line == in_focus {
      typed_back = report_for(shown)
      expect "{shown}: {typed_back.lines().last() else ""}" == "{shown}: {in_focus}"
    }
  }
}

// The layout at a mark is accepted, and its own report says the same of the screen.
fn expect_marks_to_type_back(text: Str) {
  lines = text.lines()
  for at, line in lines {
    shown = line.strip_prefix("Nearest mark: ") else continue
    screen_line = lines[at + 1].replace("There, the", "The")
    expect report_for(shown).ends_with("\n{screen_line}\n")
  }
}

// The kind of each image in a report, or in a piece of one.
fn kinds(text: Str) -> List<Text> {
  image_rows(text).map(row => "{row.cut_text(", ").1 else "at infinity"}")
}

// With no answer, an image's kind is the one that it has at each gap that's typed in place of the
// `?`. If it has two, the report says that it depends on the gap.
fn expect_kinds_to_hold(line: Str, widest_gap: Number) {
  found = Report.of(shorthand.parse(line))
  if not found.has_no_answer { return }

  (before, after) = found.text.cut_text("After the unknown gap")
  (earlier, held) = (kinds(before), kinds(after else ""))
  gaps = [number(0), widest_gap.over(number(2)), widest_gap]
  kinds_by_gap = gaps.map(gap => {
    typed = kinds(report_for(line.replace("?", gap.printed())))
    typed.first_items(earlier.size) + typed.last_items(held.size)
  })

  for at, told in earlier + held {
    var seen = kinds_by_gap.map(typed => typed[at])
    seen.dedup()
    expected = match seen {
      ["virtual object for the next lens", "real"] => "real if the gap is wide enough"
      else => seen.join(", then ")
    }

    expect "{line}: {told}" == "{line}: {expected}"
  }
}

fn expect_lens_needed(line: Str) {
  expect shorthand.parse(line) fails shorthand.Mistake { problem: :no_lens, .. }
}

fn without_screen(bench: Bench) -> Bench {
  Bench { ..bench, parts: bench.parts.filter(placed => placed.part is not :screen) }
}

test "a line with no unknown gap gets the textbook's report" (plan: Plan, has_screen: Bool) {
  var bench = plan.bench(each(Ends.all))
  if not has_screen and not bench.is_screen_distant and not plan.pieces.is_empty() {
    bench = without_screen(bench)
  }

  if bench.lacks_lens() { return expect_lens_needed(plan.line(bench)) }
  expect_report(plan.line(bench), bench.report(), Integer.from_int(plan.pitch_micrometers()))
}

fn expect_solved(plan: Plan, ends: Ends, unknown: Size) {
  puzzle = plan.puzzle(ends, unknown) else return
  line = plan.line(puzzle.closed, unknown)
  if puzzle.closed.lacks_lens() { return expect_lens_needed(line) }

  expect_kinds_to_hold(line, puzzle.widest_gap())

  pitch = plan.pitch_micrometers()
  expect_report(line, puzzle.report(millimeters(pitch)), Integer.from_int(pitch))
}

test "a line gets the textbook's report, whichever of its gaps is unknown" (plan: Plan) {
  ends = each(Ends.all)
  for unknown in 0..=plan.pieces.size { expect_solved(plan, ends, unknown) }
}

// Few of those have two answers, but most of these do, and nearly all have a square root in them.
test "lenses that slide toward a far screen get the textbook's report" (plan: Plan, width: Width) {
  slider = Piece { steps: 0, glass: :lens(width) }
  followers =
    plan.pieces.first_items(3).map(piece => Piece { steps: piece.steps % 3, glass: piece.glass })
  pieces = [slider] + followers
  expect_solved(Plan { ..plan, pieces, screen: 40, is_screen_held: true }, :near, 0)
}

// With an end at infinity, it takes a lens that stays put on that side to give two answers.
test "lenses that slide toward an eyepiece get the textbook's report" (plan: Plan, width: Width) {
  objective = Piece { steps: 6, glass: :lens(4) }
  slider = Piece { steps: 0, glass: :lens(1) }
  followers =
    plan.pieces.first_items(2).map(piece => Piece { steps: piece.steps % 2, glass: piece.glass })
  spacer = Piece { steps: 12, glass: :opening(width), is_held: true }
  pieces = [objective, slider] + followers + [spacer, Piece { steps: 12, glass: :lens(width) }]
  expect_solved(Plan { ..plan, pieces }, each(Ends.all), 1)
}

// With these, the light is often parallel, and an opening is often at an image or in a tie.
test "every small bench gets the textbook's report" {
  glasses: [Glass] = [:lens(2), :lens(-2), :opening(1)]
  (first, second, third) = (each(glasses), each(glasses), each(glasses))
  held = each(1..=4)
  pieces = [
    Piece { steps: each(2, 4), glass: first },
    Piece { steps: 2, glass: second, is_held: held == 1 },
    Piece { steps: 4, glass: third, is_held: held == 2 },
  ]

  plan = Plan { pieces, screen: each(2, 12), is_screen_held: held == 3 }
  ends = each(Ends.all)
  for unknown in 0..=3 { expect_solved(plan, ends, unknown) }
}

// The rest don't rely on the model's own rounding, wording or solving. To stay plain, they keep to
// a near object at 0, and to the unit of 25 mm, with which a printed number's digits fit in an Int.

fn printed_number(word: Str) -> Number {
  (whole, decimals) = word.cut('.')
  digits = decimals else ""
  number("{whole}{digits}".to_int() else panic("not a number"), Int(10).pow(digits.size))
}

fn is_printed(word: Str, exact: Number) -> Bool {
  printed_number(word).minus(exact).abs().minus(number(1, 2000)).sign() <= 0
}

test "each printed image is where the textbook puts it" (pieces: Pieces) {
  if pieces.is_empty() { return }

  plan = Plan { pieces, screen: 0 }
  bench = without_screen(plan.bench(:near))
  lenses = bench.lenses(bench.parts.size)
  rows = image_rows(report_for(plan.line(bench)))
  expect rows.size == lenses.size
  for at, lens in lenses {
    cells = rows[at].words().list()
    match textbook.image_through(textbook.near_object(), lenses[..at + 1]) {
      :infinity(_) => expect cells[1..] == ["infinity"]
      :at(position, height) => {
        distance = position.minus(lens.position)
        expect is_printed(cells[1], position) and is_printed(cells[2], distance)
        expect is_printed(cells[3], height)
        expect cells[4] == if height.sign() < 0 { "inverted," } else { "upright," }
        expect rows[at].ends_with(", virtual") == (distance.sign() < 0)
        is_reached = lenses.get(at + 1).map(next => position.minus(next.position).sign()) != 1
        expect rows[at].ends_with(", real") == (distance.sign() > 0 and is_reached)
      }
    }
  }
}

test "the stop is the opening that looks smallest from the object" (pieces: Pieces) {
  if pieces.is_empty() { return }

  plan = Plan { pieces, screen: 0 }
  bench = without_screen(plan.bench(:near))
  var sizes = List<(Text, Number)>()
  for at, placed in bench.parts {
    :opening(diameter) = placed.part else continue
    size = textbook.apparent_size(placed.position, diameter, bench.lenses(at)) else continue
    sizes.push((placed.name(), size))
  }

  smallest = sizes
    .filter(((_, size)) => sizes.all(((_, other)) => size.minus(other).sign() <= 0))
    .map(((name, _)) => name)
  names = if smallest.is_empty() { "No opening" } else { smallest.join(" and ") }
  expect stop(plan.line(bench)).starts_with("{names} limit")
}

fn focus_error(puzzle: Puzzle, gap: Number) -> Int? {
  bench = puzzle.at(gap)
  textbook.focus_error(bench.lenses(bench.parts.size), bench.parts[bench.parts.size - 1].position)
}

// Unlike the program and the model's report, this finds the answers without solving a quadratic.
fn expect_swept_answers(line: Str, puzzle: Puzzle) {
  text = report_for(line)
  answers = text.lines()
    .filter_map(each_line => each_line.strip_prefix("? = "))
    .map(answer => printed_number(answer.cut(' ').0))

  // Each answer fits, and the focus is within its rounding.
  for answer in answers {
    expect answer.sign() >= 0
    if puzzle.room() is some(most) { expect not most.is_below(answer) }
    below = focus_error(puzzle, answer.minus(number(1, 1999)))
    above = focus_error(puzzle, answer.plus(number(1, 1999)))
    expect focus_error(puzzle, answer) == 0 or (below is some(a) and above is some(b) and a * b < 0)
  }

  // Slide along the rail, and expect an answer wherever the focus is met or passed.
  widest = puzzle.room() else number(600)
  var previous: (Number, Int)? = none
  var gap = number(0)
  while not widest.is_below(gap) {
    error = focus_error(puzzle, gap)
    is_answer = text.starts_with("Every gap") or answers.any(answer => answer.is_same(gap))
    expect is_answer == (error == 0)
    if error is some(sign) {
      if previous is some((start, start_sign)) and start_sign * sign < 0 {
        expect answers.any(answer => start.is_below(answer) and answer.is_below(gap))
      }

      previous = (gap, sign)
    }

    gap = gap.plus(number(25))
  }
}

test "the answers are just the gaps that the textbook finds in focus" (drawn: Plan, slack: Steps) {
  snug = Plan { ..drawn, unit: :whole, origin: none, extra: none }
  for unknown in 0..=snug.pieces.size {
    // A held part is moved up to 600 mm further off, since a slide needs room to have two answers.
    var plan = copy snug
    if slack > 0 and plan.next_held(unknown) is some(held) { plan.extra = (held, slack * 50_000) }

    puzzle = plan.puzzle(:near, unknown) else panic("a near screen has a gap before it")
    expect_swept_answers(plan.line(puzzle.closed, unknown), puzzle)
  }
}
