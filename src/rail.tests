import ./layout { Extent, FocalLength }
import ./shorthand

fn rail(line: Str) -> Rail { Rail.of(shorthand.parse(line)) }

fn positions(line: Str) -> Text { rail(line).as_positions().text() }

fn gaps(line: Str) -> Text { rail(line).as_gaps().text() }

expect positions("O 150 L+100 80 A12 220 S") == "O@0 L+100@150 A12@230 S@450"
expect gaps("O@0 L+100@150 A12@230 S@450") == "O 150 L+100 80 A12 220 S"
expect positions("O5@20 0.1 L+100 0.2 A12 0 A9") == "O5@20 L+100@20.1 A12@20.3 A9@20.3"
expect gaps("O@20 L+100@170 80 A12 S@250") == "O@20 150 L+100 80 A12 0 S"
expect positions("O9@inf A25 100 L+100") == "O9@inf A25@0 L+100@100"
expect gaps("O9@inf A25@0 L+100@100") == "O9@inf A25 100 L+100"
expect positions("O 150 L+100 S@inf") == "O@0 L+100@150 S@inf"
expect gaps("O@0 L+100@150 S@inf") == "O 150 L+100 S@inf"
expect gaps("O@inf L+100@30") == "O@inf 30 L+100"
expect rail("O 150 L+100 S@149.999") fails OutOfOrder { .. }
expect rail("O@10 S@9") fails OutOfOrder { .. }
expect rail("O ? L+100 50 A12 S@49") fails OutOfOrder { .. }

test "whole-millimeter gaps come back from rail positions unchanged" (first: u64, rest: List<u64>) {
  var line = "O {first} L-50"
  for at, gap in rest {
    line.add(" {gap} {if at % 2 == 0 { "A12" } else { "L+100" }}")
  }

  expect gaps(positions(line)) == line
}

test "the Gaps and Rail lines type back in as the same layout" (
  object: Object,
  first: (Distance, FocalLength),
  rest: List<(Distance, Extent)>,
  has_distant_screen: Bool,
) {
  var steps: List<Step> = [Step { spacing: :gap(first.0), part: :lens(first.1) }]
  for (gap, diameter) in rest {
    steps.push(Step { spacing: :gap(gap), part: :opening(diameter) })
  }

  written = Layout { object, steps, has_distant_screen }
  expect shorthand.parse(gaps(written.text())) == written
  expect rail(positions(written.text())).as_gaps() == written
}

fn slide(line: Str) -> Slide? { Slide.of(shorthand.parse(line)) }

expect slide("O 150 L+100 300 S") is none
expect slide("O 150 L+100 ? A12 20 S") == Slide { first: 1, end: 3 }
expect slide("O L+50@10 ? L+100 20 A12 L+50@400 30 S") == Slide { first: 1, end: 3 }

test "a slide moves as one, as far as the next held part" {
  closed = rail("O 10 A9 ? L+100 20 A12 L+50@400 30 S")
  moving = Slide { first: 1, end: 3 }
  room = closed.room(moving) else panic("a held lens is in the way")
  expect length.text(room) == "370"
  expect closed.moved(moving, room).as_gaps().text() == "O 10 A9 370 L+100 20 A12 0 L+50 30 S"
  expect closed.room(Slide { first: 4, end: 5 }) is none
}
