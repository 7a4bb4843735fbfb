fn mm(millimeters: Int) -> Length { Integer.from_int(millimeters * 1000) }

expect parse("O 150 L+100 80 A12 ? S") == Layout {
  object: Object { size: none, place: :at(mm(0)) },
  steps: [
    Step { spacing: :gap(mm(150)), part: :lens(mm(100)) },
    Step { spacing: :gap(mm(80)), part: :opening(mm(12)) },
    Step { spacing: :unknown, part: :screen },
  ],
}

expect parse("O20@50 L-75@200") == Layout {
  object: Object { size: mm(20), place: :at(mm(50)) },
  steps: [Step { spacing: :held(mm(200)), part: :lens(mm(-75)) }],
}

expect parse("  o2.50\t150 l100 0 a12  ? s\n").text() == "O2.5 150 L+100 0 A12 ? S"
expect parse("O ? L+100 S@450").text() == "O@0 ? L+100 S@450"
expect parse(" ") fails Blank {}

expect parse(each("O9@inf L+200", "o9@INF 0 L+200")) == Layout {
  object: Object { size: Integer.from_int(9000), place: :infinity },
  steps: [Step { spacing: :gap(mm(0)), part: :lens(mm(200)) }],
}

expect parse("O 150 L+100 s@INF").text() == "O 150 L+100 S@inf"
expect parse("O@Inf 0 A5 0 L+200").text() == "O@inf A5 0 L+200"

test "a mistake is reported at its word" {
  cases: [(Str, Int, Problem)] = [
    ("O 150 M+100", 3, :not_a_word),
    ("O 150 S2", 3, :not_a_word),
    ("O ?? S", 2, :not_a_word),
    ("O 150 é", 3, :not_a_word),
    ("O 150mm S", 2, :not_a_number),
    ("O 150 L", 3, :not_a_number),
    ("O S@", 2, :not_a_number),
    ("O S@1@2", 2, :not_a_number),
    ("O 1.0001 S", 2, :too_fine),
    ("O -5 S", 2, :negative),
    ("O@-5 S@0", 1, :negative),
    ("O 150 L+0", 3, :zero_focus),
    ("O 150 A0", 3, :no_extent),
    ("O-2 150 S", 1, :no_extent),
    ("0 150 L+100", 1, :no_object),
    ("L+100 150 S", 1, :no_object),
    ("O 150 O", 3, :second_object),
    ("O", 1, :nothing_after),
    ("O 150 L+100 80", 4, :nothing_after),
    ("O 150 80 S", 3, :two_gaps),
    ("O 150 ? S", 3, :two_gaps),
    ("O 150 L+100 S", 4, :missing_gap),
    ("O 150 S@150", 3, :gap_before_held),
    ("O ? S@150", 3, :gap_before_held),
    ("O 150 S 10 L+100", 4, :past_screen),
    ("O ? L+100 ? S", 4, :second_unknown),
    ("O ? L+100", 2, :nothing_to_find),
    ("O inf L+100", 2, :stray_infinity),
    ("O -inf L+100", 2, :stray_infinity),
    ("Oinf 150 L+100", 1, :stray_infinity),
    ("O 150 L+INF", 3, :stray_infinity),
    ("O 150 L+100 0 Ainf", 5, :stray_infinity),
    ("O L+100@inf", 2, :stray_infinity),
    ("O 150 L+100 A5@inf", 4, :stray_infinity),
    ("O@-inf L+100", 1, :stray_infinity),
    ("O@+inf L+100", 1, :stray_infinity),
    ("O0@inf L+100", 1, :no_extent),
    ("O@inf L+100 L+50", 3, :missing_gap),
    ("O@inf 0 L+100@0", 3, :gap_before_held),
    ("O 150 L+100 O@inf", 4, :second_object),
    ("O@inf", 1, :no_lens),
    ("O@inf A5 ? S", 1, :no_lens),
    ("O@inf A5 S@inf", 1, :no_lens),
    ("O S@inf", 2, :no_lens),
    ("O ? A5 S@inf", 4, :no_lens),
    ("O 150 L+100 S@-inf", 4, :stray_infinity),
    ("O 150 L+100 S2@inf", 4, :stray_infinity),
    ("O 150 L+100 0 S@inf", 5, :gap_to_infinity),
    ("O 150 L+100 ? S@inf", 5, :gap_to_infinity),
    ("O 150 L+100 S@inf 10 L+50", 5, :past_screen),
    ("O 150 L+100 300 S S@inf", 6, :past_screen),
    ("S@inf 150 L+100", 1, :no_object),
  ]

  (line, word_number, problem) = cases[each(0..cases.size)]
  word = line.words().list()[word_number - 1]
  expect parse(line) fails Mistake { .. }
  _ = parse(line) catch Mistake(found) {
    expect found == Mistake { word_number, word, problem }
    return
  }
}

test "a layout reads back as it was written, unless it's one that makes no sense" (layout: Layout) {
  unknowns = layout.steps.count(step => step.spacing is :unknown)
  screens = layout.steps.count(step => step.part is :screen)
    + if layout.has_distant_screen { 1 } else { 0 }
  ends_in_screen = layout.has_distant_screen or layout.steps.last()?.part is some(:screen)
  makes_sense = if ends_in_screen {
    screens == 1 and unknowns <= 1
  } else {
    layout.steps.size > 0 and screens == 0 and unknowns == 0
  }

  has_infinity = layout.object.place is :infinity or layout.has_distant_screen
  lacks_lens = has_infinity and layout.steps.all(step => step.part is not :lens(_))
  if makes_sense and not lacks_lens {
    expect parse(layout.text()) == layout
  } else {
    expect parse(layout.text()) fails Mistake { .. }
  }
}

test "any text is read or refused, with no panic" (words: List<Text>) {
  _ = parse("O {words.join(" ")}") catch Mistake(_) { return }
}

test "a line is refused unless every word of it is kept" {
  choices: [Str] = ["", "O@5", "80", "?", "L-50", "A12@90", "S", "S@99", "S@inf"]
  (object, last) = (each("O@1", "O@inf"), each(choices))
  for first in choices {
    for second in choices {
      for third in choices {
        line = "{object} {first} {second} {third} {last}".words().list().join(" ")
        layout = parse(line) catch Mistake(_) { continue }
        expect layout.text() == line
      }
    }
  }
}
