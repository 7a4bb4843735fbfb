import cli
import io
import system
import ./length
import ./marks { Pitch }
import ./report { Report }
import ./shorthand

// Locates the images in a line of thin lenses, such as 'O 150 L+100 80 A12 ? S', finds the opening
// that limits the light, and solves for one unknown gap. Lengths are in millimeters.
//
//   O, O20   the object, which comes first, and its height if you like
//   150      a gap
//   ?        the gap to solve for
//   L+100    a lens and its focal length (L-50 diverges)
//   A12      an opening and its diameter
//   S        the screen, which comes last
//   S@450    any part, held at a rail position in place of a gap
//   O9@inf   a distant object, and its angle in milliradians if you like
//   S@inf    a screen at infinity, such as a relaxed eye, with no gap before it
//
// 'O ? L+100 S@450' slides a lens between a fixed object and screen, and has two answers.
//
// 'O@inf A25 0 L+200 ? L+50 S@inf' focuses a telescope, and gives its angular magnification.
//
// --marks 5 'O ? L+100 S@500' also gives each answer's nearest mark, and the focus there.
data Options {
  layout: Words,  // the line, best put in quotes
  marks: Marks?,  // the rail has a mark every N millimeters, from 0
}

Options is cli.Cli { layout as "LAYOUT", marks as "--marks N" }

type Words = List<Text> where it.size > 0

type Marks { pitch: Pitch }

Marks is Shown {
  fn text(self) -> Text { length.text(@pitch) }
}

Marks is FromText {
  misfit = "must be more than 0 millimeters, with at most three decimal places"

  fn read(text: Str) -> Marks? {
    typed = length.read(text) catch _ { return none }
    Marks { pitch: try Pitch.of(typed) }
  }
}

fn refuse(reason: Str) -> u8 { io.report(2, "bench: {system.unquoted_line(reason)}") }

fn main() -> u8 {
  options = cli.read<Options>("bench") catch e {
    // If N is forgotten, the layout is taken for it.
    if e.reason is :too_few and Env.args().any(arg => arg == "--marks") {
      return refuse("--marks needs a length and a layout. Try --marks 5 'O ? L+100 S@500'")
    }

    return cli.report(e)
  }

  layout = shorthand.parse(options.layout.join(" ")) catch e {
    return refuse(match e {
      shorthand.Blank(_) => "the layout is empty. Try 'O 150 L+100 80 A12 ? S'"
      shorthand.Mistake(bad) => "word {bad.word_number}, '{bad.word}': {bad.problem.message}"
    })
  }

  found = Report.of(layout, options.marks?.pitch) catch e {
    return refuse(
      "'{e.step.text()}' is out of order: the line before it reaches {length.text(e.earliest)}"
    )
  }

  io.write_stdout(found.text) catch e { return io.report(3, "bench: output was lost: {e}") }

  if found.has_no_answer { 1 } else { 0 }
}
