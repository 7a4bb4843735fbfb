import cli
import io
import system
import ./length
import ./rail { Rail }
import ./report
import ./shorthand

// Locates each image in a line of thin lenses, such as 'O 150 L+100 80 A12 220 S'.
data Options {
  layout: Words,  // the line, best put in quotes
}

Options is cli.Cli { layout as "LAYOUT" }

type Words = List<Text> where it.size > 0

fn refuse(reason: Str) -> u8 { io.report(2, "bench: {system.unquoted_line(reason)}") }

fn main() -> u8 {
  options = cli.read<Options>("bench") catch e { return cli.report(e) }
  layout = shorthand.parse(options.layout.join(" ")) catch e {
    return refuse(match e {
      shorthand.Blank(_) => "the layout is empty. Try 'O 150 L+100 80 A12 ? S'"
      shorthand.Mistake(bad) => "word {bad.word_number}, '{bad.word}': {bad.problem.message}"
    })
  }

  placed = Rail.of(layout) catch e {
    return refuse(
      "'{e.step.text()}' is out of order: the line before it reaches {length.text(e.earliest)}"
    )
  }

  io.write_stdout(report.describe(placed)) catch e {
    return io.report(3, "bench: output was lost: {e}")
  }

  0
}
