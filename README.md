# Optical Bench Shorthand

`bench` reads a one-line layout of thin lenses, gaps and openings. It locates each image, names the opening that limits the light, solves for one unknown gap, and rewrites the line as positions along the rail.

Build it with `stet release -o out/bench`. Put the line in quotes, since a shell has its own use for `?`.

    $ out/bench 'O 150 L+100 80 A12 ? S'
    One gap brings the screen into focus.

    ? = 220 mm
    Gaps: O 150 L+100 80 A12 220 S
    Rail: O@0 L+100@150 A12@230 S@450

    Lens       Image at  From lens  Magnification  Kind
    L+100@150       450       +300             -2  inverted, real

    A12@230 limits the light.
    The screen is in focus.

## The shorthand

Light goes from left to right. Lengths are in millimeters, with up to three decimal places.

| Write | For |
|-|-|
| `O` or `O20` | the object, which comes first, and its height if you want the images' heights |
| `150` | a gap. Write `0` between parts that touch |
| `?` | the one gap to solve for |
| `L+100`, `L-50` | a converging or diverging lens, and its focal length |
| `A12` | an opening, and its diameter. For a lens's rim, write `L+100 0 A25` |
| `S` | the screen, which comes last. Only a line with a `?` needs one |
| `A12@230` | any part at a rail position, in place of the gap before it |

The `Gaps` and `Rail` lines can both be typed back in, and the two styles mix. A part with an `@` stays put while the parts between the `?` and it slide, which is how a line can have two answers:

    out/bench 'O20 ? L+100 S@450'                # the lens can be at 150 or at 300
    out/bench 'O@0 L+100@150 A12@230 S@450'      # rail positions, back to gaps
    out/bench 'O 100 L+100 60 L+50'              # the first image is at infinity

It exits with 0 after a report, 1 if no gap brings the screen into focus, 2 for a mistake in the line, and 3 if the report couldn't be written.

## How sure it is

The arithmetic is exact, square roots included, and numbers are only rounded to be printed.

**Proved:**
- A solved gap is never negative, before or after rounding, and never moves one part past another.
- The solver's answers are exactly those roots of the focus equation that fit on the rail, so neither of two is dropped. Getting that equation, and the room on the rail, from the line is only tested.
- Converting gaps to rail positions and back gives the same layout. Reading and printing the line's text are only tested.
- Each single step of the traced ray is right: it goes straight across a gap, and obeys the thin-lens equation at a lens.

**Tested,** by examples and against a separate textbook model on generated benches: each printed image's position, size and kind, which images are at infinity, which opening limits the light, and that the printed answers are just the gaps that are in focus. The refusal of mistyped lines is tested too.

**Checked on every call:** the whole-number square root, which those proofs rely on.
