# Optical Bench Shorthand

`bench` is a command for students in an optics lab who want to plan a setup or check one. You give it a one-line layout of thin lenses, gaps and openings. It locates each image, names the opening that limits the light, solves for one unknown gap, and rewrites the line as positions along the rail. It assumes that the rays stay close to the axis.

## Running it

With Stet installed, build it in this folder with `stet release -o out/bench`.

Say that your object is 150 mm before a lens with a focal length of 100 mm, and a 12 mm opening is 80 mm further on. To learn where the screen goes, write `?` for the gap before it. Put the line in quotes, since a shell has its own use for `?`.

    $ out/bench 'O 150 L+100 80 A12 ? S'
    One gap brings the screen into focus.

    ? = 220 mm
    Gaps: O 150 L+100 80 A12 220 S
    Rail: O@0 L+100@150 A12@230 S@450

    Lens       Image at  From lens  Magnification  Kind
    L+100@150       450       +300             -2  inverted, real

    A12@230 limits the light.
    The screen is in focus.

So the screen goes 220 mm past the opening, at 450 on the rail. The image there is upside down, and twice the object's size. `out/bench --help` sums up the shorthand.

## The shorthand

Light goes from left to right. Lengths are in millimeters, with up to three decimal places.

| Write | For |
|-|-|
| `O` or `O20` | the object, which comes first, and its height if you want the images' heights |
| `150` | a gap. Write `0` between parts that touch |
| `?` | the one gap to solve for |
| `L+100`, `L-50` | a converging or diverging lens, and its focal length |
| `A12` | an opening, and its diameter. For a lens's rim, write `L+100 0 A25` |
| `S` | the screen, which comes last. Only a line with a `?` needs one |
| `A12@230` | any part at a rail position, in place of the gap before it |
| `O@inf` or `O9@inf` | a distant object, and its angle in milliradians. The gap after it counts from the rail's 0, and may be left out if it's 0 |
| `S@inf` | a screen at infinity, such as a relaxed eye. It takes no gap before it |

The `Gaps` and `Rail` lines can both be typed back in, and the two styles mix. A part with an `@` stays put while the parts between the `?` and it slide, which is how a line can have two answers:

    out/bench 'O20 ? L+100 S@450'                # the lens can be at 150 or at 300
    out/bench 'O@0 L+100@150 A12@230 S@450'      # rail positions, back to gaps
    out/bench 'O 100 L+100 60 L+50'              # the first image is at infinity

With an end at infinity, a line can be a telescope, a beam expander, a collimator or a microscope. Here's a telescope:

    $ out/bench 'O9@inf A25 0 L+200 ? L+50 S@inf'
    One gap brings the screen into focus.

    ? = 250 mm
    Gaps: O9@inf A25 0 L+200 250 L+50 S@inf
    Rail: O9@inf A25@0 L+200@0 L+50@250 S@inf

    Lens      Image at  From lens  Combined f  Height  Kind
    L+200@0        200       +200        +200     1.8  inverted, real
    L+50@250  infinity

    A25@0 limits the light.
    Beam in: 25 mm wide.
    Beam out: 6.25 mm wide.
    Angular magnification: -4 (inverted).
    The screen is in focus.

For a distant object, the table has `Combined f` in place of `Magnification`. That's the effective focal length of all the lenses so far. `Beam in` is the widest parallel beam that gets through, and `Beam out` is how wide the light is when it leaves parallel. A near object's angular magnification compares it with itself seen from 250 mm.

## Reading a report

The arithmetic is exact, and numbers are only rounded to be printed. Gaps are shown to 0.001 mm. An answer that's marked "(rounded)" gets this line, with `S@inf` too:

    The screen is in focus at the exact gap.

Its images are for the exact gap as well, so the rounded layout that's printed may be out of focus: by 10 mm for `O ? L+10 2000 S`. If you're told just `The screen is in focus.`, the printed layout is exactly in focus. A screen that misses the image by less than 0.0005 mm is `in focus, to the nearest 0.001 mm`. `S@inf` has no such allowance.

The opening that limits the light is the aperture stop: the one that passes the narrowest cone from the object's foot, or the narrowest parallel beam from a distant object. Openings that tie are all named. Lenses are taken to be wide enough for any light, and so is the screen. If a lens's rim may matter, write it as an opening.

An opening that's exactly at the object or at an image can't limit the light, but it can hide part of what you see. Each gets its own line, whatever its size, after the one about the limiting opening. For `O20 150 L+100 300 A1 0 S`:

    No opening limits the light.
    A1@450 is a field stop: it can crop the view, but not dim it.

If no gap brings the screen into focus, the report still lists the images that it can. The last one before the `?` is `real if the gap is wide enough` when the next lens catches its light first at some gaps that fit, but not at others. In `O 150 L+100 ? L+50 50 S`, a card finds the image at 450 only if the gap is 300 mm or more. Such a report names no limiting opening and no field stop if any opening comes after the `?`.

## Rail marks

For a rail with a mark every N millimeters from its 0, wherever the object is, `--marks N` says which mark to use for each solved answer, and what that costs in focus:

    $ out/bench --marks 10 'O 150 L+50 ? S'
    One gap brings the screen into focus.

    ? = 75 mm
    Gaps: O 150 L+50 75 S
    Rail: O@0 L+50@150 S@225

    Lens      Image at  From lens  Magnification  Kind
    L+50@150       225        +75           -0.5  inverted, real

    No opening limits the light.
    The screen is in focus.
    Nearest mark: O@0 L+50@150 S@230
    There, the screen is out of focus: the last image is 5 mm before it.

The part just after the `?` moves to the mark that's nearest its exact position, or the higher one in a tie. Parts that slide with it keep their gaps, and all others stay where they are. A mark that would push one part past another is passed over. If it's strictly nearer than the one that's used, a third line says so, since moving the other part may be the better choice. For `--marks 25 'O 160 L+100 266 A12 ? S'`:

    Nearest mark: O@0 L+100@160 A12@426 S@450
    There, the screen is out of focus: the last image is 23.333 mm before it.
    The mark at 425 is nearer, but would push one part past another.

If every mark would push one part past another, the answer gets only the line `No mark keeps the parts in order.`

## Exit codes

It exits with 0 after a report, 1 if no gap brings the screen into focus, 2 for a mistake in the line or in `--marks`, and 3 if the report couldn't be written.

## What is proved

Stet's compiler proves these for every line that gets a result, with or without an end at infinity. They're about the numbers that the program works out, and not about the text that shows them.

Reading a line
- A line that's accepted keeps all of its words, in order, and gains nothing but a gap of 0 after `O@inf`. It has no second `?`, no `?` without a screen, no part after the screen, and no `inf` without a lens.
- Once a line has been read, it's refused only if its parts are out of order.
- Converting gaps to rail positions and back gives the same layout.

Solving for `?`
- A `?` always gets a verdict: one gap, two gaps, every gap or no gap.
- A solved gap is never negative, and never moves one part past another, before or after it's rounded to the nearest 0.001 mm.
- For gaps in steps of 0.001 mm, the verdict is the thin-lens equation's: it gives just those that fit and bring the screen into focus.
- Before any rounding, each answer is an exact root of the line's quadratic equation, and none is given twice.

Images and openings
- Images are worked out at the exact gap, never the rounded one.
- When no gap has to be rounded, the thin-lens equation gives each image's position and magnification, whether it's at infinity, and the angular magnification. The field stops are then just the openings that the light meets at the object or at an image.
- The limiting openings are just those that pass the narrowest cone or beam from the object's foot, ties included. There's always one, unless every opening is a field stop.
- A beam along the axis that's as wide as `Beam in` gets through every opening, and no wider one does. If it leaves parallel, its width in over its width out is the angular magnification's size.

Marks
- The part after the `?` goes to the nearest mark that keeps the parts in order, or the higher one in a tie. It gets no mark only if none fits. The parts that slide with it keep their gaps, and no others move.
- A nearer mark is found just when there is one, and it would put the parts out of order.
- The last image at a mark is where the thin-lens equation puts it for the layout that's shown there, even if the answer was rounded.

Arithmetic
- Adding, subtracting, multiplying, dividing and comparing are exact, square roots included.

## What is only tested

Tests check the rest, by examples and on generated benches, whose whole reports are compared with a separate textbook model, digit for digit. They check that:

- Each word of a line is read as the right length or part, a good line is accepted, and a mistyped one gets the right reason. The exit codes are right too.
- Each number is printed in the right place and rounded as it should be, and the right answers are marked "(rounded)".
- The printed `Gaps` and `Rail` lines type back in as the same layout.
- A rounded answer agrees with the thin-lens equation, as do its images, its field stops and its angular magnification. No such answer is missed.
- Each image's height, kind and way up are right, and so are `Combined f` and a near object's `Beam out`.
- Every line about the screen is true, at a mark or not. Each `Nearest mark` layout, and each `Rail` line above a plain `The screen is in focus.`, gets the same verdict when it's typed back in.
- The right reports get the lines about openings, field stops, beams, angular magnification and marks, and `--marks` changes nothing else.
- The rest of the report is right when no gap, or every gap, is in focus. With no answer, each image's kind holds at a gap of 0, at the widest gap and at one between, or else says that it depends on the gap.

## What is checked as it runs

Four things are checked on every call, where a failure would stop the program and not give a wrong answer: that a whole-number square root is right, that the equation is at most quadratic, that numbers which are combined have the same root, and that no denominator is 0.
