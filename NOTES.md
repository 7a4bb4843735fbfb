# Notes

## Open questions about the spec

None.

## Rules that must always hold

1. A solved gap is never negative, and never pushes one part past another.
2. Every gap that I'm shown brings the screen into focus, or is marked as the rounding of one that does. If two do, I'm shown both.
3. Each image's position and size, and each solved gap, are what the thin-lens equation gives, for parallel light too. So an image is said to be at infinity exactly when it is, and is never shown as a huge number.
4. The opening that's named is the one that really cuts off the light first, even if it isn't the smallest.
5. The `Gaps` and `Rail` lines type back in as the same layout, with `inf` or without, so converting my whole-millimeter gaps to rail positions and back changes nothing.
6. A line that I mistyped is refused with the reason, and nothing is guessed.
7. A beam as wide as "Beam in", before rounding, gets through every opening, and no wider one does. If it leaves parallel, its width in over its width out is the angular magnification's size.
8. What I'm told about the screen is true of the layout that's shown with it. That goes for whatever is said at a mark, and for a plain `The screen is in focus.`, whose `Rail` line types back in as exactly in focus.
9. Apart from the added lines, a report is the same with `--marks` as without it, and so is its exit code.
10. I'm told whenever a nearer mark was passed over, and only then.
11. With no answer, an image called just "real" is real at every gap that fits.

## Other rules that a user would notice

These are the ones that neither SPEC.md nor README.md gives.

The line
- Letters may be in either case, `inf` included, and a focal length with no sign is positive. `inf` is printed in lower case.
- `inf` is refused anywhere but as the object's or the screen's position, and so is `-inf` or `+inf`. Even a gap of 0 is refused before `S@inf`.
- A length with a nonzero fourth decimal place is refused, and not rounded. Nothing limits how large one is.
- Rail positions count from a near object unless it has its own, as in `O@50`. A part's position can't be negative, though an image's can.
- The `Gaps` line leaves out a gap of 0 after `O@inf`.

Numbers
- Results are rounded to 0.001, with halves going away from 0, so two close answers can print the same. A magnification, a height, a combined focal length or a beam's width gets more places if it needs them for three significant digits.

Images
- A magnification is from the object, through every lens so far. A height is always positive, and the row says which way up the image is.
- `Combined f` is always signed, and the image is inverted if it's positive. The image's height is that length's size, times the object's angle in milliradians, over 1000.
- An image at infinity has no size, and the lenses after it are traced as usual.
- An image that the light would only reach after the next lens is called a "virtual object for the next lens", and one that's exactly at its own lens is "on the lens". Openings and the screen don't change an image's kind.

Openings, beams and the screen
- Field stops are listed in the layout's order, whatever the object's size. Each is judged at the exact gap, and named as in the `Rail` line. An opening where an image only seems to be, or where a lens keeps one from forming, can limit the light, so it isn't a field stop.
- Only a layout with `inf` gets these lines, in this order, after those about the openings, for each answer or example gap:
  - `Beam in`, if the object is distant and an opening limits the light. It's a diameter, before the first part.
  - `Beam out`, if the last image is at infinity and an opening limits the light. It's the diameter, after the last lens, of the light that gets through from the object's foot.
  - `Angular magnification`, if the last image is at infinity, with or without a screen. It's the image's angle over the object's.
- `S@inf` is in focus exactly when the last image is at infinity. Otherwise its line gives that image's rail position. It doesn't hold back the parts that slide.

When every gap is in focus, or none is
- If every gap is in focus, as when the light crosses it in parallel, the report says so and shows a gap of 0 as an example. The limiting opening and the field stops are for that gap.
- If no gap is, the report has no `Gaps`, `Rail`, beam or angular magnification line. The images that it lists are those formed before the `?`, and those of held lenses after it that the gap can't change.
- The last image before the `?` is then "real if the gap is wide enough" even if it's real at just the widest gap that fits. Any other kind that's given holds at every gap that fits.

Marks
- `--marks N` is refused unless N is a length of more than 0.
- Parts may touch at a mark. Whether another mark is nearer is judged from the part's exact position, not the printed one.
- An answer gets its mark even if it's already on one, or the other answer gets the same one. A report with no `?`, with no answer or with every gap in focus gets none.
