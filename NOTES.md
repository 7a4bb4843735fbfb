# Notes

## Open questions about the spec

None.

## Rules that must always hold

1. A solved gap is never negative, and never pushes one part past another.
2. Every gap that I'm shown brings the screen into focus, or is marked as the rounding of one that does. If two do, I'm shown both.
3. Each image is where the thin-lens equation puts it, and has the size that it gives.
4. An image is said to be at infinity exactly when it is, and is never shown as a huge number.
5. The opening that's named is the one that really cuts off the light first, even if it isn't the smallest.
6. Converting my whole-millimeter gaps to rail positions and back gives me the same layout.
7. A line that I mistyped is refused with the reason, and nothing is guessed.
8. A beam as wide as "Beam in", before rounding, gets through every opening, and no wider one does. If it leaves parallel, its width in over its width out is the angular magnification's size.
9. Infinity is exact: images and solved gaps are what the thin-lens equation gives for parallel light.
10. `Gaps` and `Rail` lines with `inf` type back in as the same layout.
11. What I'm told about the screen at a mark is true of the layout that's shown there.
12. Apart from the added lines, a report is the same with `--marks` as without it.
13. If I'm told just `The screen is in focus.`, the `Rail` line above it types back in as exactly in focus.
14. I'm told whenever a nearer mark was passed over, and only then.
15. With no answer, an image called just "real" is real at every gap that fits.

## Other rules that a user would notice

- Letters may be in either case, `inf` included, and a focal length with no sign is positive. `inf` is printed in lower case.
- `inf` is refused anywhere but as the object's or the screen's position, and so is `-inf` or `+inf`. A layout that has `inf` and no lens is refused, and so is any gap before `S@inf`, even 0.
- A line has one `?`. It can only have two answers if a later part is held at a rail position, as in `O ? L+100 S@450`, and the gap before that part is whatever is left. `S@inf` holds nothing back.
- A length with a nonzero fourth decimal place is refused, and not rounded. Nothing limits how large one is.
- Rail positions count from the object unless it has its own, as in `O@50`. After `O@inf`, the first gap counts from the rail's 0, and the `Gaps` line leaves it out if it's 0. A part's position can't be negative, though an image's can.
- Results are rounded to 0.001, with halves going away from 0. A magnification, a height, a combined focal length or a beam's width gets more places if it needs them for three significant digits.
- A solved gap is shown to 0.001 mm, and is marked "(rounded)" if it had to be, so two close answers can print the same.
- An image's size is given as a magnification, from the object, through every lens so far. It has a height too only if the object has a size, as in `O20`. A height is always positive, and the row says which way up the image is.
- For a distant object, every table has `Combined f` in place of `Magnification`: the effective focal length of all the lenses so far, always signed. The image is inverted if that's positive. Its height is that length's size, times the object's angle in milliradians, over 1000.
- An image at infinity has no size, and the lenses after it are traced as usual.
- An image that the light would only reach after the next lens is called a "virtual object for the next lens", and one that's exactly at its own lens is "on the lens". Openings and the screen don't change an image's kind.
- The opening that limits the light is the aperture stop: the one that passes the narrowest cone from the object's foot, or the narrowest parallel beam from a distant object. `A12` is 12 mm in diameter.
- Openings that tie for limiting the light are all named.
- Each opening that's exactly at the object or at an image gets a field stop line, in the layout's order, whatever its size or the object's. It's judged at the exact gap, and named as in the `Rail` line. These lines come right after the one about the limiting opening, and a report without that one has none. An opening where an image only seems to be, or where a lens keeps one from forming, can limit the light, so it isn't a field stop.
- `S@inf` is in focus exactly when the last image is at infinity. Otherwise its line gives that image's rail position.
- Only a layout with `inf` gets these lines, in this order, after those about the openings, for each answer or example gap:
  - `Beam in`, if the object is distant and an opening limits the light. It's the diameter of the widest parallel beam that gets through, before the first part.
  - `Beam out`, if the last image is at infinity and an opening limits the light. It's the diameter, after the last lens, of the light that gets through from the object's foot.
  - `Angular magnification`, if the last image is at infinity, with or without a screen. It's the image's angle over a distant object's, or over a near one's as seen from 250 mm.
- If every gap is in focus, as when the light crosses it in parallel, the report says so and shows a gap of 0 as an example.
- If no gap is, the report has no `Gaps`, `Rail`, beam or angular magnification line. It still has the images formed before the `?`, and those of held lenses after it that the gap can't change. It says nothing of the limiting opening if any opening comes after the `?`, even the only one, as in `O 150 L+100 ? A12 S@460`.
- With no answer, the last image before the `?` is "real if the gap is wide enough" if it's real at any gap that fits, even just the widest, and a virtual object at another. Otherwise it has the kind that it has at every gap that fits.
- `--marks N` is refused unless N is a length of more than 0. The marks count from the rail's 0, wherever the object is.
- `Nearest mark` is the nearest that keeps the parts in order, and parts may touch there. It's judged from the part's exact position, not the printed one, and so is whether another mark is nearer. If no mark keeps the parts in order, the answer gets only the line that says so.
- Each solved answer gets its own mark, even if it's already on one, or both answers get the same one. A report with no `?`, with no answer or with every gap in focus gets none, and no report's exit code depends on the marks.
