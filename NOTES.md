# Notes

## Open questions about the spec

- **When do two answers exist?** If every other gap is fixed, the condition for focus is linear in the unknown gap, so it can't have exactly two answers. Two exist when a lens slides between an object and a screen that both stay put. So a line may hold a part at a rail position, as in `O ? L+100 S@450`. There's still one `?`, and the gap before the held part is whatever is left.
- **How big is the object?** The spec's line doesn't say, so a size is given as a magnification. `O20` gives the object a height, and then each image has one too.
- **Which opening "limits the light"?** It's taken to be the aperture stop: the opening that passes the narrowest cone of rays from the point where the object meets the axis. `A12` is 12 mm in diameter.
- **Is 0.001 mm fine enough for a solved gap?** A strong magnification also magnifies the rounding. `O ? L+10 2000 S` gives `10.05 mm (rounded)`, and typing that back in puts the image 10 mm beyond the screen. Two answers that are very close can also print the same. The alternative is to print, and accept, more places.
- **What should a line with no answer show?** It has no `Gaps` or `Rail` line, and says nothing of the limiting opening if any opening comes after the `?`, even the only one, as in `O 150 L+100 ? A12 S@460`. The alternative is a full report for an example gap of 0, as when every gap is in focus.
- **With no answer, is an image "real" if that depends on the gap?** In `O 150 L+100 ? L+50 50 S`, the first image is called real, though the second lens would be in front of it for any gap under 300 mm. The alternative is a fifth kind, such as "real, unless the next lens comes first".

## Rules that must always hold

1. A solved gap is never negative, and never pushes one part past another.
2. Every gap that I'm shown brings the screen into focus, or is marked as the rounding of one that does. If two do, I'm shown both.
3. Each image is where the thin-lens equation puts it, and has the size that it gives.
4. An image is said to be at infinity exactly when it is, and is never shown as a huge number.
5. The opening that's named is the one that really cuts off the light first, even if it isn't the smallest.
6. Converting my whole-millimeter gaps to rail positions and back gives me the same layout.
7. A line that I mistyped is refused with the reason, and nothing is guessed.

## Other rules that a user would notice

- Letters may be lower case, and a focal length with no sign is positive.
- A length with a nonzero fourth decimal place is refused, and not rounded. Nothing limits how large one is.
- Rail positions count from the object unless it has its own, as in `O@50`. A part's can't be negative, though an image's can.
- Results are rounded to 0.001, with halves going away from 0. A magnification or a height gets more places if it needs them for three significant digits.
- A solved gap that had to be rounded is marked "(rounded)". The images are for the exact gap, so typing the rounded line back in may leave the screen out of focus.
- A magnification is from the object, through every lens so far. A height is always positive, and the row says which way up the image is.
- An image at infinity has no size, and the lenses after it are traced as usual.
- An image that the light would only reach after the next lens is called a "virtual object for the next lens", and one that's exactly at its own lens is "on the lens". Openings and the screen don't change an image's kind.
- Lenses and the screen are taken to be wide enough never to limit the light. Nor does an opening that's exactly at the object or at an image. Openings that tie are all named.
- If every gap is in focus, as when the light crosses it in parallel, the report says so and shows a gap of 0 as an example.
- If no gap is, the report still has the images formed before the `?`, and those of held lenses after it that the gap can't change. It names the limiting opening if none comes after the `?`. The last image before the `?` is called a virtual object only if the next lens has to be in front of it, however wide the gap.
