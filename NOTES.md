# Notes

## Open questions about the spec

- **When do two answers exist?** If every other gap is fixed, the condition for focus is linear in the unknown gap, so it can't have exactly two answers. Two exist when a lens slides between an object and a screen that both stay put. So a line may hold a part at a rail position, as in `O ? L+100 S@450`. There's still one `?`, and the gap before the held part is whatever is left.
- **How big is the object?** The spec's line doesn't say, so a size is given as a magnification. `O20` gives the object a height, and then each image has one too.
- **Which opening "limits the light"?** It's taken to be the aperture stop: the opening that passes the narrowest cone of rays from the point where the object meets the axis. `A12` is 12 mm in diameter.

## Rules that must always hold

1. A solved gap is never negative, and never pushes one part past another.
2. Every gap that I'm shown brings the screen into focus, and if two do, I'm shown both.
3. Each image is where the thin-lens equation puts it, and has the size that it gives.
4. An image is said to be at infinity exactly when it is, and is never shown as a huge number.
5. The opening that's named is the one that really cuts off the light first, even if it isn't the smallest.
6. Converting my whole-millimeter gaps to rail positions and back gives me the same layout.
7. A line that I mistyped is refused with the reason, and nothing is guessed.
