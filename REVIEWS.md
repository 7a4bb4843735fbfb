# Reviews

## 2027-01-07, at 3086e1f

**No bug found.**

Tried, on the built program:
- 30,000 random lines against a model written for this review, with held parts, touching parts, fractions, either end at infinity and marks from 0.001 to 1000 mm. About 9,200 had answers, 400 of them two. Every number and verdict matched, and each report was the same without `--marks` apart from the added lines. With no answer, the images' kinds were only checked by hand.
- Typing `Gaps` and `Rail` lines back in, for each of those reports that has them (the first answer, if there are two).
- Edges by hand: a double root and 0.001 mm short of one, no room to slide, an object on a lens or at its focus, an opening at an image, every gap in focus, and marks wider than the bench.
- 15,000 jumbles of words, and odd text: tabs, line ends, a no-break space, a Unicode minus, `1,5`, escape codes and the same line twice. Also `--marks` with a missing, empty, negative, too fine or repeated N. Nothing crashed, and each refusal gave a reason.
- Size: a length of 20,000 digits took 0.1 s. With two square-root answers and marks, 100 lenses took 0.04 s, 400 took 1 s and 800 took 7 s.

### For the owner to decide

Each of these is as NOTES.md or README.md says, but could mislead a student.

1. **"The screen is in focus" can be untrue of the rounded layout that's printed above it.** `O ? L+10 2000 S` gives `? = 10.05 mm (rounded)`, `Rail: O@0 L+10@10.05 S@2010.05` and "in focus". That Rail line is 10 mm out of focus. With `--marks 0.001`, one report prints the same layout twice, and calls it in focus and then 10 mm out. Should a rounded answer say "in focus at the exact gap"?
2. **An opening at an image is never mentioned, even if it hides nearly all of it.** `O20 150 L+100 300 A1 0 S` puts a 1 mm hole on an image that's 40 mm high, and says "No opening limits the light". Moved 0.001 mm toward the lens, the same hole is named. That's right for an aperture stop, but should the report say that the image is cropped?
3. **`Nearest mark` doesn't say when it has passed over the nearest.** `--marks 25 'O 160 L+100 266 A12 ? S'` sends the screen to 450, 23.333 mm from focus, with no hint that 425 is 1.667 mm from it and only the opening at 426 is in the way. This is the first open question in NOTES.md.
4. **The nearest mark can put two parts in one place.** `--marks 25 'O ? L+10 2000 S'` gives `O@0 L+10@0 S@2000`, with the lens on the object, and `--marks 25 'O 100 L+10 ? S'` puts the screen on the lens. The ticket asks for that, and the lines about the screen are true, but nobody can set it up.
5. **When every gap is in focus, the limiting opening is only for the example gap of 0,** and the report doesn't say that it can change. `O 150 L+100 0 A20 ? A12 S@450` names `A12`, but with a gap of more than 120 mm it's `A20`.
