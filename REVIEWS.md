# Reviews

## 2027-01-07, at 3086e1f

**No bug found.**

Tried, on the built program:
- 30,000 random lines against a model written for this review, with held parts, touching parts, fractions, either end at infinity and marks from 0.001 to 1000 mm. About 9,200 had answers, 400 of them two. Every number and verdict matched, and each report was the same without `--marks` apart from the added lines. With no answer, the images' kinds were only checked by hand.
- Typing `Gaps` and `Rail` lines back in, for each of those reports that has them (the first answer, if there are two).
- Edges by hand: a double root and 0.001 mm short of one, no room to slide, an object on a lens or at its focus, an opening at an image, every gap in focus, and marks wider than the bench.
- 15,000 jumbles of words, and odd text: tabs, line ends, a no-break space, a Unicode minus, `1,5`, escape codes and the same line twice. Also `--marks` with a missing, empty, negative, too fine or repeated N. Nothing crashed, and each refusal gave a reason.
- Size: a length of 20,000 digits took 0.1 s. With two square-root answers and marks, 100 lenses took 0.04 s, 400 took 1 s and 800 took 7 s.

### For the owner to decide

Each of these is as NOTES.md or README.md says, but could mislead a student.

1. **"The screen is in focus" can be untrue of the rounded layout that's printed above it.** `O ? L+10 2000 S` gives `? = 10.05 mm (rounded)`, `Rail: O@0 L+10@10.05 S@2010.05` and "in focus". That Rail line is 10 mm out of focus. With `--marks 0.001`, one report prints the same layout twice, and calls it in focus and then 10 mm out. Should a rounded answer say "in focus at the exact gap"?
2. **An opening at an image is never mentioned, even if it hides nearly all of it.** `O20 150 L+100 300 A1 0 S` puts a 1 mm hole on an image that's 40 mm high, and says "No opening limits the light". Moved 0.001 mm toward the lens, the same hole is named. That's right for an aperture stop, but should the report say that the image is cropped?
3. **`Nearest mark` doesn't say when it has passed over the nearest.** `--marks 25 'O 160 L+100 266 A12 ? S'` sends the screen to 450, 23.333 mm from focus, with no hint that 425 is 1.667 mm from it and only the opening at 426 is in the way. This is the first open question in NOTES.md.
4. **The nearest mark can put two parts in one place.** `--marks 25 'O ? L+10 2000 S'` gives `O@0 L+10@0 S@2000`, with the lens on the object, and `--marks 25 'O 100 L+10 ? S'` puts the screen on the lens. The ticket asks for that, and the lines about the screen are true, but nobody can set it up.
5. **When every gap is in focus, the limiting opening is only for the example gap of 0,** and the report doesn't say that it can change. `O 150 L+100 0 A20 ? A12 S@450` names `A12`, but with a gap of more than 120 mm it's `A20`.

## 2027-01-07, at 7b3daca

**No bug found.** This review looked where the one above didn't.

Tried, on the built program:
- 120,000 lines against a new, exact model of the whole report, written for this review. Their lengths were small multiples of one unit (0.001 to 50 mm), so that ties, touching parts and images on lenses were common. Every word and number matched, apart from the spacing, which wasn't compared.
  - 70,000 had no answer. That covers the reason given, each image's kind, and which held lenses' images are shown (7,400 had some), which the model found by trying several gaps.
  - 2,800 had openings that tie, 800 had every gap in focus, and 90 had no mark that fits.
- Typing the `Gaps`, `Rail` and `Nearest mark` lines back in, for both answers of the 2,200 reports that had two.
- Older builds. Without `--marks`, 40,000 of the lines got the same output and exit code as at 7a0b866, before there were marks. The 21,800 of those with no `inf` also got the same as at 9711960, before there was `inf`.
- The command line: `--marks=N`, `--marks` after or inside an unquoted line, `--`, misspelled options, `-0`, misplaced `inf`, and a closed or full output. Of two `--marks`, the last counts, and the first isn't checked.
- Size: lengths of 130,000 digits took 0.3 s, 20,000 openings that tie took 0.1 s, and 300 unlike lenses, all sliding, took 1.5 s.

### For the owner to decide

None of these breaks a rule, but each could mislead a student. The five above still stand.

1. **A rounded answer for `S@inf` types back in as far out of focus.** `O@inf L+100 ? L+50 L+100@450 S@inf` gives `Gaps: O@inf L+100 169.098 L+50 280.902 L+100 S@inf`. That line gets "out of focus: the last image is at -5682701.994, not at infinity", and no angular magnification. That is true, but the image is 5.7 km away, and the gap is as near to the answer as a line can be written. A screen on the rail can be "in focus, to the nearest 0.001 mm", and `S@inf` has nothing like that. Should it?
2. **"In focus, to the nearest 0.001 mm" isn't in README.md or NOTES.md.** `O 200.001 L+100 199.999 S` gets it, since its image is less than 0.0005 mm from the screen. Should it be a rule?
3. **With no answer, an image is called "real" even if the next lens catches the light first at most gaps.** `O 150 L+100 ? L+50 50 S` calls the image at 450 real, but it only is for a gap of 300 mm or more. NOTES.md says so, and the report doesn't.
4. **An opening can be named that no real lens would let fill.** `O 150 L+100 A50@400 S@450` says that `A50` limits the light, which takes a lens 300 mm wide. With a 25 mm rim on the lens, the rim is named. NOTES.md says that lenses are taken to be wide enough. Should the report?
5. **A report with no answer may give no hint of why.** `O ? L+100 S@399` says only "No gap brings the screen into focus" and "No opening limits the light", though the screen is just 1 mm too near. Other reports say "negative, or more than 50 mm" without saying which, as for `O 150 L+100 ? L+100 S@200`.
