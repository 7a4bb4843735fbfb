#!/bin/sh
# Runs the built program, for what a simulated run can't show.
set -eu

expect_exit() {
  expected=$1
  shift
  code=0
  "$@" > out 2> err || code=$?
  [ "$code" = "$expected" ] || { echo "expected exit code $expected, but got $code: $(cat err)"; exit 1; }
}

expect_line() {
  grep -qxF -- "$1" out || { echo "expected the line '$1' in: $(head -c 2000 out)"; exit 1; }
}

repeat() { awk -v count="$1" -v text="$2" 'BEGIN { while (count--) printf "%s", text }'; }

expect_exit 0 "$PROGRAM" 'O 150 L+100 80 A12 ? S'
expect_line '? = 220 mm'
expect_line 'Rail: O@0 L+100@150 A12@230 S@450'

# The printed rail line gives the gaps back.
expect_exit 0 "$PROGRAM" "$(sed -n 's/^Rail: //p' out)"
expect_line 'Gaps: O 150 L+100 80 A12 220 S'

expect_exit 1 "$PROGRAM" 'O 50 L+100 ? S'
expect_exit 2 "$PROGRAM" "$(printf 'O 150 \377 S')"
[ ! -c /dev/full ] || expect_exit 3 sh -c '"$PROGRAM" "O 150 S" > /dev/full'

# A length may be far more than 64 bits.
zeros=$(repeat 5000 0)
expect_exit 0 "$PROGRAM" "O 3$zeros L+2$zeros ? S"
expect_line "? = 6$zeros mm"

# No error builds up over 300 relay lenses, each of which repeats the object 400 mm further on.
expect_exit 0 "$PROGRAM" "O $(repeat 300 '200 L+100 200 A5 ') ? L+100 S@120500"
expect_line '? = 138.197 mm (rounded)'
expect_line '? = 361.803 mm (rounded)'
expect_line 'No opening limits the light.'
expect_line 'A5@120000 is a field stop: it can crop the view, but not dim it.'
[ "$(grep -c 'is a field stop' out)" = 600 ] || { echo "expected 300 field stops for each answer"; exit 1; }
expect_line 'The screen is in focus at the exact gap.'

# Nor over 300 telescopes in a row, each of which turns the view over and keeps the beam's width.
telescopes=$(repeat 300 '0 L+100 200 L+100 ')
expect_exit 0 "$PROGRAM" "O9@inf A25 $telescopes 0 L+100 ? L+50 L+100@60450 S@inf"
expect_line '? = 169.098 mm (rounded)'
expect_line 'Beam in: 25 mm wide.'
expect_line 'Beam out: 9.549 mm wide.'
expect_line 'Angular magnification: 2.618 (upright).'

# Marks are as exact, with huge lengths and after many lenses.
expect_exit 0 "$PROGRAM" --marks "2$zeros" "O 3$zeros L+2$zeros ? S"
expect_line "Nearest mark: O@0 L+2$zeros@3$zeros S@10$zeros"
expect_line "There, the screen is out of focus: the last image is 1$zeros mm before it."

expect_exit 0 "$PROGRAM" --marks 1 "O $(repeat 300 '200 L+100 200 A5 ') ? L+100 S@120500"
expect_line 'There, the screen is out of focus: the last image is 1.158 mm beyond it.'
expect_line 'There, the screen is out of focus: the last image is 0.168 mm beyond it.'

expect_exit 0 "$PROGRAM" --marks "8$zeros" "O 3$zeros L+2$zeros 6$zeros A5 ? S"
expect_line "The mark at 8$zeros is nearer, but would push one part past another."

# With no answer, only the last of many images depends on the gap.
expect_exit 1 "$PROGRAM" "O $(repeat 300 '200 L+100 200 A5 ') 150 L+100 ? L+50 50 S"
[ "$(grep -c ', real$' out)" = 300 ] || { echo "expected 300 real images"; exit 1; }
grep -q '^L+100@120150 .*, real if the gap is wide enough$' out
