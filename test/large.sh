#!/bin/sh
# Runs the built program, $PROGRAM, on a million readings in scrambled order.
set -eu

# The f-number is 1000001 minus the distance, so the curve is a straight line.
awk 'BEGIN { for (i = 0; i < 1000000; i++) { d = (i * 7919) % 1000000 + 1; print d, 1000001 - d } }' \
  > readings

test "$("$PROGRAM" readings aperture 250000.25)" = f/750000.75
test "$("$PROGRAM" readings distance 1.5)" = 999999.5

# With no LF at all, the whole file arrives in one piece.
test "$(tr '\n' '\r' < readings | "$PROGRAM" - distance 1.5)" = 999999.5

# Four times the ISO doubles each f-number. The card has 10^24 multiples.
echo 'iso 100' >> readings
test "$("$PROGRAM" readings aperture 250000.25 --iso 400)" = f/1500001.5
test "$("$PROGRAM" readings distance 3 --iso 400)" = 999999.5
test "$("$PROGRAM" readings aperture 999996.5 --iso 400 --stops third)" = f/9
"$PROGRAM" readings card 1e-18 --stops third > card
test "$(wc -l < card)" -eq 37
grep -q '^f/64: 999937 to ' card
grep -q '^f/1: .* to 1000000$' card

# 1250 feet are 381 metres, and the card ends at the last multiple within a million metres.
test "$("$PROGRAM" readings aperture 1250 --feet)" = f/999620
test "$("$PROGRAM" readings distance 1 --feet)" = 3280839.895
"$PROGRAM" readings card 1e-18 --stops third --feet > card
test "$(wc -l < card)" -eq 37
grep -q '^f/1: .* to 3280839.895013123359580052$' card

# Half a million flat stretches. In this light, f/16 to f/47 all print as f/0.001.
awk 'BEGIN { for (i = 0; i < 1000000; i++) print i, 500000 - int(i / 2) }' > steps
printf 'iso 1000000\npower 1\n' >> steps
code=0
"$PROGRAM" steps distance 0.001 --iso 1 --power 1/1000 2> err || code=$?
test "$code" = 1
grep -q 'flat from 999906 to 999907$' err

echo '1000001 2' >> readings
code=0
"$PROGRAM" readings aperture 1 2> err || code=$?
test "$code" = 3
grep -qF 'to f/2 at 1000001 (line 1000002)' err
