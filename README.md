# flashmeter

Joins flash meter readings with a shape-preserving curve (PCHIP), and tells you what aperture suits
a distance, or what distance suits an aperture. It refuses a question that has no single answer, or
is outside what you measured. It can answer for another ISO or flash power, give a lens's nearest
mark, print a card to tape to the flash, and work in feet.

Build it with `stet build`, which writes tmp/main. Then:

    $ cat > studio.txt <<END
    iso 100
    power 1/4
    # metres  f-number
    1    22
    1.5  16
    2    11
    3    8
    3.5  8
    5    5.6
    END
    $ tmp/main studio.txt aperture 2.5
    f/8.8864
    $ tmp/main studio.txt distance f/13
    1.7614
    $ tmp/main studio.txt distance 8
    flashmeter: f/8 has no single distance: the curve is flat from 3 to 3.5
    $ tmp/main studio.txt aperture 5.001
    flashmeter: distance 5.001 is outside the measured range, 1 to 5
    $ tmp/main studio.txt aperture 2.5 --iso 400 --power 1/8
    f/12.5672
    $ tmp/main studio.txt aperture 2.5 --stops third
    f/9
    $ tmp/main studio.txt card 0.1
    f/22: 1 to 1.2
    f/16: 1.3 to 1.7
    f/11: 1.8 to 2.3
    f/8: 2.4 to 4.5
    f/5.6: 4.6 to 5
    $ tmp/main studio.txt aperture 8 --feet
    f/9.097
    $ tmp/main studio.txt distance f/13 --feet
    5.7788

**Wide gaps between readings underexpose, so meter at least at each doubling of distance.** Light
falls off faster near the flash than the curve can tell from readings that are far apart. With
`1 22`, `4 5.6` and `16 1.4`, distance 2 gives f/15.0411, nearly a stop from the f/11 that it needs.

| Exit code | Meaning |
|-|-|
| 0 | The question was answered. |
| 1 | The question was refused: it's out of range, matches a flat stretch or needs a setting that wasn't metered, or the f-number can't be printed or has no mark, or the card has no lines, or the readings are too far away for `--feet`. |
| 2 | The command line is wrong, or the file can't be read. |
| 3 | The readings were rejected: a bad line, a pair that contradict each other, or too few. |
| 101 | The answer couldn't be written, as on a full disk. |

## Readings
- Each line has a distance and then an f-number, separated by spaces or a comma. The f-number may
  start with `f/`. `#` starts a comment, and blank lines are skipped. `-` as the file reads standard
  input.
- A line ends at LF, CR LF, CR, a vertical tab or a form feed, or at Unicode's NEL, line separator or
  paragraph separator. A file may mix them.
- The last line needs no line ending, so a file that was cut short is read as it stands, with no
  warning. If `iso 100` lost its last digit, it's read as ISO 10.
- Distances are in any one unit, and can't be negative. F-numbers are above 0.
- The lines can be in any order, and must cover at least two distances.
- A reading that's repeated exactly counts once. Two different f-numbers at one distance are
  rejected, and not averaged.
- One line such as `iso 100`, and one such as `power 1/4`, say what you metered at. They can be
  anywhere, in either letter case, with spaces or a comma. An ISO is a whole number from 1 to 1000000.
  A power is `1`, or `1/N` with a whole N from 1 to 1024.

## Settings, marks and the card
- `--iso` and `--power` follow any command, and give the settings that you'll shoot at. Each needs
  its line in the readings, and one that you leave out stays as metered. Every f-number on the curve
  is multiplied by the square root of (new ISO / metered ISO) × (new power / metered power).
  `distance` takes an f-number at the new settings, and refusals give theirs at them.
- `aperture` refuses an f-number that would print as 0, or with over 18 digits before the point.
- `--stops full` or `--stops third` makes `aperture` print the mark that's nearest by ratio to the
  unrounded f-number, or the higher of two. Below f/1 and above f/64 there's no mark.
  - Full: 1 1.4 2 2.8 4 5.6 8 11 16 22 32 45 64.
  - Third adds: 1.1 1.2 1.6 1.8 2.2 2.5 3.2 3.5 4.5 5 6.3 7.1 9 10 13 14 18 20 25 29 36 40 51 57.
- `card STEP` covers every whole multiple of STEP in the measured range. Each mark that any of them
  gets has a line, with its first and last such distance. It takes all the options, and uses full
  stops by default. Where the f-number is below f/1 or above f/64 there's no mark, and the card leaves
  out those distances without a warning.

## Feet
**`--feet` is only for readings in metres.** The file doesn't give its unit, so with readings in any
other you'd get wrong answers, and no warning. It takes no value, follows any command, and goes with
the other options. The distances that you give and get are then in feet, of exactly 0.3048 metres.
- `aperture` takes its distance in feet. `card` takes its STEP in feet, and prints exact multiples.
- `distance` converts first, and then rounds to the nearest, at as many places as it has in metres.
  If the nearest is outside the measured range, it prints that end, as a refusal shows it.
- Refusals give the measured range or a flat stretch in feet, to those same places. The range is
  rounded inward, and a stretch's ends as `distance` rounds. Rejected readings are still quoted in
  metres, so that you can find the line.
- `--feet` is refused if the farthest reading, in feet, has over 18 digits before the point.

## Tolerance
There is none in any comparison. Numbers are exact decimals, with up to 18 digits on each side of
the point, and a longer one is rejected, never rounded. So f/8.0 matches a flat stretch at f/8, and
f/8.001 doesn't. An answer is rounded to three more decimal places than the most precise reading of
its kind has, or 18 at most, and is printed without trailing zeros. A reading's own trailing zeros
don't count, so 8.00 has no decimal places. Other settings and `--feet` change neither the places nor
the exactness: the range and marks are judged before any rounding.

An f-number matches a flat stretch if it equals it exactly, or if it's just what `aperture` prints
along it, at the same settings and without `--stops`. At double the ISO, a stretch at f/8 moves to
8 × √2 and prints as f/11.3137. So that matches it, and f/11.3138 and f/11.31371 don't. A match is
refused with the whole stretch, even if rounding put it just outside the measured range. Of several
stretches, the one that it equals exactly is named, or else the nearest to the flash.

## What's proved
These rules hold for all readings and questions. They hold in feet too, unless they say otherwise or
`--feet` is refused. The proofs cover the calculations. Finding the readings in the file, passing on
your question and options, and printing the result are only tested.

**Readings**
- Readings are accepted if they cover two distances and no two contradict each other. Otherwise
  they're rejected. The curve uses every one, and no others.
- A pair that's named really does contradict, and is the nearest to the flash: no reading lies
  between the two, and all the readings nearer than the far one agree.
- Once a number's sign, digits and exponent are found, it's read exactly, or is rejected for having
  more than 18 digits on one side of the point.

**The curve**
- It's the textbook's PCHIP, except that each slope is rounded down, by less than 10⁻¹⁸ of an
  f-number between two readings. The rules below are about the curve with those slopes.
- It passes through every reading, overshoots none, and never rises with distance. At the metered
  settings, the same goes for the f-number that's printed.

**Refusals**
- A question beyond the readings is refused as out of range, unless it matches a flat stretch, and no
  other is. The range that's shown never includes what you asked.
- A range of distances is shown as wide as an answer's decimal places allow, without reaching outside
  what you measured.
- The f-number that you're given anywhere along a flat stretch, without `--stops`, is refused as flat
  at the same settings, and so is the stretch's exact f-number. Any other in range gets a distance,
  however close it is to a stretch.
- That refusal has both ends of a whole stretch: the one that has your f-number exactly, or else the
  nearest to the flash that prints as it.
- In feet, a flat stretch's ends are each rounded as a distance is, and never to the same number.
- A distance in range gets an f-number, unless at other settings that would print as 0, or with over
  18 digits before the point.

**Rounding**, to the decimal places that Tolerance gives
- Every distance that you're given is inside what you measured: an answer, and the ends of a flat
  stretch, of a range or of a card's line.
- A distance is off by at most half of its last place, from the one distance where the curve has your
  f-number. At 18 places without `--feet`, or in feet at an end of the range, it can be off by up to
  one. So asking for the f-number at that distance may not give just the one that you started with.
- A distance without `--feet`, or an f-number at the metered settings, is worked out to 18 places and
  then rounded to the nearest. That never takes it past a reading.
- A distance in feet is rounded once, to the nearest, which can take it just past a reading. Only if
  that's outside the measured range is it that end of the range, which is off by less than one place.
- An f-number at other settings is rounded once, to the nearest. The one exception is more light on a
  metered f-number below f/0.00000001, which NOTES.md explains.

**Settings, marks, the card and feet**
- A valid `--iso` or `--power` is refused if the readings have no line for it. Otherwise it scales
  the curve by the formula above. Settings that cancel out are the same as none.
- More ISO or power never gives a lower f-number or mark, and stepping back never gives a higher one.
- An f-number from 1 to 64 gets the mark that's nearest by ratio, or the higher of two. No other
  f-number gets a mark.
- On a card, each multiple of STEP that has a mark is on exactly one line, that mark's. Every distance
  that a line covers gets its mark, no mark has two lines, and the nearest come first. A line's ends
  are multiples of STEP, in the measured range.
- A place gets the same f-number and the same mark in feet as in metres, or is refused in both.

**No hangs or crashes**
- Reading a line, fitting the curve, and working out an f-number, a distance or a card always finish,
  and never crash, unless memory runs out, or stack in the big-number library. That isn't proved of
  working out the numbers that a refusal shows.

The proofs take their definitions as given. The main ones for a reviewer to read are the slopes in
src/pchip.stet (with the arithmetic in src/fraction.stet), `Cubic.hermite` in src/cubic.stet,
`printed_place` and `is_nearest_in_range` in src/rounded.stet, the spec functions in
src/stretches.stet, src/root.stet and src/ticks.stet (which has the length of a foot), and the lists
of marks in src/marks.stet.

## What's only tested
- That those definitions are the right ones. Answers are compared with worked examples, and with a
  separate PCHIP in floats on generated readings and settings, in metres and in feet.
- Reading an ISO or a power, rejecting a second line for one, and naming one that's missing.
- That `--feet` is refused only when the farthest reading is too far away.
- That the command's card is what `aperture --stops` prints at each multiple, and that any two
  settings with the same product give the same answers, on generated readings.
- Which numbers a refusal shows for a range of f-numbers, or for an f-number with no mark.
- Splitting the file into lines and fields, finding a number's digits, and reading the command line.
  Generated files mix every line ending that Unicode has with comments, and each of their readings
  has to count.
- Which lines are named when several readings share a distance, and that a bad line comes first.
- That the command prints the answer that was proved: calling the right function with your settings
  and unit, writing numbers, the messages and the exit codes. Overflow and indexes in that code are
  checked at run time.
- Size: a script checks the answers for a million readings. Measured by hand, they take under a
  second, and 120 to 140 MB. The tiniest STEP adds about 25 ms at most.
