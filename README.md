# flashmeter

flashmeter tells you which aperture suits a subject at some distance from your flash, or which
distance suits an aperture. You meter the flash at a few distances, and it fills in the rest with a
smooth curve that passes through each of your readings (the method is called PCHIP). It refuses a
question that's outside what you measured, or that has no single answer.

## Getting started
Build the program, which writes tmp/main:

    $ stet build

Write your readings in a file, with a distance and the meter's f-number on each line. The first two
lines here say what you metered at, and you only need them if you'll shoot at other settings.

    $ cat > studio.txt <<END
    iso 100
    power 1/4
    # metres  f-number
    1    22
    1.5  16
    2    11
    3    8
    3.5  8
    5    5.6
    END

Ask which aperture suits a subject that's 2.5 metres away:

    $ tmp/main studio.txt aperture 2.5
    f/8.8864

Or ask how far away the subject should be for f/13:

    $ tmp/main studio.txt distance f/13
    1.7614

**Wide gaps between readings underexpose, so meter at least at each doubling of distance.** Light
falls off faster near the flash than the curve can tell from readings that are far apart. With
`1 22`, `4 5.6` and `16 1.4`, distance 2 gives f/15.0411, nearly a stop from the f/11 that it needs.

**A file that was cut short is read as it stands, with no warning.** If a last line `iso 100` lost
its last digit, it's read as ISO 10.

## When a question is refused
The program never guesses beyond your readings, however close the question is:

    $ tmp/main studio.txt aperture 5.001
    flashmeter: distance 5.001 is outside the measured range, 1 to 5

If you metered one f-number at two distances, the curve is flat between them. The program then names
that stretch, and doesn't pick one distance in it:

    $ tmp/main studio.txt distance 8
    flashmeter: f/8 has no single distance: the curve is flat from 3 to 3.5

If your readings have the f-number rising with distance, the file is rejected, and you're told which
two lines to check.

## Shooting at another ISO or power
Add `--iso` or `--power` to any command, with the settings that you'll shoot at. Four times the ISO
at half the power gains one stop:

    $ tmp/main studio.txt aperture 2.5 --iso 400 --power 1/8
    f/12.5672

Each option needs its line in the readings, and one that you leave out stays as you metered it. Every
f-number on the curve is multiplied by the square root of (new ISO / metered ISO) × (new power /
metered power). `distance` takes an f-number at the new settings, and refusals give theirs at them.
`aperture` refuses an f-number that would print as 0, or with over 18 digits before the point.

## Getting a mark that's on your lens
Add `--stops full` or `--stops third` to `aperture`, and it prints the nearest mark:

    $ tmp/main studio.txt aperture 2.5 --stops third
    f/9

That's the mark that's nearest by ratio to the unrounded f-number, or the higher of two. Below f/1
and above f/64 there's no mark, and the question is refused.
- The full stops are 1 1.4 2 2.8 4 5.6 8 11 16 22 32 45 64.
- Third stops add 1.1 1.2 1.6 1.8 2.2 2.5 3.2 3.5 4.5 5 6.3 7.1 9 10 13 14 18 20 25 29 36 40 51 57.

## Printing a card to tape to the flash
`card STEP` lists the distances that get each mark. This one goes in steps of 0.1 metres:

    $ tmp/main studio.txt card 0.1
    f/22: 1 to 1.2
    f/16: 1.3 to 1.7
    f/11: 1.8 to 2.3
    f/8: 2.4 to 4.5
    f/5.6: 4.6 to 5

The card covers every whole multiple of STEP in the measured range. Each mark that any of them gets
has a line, with its first and last such distance. It takes all the options, and uses full stops by
default.

**The card leaves out distances that have no mark, with no warning.** Those are the ones where the
f-number is below f/1 or above f/64.

## Working in feet
Add `--feet` to any command, with any other options, to give and get distances in feet of exactly
0.3048 metres. These ask for the aperture at 8 feet, and for the distance in feet that suits f/13:

    $ tmp/main studio.txt aperture 8 --feet
    f/9.097
    $ tmp/main studio.txt distance f/13 --feet
    5.7788

**`--feet` is only for readings in metres.** The file doesn't give its unit, so with readings in any
other you'd get wrong answers, and no warning.

A card takes its STEP in feet, and prints exact multiples of it. Refusals give their distances in
feet too, but rejected readings are quoted in metres, so that you can find the line.

## The file of readings
- Each line has a distance and then an f-number, separated by spaces or a comma. The f-number may
  start with `f/`. `#` starts a comment, and blank lines are skipped. Give `-` as the file's name
  to read standard input.
- A line ends at LF, CR LF, CR, a vertical tab or a form feed, or at Unicode's NEL, line separator or
  paragraph separator. A file may mix them, and its last line needs none.
- Distances are in any one unit, and can't be negative. F-numbers are above 0.
- The lines can be in any order, and must cover at least two distances.
- A reading that's repeated exactly counts once. Two different f-numbers at one distance are
  rejected, and not averaged.
- One line such as `iso 100`, and one such as `power 1/4`, say what you metered at. They can be
  anywhere, in either letter case, with spaces or a comma. An ISO is a whole number from 1 to 1000000.
  A power is `1`, or `1/N` with a whole N from 1 to 1024.

## Exit codes
| Exit code | Meaning |
|-|-|
| 0 | The question was answered. |
| 1 | The question was refused: it's out of range, matches a flat stretch or needs a setting that wasn't metered, or the f-number can't be printed or has no mark, or the card has no lines, or the readings are too far away for `--feet`. |
| 2 | The command line is wrong, or the file can't be read. |
| 3 | The readings were rejected: a bad line, a pair that contradict each other, or too few. |
| 101 | The answer couldn't be written, as on a full disk. |

## What's proved
The compiler proves these promises for all readings and questions. They hold in feet too, unless
`--feet` is refused. The proofs cover the calculations. Finding the readings in the file, passing on
your question and options, and printing the result are only tested. [The fine print](#the-fine-print)
has the exact limits of rounding.

- **Your readings are used as you gave them.** They're accepted if they cover two distances and no
  two contradict each other, and otherwise they're rejected. The curve uses every one, and no others.
  A pair that's named really does contradict.
- **The curve keeps their shape.** It passes through every reading, overshoots none, and never rises
  with distance. At the metered settings, the same goes for the f-number that's printed.
- **Nothing is guessed.** A question beyond the readings is refused as out of range, unless it matches
  a flat stretch, and no other is. Every distance that you're given is inside what you measured.
- **A flat stretch never gets one distance.** Its exact f-number is refused with both ends of a whole
  stretch. So is the f-number that you're given anywhere along it, at the same settings and without
  `--stops`. Any other f-number in range gets a distance, however close it is to a stretch.
- **A distance is accurate.** It's off by less than its last decimal place from the one distance where
  the curve has your f-number.
- **Other settings scale the curve by the formula above,** and those that cancel out are the same as
  none. More ISO or power never gives a lower f-number or mark, and stepping back never gives a higher
  one.
- **A mark is the nearest by ratio,** or the higher of two. Every f-number from 1 to 64 gets one, and
  no other does.
- **A card agrees with the marks.** Each multiple of STEP that has a mark is on exactly one line, that
  mark's, and every distance that a line covers gets its mark.
- **Feet agree with metres.** A spot gets the same f-number and the same mark in both, or is refused
  in both.

## What's only tested
- The proofs take their definitions, such as the formulas for PCHIP, as given. To check those, tests
  compare answers with worked examples, and with a separate PCHIP in floats on generated readings and
  settings, in metres and in feet.
- Tests check that the command prints the answer that was proved. That covers reading the command
  line, calling the right function with your settings and unit, writing numbers, the messages, the
  exit codes and which problem is reported first. Overflow and indexes in that code are checked at run
  time.
- Tests check that the file is split into lines and fields, and that a number's digits are found.
  Generated files mix every line ending that Unicode has with comments, and each of their readings has
  to count.
- Tests cover reading an ISO or a power, rejecting a second line for one, naming one that's missing,
  and which lines are named when several readings share a distance.
- Tests cover the numbers that a refusal shows for a range of f-numbers or for an f-number with no
  mark, and that `--feet` is refused only when the farthest reading is too far away.
- On generated readings, tests check that the command's card is what `aperture --stops` prints at each
  multiple, and that any two settings with the same product give the same answers.
- A script checks the answers for a million readings. Measured by hand, they take under a second, and
  120 to 140 MB. The tiniest STEP adds about 25 ms at most.

## The fine print
You won't need this to take a photograph.

### Tolerance and decimal places
No comparison has a tolerance. Numbers are exact decimals, with up to 18 digits on each side of the
point, and a longer one is rejected, never rounded. So f/8.0 matches a flat stretch at f/8, and
f/8.001 doesn't. An answer is rounded to three more decimal places than the most precise reading of
its kind has, or 18 at most, and is printed without trailing zeros. A reading's own trailing zeros
don't count, so 8.00 has no decimal places. The places are the same at any settings and in feet, and
the range and marks are judged before any rounding.

An f-number matches a flat stretch if it equals it exactly, or if it's just what `aperture` prints
along it, at the same settings and without `--stops`. At double the ISO, a stretch at f/8 moves to
8 × √2 and prints as f/11.3137. So that matches it, and f/11.3138 and f/11.31371 don't. A match is
refused with the whole stretch, even if rounding put it just outside the measured range. Of several
stretches, the one that it equals exactly is named, or else the nearest to the flash.

In feet, `distance` converts first, and then rounds to the nearest. If that's outside the measured
range, it prints that end of the range, as a refusal shows it. A refusal rounds the range inward. It
rounds a flat stretch's ends as `distance` does, so one can fall just outside the stretch. `--feet`
is refused if the farthest reading, in feet, has over 18 digits before the point.

### What else is proved
These hold in feet too, unless they say otherwise or `--feet` is refused.

**Readings and the curve**
- Once a number's sign, digits and exponent are found, it's read exactly, or is rejected for having
  more than 18 digits on one side of the point.
- A contradicting pair that's named is the nearest to the flash: no reading lies between the two, and
  all the readings nearer than the far one agree.
- The curve is the textbook's PCHIP, except that each slope is rounded down, by less than 10⁻¹⁸ of an
  f-number between two readings. All the other promises are about the curve with those slopes.

**Refusals and the card**
- The range that a refusal shows never includes what you asked. A range of distances is shown as wide
  as an answer's decimal places allow, without reaching outside what you measured.
- The flat stretch that's named is the one that has your f-number exactly, or else the nearest to the
  flash that prints as it. In feet, its ends are each rounded as a distance is, and never to the same
  number.
- A distance in range gets an f-number, unless at other settings that would print as 0, or with over
  18 digits before the point.
- A valid `--iso` or `--power` is refused just if the readings have no line for it.
- On a card, no mark has two lines, and the nearest come first. A line's ends are multiples of STEP,
  in the measured range.

**Rounding**
- A distance is off by at most half of its last place, from the one distance where the curve has your
  f-number. At 18 places without `--feet`, or in feet at an end of the range, it can be off by up to
  one. So asking for the f-number at that distance may not give just the one that you started with.
- A distance without `--feet`, or an f-number at the metered settings, is worked out to 18 places and
  then rounded to the nearest. That never takes it past a reading.
- A distance in feet is rounded once, to the nearest, which can take it just past a reading. Only if
  that's outside the measured range is it that end of the range, which is off by less than one place.
- An f-number at other settings is rounded once, to the nearest. The one exception is more light on a
  metered f-number below f/0.00000001, which NOTES.md explains.

**No hangs or crashes**
- Reading a line, fitting the curve, and working out an f-number, a distance or a card always finish,
  and never crash, unless memory runs out, or stack in the big-number library. That isn't proved of
  working out the numbers that a refusal shows.

## For the next programmer
`stet test --scripts` runs the tests, and `stet prove` checks the proofs. NOTES.md has the rules that
must always hold.

| To find | Look in src/ at |
|-|-|
| The command's steps, in order | main.stet |
| The options, the file's layout, and the wording | command_line.stet, readings_file.stet, messages.stet |
| The exact curve | curve.stet, cubic.stet, slopes.stet |
| Whether an f-number gets a distance or is refused | `single_spot` in stretches.stet |
| How many places are printed, and the rounded answers | places.stet, rounded.stet, in_feet.stet |
| The ranges that refusals show | ranges.stet |
| Settings, marks and the card | exposure.stet, marks.stet, card.stet |
| Exact numbers | number.stet, ticks.stet, root.stet, wide.stet |
| The longer proofs | proofs/ |
| The tests of one module | The .tests file that has its name |
| The tests of the whole command | command_tests/, which has a file for each topic |

A reviewer should read the definitions that the proofs take as given. The main ones are the slopes in
pchip.stet (with the arithmetic in fraction.stet), `Cubic.hermite` in cubic.stet, `printed_place` in
places.stet, `is_nearest_in_range` in in_feet.stet, the spec functions in stretches.stet, root.stet
and ticks.stet (which has the length of a foot), and the lists of marks in marks.stet. Keep each spec
function, and the models in command_tests/model.tests and command_tests/round_trip.tests, apart from
the code that it checks.
