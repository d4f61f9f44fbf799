# flashmeter

Joins flash meter readings with a shape-preserving curve (PCHIP), and tells you what aperture suits
a distance, or what distance suits an aperture. It refuses a question that has no single answer, or
is outside what you measured.

Build it with `stet build`, which writes tmp/main. Then:

    $ cat > studio.txt <<END
    # metres  f-number
    1    22
    1.5  16
    2    11
    3    8
    3.5  8
    5    5.6
    END
    $ tmp/main studio.txt aperture 2.5
    f/8.8864
    $ tmp/main studio.txt distance f/13
    1.7614
    $ tmp/main studio.txt distance 8
    flashmeter: f/8 has no single distance: the curve is flat from 3 to 3.5
    $ tmp/main studio.txt aperture 5.001
    flashmeter: distance 5.001 is outside the measured range, 1 to 5

| Exit code | Meaning |
|-|-|
| 0 | The question was answered. |
| 1 | The question was refused: it's out of range, or matches a flat stretch. |
| 2 | The command line is wrong, or the file can't be read. |
| 3 | The readings were rejected: a bad line, a pair that contradict each other, or too few. |

## Readings
- Each line has a distance and then an f-number, separated by spaces or a comma. The f-number may
  start with `f/`. `#` starts a comment, and blank lines are skipped. `-` as the file reads standard
  input.
- Distances are in any one unit, and can't be negative. F-numbers are above 0.
- The lines can be in any order, and must cover at least two distances.
- A reading that's repeated exactly counts once. Two different f-numbers at one distance are
  rejected, and not averaged.

## Tolerance
There is none in any comparison. Numbers are exact decimals, with up to 18 digits on each side of
the point, and a longer one is rejected, never rounded. So f/8.0 matches a flat stretch at f/8, and
f/8.001 doesn't. An answer is rounded to three more decimal places than the most precise reading of
its kind has, or 18 at most, and is printed without trailing zeros.

## What's proved
These hold for all readings and questions, from the numbers that were read to the number that's to
be printed.
- Readings are accepted just when they cover two distances and no two contradict each other. A pair
  that's named really does contradict. No reading is lost or made up.
- The curve passes through every reading, overshoots none, and never rises with distance. All three
  still hold after rounding.
- A question is refused as out of range just when it's beyond every reading.
- An f-number that was measured at two or more distances is refused, with the whole of its flat
  stretch. Every other question in range is answered.
- Before rounding, the distance that's given for an f-number is within 10⁻¹⁸ of where the curve has
  or passes that f-number. Rounding moves an answer by at most 0.0005, and never past a reading.

## What's only tested
- That the slopes are PCHIP's. They're compared with worked examples, and with a separate textbook
  version on generated readings.
- Reading the file and the command line, printing numbers, the messages and the exit codes.
- That no input crashes it. The proofs cover calls that return, and overflow is checked at run time.
- Size: a million readings take under a second, and about 125 MB.
