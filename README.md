# flashmeter

Joins flash meter readings with a shape-preserving curve (PCHIP), and tells you what aperture suits
a distance, or what distance suits an aperture. It refuses a question that has no single answer, or
is outside what you measured.

Build it with `stet build`, which writes tmp/main. Then:

    $ cat > studio.txt <<END
    # metres  f-number
    1    22
    1.5  16
    2    11
    3    8
    3.5  8
    5    5.6
    END
    $ tmp/main studio.txt aperture 2.5
    f/8.8864
    $ tmp/main studio.txt distance f/13
    1.7614
    $ tmp/main studio.txt distance 8
    flashmeter: f/8 has no single distance: the curve is flat from 3 to 3.5
    $ tmp/main studio.txt aperture 5.001
    flashmeter: distance 5.001 is outside the measured range, 1 to 5

| Exit code | Meaning |
|-|-|
| 0 | The question was answered. |
| 1 | The question was refused: it's out of range, or matches a flat stretch. |
| 2 | The command line is wrong, or the file can't be read. |
| 3 | The readings were rejected: a bad line, a pair that contradict each other, or too few. |
| 101 | The answer couldn't be written, as on a full disk. |

## Readings
- Each line has a distance and then an f-number, separated by spaces or a comma. The f-number may
  start with `f/`. `#` starts a comment, and blank lines are skipped. `-` as the file reads standard
  input.
- A line ends at LF, CR LF or CR, or at Unicode's NEL, line separator or paragraph separator. A file
  may mix them.
- Distances are in any one unit, and can't be negative. F-numbers are above 0.
- The lines can be in any order, and must cover at least two distances.
- A reading that's repeated exactly counts once. Two different f-numbers at one distance are
  rejected, and not averaged.

## Tolerance
There is none in any comparison. Numbers are exact decimals, with up to 18 digits on each side of
the point, and a longer one is rejected, never rounded. So f/8.0 matches a flat stretch at f/8, and
f/8.001 doesn't. An answer is rounded to three more decimal places than the most precise reading of
its kind has, or 18 at most, and is printed without trailing zeros. A reading's own trailing zeros
don't count, so 8.00 has no decimal places.

## What's proved
These hold for all readings and questions, from the numbers that were read to the number or refusal
that's to be printed.
- Readings are accepted just when they cover two distances and no two contradict each other. The
  curve has all the readings that were found, and no others. Finding them is only tested.
- A pair that's named really does contradict, and is the nearest to the flash: no reading lies
  between the two, and all the readings nearer than the far one agree.
- The curve is PCHIP's. Between two neighboring readings it's their Hermite cubic, with the slopes
  that the textbook's formulas give there. A slope is rounded down, by less than 10⁻¹⁸ of an
  f-number across the whole step. The rules below are about the curve with those rounded slopes.
- The curve passes through every reading, overshoots none, and never rises with distance. All three
  still hold of the printed f-number.
- A question is refused as out of range just when it's beyond every reading.
- An f-number that was measured at two or more distances is refused, with the two ends of its whole
  flat stretch. Every other question in range is answered.
- An answer is worked out to 18 places, and then rounded to the nearest, at just the place that
  Tolerance gives. That never takes it past a reading.
- A printed distance is within half of its last place (before trailing zeros are dropped) of the one
  distance where the curve has that f-number. At 18 places, it's within 10⁻¹⁸. The curve is above the
  f-number at any distance nearer than that, and below it at any that's farther. At the printed
  distance itself, the curve's f-number may differ from the one that was asked for.

Two more are proved of single parts:
- Given a number's sign, significant digits and exponent, it's read exactly, or is rejected for
  having more than 18 digits on one side of the point.
- Reading a line, fitting the curve and answering a question always end, and never panic. That
  leaves out running out of memory, or out of stack in the big-number library.

The proofs take their definitions as given. The main ones for a reviewer to read are the slopes in
src/pchip.stet (with the arithmetic in src/fraction.stet), `Cubic.hermite` in src/cubic.stet, and
`printed_place` in src/rounded.stet.

## What's only tested
- That those definitions are the right ones. Answers are compared with worked examples, and with a
  separate PCHIP in floats on generated readings.
- Splitting the file into lines and fields, finding a number's digits, and reading the command line.
  Generated files mix every line ending with comments, and each of their readings has to count.
- Which lines are named when several readings share a distance, and that a bad line comes first.
- That the command prints the answer that was proved: calling the right function, writing numbers,
  the messages and the exit codes. Overflow and indexes in that code are checked at run time.
- Size: a script checks the answers for a million readings. Measured by hand, they take under a
  second, and 120 to 140 MB.
