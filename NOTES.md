# Notes

## Rules that must always hold
1. At a distance that I measured, and the settings that I metered at, I get the f-number that I
   measured.
2. The f-number or mark never rises as I step back. The curve never overshoots the readings on either
   side, and at the metered settings nor does the f-number that's printed.
3. Readings that contradict each other are rejected, and I'm told which two. Others are accepted.
4. A question is judged exactly, at the settings that I give, and is refused only for these reasons:
   - Its f-number suits a whole flat stretch, or is the one that I'm given along it without
     `--stops`. Then I'm told the stretch, and never one distance.
   - It's outside what I measured, however close it is. The range that I'm shown never includes what
     I asked.
   - It has more than 18 decimal places, it needs a setting that the readings don't give, its
     f-number can't be printed or has no mark, or the readings are too far away to give in feet.
5. Every distance that I'm given is inside what I measured, in metres or in feet, and so is every
   line of a card. The distance for an f-number is the one where the curve has that f-number,
   rounded to the last place that's printed. So it's off by at most half of that place, or by less
   than one if that's the 18th and I didn't ask for feet, or if the nearest number of feet is outside
   what I measured.
6. The card and `aperture --stops` always agree, at the same settings: each multiple of STEP that has
   a mark is on exactly one line, that mark's.
7. More ISO or power never gives me a lower f-number or mark, and settings that cancel out, such as
   double the ISO at half the power, change no answer.
8. A spot gets the same f-number, and the same mark, whether I give its distance in feet or in metres.
9. A comment never hides a reading on a later line, whichever ending my lines have.

## Other rules
**The readings**
- A header row has to be a comment, and a number is written with a point, not a decimal comma.
- Each line chooses its own separator, so `2,5` is f/5 at distance 2 even among lines that use spaces.
- An ISO, and the N of a power, are written in digits alone, so `100.0`, `1e2` and `+100` are wrong.
- A second `iso` or `power` line is a bad line even if it repeats the first.

**The command line**
- A question or a STEP with more than 18 digits on either side of the point is a mistake on the
  command line (exit code 2), whether or not it's in range.
- A distance or a STEP in feet may have all 18 decimal places, though in metres that takes 22. It's
  never rounded, and a refusal repeats it as it was asked.
- If an option is given twice, the last one counts.
- 0 is a multiple of every STEP, so a card has it if it was measured.

**Which problem is reported**
- Only one is. A mistake on the command line comes first, then the first bad line, then readings that
  don't make a curve, then a setting that the readings don't give, then readings too far away to give
  in feet, and then any other refusal. So the whole file is checked for every question.
- Of several contradictions, it's the first reading on the way out from the flash that contradicts an
  earlier one, named with its neighbor on the near side. Readings at one distance are met in the
  file's order.

**The curve**
- The curve is of f-number against distance, both on plain scales.
- The slopes are the usual ones for PCHIP: Fritsch and Butland's weighted harmonic mean at an inner
  reading, and the three-point formula at each end, or level if that would rise.
- Rounding the slopes can move a distance where the curve is all but flat. With
  `1 8.000000000000000002`, `1000 8` and `2000 7`, f/8.000000000000000001 is at 653.051, and with
  exact slopes it would be at 707.365.

**Rounding an answer**
- A half is rounded upward. Where an answer is first worked out to 18 places, a distance is rounded
  down to them, and an f-number up.
- More light never prints less than the metered settings do, even where rounding once would. With
  `iso 999999`, `1 2e-18` and `2 1e-18`, distance 1.9 gives f/0.000000000000000002 at ISO 1000000
  too, where one rounding would end in a 1.
- An f-number just off a flat stretch can be given that stretch's end.
- At other settings, the f-number that `aperture` prints for the nearest or farthest reading can be
  just outside the range that `distance` takes.

**What a refusal says**
- A range of f-numbers is rounded inward, to an answer's places, so `distance` takes both ends as in
  range. If the range is too narrow for that, it gets 18 places. If it's still too narrow, both ends
  are shown as one number, on the far side of the range from what was asked.
- An f-number that matches a flat stretch as printed is refused even if a lone reading has it exactly.
  A stretch that would print as 0 doesn't match f/0.
- An f-number that has no mark is shown rounded away from the marks.
