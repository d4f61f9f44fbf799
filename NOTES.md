# Notes

## Open questions about the spec
None.

## Rules that must always hold
1. At a distance that I measured, and the settings that I metered at, I get the f-number that I
   measured.
2. The f-number or mark never rises as I step back. The curve never overshoots the readings on either
   side, and at the metered settings nor does the f-number that's printed.
3. Readings that contradict each other are rejected, and I'm told which two. Others are accepted.
4. If an f-number suits a whole flat stretch, I'm told the stretch, and never one distance in it.
   The f-number that I'm given along a flat stretch, without `--stops`, never gets me one distance
   at the same settings.
5. A question outside what I measured is refused, however close it is. One inside it isn't, except
   by rule 4, for having more than 18 decimal places, for a setting that the readings don't give, for
   an f-number that can't be printed or has no mark, or for readings too far away to give in feet.
6. When I'm given a distance for an f-number, it's the one distance where the curve has that
   f-number, rounded to the last place that's printed. So it's off by at most half of that place, or
   by less than one if that's the 18th and I didn't ask for feet, or if the nearest number of feet is
   outside what I measured.
7. The card and `aperture --stops` always agree, at the same settings: each multiple of STEP that has
   a mark is on exactly one line, that mark's, and no line reaches outside what I measured.
8. More ISO or power never gives me a lower f-number or mark.
9. Settings that cancel out, such as double the ISO at half the power, change no answer.
10. Rules 4 to 6 are judged exactly at the settings that I give, except that the f-number printed
    along a flat stretch matches it too. A refusal never shows a range that includes what I asked.
11. A place gets the same f-number, and the same mark, whether I give its distance in feet or in
    metres.
12. A comment never hides a reading on a later line, whichever ending my lines have.
13. Every distance that I'm given is inside what I measured, in metres or in feet.

## Other rules
- The curve is of f-number against distance, both on plain scales.
- The slopes are the usual ones for PCHIP: Fritsch and Butland's weighted harmonic mean at an inner
  reading, and the three-point formula at each end, or level if that would rise.
- Slopes are rounded at the 18th place. That can move a distance where the curve is all but flat.
  With `1 8.000000000000000002`, `1000 8` and `2000 7`, f/8.000000000000000001 is at 653.051, and
  with exact slopes it would be at 707.365.
- The whole file is checked for every question, so a bad line or a contradiction is rejected even if
  it's far from what was asked.
- Only one problem is reported: the first bad line, or else the contradiction nearest the flash.
  That's the first reading on the way out from the flash that contradicts an earlier one, named with
  its neighbor on the near side. Readings at one distance are met in the file's order.
- A header row has to be a comment, and a number is written with a point, not a decimal comma.
- Each line chooses its own separator, so `2,5` is f/5 at distance 2 even among lines that use spaces.
- A question or a STEP with more than 18 digits on either side of the point is a mistake on the
  command line (exit code 2), whether or not it's in range.
- A half is rounded upward. An answer is first worked out to 18 places, with a distance rounded down
  and an f-number up. At other settings than the metered ones, an f-number is rounded just once.
  So is a distance in feet, which isn't rounded down first, even at the 18th place.
- Settings that cancel out round as the metered ones do, and more light never prints less than they
  do. That only overrides the single rounding below f/0.00000001. With `iso 999999`, `1 2e-18` and
  `2 1e-18`, distance 1.9 gives f/0.000000000000000002 at ISO 1000000 too, where one rounding would
  end in a 1.
- The curve's f-number at a printed distance needn't be just the one that was asked for. With the
  readings `1 22` and `2 2`, f/12.009 is at 1.49955, which prints as 1.5, where the curve has f/12.
  In the same way, an f-number just off a flat stretch can be given that stretch's end.
- An ISO, and the N of a power, are written in digits alone, so `100.0`, `1e2` and `+100` are wrong.
- A second `iso` or `power` line is a bad line even if it repeats the first.
- If an option is given twice, the last one counts.
- A mistake on the command line is reported first, then rejected readings, then a setting that the
  readings don't give, then readings too far away to give in feet, and then any other refusal.
- A refusal's range of f-numbers is rounded inward, to an answer's places, so `distance` takes both
  ends as in range. If the range is too narrow for that, it gets 18 places. If it's still too narrow,
  both ends are shown as one number, on the far side of the range from what was asked.
- At other settings, `aperture` rounds to the nearest, so the f-number that it prints for the nearest
  or farthest reading can be just outside the range that `distance` takes. If a flat stretch prints
  as that f-number, the stretch is the reason that's given.
- An f-number that matches a flat stretch as printed is refused even if a lone reading has it exactly.
  A stretch that would print as 0 doesn't match f/0.
- An f-number that has no mark is shown rounded away from the marks.
- 0 is a multiple of every STEP, so a card has it if it was measured.
- A distance or a STEP in feet may have all 18 decimal places, though in metres that takes 22. It's
  never rounded, and a refusal repeats it as it was asked.
- In feet, a flat stretch's end can be rounded to just outside the stretch, though never outside the
  measured range.
