# Notes

## Open questions about the spec
- **Which axes does the curve use?** The spec says that the readings are joined by PCHIP, so the
  curve is of f-number against distance, both on plain scales. Light falls off more like
  1 / distance, so between readings that are far apart the curve can give too high an f-number. Two
  readings alone give a straight line. With `1 22`, `4 5.6` and `16 1.4`, distance 2 gives
  f/15.0411, nearly a stop from the f/11 that the light would call for. Logarithmic axes would fit
  better, but weren't asked for.
- **Should a question with more than 18 decimal places be answered?** Today it's a mistake on the
  command line, even in range, so the 20 places that `bc -l` prints have to be cut by hand. It could
  be checked against the range exactly, and then rounded.
- **Should a file have to keep to one separator?** Today each line chooses its own. So `2,5` is f/5
  at distance 2, even among lines that use spaces, where it may be 2.5 with its f-number left out.
  That's only noticed if it contradicts another reading.

## Rules that must always hold
1. At a distance that I measured, I get the f-number that I measured.
2. The f-number never rises as I step back, and never overshoots the readings on either side.
3. Readings that contradict each other are rejected, and I'm told which two. Others are accepted.
4. If an f-number suits a whole flat stretch, I'm told the stretch, and never one distance in it.
5. A question outside what I measured is refused, however close it is. One inside it isn't, except
   by rule 4, or for having more than 18 decimal places.
6. When I'm given a distance for an f-number, it's the one distance where the curve has that
   f-number, rounded to the last place that's printed. So it's off by at most half of that place, or
   by less than one if that's the 18th.

## Other rules
- The slopes are the usual ones for PCHIP: Fritsch and Butland's weighted harmonic mean at an inner
  reading, and the three-point formula at each end, or level if that would rise.
- Slopes are rounded at the 18th place. That can move a distance where the curve is all but flat.
  With `1 8.000000000000000002`, `1000 8` and `2000 7`, f/8.000000000000000001 is at 653.051, and
  with exact slopes it would be at 707.365.
- The whole file is checked for every question, so a bad line or a contradiction is rejected even if
  it's far from what was asked.
- Only one problem is reported: the first bad line, or else the contradiction nearest the flash.
  That's the first reading on the way out from the flash that contradicts an earlier one, named with
  its neighbor on the near side. Readings at one distance are met in the file's order.
- A header row has to be a comment, and a number is written with a point, not a decimal comma.
- A question with more than 18 digits on either side of the point is a mistake on the command line
  (exit code 2), whether or not it's in range.
- A half is rounded upward. An answer is first worked out to 18 places, with a distance rounded down
  and an f-number up.
- The curve's f-number at a printed distance needn't be just the one that was asked for. With the
  readings `1 22` and `2 2`, f/12.009 is at 1.49955, which prints as 1.5, where the curve has f/12.
  In the same way, an f-number just off a flat stretch can be given that stretch's end.
- The f-number that's printed isn't moved to a lens's nearest stop.
