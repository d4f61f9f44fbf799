# Reviews

## 2027-01-06, at 386b672: no bug found

### What I tried, on the built program
- About 41,700 questions on about 3,000 random files, against a model of my own in exact fractions.
  They mixed all three commands with `--iso`, `--power`, `--stops` and `--feet`, with flat stretches,
  18-digit numbers, and questions 10⁻¹⁸ to either side of a reading. None differed. The 16 cases
  that the owner gave pass too.
- Odd files: byte-order marks, UTF-16, mixed line endings, spreadsheet commas and quotes, swapped
  columns, and the same readings twice. Also a link, a slow pipe, and a card piped back in.
- Odd command lines: huge exponents, negative numbers, options repeated or out of order, and the
  last reading that fits in feet. A full disk gives exit code 101.
- A million readings (under 0.5 s), a 30 MB line, and `card 1e-18` over an 18-digit range (8 ms).

### For the owner to decide
These follow the tickets, README.md or NOTES.md, so they aren't bugs, but they could trip a user.
The file is README.md's studio.txt, which is flat at f/8 from 3 to 3.5.

1. **One stop away from the metered settings, a flat stretch is never reported.**
   `aperture 3.25 --iso 200` prints f/11.3137, as it does all along the stretch. But
   `distance 11.3137 --iso 200` prints 3.5021, with no word that anywhere from 3 to 3.5 would do. The
   stretch is at 8 × √2, which no typed number equals. `--power 1/8` does the same, with f/5.6569
   and 2.996. Should the f-number that's printed for a stretch count as matching it?
2. **`distance --feet` can print a distance that's outside the measured range.** `distance 22 --feet`
   prints 3.2808 and `distance 5.6 --feet` prints 16.4042. `aperture --feet` refuses both, and gives
   the range as 3.2809 to 16.4041. Should an answer at either end be rounded inward?

I also tried the gaps that the owner has already settled, and they behave as described: wide gaps
between readings, a lone `5,6` read as f/6 at distance 5, and f/31.1127 being printed and then
refused at `--iso 200`. Rounded slopes moved a distance as NOTES.md says, but that took f-numbers
that differ in the 18th place.
