# Reviews
The owner has settled all five questions below. README.md says what holds today.

## 2027-01-06, at 386b672: no bug found

### What I tried, on the built program
- About 41,700 questions on about 3,000 random files, against a model of my own in exact fractions.
  They mixed all three commands with `--iso`, `--power`, `--stops` and `--feet`, with flat stretches,
  18-digit numbers, and questions 10⁻¹⁸ to either side of a reading. None differed. The 16 cases
  that the owner gave pass too.
- Odd files: byte-order marks, UTF-16, mixed line endings, spreadsheet commas and quotes, swapped
  columns, and the same readings twice. Also a link, a slow pipe, and a card piped back in.
- Odd command lines: huge exponents, negative numbers, options repeated or out of order, and the
  last reading that fits in feet. A full disk gives exit code 101.
- A million readings (under 0.5 s), a 30 MB line, and `card 1e-18` over an 18-digit range (8 ms).

### For the owner to decide
These follow the tickets, README.md or NOTES.md, so they aren't bugs, but they could trip a user.
The file is README.md's studio.txt, which is flat at f/8 from 3 to 3.5.

1. **One stop away from the metered settings, a flat stretch is never reported.**
   `aperture 3.25 --iso 200` prints f/11.3137, as it does all along the stretch. But
   `distance 11.3137 --iso 200` prints 3.5021, with no word that anywhere from 3 to 3.5 would do. The
   stretch is at 8 × √2, which no typed number equals. `--power 1/8` does the same, with f/5.6569
   and 2.996. Should the f-number that's printed for a stretch count as matching it?
2. **`distance --feet` can print a distance that's outside the measured range.** `distance 22 --feet`
   prints 3.2808 and `distance 5.6 --feet` prints 16.4042. `aperture --feet` refuses both, and gives
   the range as 3.2809 to 16.4041. Should an answer at either end be rounded inward?

I also tried the gaps that the owner has already settled, and they behave as described: wide gaps
between readings, a lone `5,6` read as f/6 at distance 5, and f/31.1127 being printed and then
refused at `--iso 200`. Rounded slopes moved a distance as NOTES.md says, but that took f-numbers
that differ in the 18th place.

## 2027-01-06, at 0b0712d: no bug found

The code is the same as in the review above, so I looked at the text that goes in and comes out.

### What I tried, on the built program
- 30,000 files with random typos, stray bytes or a lost end, against a reader of my own. Each one
  named the right bad line or contradicting pair, or gave the same result as a clean copy.
- 10,000 questions at extreme readings, ISOs and powers, against exact fractions. About 9,400 were
  refusals that show a range of f-numbers, or an f-number with no mark, which README.md says are
  only tested. Every message matched, and nothing crashed.
- Every line ending at and around likely buffer edges (4 KB to 1 MB), numbers with ten million zeros
  that their exponent cancels, and exponents from 2³¹ to 2¹²⁸.
- Files named like a command, or with odd bytes in the name. A folder, and closed standard streams.
  Options on both sides of the command, `--iso=200`, `--feet=false`, near misses, and the help.
- A million readings with 18 decimal places, reversed, rising and falling, or nearly all repeats,
  with `--feet` and `--iso`. Each question took under 0.4 s.
- Each third-stop mark, metered at ISO 400 and shot at each usual ISO from 50 to 3200, against
  counting clicks on a lens. Of the 613 that count to a mark, 606 agree. The rest are item 1.

### For the owner to decide
These follow the tickets or README.md, so they aren't bugs. The two above are still open too.

1. **An exposure that a photographer would call f/1 or f/64 can have no mark.** With `iso 100`,
   `1 22`, `2 11`, `4 5.6`, `8 2.8` and `16 1.4`, `aperture 16 --iso 50 --stops full` is refused,
   since one stop from f/1.4 comes to f/0.9899. `card 1 --iso 50` ends at 15, and doesn't say that it
   left out 16. Likewise f/51 at ISO 400 is f/64.511 at ISO 640. Should the two end marks reach a
   little beyond themselves, as the others do?
2. **A file that's cut short in its last line can give a wrong answer, with no warning.** If a last
   line `iso 100` loses its last digit, every answer with `--iso` is off by over three stops: with
   `1 22`, `2 11` and `4 5.6`, `aperture 2 --iso 100` prints f/34.7851, not f/11. A last reading
   `5 5.6` that's cut to `5 5.` is read as f/5. The only sign is the missing line ending, which a
   hand-typed file often lacks too. Is that worth a warning?
3. **A vertical tab or a form feed doesn't end a comment,** though a terminal may show what follows
   on a new line. With `1 22`, then `# near`, a vertical tab and `2 11`, then `4 5.6`, the middle
   reading is lost, and `aperture 2` prints f/16.5333, not f/11. It's rare, and README.md's list of
   line endings has neither. Should they end a line too?
