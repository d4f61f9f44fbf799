// These call `lines` itself. The tests of the `card` command are in command_tests/card.tests.
import ./curve { Reading }
import ./exposure { as_metered }

fn level_curve(near: Str, far: Str) -> Curve {
  Curve.fit([
    Reading { line: 1, distance: number.read(near), aperture: 8 * one },
    Reading { line: 2, distance: number.read(far), aperture: 8 * one },
  ])
}

test "a card in feet has just the multiples in the measured range" {
  expect lines(level_curve("0.9144", "1.524"), as_metered, :full, :feet, one)
    == [Line { mark: 80, first: 3 * one, last: 5 * one }]

  narrower = level_curve("0.914400000000000001", "1.523999999999999999")
  expect lines(narrower, as_metered, :full, :feet, one)
    == [Line { mark: 80, first: 4 * one, last: 4 * one }]
  expect lines(narrower, as_metered, :full, :feet, 1)
    == [Line { mark: 80, first: 3 * one + 4, last: 5 * one - 4 }]
}

test "readings fit in feet up to 18 digits before the point" {
  expect not level_curve("0", "304800000000000000").fits(:feet)

  longest = level_curve("0", "304799999999999999.999999999999999999")
  expect longest.fits(:feet)
  expect lines(longest, as_metered, :full, :feet, 1)
    == [Line { mark: 80, first: 0, last: one * one - 4 }]
}
