import ./curve_helpers { fit }
import ./exposure { Factor }

fn aperture_text(lines: [Str], distance: Str) -> Text {
  number.text(printed_metered_aperture(fit(lines), ticks.of(number.read(distance))))
}

fn distance_text(lines: [Str], aperture: Str) -> Text {
  number.text(printed_distance(fit(lines), number.read(aperture)))
}

test "an answer has three more places than the most precise reading of its kind" {
  expect aperture_text(["1 8", "4 7"], "2") == "7.667"
  expect aperture_text(["1.5 8", "4.5 7.00"], "2.5") == "7.667"
  expect aperture_text(["1 8", "4 5.5"], "2") == "7.1667"
  expect distance_text(["1 8", "2 5"], "7") == "1.333"
  expect distance_text(["0.001 8", "0.002 5"], "7") == "0.001333"
}

test "a half is rounded upward" { expect aperture_text(["1 8", "2 7"], "1.0015") == "7.999" }

test "a reading is given back in full" {
  lines: List<Str> = ["1.000000000000000001 5.656854249492381", "2 4"]
  expect aperture_text(lines, "1.000000000000000001") == "5.656854249492381"
  expect distance_text(lines, "5.656854249492381") == "1.000000000000000001"
}

test "a printed distance is the nearest to where the curve has the f-number" {
  // The curve has f/12.01 at 1.4995, f/12 at 1.5 and f/11.99 at 1.5005.
  lines: List<Str> = ["1 22", "2 2"]
  expect distance_text(lines, "12.010000000000000001") == "1.499"
  expect distance_text(lines, each("12.01", "12.009", "12", "11.990000000000000001")) == "1.5"
  expect distance_text(lines, "11.99") == "1.501"
}

test "an f-number just off a flat stretch can be rounded to its end, but not into it" {
  lines: List<Str> = ["1 16", "2 8", "4 8", "6 4"]
  expect distance_text(lines, "8.000000001") == "2"
  expect distance_text(lines, "7.999999999") == "4"
}

test "at 18 places, a distance is rounded down" {
  expect distance_text(["0 8", "1 5", "1.000000000000001 4.999999999999997"], "6")
    == "0.666666666666666666"
}

fn gained_text(lines: [Str], distance: Str, top: Factor, bottom: Factor) -> Text {
  number.text(printed_aperture(fit(lines), ticks.of(number.read(distance)), Gain { top, bottom }))
}

test "at new settings, an f-number is rounded once, to the same places" {
  // The curve has f/7⅔ at 2. Scaling the 7.667 that's printed would give 766.7.
  expect gained_text(["1 8", "4 7"], "2", 10_000, 1) == "766.667"
  expect gained_text(["1 8", "4 7"], "1", 1, 2) == "5.657"
  expect gained_text(["1 8", "4 7", "7 6", "7.000000000000001 5.999999999999999"], "2", 100, 1)
    == "76.666666666666666667"
}

test "an f-number that would print as 0, or with 19 digits, is refused" {
  expect gained_text(["1 2", "2 1"], "2", 1, 4_000_000) == "0.001"
  expect gained_text(["1 2", "2 1"], "2", 1, 4_000_001) fails Unprintable.rounds_to_zero

  lines: List<Str> = ["0 999999999999999999", "1 500000000000000000", "2 499999999999999999"]
  expect gained_text(lines, "2", 4, 1) == "999999999999999998"
  expect gained_text(lines, "1", 4, 1) fails Unprintable.too_large
  expect gained_text(lines, "0", 1_024_000_000, 1) fails Unprintable.too_large

  // This is 999999999999999999.9996, which only has 19 digits once it's rounded.
  expect gained_text(lines[1..], "1.0002", 4, 1) fails Unprintable.too_large
}

test "a little more light doesn't undo the rounding up at the 18th place" {
  lines: List<Str> = ["1 2e-18", "2 1e-18"]
  expect gained_text(lines, "1.9", 999_999, 1_000_000) == "0.000000000000000001"
  expect gained_text(lines, "1.9", each(999_999, 1_000_000), 999_999) == "0.000000000000000002"
}

fn feet_text(lines: [Str], aperture: Str) -> Text {
  number.text(printed_distance(fit(lines), number.read(aperture), tape: :feet))
}

test "a distance is converted to feet before it's rounded, to the same places" {
  // This is at 1⅓ metres. Converting the 1.333 that's printed would give 4.373.
  expect feet_text(["1 8", "2 5"], "7") == "4.374"
  expect feet_text(["0.001 8", "0.002 5"], "7") == "0.004374"

  // The f-number is 9 less the distance, and 4.0005 feet are 1.2193524 metres.
  expect feet_text(["1 8", "2 7"], "7.7806476") == "4.001"
  expect feet_text(["1 8", "2 7"], "7.780647600000000001") == "4"
}

test "at 18 places, a distance in feet is still the nearest" {
  // ⅔ of a metre is 2.187226596675415573053… feet, and a metre is 3.280839895013123359580…
  lines: List<Str> = ["0 8", "1 5", "1.000000000000001 4.999999999999997"]
  expect feet_text(lines, "6") == "2.187226596675415573"
  expect feet_text(lines, "5") == "3.28083989501312336"
}
