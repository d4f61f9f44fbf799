// Squaring keeps the order of numbers that aren't negative.
part of root

// A higher metered f-number is higher at the new settings too.
pub proof fn excess_grows(low: Int, high: Int, scale: Int, gain: Gain, value: Int) {
  require 0 <= low <= high

  spec lower = excess(square_of(low, scale, gain), value)
  spec higher = excess(square_of(high, scale, gain), value)
  claim lower <= higher
  claim if low < high and value >= 0 { lower < higher }
}

pub proof fn scale_cancels(metered: Int, scale: Int, gain: Gain, value: Int) {
  require scale > 0

  claim excess(square_of(metered * scale, scale, gain), value).sign()
    == excess(square_of(metered, 1, gain), value).sign()

  if value >= 0 {
    prove excess(square_of(metered * scale, scale, gain), value)
      == excess(square_of(metered, 1, gain), value) * (scale * scale)
  }
}

// A root that's at least `high` is above anything lower.
pub proof fn excess_falls(square: Fraction, low: Int, high: Int) {
  require square.top >= 0, square.bottom > 0

  claim if low < high and excess(square, high) >= 0 { excess(square, low) > 0 }
}

pub proof fn reaches_less(square: Fraction, low: Int, high: Int) {
  require square.bottom > 0

  claim if low <= high and reaches(square, high) { reaches(square, low) }
}

// Which side of another multiple of `place` the nearest one is on.
pub proof fn nearest_compares(square: Fraction, nearest: Int, other: Int, place: Int) {
  require square.bottom > 0, is_nearest(nearest, square, place), other % place == 0

  claim (nearest > other) == reaches(square, 2 * other + place)
  claim (nearest >= other) == reaches(square, 2 * other - place)

  reaches_less(square, 2 * other + place, 2 * nearest - place)
}

// The square grows with the metered f-number, and with the gain.
pub proof fn square_grows(low: Fraction, high: Fraction, less: Gain, more: Gain) {
  require low.top >= 0, low.bottom > 0, high.bottom > 0, low.is_at_most(high), less.is_at_most(more)

  claim square_of(low.top, low.bottom, less).is_at_most(square_of(high.top, high.bottom, more))

  right = high.top * low.bottom
  mul_monotonic(less.top * more.bottom, more.top * less.bottom, right * right)
}

pub proof fn nearest_keeps_order(
  low: Fraction,
  high: Fraction,
  rounded_low: Int,
  rounded_high: Int,
  place: Int,
) {
  require low.bottom > 0, high.bottom > 0, low.is_at_most(high)
  require is_nearest(rounded_low, low, place), is_nearest(rounded_high, high, place)

  claim rounded_low <= rounded_high

  halves = 2 * rounded_low - place
  fraction.order_is_transitive(Fraction { top: halves * halves, bottom: 4 }, low, high)
  reaches_less(high, 2 * rounded_high + place, halves)
}

pub proof fn whole_root_reaches(value: Int, halves: Int) {
  require value >= 0

  claim reaches(square_of(value, 1, exposure.as_metered), halves) == (halves <= 2 * value)
}

pub proof fn excess_keeps_order(low: Fraction, high: Fraction, value: Int) {
  require low.bottom > 0, high.bottom > 0, low.is_at_most(high), value >= 0

  claim if excess(low, value) >= 0 { excess(high, value) >= 0 }
  claim if excess(high, value) <= 0 { excess(low, value) <= 0 }
}

pub proof fn reaches_keeps_order(low: Fraction, high: Fraction, halves: Int) {
  require low.bottom > 0, high.bottom > 0, low.is_at_most(high)

  claim if reaches(low, halves) { reaches(high, halves) }
}

// More light never rounds a metered f-number down a place, nor less light up.
pub proof fn gain_moves_a_whole_root(metered: Int, gain: Gain, place: Int) {
  require metered > 0, place > 0

  spec square = square_of(metered, 1, gain)
  claim if gain.top >= gain.bottom { reaches(square, 2 * metered - place) }
  claim if gain.top <= gain.bottom { not reaches(square, 2 * metered + place) }
}
