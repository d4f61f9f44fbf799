// Squaring keeps the order of numbers that aren't negative.
part of root

proof fn squares_keep_order(low: Int, high: Int, factor: Int) {
  require 0 <= low <= high, factor > 0

  claim low * low * factor <= high * high * factor
  claim if low < high { low * low * factor < high * high * factor }
}

// A higher metered f-number is higher at the new settings too.
pub proof fn excess_grows(low: Int, high: Int, scale: Int, gain: Gain, value: Int) {
  require 0 <= low <= high

  spec lower = excess(square_of(low, scale, gain), value)
  spec higher = excess(square_of(high, scale, gain), value)
  claim lower <= higher
  claim if low < high and value >= 0 { lower < higher }

  squares_keep_order(low, high, gain.top)
}

pub proof fn scale_cancels(metered: Int, scale: Int, gain: Gain, value: Int) {
  require scale > 0

  claim excess(square_of(metered * scale, scale, gain), value).sign()
    == excess(square_of(metered, 1, gain), value).sign()

  if value >= 0 {
    prove excess(square_of(metered * scale, scale, gain), value)
      == excess(square_of(metered, 1, gain), value) * (scale * scale)
  }
}

// A root that's at least `high` is above anything lower.
pub proof fn excess_falls(square: Fraction, low: Int, high: Int) {
  require square.top >= 0, square.bottom > 0

  claim if low < high and excess(square, high) >= 0 { excess(square, low) > 0 }

  if 0 <= low < high { squares_keep_order(low, high, square.bottom) }
}

pub proof fn two_halves(square: Fraction, value: Int) {
  require square.top >= 0, square.bottom > 0

  claim reaches(square, 2 * value) == (excess(square, value) >= 0)
}

pub proof fn reaches_less(square: Fraction, low: Int, high: Int) {
  require square.bottom > 0

  claim if low <= high and reaches(square, high) { reaches(square, low) }

  if 0 <= low <= high { squares_keep_order(low, high, square.bottom) }
}

proof fn whole_places(halves: Int, place: Int) {
  require halves >= 0, place > 0

  spec rounded = halves / (2 * place) * place
  claim rounded >= 0 and rounded % place == 0 and 2 * rounded <= halves < 2 * rounded + 2 * place
}

// The square grows with the metered f-number, and with the gain.
pub proof fn square_grows(low: Fraction, high: Fraction, less: Gain, more: Gain) {
  require low.top >= 0, low.bottom > 0, high.bottom > 0, low.is_at_most(high), less.is_at_most(more)

  claim square_of(low.top, low.bottom, less).is_at_most(square_of(high.top, high.bottom, more))

  left = low.top * high.bottom
  right = high.top * low.bottom
  squares_keep_order(left, right, less.top * more.bottom)
  mul_monotonic(less.top * more.bottom, more.top * less.bottom, right * right)
}

pub proof fn nearest_keeps_order(
  low: Fraction,
  high: Fraction,
  rounded_low: Int,
  rounded_high: Int,
  place: Int,
) {
  require low.bottom > 0, high.bottom > 0, low.is_at_most(high)
  require is_nearest(rounded_low, low, place), is_nearest(rounded_high, high, place)

  claim rounded_low <= rounded_high

  halves = 2 * rounded_low - place
  fraction.order_is_transitive(Fraction { top: halves * halves, bottom: 4 }, low, high)
  prove reaches(high, halves)
  reaches_less(high, 2 * rounded_high + place, halves)
  prove rounded_low < rounded_high + place
}

pub proof fn whole_root_reaches(value: Int, halves: Int) {
  require value >= 0

  claim reaches(square_of(value, 1, exposure.as_metered), halves) == (halves <= 2 * value)
}

pub proof fn excess_keeps_order(low: Fraction, high: Fraction, value: Int) {
  require low.bottom > 0, high.bottom > 0, low.is_at_most(high), value >= 0

  claim if excess(low, value) >= 0 { excess(high, value) >= 0 }
  claim if excess(high, value) <= 0 { excess(low, value) <= 0 }

  fraction.order_is_transitive(fraction.whole(value * value), low, high)
  fraction.order_is_transitive(low, high, fraction.whole(value * value))
}
