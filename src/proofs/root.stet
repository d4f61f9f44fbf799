// Squaring keeps the order of numbers that aren't negative.
part of root

proof fn squares_keep_order(low: Int, high: Int, factor: Int) {
  require 0 <= low <= high, factor > 0

  claim low * low * factor <= high * high * factor
  claim if low < high { low * low * factor < high * high * factor }
}

// A higher metered f-number is higher at the new settings too.
pub proof fn excess_grows(low: Int, high: Int, scale: Int, gain: Gain, value: Int) {
  require 0 <= low <= high

  spec lower = excess(square_of(low, scale, gain), value)
  spec higher = excess(square_of(high, scale, gain), value)
  claim lower <= higher
  claim if low < high and value >= 0 { lower < higher }

  squares_keep_order(low, high, gain.top)
}

pub proof fn scale_cancels(metered: Int, scale: Int, gain: Gain, value: Int) {
  require scale > 0

  claim excess(square_of(metered * scale, scale, gain), value).sign()
    == excess(square_of(metered, 1, gain), value).sign()

  if value >= 0 {
    prove excess(square_of(metered * scale, scale, gain), value)
      == excess(square_of(metered, 1, gain), value) * (scale * scale)
  }
}

// A root that's at least `high` is above anything lower.
pub proof fn excess_falls(square: Fraction, low: Int, high: Int) {
  require square.top >= 0, square.bottom > 0

  claim if low < high and excess(square, high) >= 0 { excess(square, low) > 0 }

  if 0 <= low < high { squares_keep_order(low, high, square.bottom) }
}

pub proof fn two_halves(square: Fraction, value: Int) {
  require square.top >= 0, square.bottom > 0

  claim reaches(square, 2 * value) == (excess(square, value) >= 0)
}

pub proof fn reaches_less(square: Fraction, low: Int, high: Int) {
  require square.bottom > 0

  claim if low <= high and reaches(square, high) { reaches(square, low) }

  if 0 <= low <= high { squares_keep_order(low, high, square.bottom) }
}

proof fn whole_places(halves: Int, place: Int) {
  require halves >= 0, place > 0

  spec rounded = halves / (2 * place) * place
  claim rounded >= 0 and rounded % place == 0 and 2 * rounded <= halves < 2 * rounded + 2 * place
}
