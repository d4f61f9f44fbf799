// Exact fractions, so that a claim can give a formula as a textbook does.

// It's never reduced, so `==` doesn't compare two fractions' values.
pub spec data Fraction { top: Int, bottom: Int }

pub spec fn whole(value: Int) -> Fraction { Fraction { top: value, bottom: 1 } }

pub spec fn Fraction.plus(self, other: Fraction) -> Fraction {
  Fraction { top: @top * other.bottom + other.top * @bottom, bottom: @bottom * other.bottom }
}

pub spec fn Fraction.minus(self, other: Fraction) -> Fraction {
  Fraction { top: @top * other.bottom - other.top * @bottom, bottom: @bottom * other.bottom }
}

pub spec fn Fraction.times(self, factor: Int) -> Fraction {
  Fraction { top: @top * factor, bottom: @bottom }
}

pub spec fn Fraction.over(self, other: Fraction) -> Fraction {
  Fraction { top: @top * other.bottom, bottom: @bottom * other.top }
}

// Both bottoms have to be positive.
pub spec fn Fraction.is_at_most(self, other: Fraction) -> Bool {
  @top * other.bottom <= other.top * @bottom
}

// This is false of every value if the fraction came from a division by zero.
pub spec fn Fraction.rounds_down_to(self, value: Int) -> Bool {
  @bottom > 0 and value * @bottom <= @top < (value + 1) * @bottom
}

pub proof fn cancels(fraction: Fraction, dividend: Int, divisor: Int, factor: Int) {
  require dividend >= 0, divisor > 0, factor > 0
  require fraction.top == dividend * factor, fraction.bottom == divisor * factor

  claim fraction.rounds_down_to(dividend / divisor)
}

pub proof fn order_is_transitive(low: Fraction, middle: Fraction, high: Fraction) {
  require low.bottom > 0, middle.bottom > 0, high.bottom > 0

  claim if low.is_at_most(middle) and middle.is_at_most(high) { low.is_at_most(high) }
}
