// What PCHIP's slopes are, for claims to compare the code with. None of this is built.
//
// The formulas are those in Moler's "Numerical Computing with MATLAB", for data that never rises,
// so the cases for secants of opposite signs are left out. A slope is counted downward.
//
// Keep this apart from slopes.stet and from Curve.step, or one slip would change both sides.
import ./curve { Reading }
import ./fraction { Fraction, whole }

// Returns the slope at the reading with index `at`.
pub spec fn slope_at(readings: [Reading], at: Int) -> Fraction {
  require readings.size >= 2, 0 <= at < readings.size

  last = readings.size - 1
  if last == 1 { return secant(readings, 0) }
  if at == 0 { return end_slope(secant(readings, 0), secant(readings, 1)) }
  if at == last {
    return end_slope(secant(readings, last - 1), secant(readings, last - 2))
  }

  inner_slope(secant(readings, at - 1), secant(readings, at))
}

// The slope of a straight line from one reading to the next. Its bottom is the width between them.
pub spec fn secant(readings: [Reading], at: Int) -> Fraction {
  require 0 <= at < readings.size - 1

  Fraction {
    top: readings[at].aperture - readings[at + 1].aperture,
    bottom: readings[at + 1].distance - readings[at].distance,
  }
}

// Fritsch and Butland's weighted harmonic mean of the secants on each side of a reading.
pub spec fn inner_slope(before: Fraction, after: Fraction) -> Fraction {
  if before.top == 0 or after.top == 0 { return whole(0) }

  w1 = 2 * after.bottom + before.bottom
  w2 = after.bottom + 2 * before.bottom
  whole(w1 + w2).over(whole(w1).over(before).plus(whole(w2).over(after)))
}

// The three-point formula, from the secant at the end and the one next to it.
pub spec fn end_slope(end: Fraction, next: Fraction) -> Fraction {
  h1 = end.bottom
  h2 = next.bottom
  slope = end.times(2 * h1 + h2).minus(next.times(h1)).over(whole(h1 + h2))
  if slope.top < 0 { whole(0) } else { slope }
}
