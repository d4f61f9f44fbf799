// PCHIP's choice of the slope at each reading.
//
// Each formula is multiplied out, so that it needs only one division, and gives a Tangent of
// `step`.
import ./cubic { Cubic, Step, Tangent }
import ./fraction { Fraction }
import ./pchip
import ./wide { product, quotient }

spec fn secant(step: Step) -> Fraction { Fraction { top: step.fall, bottom: step.width } }

// Returns the cubic across `step`, given the steps on either side of it, where there are any.
pub fn cubic_across(step: Step, before: Step?, after: Step?) -> Cubic {
  claim result.step == step

  Cubic { step, near: tangent(step, before, after), far: tangent(step, after, before) }
}

// Returns the tangent at the end of `step` that touches `neighbor`. The rule is the same for both
// ends.
fn tangent(step: Step, neighbor: Step?, opposite: Step?) -> Tangent {
  claim result <= 3 * step.fall

  match (neighbor, opposite) {
    (some(other), _) => inner_tangent(step, other)
    (none, some(other)) => end_tangent(step, other)
    (none, none) => step.fall
  }
}

// A weighted harmonic mean of the two steps' slopes, or level if either step is level.
fn inner_tangent(step: Step, other: Step) -> Tangent {
  claim result <= 3 * step.fall
  claim pchip.inner_slope(secant(step), secant(other)).times(step.width).rounds_down_to(result)
  claim pchip.inner_slope(secant(other), secant(step)).times(step.width).rounds_down_to(result)

  if step.fall == 0 or other.fall == 0 { return 0 }

  own_weight = step.width + 2 * other.width
  other_weight = other.width + 2 * step.width
  dividend = product([own_weight + other_weight, step.width, step.fall, other.fall])
  divisor = product([own_weight, step.width, other.fall, 1])
    .add(product([other_weight, other.width, step.fall, 1]))

  proof quotient_bound(dividend.value(), divisor.value(), 3 * step.fall + 1)
  quotient(dividend, divisor)
}

// The slope of the parabola through the three readings at this end, or level if that would rise.
fn end_tangent(step: Step, other: Step) -> Tangent {
  claim result <= 2 * step.fall
  claim pchip.end_slope(secant(step), secant(other)).times(step.width).rounds_down_to(result)

  dividend = product([2 * step.width + other.width, other.width, step.fall, 1])
    .sub(product([step.width, step.width, other.fall, 1]))
  if dividend.negative { return 0 }

  divisor = product([step.width + other.width, other.width, 1, 1])

  // The textbook's fraction has one more factor of the width, above and below.
  spec exact = pchip.end_slope(secant(step), secant(other)).times(step.width)
  proof fraction.cancels(exact, dividend.value(), divisor.value(), step.width)
  proof quotient_bound(dividend.value(), divisor.value(), 2 * step.fall + 1)
  quotient(dividend, divisor)
}
