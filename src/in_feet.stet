// Rounds distances to feet, and keeps them inside the measured range.
//
// The readings are in metres, so in feet the ends of that range usually fall between two numbers
// that can be printed.
import ./curve { Curve }
import ./number { Place }
import ./ticks { DistanceRange, Tape, Ticks }

// `feet` is the multiple of `place` that's nearest to `spot`, or the higher of two. But it's in the
// measured range, so it may be farther off if the next multiple toward `spot` isn't.
pub spec fn is_nearest_in_range(fitted: Curve, feet: Int, spot: Int, place: Int) -> Bool {
  given = Tape.feet.ticks(feet)
  gap = Tape.feet.ticks(place)
  place > 0
    and feet % place == 0
    and fitted.is_in_range(given)
    and (2 * (given - spot) <= gap or not fitted.is_in_range(given - gap))
    and (2 * (spot - given) < gap or not fitted.is_in_range(given + gap))
}

// Returns the nearest number of feet, or if that's outside the measured range, that end of it.
pub fn nearest_in_range(fitted: Curve, spot: Ticks, place: Place) -> i128 {
  proved require ticks.is_measurable(spot.value())
  proved require every reading in fitted.readings { reading.distance % place == 0 }

  claim is_nearest_in_range(fitted, result, spot.value(), place)

  range = measured_range(fitted, place)
  Tape.feet.rounded(spot, place).clamp(range.near, range.far)
}

// Returns the first and last multiples of `place` feet in the measured range.
pub fn measured_range(fitted: Curve, place: Place) -> DistanceRange {
  proved require every reading in fitted.readings { reading.distance % place == 0 }

  spec near = fitted.nearest().spot()
  spec far = fitted.farthest().spot()
  claim result.near <= result.far and result.near % place == 0 and result.far % place == 0
  claim Tape.feet.ticks(result.near - place) < near <= Tape.feet.ticks(result.near)
  claim Tape.feet.ticks(result.far) <= far < Tape.feet.ticks(result.far + place)

  proof a_place_apart(fitted.nearest().distance, fitted.farthest().distance, place)
  DistanceRange {
    near: Tape.feet.rounded_up(ticks.of(fitted.nearest().distance), place),
    far: Tape.feet.rounded_down(ticks.of(fitted.farthest().distance), place),
  }
}

// Two readings are at least one printed place apart, which is more than three in feet.
pub proof fn a_place_apart(near: Int, far: Int, place: Int) {
  require place > 0, near % place == 0, far % place == 0, near < far

  claim near + place <= far
}
