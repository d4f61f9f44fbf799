// The ranges of distances and of f-numbers that refusals show.
import big { Integer }
import ./curve { Curve, Reading }
import ./exposure { Gain }
import ./in_feet { is_nearest_in_range }
import ./number { Number }
import ./places { aperture_place, distance_place, printed_distance_place }
import ./root { Root }
import ./ticks { DistanceRange, Tape }

// Returns the measured range to show in a refusal. In feet it's rounded inward, so that it never
// includes a distance that's refused.
pub fn distance_range(fitted: Curve, tape: Tape) -> DistanceRange {
  claim result.near <= result.far
  claim fitted.is_in_range(tape.ticks(result.near)) and fitted.is_in_range(tape.ticks(result.far))

  // One more of the last printed place, at either end, would be out of range.
  spec place = printed_distance_place(fitted)
  claim result.near % place == 0 and not fitted.is_in_range(tape.ticks(result.near - place))
  claim result.far % place == 0 and not fitted.is_in_range(tape.ticks(result.far + place))

  // Without these steps, the search is long.
  proof places.distance_needs_no_rounding(fitted, fitted.nearest())
  proof places.distance_needs_no_rounding(fitted, fitted.farthest())
  match tape {
    :as_read => DistanceRange { near: fitted.nearest().distance, far: fitted.farthest().distance }
    :feet => in_feet.measured_range(fitted, distance_place(fitted))
  }
}

// Returns the ends to show for a flat stretch, which in feet are rounded as an answer is.
pub fn stretch_ends(fitted: Curve, near: Reading, far: Reading, tape: Tape) -> DistanceRange {
  claim if tape is :as_read { result.near == near.distance and result.far == far.distance }
  claim if fitted.readings.has(near) and fitted.readings.has(far) {
    fitted.is_in_range(tape.ticks(result.near)) and fitted.is_in_range(tape.ticks(result.far))
  }

  spec place = printed_distance_place(fitted)
  claim if tape is :feet {
    is_nearest_in_range(fitted, result.near, near.spot(), place)
      and is_nearest_in_range(fitted, result.far, far.spot(), place)
  }

  // A stretch never looks like one distance.
  claim if fitted.readings.has(near) and fitted.readings.has(far) and near.distance < far.distance {
    result.near < result.far
  }

  if tape is :as_read {
    return DistanceRange { near: near.distance, far: far.distance }
  }

  last = distance_place(fitted)
  DistanceRange {
    near: in_feet.nearest_in_range(fitted, ticks.of(near.distance), last),
    far: in_feet.nearest_in_range(fitted, ticks.of(far.distance), last),
  }
}

// At new settings, an end can be too large for an i128.
pub data ApertureRange { low: Integer, high: Integer }

// Returns the range of f-numbers to show when `asked` is refused for being outside it.
pub fn aperture_range(fitted: Curve, asked: Number, gain: Gain) -> ApertureRange {
  claim 0 <= result.low.value() <= result.high.value()
  claim if fitted.is_beyond_readings(asked, gain) {
    not result.low.value() <= asked <= result.high.value()
  }

  lowest = Root.of(fitted.farthest().aperture, gain)
  highest = Root.of(fitted.nearest().aperture, gain)
  for place in [aperture_place(fitted), 1] {
    range = ApertureRange { low: lowest.rounded_up(place), high: highest.rounded_down(place) }
    proof root.excess_falls(lowest.square(), range.low.value(), asked)
    proof root.excess_falls(highest.square(), asked, range.high.value())
    if range.low.compare(range.high) <= 0 { return range }
  }

  // The whole range lies between two units, as when the curve is level.
  end = if lowest.compare(asked) > 0 { lowest.rounded_up(1) } else { highest.rounded_down(1) }
  ApertureRange { low: end, high: end }
}
