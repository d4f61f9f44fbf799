// The curve's answers, rounded for printing.
part proofs/rounded

import big { Integer }
import ./curve { Curve, Reading, Refusal }
import ./exposure { Gain, as_metered }
import ./number { Number, Place, one }
import ./places { aperture_place, distance_place, printed_aperture_place, printed_distance_place }
import ./root { Root }
import ./stretches
import ./ticks { Tape, Ticks }

// `rounded` is the multiple of `place` that's nearest to `value`, or the higher one of two.
pub spec fn is_rounded(rounded: Int, value: Int, place: Int) -> Bool {
  place > 0 and rounded % place == 0 and -place < 2 * (rounded - value) <= place
}

pub fn aperture_at(fitted: Curve, spot: Ticks) -> i128 {
  claim never panics except ["deep recursion"]
  claim terminates
  claim succeeds == (fitted.aperture_at(spot) succeeds)
  claim if fails { fails Refusal.out_of_range }

  spec place = printed_aperture_place(fitted)
  claim if succeeds { is_rounded(result, fitted.aperture_at(spot), place) }
  claim if succeeds { (result - fitted.aperture_at(spot)).abs() <= one / 2000 }
  claim if succeeds {
    every reading in fitted.readings {
      (if reading.spot() <= spot.value() { result <= reading.aperture })
        and (if reading.spot() >= spot.value() { result >= reading.aperture })
    }
  }

  round(fitted.aperture_at(spot), aperture_place(fitted))
}

pub type Unprintable = rounds_to_zero | too_large

// Returns the f-number to print at the new settings.
pub fn aperture_with_gain(fitted: Curve, spot: Ticks, gain: Gain) -> i128 {
  claim never panics except ["deep recursion"]
  claim terminates
  claim (fails Refusal.out_of_range) == (aperture_at(fitted, spot) fails)
  claim if succeeds { 0 < result < one * one }
  claim if fitted.exact_aperture_at(spot, gain) returns exact {
    nearest = exact.rounded(aperture_place(fitted)).value()
    if gain.top == gain.bottom {
      succeeds and result == aperture_at(fitted, spot)
    } else if nearest >= one * one {
      fails Unprintable.too_large
    } else if gain.top > gain.bottom {
      succeeds and result == max(nearest, aperture_at(fitted, spot))
    } else if nearest == 0 {
      fails Unprintable.rounds_to_zero
    } else {
      succeeds and result == nearest
    }
  }

  metered = aperture_at(fitted, spot)
  if gain.top == gain.bottom { return metered }

  nearest = fitted.exact_aperture_at(spot, gain).rounded(aperture_place(fitted))
  units = nearest.to_i128() else fail Unprintable.too_large
  if units >= one * one { fail Unprintable.too_large }

  // `metered` was rounded up at the 18th place, which a tiny f-number's gain may not make up for.
  // More light must never give a lower f-number.
  if gain.top > gain.bottom { return max(units, metered) }
  if units == 0 { fail Unprintable.rounds_to_zero }
  units
}

pub fn distance_for(
  fitted: Curve,
  aperture: Number,
  gain: Gain = as_metered,
  tape: Tape = :as_read,
) -> i128 {
  claim never panics except ["deep recursion"]
  claim terminates

  spec f_place = printed_aperture_place(fitted)
  spec is_printed = stretches.any_prints_as(fitted, aperture, gain, f_place)
  claim succeeds == ((fitted.distance_for(aperture, gain) succeeds) and not is_printed)
  claim (fails Refusal.out_of_range)
    == (fitted.is_beyond_readings(aperture, gain) and not is_printed)

  // A stretch that has the f-number exactly comes before any that only prints as it.
  claim if fails Refusal.flat_stretch(near, far) {
    if fitted.distance_for(aperture, gain) fails Refusal.flat_stretch(_, _) {
      fitted.is_whole_stretch(aperture, gain, near, far)
    } else {
      stretches.is_first_printed_as(fitted, aperture, gain, f_place, near, far)
    }
  }

  claim if succeeds { fitted.is_in_range(tape.ticks(result)) }

  spec place = printed_distance_place(fitted)
  claim if succeeds and tape is :feet {
    is_nearest_in_range(fitted, result, fitted.distance_for(aperture, gain).value(), place)
  }

  claim if succeeds and tape is :as_read {
    units = fitted.distance_for(aperture, gain).value() / tape.ticks(1)
    is_rounded(result, units, place) and (result - units).abs() <= one / 2000
  }

  claim if succeeds and tape is :as_read {
    every reading in fitted.readings {
      (if reading.excess(aperture, gain) >= 0 { result >= reading.distance })
        and (if reading.excess(aperture, gain) <= 0 { result <= reading.distance })
    }
  }

  // An exact match is refused here. A printed one counts even if it was rounded out of the range.
  found: Ticks? = fitted.distance_for(aperture, gain) catch :out_of_range { none }
  if stretches.first_printed_as(fitted, aperture, gain, aperture_place(fitted))
      is some((near, far)) {
    fail Refusal.flat_stretch(near, far)
  }

  spot = found else fail Refusal.out_of_range
  last = distance_place(fitted)
  match tape {
    :as_read => round(tape.rounded_down(spot, 1), last)  // At 18 places, this rounds down.
    :feet => in_feet(fitted, spot, last)
  }
}

// `feet` is the multiple of `place` that's nearest to `spot`, or the higher of two. But it's in the
// measured range, so it may be farther off if the next multiple toward `spot` isn't.
pub spec fn is_nearest_in_range(fitted: Curve, feet: Int, spot: Int, place: Int) -> Bool {
  given = Tape.feet.ticks(feet)
  gap = Tape.feet.ticks(place)
  place > 0
    and feet % place == 0
    and fitted.is_in_range(given)
    and (2 * (given - spot) <= gap or not fitted.is_in_range(given - gap))
    and (2 * (spot - given) < gap or not fitted.is_in_range(given + gap))
}

// Returns the nearest number of feet, or if that's outside the measured range, that end of it.
fn in_feet(fitted: Curve, spot: Ticks, place: Place) -> i128 {
  proved require ticks.is_measurable(spot.value())
  proved require every reading in fitted.readings { reading.distance % place == 0 }

  claim is_nearest_in_range(fitted, result, spot.value(), place)

  range = range_in_feet(fitted, place)
  Tape.feet.rounded(spot, place).clamp(range.near, range.far)
}

pub data Stretch { near: i128, far: i128 }

// Returns the measured range to show in a refusal. In feet it's rounded inward, so that it never
// includes a distance that's refused.
pub fn distance_range(fitted: Curve, tape: Tape) -> Stretch {
  claim result.near <= result.far
  claim fitted.is_in_range(tape.ticks(result.near)) and fitted.is_in_range(tape.ticks(result.far))

  // One more of the last printed place, at either end, would be out of range.
  spec place = printed_distance_place(fitted)
  claim result.near % place == 0 and not fitted.is_in_range(tape.ticks(result.near - place))
  claim result.far % place == 0 and not fitted.is_in_range(tape.ticks(result.far + place))

  match tape {
    :as_read => Stretch { near: fitted.nearest().distance, far: fitted.farthest().distance }
    :feet => range_in_feet(fitted, distance_place(fitted))
  }
}

// Returns the first and last multiples of `place` feet in the measured range.
fn range_in_feet(fitted: Curve, place: Place) -> Stretch {
  proved require every reading in fitted.readings { reading.distance % place == 0 }

  spec near = fitted.nearest().spot()
  spec far = fitted.farthest().spot()
  claim result.near <= result.far and result.near % place == 0 and result.far % place == 0
  claim Tape.feet.ticks(result.near - place) < near <= Tape.feet.ticks(result.near)
  claim Tape.feet.ticks(result.far) <= far < Tape.feet.ticks(result.far + place)

  proof a_place_apart(fitted.nearest().distance, fitted.farthest().distance, place)
  Stretch {
    near: Tape.feet.rounded_up(ticks.of(fitted.nearest().distance), place),
    far: Tape.feet.rounded_down(ticks.of(fitted.farthest().distance), place),
  }
}

// Returns the ends to show for a flat stretch, which in feet are rounded as an answer is.
pub fn flat_stretch(fitted: Curve, near: Reading, far: Reading, tape: Tape) -> Stretch {
  claim if tape is :as_read { result.near == near.distance and result.far == far.distance }
  claim if fitted.readings.has(near) and fitted.readings.has(far) {
    fitted.is_in_range(tape.ticks(result.near)) and fitted.is_in_range(tape.ticks(result.far))
  }

  spec place = printed_distance_place(fitted)
  claim if tape is :feet {
    is_nearest_in_range(fitted, result.near, near.spot(), place)
      and is_nearest_in_range(fitted, result.far, far.spot(), place)
  }

  // A stretch never looks like one distance.
  claim if fitted.readings.has(near) and fitted.readings.has(far) and near.distance < far.distance {
    result.near < result.far
  }

  if tape is :as_read { return Stretch { near: near.distance, far: far.distance } }

  last = distance_place(fitted)
  Stretch {
    near: in_feet(fitted, ticks.of(near.distance), last),
    far: in_feet(fitted, ticks.of(far.distance), last),
  }
}

// At new settings, an end can be too large for an i128.
pub data Range { low: Integer, high: Integer }

// Returns the range of f-numbers to show when `asked` is refused for being outside it.
pub fn aperture_range(fitted: Curve, asked: Number, gain: Gain) -> Range {
  claim 0 <= result.low.value() <= result.high.value()
  claim if fitted.is_beyond_readings(asked, gain) {
    not result.low.value() <= asked <= result.high.value()
  }

  lowest = Root.of(fitted.farthest().aperture, gain)
  highest = Root.of(fitted.nearest().aperture, gain)
  for place in [aperture_place(fitted), 1] {
    range = Range { low: lowest.rounded_up(place), high: highest.rounded_down(place) }
    proof root.excess_falls(lowest.square(), range.low.value(), asked)
    proof root.excess_falls(highest.square(), asked, range.high.value())
    if range.low.compare(range.high) <= 0 { return range }
  }

  // The whole range lies between two units, as when the curve is level.
  end = if lowest.compare(asked) > 0 { lowest.rounded_up(1) } else { highest.rounded_down(1) }
  Range { low: end, high: end }
}

// Rounds to the nearest multiple of `place`, and a half upward.
fn round(value: Number, place: Place) -> i128 {
  require value >= 0

  claim is_rounded(result, value, place)

  // It never passes a number that needs no rounding.
  claim every exact: Number {
    if exact % place == 0 {
      (if value <= exact { result <= exact }) and (if value >= exact { result >= exact })
    }
  }

  (2 * value + place) / (2 * place) * place
}
