// What holds of the numbers that are printed, along the whole curve.
part of rounded

proof fn rounding_keeps_order(
  low: Int,
  high: Int,
  rounded_low: Int,
  rounded_high: Int,
  place: Int,
) {
  require low <= high, is_rounded(rounded_low, low, place), is_rounded(rounded_high, high, place)

  claim rounded_low <= rounded_high
}

pub proof fn never_rises(fitted: Curve, near: Number, far: Number) {
  require fitted.nearest().distance <= near <= far <= fitted.farthest().distance

  claim aperture_at(fitted, near) >= aperture_at(fitted, far)

  curve.never_rises(fitted, near, far)

  // Without this step, the search is long.
  rounding_keeps_order(
    fitted.aperture_at(far),
    fitted.aperture_at(near),
    aperture_at(fitted, far),
    aperture_at(fitted, near),
    printed_place(fitted.readings.map(reading => reading.aperture)),
  )
}

// The curve has the f-number within half of the last printed place, and nowhere else.
pub proof fn distance_is_within_half_a_place(
  fitted: Curve,
  aperture: Number,
  gain: Gain,
  distance: Number,
) {
  require distance_for(fitted, aperture, gain) succeeds

  spec printed = distance_for(fitted, aperture, gain)
  spec place = printed_place(fitted.readings.map(reading => reading.distance))
  claim if 2 * (printed - distance) > place { fitted.is_above(distance, aperture, gain) }
  claim if 2 * (distance - printed) >= place { fitted.is_below(distance, aperture, gain) }

  curve.crosses_once(fitted, aperture, gain, distance)
}
