// Why the readings that print alike are neighbors.
part of stretches

proof fn readings_keep_order(fitted: Curve, gain: Gain, halves: Int) {
  claim every i in 0..fitted.readings.size {
    every j in i + 1..fitted.readings.size {
      if reaches(fitted.readings[j], gain, halves) { reaches(fitted.readings[i], gain, halves) }
    }
  }
}

// Any two readings with one f-number are part of a flat stretch.
pub proof fn is_found(
  fitted: Curve,
  near: Reading,
  far: Reading,
  aperture: Int,
  gain: Gain,
  place: Int,
) {
  require fitted.readings.has(near), fitted.readings.has(far)
  require near.distance < far.distance, near.aperture == far.aperture

  claim if prints_as(near, aperture, gain, place) { any_prints_as(fitted, aperture, gain, place) }
}
