// Decides whether an f-number suits one distance, or matches a flat stretch.
//
// At most settings a stretch's exact f-number can't be typed, so the printed one has to match too.
part proofs/stretches

import big { Integer }
import ./curve { Curve, Reading, Refusal }
import ./exposure { Gain }
import ./number { Number, Place }
import ./places { aperture_place, printed_aperture_place }
import ./root { Root }
import ./ticks { Ticks }

// At the new settings, and rounded to `place`, the reading's f-number is printed as `aperture`.
pub spec fn prints_as(reading: Reading, aperture: Int, gain: Gain, place: Int) -> Bool {
  aperture > 0 and root.is_nearest(aperture, root.square_of(reading.aperture, 1, gain), place)
}

// The curve is flat from the reading at index `at` to the next one.
pub spec fn is_flat_at(fitted: Curve, at: Int) -> Bool {
  0 <= at < fitted.readings.size - 1
    and fitted.readings[at].aperture == fitted.readings[at + 1].aperture
}

pub spec fn any_prints_as(fitted: Curve, aperture: Int, gain: Gain, place: Int) -> Bool {
  any at in 0..fitted.readings.size - 1 {
    is_flat_at(fitted, at) and prints_as(fitted.readings[at], aperture, gain, place)
  }
}

// These are the ends of a whole flat stretch that prints as `aperture`, and no nearer one does.
pub spec fn is_first_printed_as(
  fitted: Curve,
  aperture: Int,
  gain: Gain,
  place: Int,
  near: Reading,
  far: Reading,
) -> Bool {
  fitted.readings.has(near)
    and fitted.readings.has(far)
    and near.distance < far.distance
    and near.aperture == far.aperture
    and prints_as(near, aperture, gain, place)
    and every reading in fitted.readings {
      if reading.aperture == near.aperture { near.distance <= reading.distance <= far.distance }
    }
    and every at in 0..fitted.readings.size - 1 {
      if is_flat_at(fitted, at) and prints_as(fitted.readings[at], aperture, gain, place) {
        near.distance <= fitted.readings[at].distance
      }
    }
}

// Returns the one spot that suits an f-number at the new settings. The first of these decides:
// 1. A flat stretch has the f-number exactly, and is the reason to refuse it.
// 2. A flat stretch prints as it, and is the reason, even if rounding put it out of range.
// 3. It's out of range.
// 4. It has one spot.
pub fn single_spot(fitted: Curve, aperture: Number, gain: Gain) -> Ticks {
  claim never panics except ["deep recursion"]
  claim terminates

  spec place = printed_aperture_place(fitted)
  spec is_printed = any_prints_as(fitted, aperture, gain, place)
  claim succeeds == (fitted.crossing(aperture, gain) is :spot(_) and not is_printed)
  claim if succeeds {
    fitted.crossing(aperture, gain) is :spot(spot) and spot.value() == result.value()
  }

  claim (fails Refusal.out_of_range)
    == (fitted.is_beyond_readings(aperture, gain) and not is_printed)

  // A stretch that has the f-number exactly comes before any that only prints as it.
  claim if fails Refusal.flat_stretch(near, far) {
    if fitted.crossing(aperture, gain) is :stretch(_, _) {
      fitted.is_whole_stretch(aperture, gain, near, far)
    } else {
      is_first_printed_as(fitted, aperture, gain, place, near, far)
    }
  }

  exact = fitted.crossing(aperture, gain)
  if exact is :stretch(near, far) { fail Refusal.flat_stretch(near, far) }

  if first_printed_as(fitted, aperture, gain, aperture_place(fitted)) is some((near, far)) {
    fail Refusal.flat_stretch(near, far)
  }

  :spot(spot) = exact else fail Refusal.out_of_range
  spot
}

// Returns the ends of the stretch that's nearest to the flash, of those that print as `aperture`.
fn first_printed_as(
  fitted: Curve,
  aperture: Number,
  gain: Gain,
  place: Place,
) -> (Reading, Reading)? {
  claim never panics except ["deep recursion"]
  claim terminates
  claim (result is not none) == any_prints_as(fitted, aperture, gain, place)
  claim if result is some((near, far)) {
    is_first_printed_as(fitted, aperture, gain, place, near, far)
  }

  // Nothing is printed as 0, or with more places.
  if aperture <= 0 or aperture % place != 0 { return none }

  // The printed f-number never rises, so only the first stretch that isn't above it can be the one.
  readings = fitted.readings[..]
  start = count_above(fitted, aperture, gain, place)
  proof readings_keep_order(fitted, gain, 2 * aperture - place)
  var near = start
  while near + 1 < readings.size and readings[near + 1].aperture != readings[near].aperture {
    // No stretch has been passed over.
    invariant start <= near <= readings.size
    invariant every at in start..near { not is_flat_at(fitted, at) }

    near += 1
  }

  if near + 1 >= readings.size or compare(readings[near], aperture, gain, place) != 0 {
    return none
  }

  var far = near + 1
  while far + 1 < readings.size and readings[far + 1].aperture == readings[near].aperture {
    invariant near < far < readings.size and readings[far].aperture == readings[near].aperture

    far += 1
  }

  (readings[near], readings[far])
}

// At the new settings, the reading's f-number is at least `halves` / 2.
spec fn reaches(reading: Reading, gain: Gain, halves: Int) -> Bool {
  root.reaches(root.square_of(reading.aperture, 1, gain), halves)
}

// Returns -1, 0 or 1, as the reading's rounded f-number is below, at or above `aperture`.
fn compare(reading: Reading, aperture: Number, gain: Gain, place: Place) -> Int {
  proved require aperture % place == 0

  claim (result > 0) == reaches(reading, gain, 2 * aperture + place)
  claim (result >= 0) == reaches(reading, gain, 2 * aperture - place)

  exact = Root.of(reading.aperture, gain)
  nearest = exact.rounded(place)
  proof root.nearest_compares(exact.square(), nearest.value(), aperture, place)
  nearest.compare(Integer.from_i128(aperture))
}

// Counts the readings whose rounded f-number is above `aperture`, which all come first. It
// searches the indexes for the reason that `Curve.count_reaching` gives.
fn count_above(fitted: Curve, aperture: Number, gain: Gain, place: Place) -> Int {
  proved require aperture % place == 0

  spec limit = 2 * aperture + place
  claim 0 <= result <= fitted.readings.size
  claim every at in 0..fitted.readings.size {
    (at < result) == reaches(fitted.readings[at], gain, limit)
  }

  proof readings_keep_order(fitted, gain, limit)
  readings = fitted.readings[..]
  readings.size.partition_point(at => compare(readings[at], aperture, gain, place) > 0)
}
