// The curve's answers, rounded for printing.
part proofs/rounded

import ./curve { Curve, Reading, Refusal }
import ./exposure { Gain, as_metered }
import ./in_feet { is_nearest_in_range }
import ./number { Number, Place, one }
import ./places { aperture_place, distance_place, printed_aperture_place, printed_distance_place }
import ./ranges
import ./root
import ./stretches { single_spot }
import ./ticks { Tape, Ticks }

// `rounded` is the multiple of `place` that's nearest to `value`, or the higher one of two.
pub spec fn is_rounded(rounded: Int, value: Int, place: Int) -> Bool {
  place > 0 and rounded % place == 0 and -place < 2 * (rounded - value) <= place
}

// Returns the f-number to print at the metered settings.
pub fn printed_metered_aperture(fitted: Curve, spot: Ticks) -> i128 {
  claim never panics except ["deep recursion"]
  claim terminates
  claim succeeds == (fitted.aperture_at(spot) succeeds)
  claim if fails { fails Refusal.out_of_range }

  spec place = printed_aperture_place(fitted)
  claim if succeeds { is_rounded(result, fitted.aperture_at(spot), place) }
  claim if succeeds { (result - fitted.aperture_at(spot)).abs() <= one / 2000 }
  claim if succeeds {
    every reading in fitted.readings {
      (if reading.spot() <= spot.value() { result <= reading.aperture })
        and (if reading.spot() >= spot.value() { result >= reading.aperture })
    }
  }

  round(fitted.aperture_at(spot), aperture_place(fitted))
}

pub type Unprintable = rounds_to_zero | too_large

// Returns the f-number to print at the new settings.
pub fn printed_aperture(fitted: Curve, spot: Ticks, gain: Gain) -> i128 {
  claim never panics except ["deep recursion"]
  claim terminates
  claim (fails Refusal.out_of_range) == (printed_metered_aperture(fitted, spot) fails)
  claim if succeeds { 0 < result < one * one }
  claim if fitted.exact_aperture_at(spot, gain) returns exact {
    nearest = exact.rounded(aperture_place(fitted)).value()
    if gain.top == gain.bottom {
      succeeds and result == printed_metered_aperture(fitted, spot)
    } else if nearest >= one * one {
      fails Unprintable.too_large
    } else if gain.top > gain.bottom {
      succeeds and result == max(nearest, printed_metered_aperture(fitted, spot))
    } else if nearest == 0 {
      fails Unprintable.rounds_to_zero
    } else {
      succeeds and result == nearest
    }
  }

  metered = printed_metered_aperture(fitted, spot)
  if gain.top == gain.bottom { return metered }

  nearest = fitted.exact_aperture_at(spot, gain).rounded(aperture_place(fitted))
  units = nearest.to_i128() else fail Unprintable.too_large
  if units >= one * one { fail Unprintable.too_large }

  // `metered` was rounded up at the 18th place, which a tiny f-number's gain may not make up for.
  // More light must never give a lower f-number.
  if gain.top > gain.bottom { return max(units, metered) }
  if units == 0 { fail Unprintable.rounds_to_zero }
  units
}

// Returns the distance to print for an f-number at the new settings.
pub fn printed_distance(
  fitted: Curve,
  aperture: Number,
  gain: Gain = as_metered,
  tape: Tape = :as_read,
) -> i128 {
  claim never panics except ["deep recursion"]
  claim terminates

  // It's refused just as `single_spot` is.
  claim succeeds == (single_spot(fitted, aperture, gain) succeeds)
  claim (fails Refusal.out_of_range)
    == (single_spot(fitted, aperture, gain) fails Refusal.out_of_range)
  claim if fails Refusal.flat_stretch(near, far) {
    single_spot(fitted, aperture, gain) fails Refusal.flat_stretch(start, end)
      and start == near
      and end == far
  }

  claim if succeeds { fitted.is_in_range(tape.ticks(result)) }

  spec place = printed_distance_place(fitted)
  claim if succeeds and tape is :feet {
    is_nearest_in_range(fitted, result, single_spot(fitted, aperture, gain).value(), place)
  }

  claim if succeeds and tape is :as_read {
    units = single_spot(fitted, aperture, gain).value() / tape.ticks(1)
    is_rounded(result, units, place) and (result - units).abs() <= one / 2000
  }

  claim if succeeds and tape is :as_read {
    every reading in fitted.readings {
      (if reading.excess(aperture, gain) >= 0 { result >= reading.distance })
        and (if reading.excess(aperture, gain) <= 0 { result <= reading.distance })
    }
  }

  spot = single_spot(fitted, aperture, gain)
  last = distance_place(fitted)
  match tape {
    :as_read => round(tape.rounded_down(spot, 1), last)  // At 18 places, this rounds down.
    :feet => in_feet.nearest_in_range(fitted, spot, last)
  }
}

// Rounds to the nearest multiple of `place`, and a half upward.
fn round(value: Number, place: Place) -> i128 {
  require value >= 0

  claim is_rounded(result, value, place)

  // It never passes a number that needs no rounding.
  claim every exact: Number {
    if exact % place == 0 {
      (if value <= exact { result <= exact }) and (if value >= exact { result >= exact })
    }
  }

  (2 * value + place) / (2 * place) * place
}
