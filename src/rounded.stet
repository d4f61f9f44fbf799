// The curve's answers, rounded for printing.
//
// A fixed count of decimal places could round an answer past a reading, or out of the measured
// range. So an answer gets three more places than the most precise reading of its kind.
import ./curve { Curve, Refusal }
import ./number { Number, one }

// The value of a decimal place, such as 0.001.
type Place = Number where 1 <= it <= one / 1000

pub fn aperture_at(fitted: Curve, distance: Number) -> i128 {
  claim succeeds == (fitted.aperture_at(distance) succeeds)
  claim if fails { fails Refusal.out_of_range }

  claim if succeeds { (result - fitted.aperture_at(distance)).abs() <= one / 2000 }
  claim if succeeds {
    every reading in fitted.readings {
      (if reading.distance <= distance { result <= reading.aperture })
        and (if reading.distance >= distance { result >= reading.aperture })
    }
  }

  round(fitted.aperture_at(distance), last_place(fitted.readings.map(reading => reading.aperture)))
}

pub fn distance_for(fitted: Curve, aperture: Number) -> i128 {
  claim succeeds == (fitted.distance_for(aperture) succeeds)
  claim (fails Refusal.out_of_range) == fitted.is_beyond_readings(aperture)
  claim if fails Refusal.flat_stretch(near, far) { fitted.is_whole_stretch(aperture, near, far) }

  claim if succeeds { (result - fitted.distance_for(aperture)).abs() <= one / 2000 }
  claim if succeeds {
    every reading in fitted.readings {
      (if reading.aperture >= aperture { result >= reading.distance })
        and (if reading.aperture <= aperture { result <= reading.distance })
    }
  }

  round(fitted.distance_for(aperture), last_place(fitted.readings.map(reading => reading.distance)))
}

pub proof fn never_rises(fitted: Curve, near: Number, far: Number) {
  require fitted.nearest().distance <= near <= far <= fitted.farthest().distance

  claim aperture_at(fitted, near) >= aperture_at(fitted, far)

  curve.never_rises(fitted, near, far)
}

// Returns the last place to print, which is the 18th at the finest.
fn last_place(column: [Number]) -> Place {
  claim every value in column { value % result == 0 }

  var place: Place = one / 1000
  while column.any(value => value % (1000 * place) != 0) {
    if place <= 10 { return 1 }
    place /= 10
  }

  place
}

// Rounds to the nearest multiple of `place`, and a half upward.
fn round(value: Number, place: Place) -> i128 {
  require value >= 0

  claim result % place == 0 and -place < 2 * (result - value) <= place

  // It never passes a number that needs no rounding.
  claim every exact: Number {
    if exact % place == 0 {
      (if value <= exact { result <= exact }) and (if value >= exact { result >= exact })
    }
  }

  (2 * value + place) / (2 * place) * place
}
