// Chooses the last decimal place that's printed.
//
// A fixed count of decimal places could round an answer past a reading, or out of the measured
// range. So an answer gets three more places than the most precise reading of its kind.
import ./curve { Curve, Reading }
import ./number { Number, Place, one }

// Returns the value of a decimal place, in units. Place 0 is the ones.
pub spec fn place_value(place: Int) -> Int {
  claim result >= 1

  Int(10).power(number.max_places - place)
}

// Returns how many decimal places the most precise of these numbers has, or `least` if that's more.
pub spec fn places_in(column: [Number], least: Int) -> Int {
  decreases number.max_places - least
  claim result >= least

  if least >= number.max_places or every value in column { value % place_value(least) == 0 } {
    least
  } else {
    places_in(column, least + 1)
  }
}

// Returns the value of the last place that's printed, given the readings of the answer's kind.
pub spec fn printed_place(column: [Number]) -> Int {
  place_value(min(places_in(column, 0) + 3, number.max_places))
}

pub spec fn printed_aperture_place(fitted: Curve) -> Int {
  printed_place(fitted.readings.map(reading => reading.aperture))
}

pub spec fn printed_distance_place(fitted: Curve) -> Int {
  printed_place(fitted.readings.map(reading => reading.distance))
}

// Returns the last place to print of an f-number.
pub fn aperture_place(fitted: Curve) -> Place {
  claim result == printed_aperture_place(fitted)

  last_place(fitted.readings.map(reading => reading.aperture))
}

// Returns the last place to print of a distance, which is the same in feet.
pub fn distance_place(fitted: Curve) -> Place {
  claim result == printed_distance_place(fitted)
  claim every reading in fitted.readings { reading.distance % result == 0 }

  last_place(fitted.readings.map(reading => reading.distance))
}

// A measured distance is printed in full.
pub proof fn distance_needs_no_rounding(fitted: Curve, reading: Reading) {
  require fitted.readings.has(reading)

  claim reading.distance % printed_distance_place(fitted) == 0

  prove reading.distance % distance_place(fitted) == 0
}

// Returns the last place to print, which is the 18th at the finest.
fn last_place(column: [Number]) -> Place {
  claim result == printed_place(column)
  claim every value in column { value % result == 0 }

  var place: Place = Int(one / 1000)
  spec var places = 0
  while column.any(value => value % (1000 * place) != 0) {
    // The readings have at least `places` decimal places, and `place` is three further on.
    invariant 0 <= places < 15 and place == place_value(places + 3)
    invariant places_in(column, 0) == places_in(column, places)

    prove place_value(places) == 1000 * place
    if place <= 10 { return 1 }
    place /= 10
    spec places += 1
  }

  place
}
