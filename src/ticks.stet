// Exact spots along the way out from the flash.
//
// A foot is 0.3048 metres, so 18 decimal places in feet take 22 in metres. The curve is therefore
// asked about a count of ticks, where a tick is the 22nd decimal place of the readings' distances.
import big { Integer }
import ./number { Number, Place, one }
import ./wide

// There can be too many for an i128.
pub type Ticks = Integer

// What a distance is measured in, and how many ticks are in its 18th decimal place.
pub table Tape | size: Int {
  as_read      | 10_000
  feet         | 3048
}

// How many ticks are in a distance on this tape.
pub spec fn Tape.ticks(self, distance: Int) -> Int {
  match self {
    :as_read => 10_000 * distance
    :feet => 3048 * distance
  }
}

// Two distances on one tape, such as the ends of the measured range or of a flat stretch.
pub data DistanceRange { near: i128, far: i128 }

pub fn of(distance: Number, tape: Tape = :as_read) -> Ticks {
  claim result.value() == tape.ticks(distance)

  Integer.from_i128(distance).mul_int(tape.size)
}

// The spot is no farther than a reading can be.
pub spec fn is_measurable(spot: Int) -> Bool { 0 <= spot < Tape.as_read.ticks(one * one) }

// Returns the last multiple of `place` on this tape that isn't beyond `spot`.
pub fn Tape.rounded_down(self, spot: Ticks, place: Place) -> i128 {
  proved require is_measurable(spot.value())

  claim result >= 0 and result % place == 0
  claim @ticks(result) <= spot.value() < @ticks(result + place)

  wide.quotient(spot, Integer.from_int(place).mul_int(@size)) * place
}

// Returns the first multiple of `place` on this tape that isn't short of `spot`.
pub fn Tape.rounded_up(self, spot: Ticks, place: Place) -> i128 {
  proved require is_measurable(spot.value())

  claim result >= 0 and result % place == 0
  claim @ticks(result - place) < spot.value() <= @ticks(result)

  gap = Integer.from_int(place).mul_int(@size)
  wide.quotient(spot.add(gap).sub_int(1), gap) * place
}

// `rounded` is the multiple of `place` on this tape that's nearest to `spot`, or the higher of two.
pub spec fn Tape.is_nearest(self, rounded: Int, spot: Int, place: Int) -> Bool {
  place > 0
    and rounded % place == 0
    and -@ticks(place) < 2 * (@ticks(rounded) - spot) <= @ticks(place)
}

// A half of any place is a whole count of ticks, so it does no harm if `spot` was rounded down.
pub fn Tape.rounded(self, spot: Ticks, place: Place) -> i128 {
  proved require is_measurable(spot.value())

  claim result >= 0 and @is_nearest(result, spot.value(), place)

  gap = Integer.from_int(place).mul_int(@size)
  wide.quotient(spot.mul_int(2).add(gap), gap.mul_int(2)) * place
}
