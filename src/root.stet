// An f-number at other settings than the metered ones.
//
// It's usually irrational, so it's held as its square, which is a fraction. Comparisons are then
// exact, and it's only rounded to be printed.
part proofs/root

import big { Integer }
import ./exposure { Gain }
import ./fraction { Fraction }
import ./number { Number, Place }
import ./wide

// The square root of top / bottom, in the units of a Number.
pub type Root { top: Integer, bottom: Integer }
  claim @top.value() >= 0 and @bottom.value() > 0

pub spec fn Root.square(self) -> Fraction {
  claim result.top >= 0 and result.bottom > 0

  Fraction { top: @top.value(), bottom: @bottom.value() }
}

// The square of a metered f-number of `height` / `scale`, at the new settings.
pub spec fn square_of(height: Int, scale: Int, gain: Gain) -> Fraction {
  Fraction { top: height * height * gain.top, bottom: scale * scale * gain.bottom }
}

// This has the sign of √square - value.
pub spec fn excess(square: Fraction, value: Int) -> Int {
  opaque
  if value < 0 { 1 } else { square.top - value * value * square.bottom }
}

// √square is at least `halves` / 2.
pub spec fn reaches(square: Fraction, halves: Int) -> Bool {
  opaque
  halves <= 0 or halves * halves * square.bottom <= 4 * square.top
}

// `rounded` is the multiple of `place` that's nearest to √square, or the higher one of two.
pub spec fn is_nearest(rounded: Int, square: Fraction, place: Int) -> Bool {
  place > 0
    and rounded % place == 0
    and reaches(square, 2 * rounded - place)
    and not reaches(square, 2 * rounded + place)
}

// Returns what a metered f-number of `height` / `scale` is at the new settings.
pub fn Root.new(height: Integer, scale: Integer, gain: Gain) -> Root {
  proved require scale.value() > 0

  claim result.square() == square_of(height.value(), scale.value(), gain)

  Root { top: height.mul(height).mul_int(gain.top), bottom: scale.mul(scale).mul_int(gain.bottom) }
}

pub fn Root.of(metered: Number, gain: Gain) -> Root {
  claim result.square() == square_of(metered, 1, gain)

  Root(Integer.from_i128(metered), Integer.from_int(1), gain)
}

// Returns -1, 0 or 1, as this is below, at or above `value`.
pub fn Root.compare(self, value: Number) -> Int {
  claim result == excess(@square(), value).sign()

  if value < 0 { return 1 }

  wide_value = Integer.from_i128(value)
  @top.compare(wide_value.mul(wide_value).mul(@bottom))
}

// Returns the square, rounded down, with the f-number counted in `unit`s.
pub fn Root.square_in(self, unit: Int) -> i128 {
  require unit >= 1
  proved require @square().top / (unit * unit * @square().bottom) <= i128.max_value()

  claim result == @square().top / (unit * unit * @square().bottom)

  wide.quotient(@top, @bottom.mul_int(unit).mul_int(unit))
}

// Returns how many whole halves of a unit this holds.
fn Root.halves(self) -> Integer {
  claim result.value() >= 0
  claim reaches(@square(), result.value()) and not reaches(@square(), result.value() + 1)

  wide.square_root(wide.divide(@top.mul_int(4), @bottom))
}

// Rounds to the nearest multiple of `place`, and a half upward.
pub fn Root.rounded(self, place: Place) -> Integer {
  claim result.value() >= 0 and is_nearest(result.value(), @square(), place)

  halves = @halves()
  nearest = wide.divide(halves.add_int(place), Integer.from_int(2 * place)).mul_int(place)
  proof reaches_less(@square(), 2 * nearest.value() - place, halves.value())
  nearest
}

pub fn Root.rounded_down(self, place: Place) -> Integer {
  claim result.value() >= 0 and result.value() % place == 0
  claim excess(@square(), result.value()) >= 0 > excess(@square(), result.value() + place)

  halves = @halves()
  down = wide.divide(halves, Integer.from_int(2 * place)).mul_int(place)
  proof reaches_less(@square(), 2 * down.value(), halves.value())
  proof reaches_less(@square(), halves.value() + 1, 2 * (down.value() + place))
  down
}

pub fn Root.rounded_up(self, place: Place) -> Integer {
  claim result.value() >= 0 and result.value() % place == 0
  claim excess(@square(), result.value() - place) > 0 >= excess(@square(), result.value())

  down = @rounded_down(place)
  if down.mul(down).mul(@bottom).compare(@top) == 0 { down } else { down.add_int(place) }
}
