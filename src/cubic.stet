// One piece of the curve: the cubic that joins two neighboring readings.
//
// Everything is measured from the nearer reading, in the units of a Number, except that an offset
// is in ticks. The arithmetic is exact until one last division, so rounding can't make the curve
// rise or miss a reading.
part proofs/cubic

import big { Integer }
import ./wide { divide, quotient }
import ./exposure { Gain }
import ./fraction { Fraction }
import ./number { Number, one }
import ./root { Root }
import ./ticks { Tape, Ticks }

pub type Length = i128 where 0 <= it < one * one

// A slope, given as how far a straight line with that slope would fall across the whole piece.
pub type Tangent = i128 where 0 <= it < 3 * one * one

// The step from one reading to the next: the distance grows by `width`, and the f-number drops by
// `fall`.
pub data Step { width: Length, fall: Length } where width > 0

// The limit on the tangents is Fritsch and Carlson's, and is what keeps a cubic from turning back.
pub data Cubic { step: Step, near: Tangent, far: Tangent }
  where near <= 3 * step.fall and far <= 3 * step.fall

// The width, in ticks.
pub spec fn Cubic.span(self) -> Int { Tape.as_read.ticks(@step.width) }

// The textbook form of a cubic Hermite curve at t = offset / width, multiplied by width³.
pub spec fn Cubic.hermite(self, offset: Int) -> Int {
  width = @span()
  @step.fall * (3 * offset * offset * width - 2 * offset * offset * offset)
    + @near * (offset * offset * offset - 2 * offset * offset * width + offset * width * width)
    + @far * (offset * offset * offset - offset * offset * width)
}

pub spec fn Cubic.scale(self) -> Int { @span() * @span() * @span() }

pub spec fn Cubic.rounded_hermite(self, offset: Int) -> Int { @hermite(offset) / @scale() }

// Returns how far the f-number has fallen at `offset`, multiplied by width³ to keep it exact.
fn Cubic.scaled_fall_at(self, offset: Ticks) -> Integer {
  proved require 0 <= offset.value() <= @span()

  claim result.value() == @hermite(offset.value())

  // This is the Bézier form, in which no term is negative.
  rest = ticks.of(@step.width).sub(offset)
  first = Integer.from_i128(@near).mul(rest).mul(rest)
  second = Integer.from_i128(3 * @step.fall - @far).mul(offset).mul(rest)
  third = Integer.from_i128(@step.fall).mul(offset).mul(offset)
  first.add(second).add(third).mul(offset)
}

// Returns width³.
fn Cubic.cube(self) -> Integer {
  claim result.value() == @scale()

  width = ticks.of(@step.width)
  width.mul(width).mul(width)
}

// Returns how far the f-number has fallen at `offset`, rounded down to a whole unit.
pub fn Cubic.fall_at(self, offset: Ticks) -> Length {
  proved require 0 <= offset.value() <= @span()

  claim result == @rounded_hermite(offset.value())
  claim result <= @step.fall
  claim if offset.value() == 0 { result == 0 }
  claim if offset.value() == @span() { result == @step.fall }

  proof stays_within_step(self, offset.value())
  quotient(@scaled_fall_at(offset), @cube())
}

// The square of the f-number at `offset` and the new settings, if `start` was metered at offset 0.
pub spec fn Cubic.square_at(self, start: Int, offset: Int, gain: Gain) -> Fraction {
  root.square_of(start * @scale() - @hermite(offset), @scale(), gain)
}

pub fn Cubic.exact_at(self, start: Length, offset: Ticks, gain: Gain) -> Root {
  proved require 0 <= offset.value() <= @span()

  claim result.square() == @square_at(start, offset.value(), gain)

  scale = @cube()
  Root(Integer.from_i128(start).mul(scale).sub(@scaled_fall_at(offset)), scale, gain)
}

// Returns the last offset at which the f-number is at least `aperture`. Unlike Newton's method,
// halving isn't troubled by a level slope, and takes at most 133 rounds.
//
// It can't use `fall_at`, which rounds, and so stays at one value for a long way on a gentle slope.
pub fn Cubic.offset_for(self, start: Length, aperture: Number, gain: Gain) -> Ticks {
  proved require root.excess(@square_at(start, 0, gain), aperture) >= 0
  proved require root.excess(@square_at(start, @span(), gain), aperture) < 0

  claim 0 <= result.value() < @span()
  claim root.excess(@square_at(start, result.value(), gain), aperture) >= 0
  claim root.excess(@square_at(start, result.value() + 1, gain), aperture) < 0

  var low = ticks.of(0), high = ticks.of(@step.width)
  while low.add_int(1).compare(high) < 0 {
    invariant 0 <= low.value() < high.value() <= @span()

    // The curve crosses the f-number between `low` and `high`.
    invariant root.excess(@square_at(start, low.value(), gain), aperture) >= 0
    invariant root.excess(@square_at(start, high.value(), gain), aperture) < 0
    decreases high.value() - low.value()

    middle = divide(low.add(high), Integer.from_int(2))
    if @exact_at(start, middle, gain).compare(aperture) >= 0 { low = middle } else { high = middle }
  }

  low
}
