// One piece of the curve: the cubic that joins two neighboring readings.
//
// Everything is measured from the nearer reading, in the units of a Number. The arithmetic is
// exact until one last division, so rounding can't make the curve rise or miss a reading.
part proofs/cubic

import big { Integer }
import ./wide { product, quotient }
import ./exposure { Gain }
import ./fraction { Fraction }
import ./number { Number, one }
import ./root { Root }

pub type Length = i128 where 0 <= it < one * one

// A slope, given as how far a straight line with that slope would fall across the whole piece.
pub type Tangent = i128 where 0 <= it < 3 * one * one

// The step from one reading to the next: the distance grows by `width`, and the f-number drops by
// `fall`.
pub data Step { width: Length, fall: Length } where width > 0

// The limit on the tangents is Fritsch and Carlson's, and is what keeps a cubic from turning back.
pub data Cubic { step: Step, near: Tangent, far: Tangent }
  where near <= 3 * step.fall and far <= 3 * step.fall

// The textbook form of a cubic Hermite curve at t = offset / width, multiplied by width³.
pub spec fn Cubic.hermite(self, offset: Int) -> Int {
  width = @step.width
  @step.fall * (3 * offset * offset * width - 2 * offset * offset * offset)
    + @near * (offset * offset * offset - 2 * offset * offset * width + offset * width * width)
    + @far * (offset * offset * offset - offset * offset * width)
}

pub spec fn Cubic.scale(self) -> Int { @step.width * @step.width * @step.width }

pub spec fn Cubic.rounded_hermite(self, offset: Int) -> Int { @hermite(offset) / @scale() }

// Returns how far the f-number has fallen at `offset`, multiplied by width³ to keep it exact.
fn Cubic.scaled_fall_at(self, offset: Length) -> Integer {
  require offset <= @step.width

  claim result.value() == @hermite(offset)

  // This is the Bézier form, in which no term is negative.
  rest = @step.width - offset
  product([@near, offset, rest, rest])
    .add(product([3 * @step.fall - @far, offset, offset, rest]))
    .add(product([@step.fall, offset, offset, offset]))
}

fn Cubic.scaled(self, fall: Length) -> Integer {
  claim result.value() == fall * @scale()

  product([fall, @step.width, @step.width, @step.width])
}

// Returns how far the f-number has fallen at `offset`, rounded down to a whole unit.
pub fn Cubic.fall_at(self, offset: Length) -> Length {
  require offset <= @step.width

  claim result == @rounded_hermite(offset)
  claim result <= @step.fall
  claim if offset == 0 { result == 0 }
  claim if offset == @step.width { result == @step.fall }

  proof stays_within_step(self, offset)
  quotient(@scaled_fall_at(offset), @scaled(1))
}

// The square of the f-number at `offset` and the new settings, if `start` was metered at offset 0.
pub spec fn Cubic.square_at(self, start: Int, offset: Int, gain: Gain) -> Fraction {
  root.square_of(start * @scale() - @hermite(offset), @scale(), gain)
}

pub fn Cubic.exact_at(self, start: Length, offset: Length, gain: Gain) -> Root {
  require offset <= @step.width

  claim result.square() == @square_at(start, offset, gain)

  Root(@scaled(start).sub(@scaled_fall_at(offset)), @scaled(1), gain)
}

// Returns the last offset at which the f-number is at least `aperture`. Unlike Newton's method,
// halving isn't troubled by a level slope, and takes at most 120 rounds.
//
// It can't use `fall_at`, which rounds, and so stays at one value for a long way on a gentle slope.
pub fn Cubic.offset_for(self, start: Length, aperture: Number, gain: Gain) -> Length {
  proved require root.excess(@square_at(start, 0, gain), aperture) >= 0
  proved require root.excess(@square_at(start, @step.width, gain), aperture) < 0

  claim result < @step.width
  claim root.excess(@square_at(start, result, gain), aperture) >= 0
  claim root.excess(@square_at(start, result + 1, gain), aperture) < 0

  var low: Length = 0, high = @step.width
  while high - low > 1 {
    invariant 0 <= low < high <= @step.width

    // The curve crosses the f-number between `low` and `high`.
    invariant root.excess(@square_at(start, low, gain), aperture) >= 0
    invariant root.excess(@square_at(start, high, gain), aperture) < 0

    middle = low + (high - low) / 2
    if @exact_at(start, middle, gain).compare(aperture) >= 0 { low = middle } else { high = middle }
  }

  low
}
