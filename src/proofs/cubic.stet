// Why a cubic whose tangents are within their limit never turns back.
part of cubic

// The Bézier form of a cubic that falls by `fall`, where `done` + `rest` is its width.
spec fn bezier(first: Int, second: Int, fall: Int, done: Int, rest: Int) -> Int {
  first * done * rest * rest + second * done * done * rest + fall * done * done * done
}

// A weighted sum of the three gaps between the control points, of which only the middle one can be
// negative.
proof fn gaps_are_nonnegative(
  first: Int,
  second: Int,
  top: Int,
  left: Int,
  middle: Int,
  right: Int,
) {
  require 0 <= first <= top, 0 <= second <= top
  require left >= 0, right >= 0, 0 <= middle <= left + right

  spec gaps = first * left + (second - first) * middle + (top - second) * right
  claim gaps >= 0
  claim if top > 0 and left > 0 and right > 0 and 0 < middle < left + right { gaps > 0 }
}

proof fn product_is_positive(a: Int, b: Int) {
  require a > 0, b > 0

  claim a * b > 0
}

// Between the offsets `a` and `b`, the cubic grows by (b - a) times such a sum.
proof fn bezier_grows(first: Int, second: Int, fall: Int, width: Int, a: Int, b: Int) {
  require 0 <= first <= 3 * fall, 0 <= second <= 3 * fall, 0 <= a <= b <= width

  claim bezier(first, second, fall, a, width - a) <= bezier(first, second, fall, b, width - b)
  claim if fall > 0 and a < b {
    bezier(first, second, fall, a, width - a) < bezier(first, second, fall, b, width - b)
  }

  rest_a = width - a
  rest_b = width - b
  left = rest_a * rest_a + rest_a * rest_b + rest_b * rest_b
  middle = 2 * a * rest_a + a * rest_b + b * rest_a + 2 * b * rest_b
  right = a * a + a * b + b * b

  x = rest_a - a
  y = rest_b - b

  // The middle weight can't outweigh the other two, since x² + xy + y² is never negative.
  prove left + right - middle == x * x + x * y + y * y

  gaps_are_nonnegative(first, second, 3 * fall, left, middle, right)
  gaps = first * left + (second - first) * middle + (3 * fall - second) * right
  if fall > 0 and a < b { product_is_positive(b - a, gaps) }
}

pub proof fn never_turns_back(cubic: Cubic, a: Int, b: Int) {
  require 0 <= a <= b <= cubic.span()

  claim 0 <= cubic.hermite(a) <= cubic.hermite(b)
  claim 0 <= cubic.rounded_hermite(a) <= cubic.rounded_hermite(b)

  // Nor is it level along any part of a step that falls.
  claim if cubic.step.fall > 0 and a < b { cubic.hermite(a) < cubic.hermite(b) }

  width = cubic.span()
  bezier_grows(cubic.near, 3 * cubic.step.fall - cubic.far, cubic.step.fall, width, 0, a)
  bezier_grows(cubic.near, 3 * cubic.step.fall - cubic.far, cubic.step.fall, width, a, b)
}

pub proof fn stays_within_step(cubic: Cubic, offset: Int) {
  require 0 <= offset <= cubic.span()

  claim cubic.hermite(offset) >= 0
  claim 0 <= cubic.rounded_hermite(offset) <= cubic.step.fall
  claim cubic.rounded_hermite(0) == 0
  claim cubic.rounded_hermite(cubic.span()) == cubic.step.fall

  width = cubic.span()
  never_turns_back(cubic, offset, width)
}

// At any settings, a cubic's ends compare with an f-number as its two readings do.
pub proof fn ends_at_readings(cubic: Cubic, start: Int, aperture: Int, gain: Gain) {
  claim root.excess(cubic.square_at(start, 0, gain), aperture).sign()
    == root.excess(root.square_of(start, 1, gain), aperture).sign()
  claim root.excess(cubic.square_at(start, cubic.span(), gain), aperture).sign()
    == root.excess(root.square_of(start - cubic.step.fall, 1, gain), aperture).sign()

  root.scale_cancels(start, cubic.scale(), gain, aperture)
  root.scale_cancels(start - cubic.step.fall, cubic.scale(), gain, aperture)
}

pub proof fn falls_at_any_gain(
  cubic: Cubic,
  start: Int,
  a: Int,
  b: Int,
  aperture: Int,
  gain: Gain,
) {
  require 0 <= a <= b <= cubic.span(), start >= cubic.step.fall

  spec near = root.excess(cubic.square_at(start, a, gain), aperture)
  spec far = root.excess(cubic.square_at(start, b, gain), aperture)
  claim near >= far
  claim if cubic.step.fall > 0 and a < b and far >= 0 { near > 0 }
  claim if cubic.step.fall > 0 and a < b and near <= 0 { far < 0 }

  never_turns_back(cubic, a, b)
  never_turns_back(cubic, b, cubic.span())
  prove cubic.hermite(cubic.span()) == cubic.step.fall * cubic.scale()
  top = start * cubic.scale()
  root.excess_grows(top - cubic.hermite(b), top - cubic.hermite(a), cubic.scale(), gain, aperture)
}
