// Why a cubic whose tangents are within their limit never turns back.
part of cubic

// The Bézier form of a cubic that falls by `fall`, where `done` + `rest` is its width.
spec fn bezier(first: Int, second: Int, fall: Int, done: Int, rest: Int) -> Int {
  first * done * rest * rest + second * done * done * rest + fall * done * done * done
}

// A weighted sum of the three gaps between the control points, of which only the middle one can be
// negative.
proof fn gaps_are_nonnegative(
  first: Int,
  second: Int,
  top: Int,
  left: Int,
  middle: Int,
  right: Int,
) {
  require 0 <= first <= top, 0 <= second <= top
  require left >= 0, right >= 0, 0 <= middle <= left + right

  claim first * left + (second - first) * middle + (top - second) * right >= 0
}

// Between the offsets `a` and `b`, the cubic grows by (b - a) times such a sum.
proof fn bezier_grows(first: Int, second: Int, fall: Int, width: Int, a: Int, b: Int) {
  require 0 <= first <= 3 * fall, 0 <= second <= 3 * fall, 0 <= a <= b <= width

  claim bezier(first, second, fall, a, width - a) <= bezier(first, second, fall, b, width - b)

  rest_a = width - a
  rest_b = width - b
  left = rest_a * rest_a + rest_a * rest_b + rest_b * rest_b
  middle = 2 * a * rest_a + a * rest_b + b * rest_a + 2 * b * rest_b
  right = a * a + a * b + b * b

  // The middle weight can't outweigh the other two, since x² + xy + y² is never negative.
  x = rest_a - a
  y = rest_b - b
  prove left + right - middle == x * x + x * y + y * y

  gaps_are_nonnegative(first, second, 3 * fall, left, middle, right)
  gaps = first * left + (second - first) * middle + (3 * fall - second) * right
  mul_nonnegative(b - a, gaps)
}

proof fn division_keeps_order(a: Int, b: Int, divisor: Int) {
  require 0 <= a <= b, divisor > 0

  claim 0 <= a / divisor <= b / divisor
}

pub proof fn never_turns_back(cubic: Cubic, a: Int, b: Int) {
  require 0 <= a <= b <= cubic.step.width

  claim 0 <= cubic.hermite(a) <= cubic.hermite(b)
  claim 0 <= cubic.rounded_hermite(a) <= cubic.rounded_hermite(b)

  width = cubic.step.width
  bezier_grows(cubic.near, 3 * cubic.step.fall - cubic.far, cubic.step.fall, width, 0, a)
  bezier_grows(cubic.near, 3 * cubic.step.fall - cubic.far, cubic.step.fall, width, a, b)
  division_keeps_order(cubic.hermite(a), cubic.hermite(b), width * width * width)
}

pub proof fn stays_within_step(cubic: Cubic, offset: Int) {
  require 0 <= offset <= cubic.step.width

  claim cubic.hermite(offset) >= 0
  claim 0 <= cubic.rounded_hermite(offset) <= cubic.step.fall
  claim cubic.rounded_hermite(0) == 0
  claim cubic.rounded_hermite(cubic.step.width) == cubic.step.fall

  width = cubic.step.width
  never_turns_back(cubic, offset, width)
}
