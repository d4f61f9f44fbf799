// Exact arithmetic for the values along the way that outgrow an i128.
//
// The library recurses on huge numbers, so a caller's `never panics` has to allow "deep recursion".
// The numbers here have fewer than 1,100 bits.
import big { Integer }

pub fn product(factors: [i128; 4]) -> Integer {
  claim result.value() == factors[0] * factors[1] * factors[2] * factors[3]

  [a, b, c, d] = factors
  Integer.from_i128(a).mul(Integer.from_i128(b)).mul(Integer.from_i128(c)).mul(Integer.from_i128(d))
}

// Rounds down.
pub fn quotient(dividend: Integer, divisor: Integer) -> i128 {
  proved require dividend.value() >= 0 and divisor.value() > 0
  proved require dividend.value() / divisor.value() <= i128.max_value()

  claim result == dividend.value() / divisor.value()

  divide(dividend, divisor).to_i128() else panic("the quotient fits")
}

// Rounds down, and gives a quotient of any size.
pub fn divide(dividend: Integer, divisor: Integer) -> Integer {
  proved require dividend.value() >= 0 and divisor.value() > 0

  claim result.value() == dividend.value() / divisor.value()

  division = dividend.div_rem_floor(divisor) else panic("the divisor is positive")
  division.quotient
}

// Rounds down. The library has a square root too, but its result isn't proved.
pub fn square_root(square: Integer) -> Integer {
  proved require square.value() >= 0

  claim result.value() >= 0 and result.value() * result.value() <= square.value()
  claim (result.value() + 1) * (result.value() + 1) > square.value()

  var low = Integer.from_int(0), high = square.add_int(1)
  while low.add_int(1).compare(high) < 0 {
    invariant 0 <= low.value() < high.value()
    invariant low.value() * low.value() <= square.value() < high.value() * high.value()
    decreases high.value() - low.value()

    middle = divide(low.add(high), Integer.from_int(2))
    if middle.mul(middle).compare(square) <= 0 { low = middle } else { high = middle }
  }

  low
}
