// Exact arithmetic for the values along the way that outgrow an i128.
//
// The library recurses on huge numbers, so a caller's `never panics` has to allow "deep recursion".
// The numbers here have fewer than 500 bits.
import big { Integer }

pub fn product(factors: [i128; 4]) -> Integer {
  claim result.value() == factors[0] * factors[1] * factors[2] * factors[3]

  [a, b, c, d] = factors
  Integer.from_i128(a).mul(Integer.from_i128(b)).mul(Integer.from_i128(c)).mul(Integer.from_i128(d))
}

// Rounds down.
pub fn quotient(dividend: Integer, divisor: Integer) -> i128 {
  proved require dividend.value() >= 0 and divisor.value() > 0
  proved require dividend.value() / divisor.value() <= i128.max_value()

  claim result == dividend.value() / divisor.value()

  division = dividend.div_rem_floor(divisor) else panic("the divisor is positive")
  division.quotient.to_i128() else panic("the quotient fits")
}
