// Exact decimal numbers, for distances and f-numbers.
//
// Floats would round 8.00000000000000001 to 8, and so move a question inside the measured range or
// onto a flat stretch. Here a number is held just as it was written, or is rejected.
import decimal

pub const max_places = 18
pub const one: i128 = 1_000_000_000_000_000_000

// A count of units, where a unit is the 18th decimal place.
pub type Number = i128 where -one * one < it < one * one

pub table Problem | message: Str {
  malformed       | "isn't a number"
  too_precise     | "has more than 18 decimal places"
  too_large       | "has more than 18 digits before the point"
}

// Reads text such as "5.6", "-.5" or "1.2e3". It never rounds.
pub fn read(source: Str) -> Number {
  written = decimal.split(source) else fail Problem.malformed
  (digits, exponent) = written.significant()
  if exponent < -max_places { fail Problem.too_precise }
  if digits.size + exponent > max_places { fail Problem.too_large }

  var units: i128 = 0
  for digit in digits.bytes { units = units * 10 + (digit - '0') }
  for _ in 0..exponent + max_places { units *= 10 }
  if written.is_negative { -units } else { units }
}

// Writes the number in full, without trailing zeros.
pub fn text(value: i128) -> Text { decimal.text(value, max_places).without_trailing_zeros() }
