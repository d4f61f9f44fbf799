// Exact decimal numbers, for distances and f-numbers.
//
// Floats would round 8.00000000000000001 to 8, and so move a question inside the measured range or
// onto a flat stretch. Here a number is held just as it was written, or is rejected.
import big { Integer }
import decimal

pub const max_places = 18
pub const one: i128 = 1_000_000_000_000_000_000

// A count of units, where a unit is the 18th decimal place.
pub type Number = i128 where -one * one < it < one * one

// The value of the decimal place to round to, in units. It's from the 18th place up to 0.001.
pub type Place = Int where 1 <= it <= one / 1000

pub table Problem | message: Str {
  malformed       | "isn't a number"
  too_precise     | "has more than 18 decimal places"
  too_large       | "has more than 18 digits before the point"
}

// Reads text such as "5.6", "-.5" or "1.2e3". It never rounds.
pub fn read(source: Str) -> Number {
  claim never panics

  // A number is rejected only for its length, and otherwise has just the value of its digits.
  claim match decimal.split(source) {
    none => fails Problem.malformed
    some(written) => {
      (digits, exponent) = written.significant()
      size = value_of_digits(digits, 10) * pow10(exponent + 18)
      if exponent < -18 {
        fails Problem.too_precise
      } else if digits.size + exponent > 18 {
        fails Problem.too_large
      } else {
        succeeds and result == if written.is_negative { -size } else { size }
      }
    }
  }

  written = decimal.split(source) else fail Problem.malformed
  (digits, exponent) = written.significant()
  if exponent < -max_places { fail Problem.too_precise }
  if digits.size + exponent > max_places { fail Problem.too_large }

  var units: i128 = 0
  for at, digit in digits.bytes {
    invariant units == value_of_digits(digits.bytes[..at], 10) and 0 <= units < pow10(at)

    proof pow10_grows(at + 1, 36)
    units = units * 10 + (digit - '0')
  }

  for zeros in 0..exponent + max_places {
    invariant units == value_of_digits(digits, 10) * pow10(zeros)
    invariant 0 <= units < pow10(digits.size + zeros)

    proof pow10_grows(digits.size + zeros + 1, 36)
    units *= 10
  }

  proof pow10_grows(digits.size + exponent + max_places, 36)
  if written.is_negative { -units } else { units }
}

// Reads an f-number, such as "5.6" or "f/5.6".
pub fn read_aperture(source: Str) -> Number {
  read(source.strip_prefix("f/") else source.strip_prefix("F/") else source)
}

// Writes the number in full, without trailing zeros.
pub fn text(value: i128) -> Text { decimal.text(value, max_places).without_trailing_zeros() }

// Does the same for a count of units that may be too large for an i128.
pub fn wide_text(value: Integer) -> Text {
  require not value.negative

  digits = value.decimal().pad_start(max_places + 1, '0')
  point = digits.size - max_places
  "{digits[..point]}.{digits[point..]}".without_trailing_zeros()
}
