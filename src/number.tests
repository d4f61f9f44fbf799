expect read("5.6") == 5_600_000_000_000_000_000
expect read("-.5") == -one / 2
expect read("1.2e3") == 1200 * one
expect read("0.000000000000000001") == 1
expect read("999999999999999999.999999999999999999") == one * one - 1

test "zeros at either end don't count as digits" {
  expect read("0000000000000000000008.0000000000000000000000") == 8 * one
  expect read(each("0", "-0.0", "0e99", "0e-99")) == 0
}

test "a number that can't be held exactly is rejected" {
  expect read(each("8.0000000000000000001", "1e-19", "1e-99999999999999999999")) fails :too_precise
  expect read(each("1000000000000000000", "-1e18", "1e99999999999999999999")) fails :too_large
}

test "other text is rejected" {
  expect read(each("", ".", "-", "nan", "inf", "1,5", "2m", "1.2.3", " 1", "0x10")) fails :malformed
}

expect text(100 * one) == "100"
expect text(read("-0.50")) == "-0.5"
expect text(0) == "0"

test "a number reads back as it was written" (value: Number) { expect read(text(value)) == value }

test "a wide number is written as any other is" (value: Number) {
  expect wide_text(Integer.from_i128(value.abs())) == text(value.abs())
}

type Digits = Int where 0 <= it < 1_000_000_000_000_000_000

// The proof starts from the library's significant digits, so this covers finding them.
test "moving the point and changing the exponent to match keeps the value" (
  whole: Digits,
  fraction: Digits,
  position: u8,
) {
  digits = whole.zero_pad(18) + fraction.zero_pad(18)
  point = Int(position) % 37
  source = "{digits[..point]}.{digits[point..]}e{18 - point}"
  expect read(source) == i128(whole) * one + fraction
  expect read("-{source}") == -(i128(whole) * one + fraction)
}
