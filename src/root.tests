import ./number { one }

fn root_of(metered: Str, top: exposure.Factor, bottom: exposure.Factor) -> Root {
  Root.of(number.read(metered), Gain { top, bottom })
}

fn units(text: Str) -> Integer { Integer.from_i128(number.read(text)) }

const thousandth = 1_000_000_000_000_000

test "a comparison is exact" {
  // √2 is 1.414213562373095048801…
  expect root_of("1", 2, 1).compare(number.read("1.414213562373095048")) == 1
  expect root_of("1", 2, 1).compare(number.read("1.414213562373095049")) == -1
  expect root_of("8", 9, 4).compare(12 * one) == 0
  expect root_of("8", 9, 4).compare(-12 * one) == 1
}

test "it's rounded to the nearest, and a half upward" {
  expect root_of("1", 2, 1).rounded(thousandth) == units("1.414")
  expect root_of("1", 2, 1).rounded(1) == units("1.414213562373095049")
  expect root_of("2.001", 1, 4).rounded(thousandth) == units("1.001")
  expect root_of("2.000999999999999999", 1, 4).rounded(thousandth) == units("1")
}

test "it's rounded down or up only if it has to be" {
  expect root_of("1", 2, 1).rounded_down(thousandth) == units("1.414")
  expect root_of("1", 2, 1).rounded_up(thousandth) == units("1.415")
  expect root_of("2.002", 1, 4).rounded_down(thousandth) == units("1.001")
  expect root_of("2.002", 1, 4).rounded_up(thousandth) == units("1.001")
  expect root_of("2.002000000000000001", 1, 4).rounded_up(thousandth) == units("1.002")
}
