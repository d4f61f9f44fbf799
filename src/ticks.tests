fn metres(text: Str) -> Ticks { of(number.read(text)) }

fn feet(text: Str) -> Ticks { of(number.read(text), :feet) }

const thousandth = 1_000_000_000_000_000

test "a foot is exactly 0.3048 metres" {
  expect feet("1") == metres("0.3048")
  expect feet("-1250e-18") == metres("-381e-18")
  expect feet("1e-18").mul_int(10_000) == metres("3048e-18")
}

test "a spot is rounded down or up only if it has to be" {
  // A metre is 3.280839895013123359580… feet.
  expect Tape.feet.rounded_down(metres("1"), thousandth) == number.read("3.28")
  expect Tape.feet.rounded_up(metres("1"), thousandth) == number.read("3.281")
  expect Tape.feet.rounded_down(metres("1"), 1) == number.read("3.280839895013123359")
  expect Tape.feet.rounded_up(metres("1"), 1) == number.read("3.28083989501312336")
  expect Tape.feet.rounded_down(metres("0.9144"), each(1, thousandth)) == 3 * one
  expect Tape.feet.rounded_up(metres("0.9144"), each(1, thousandth)) == 3 * one
}

test "a spot is rounded to the nearest, and a half upward" {
  expect Tape.feet.rounded(metres("1"), thousandth) == number.read("3.281")
  expect Tape.feet.rounded(feet("2.0005"), thousandth) == number.read("2.001")
  expect Tape.feet.rounded(feet("2.0005").sub_int(1), thousandth) == 2 * one
  expect Tape.feet.rounded(feet("2").add_int(1524), 1) == 2 * one + 1
  expect Tape.feet.rounded(feet("2").add_int(1523), 1) == 2 * one
}

test "a distance comes back from ticks as it was" (distance: Number, tape: Tape) {
  spot = of(distance.abs(), tape)
  expect tape.rounded_down(spot, 1) == distance.abs()
  expect tape.rounded_up(spot, 1) == distance.abs()
  expect tape.rounded(spot, 1) == distance.abs()
}
