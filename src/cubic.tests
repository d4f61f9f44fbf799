const step = Step { width: 4, fall: 64 }

fn falls(near: Tangent, far: Tangent) -> List<i128> {
  [0, 1, 2, 3, 4].map(offset => Cubic { step, near, far }.fall_at(ticks.of(offset)))
}

test "tangents equal to the fall give a straight line" {
  expect falls(64, 64) == [0, 16, 32, 48, 64]
}

test "level tangents give 3t² - 2t³" { expect falls(0, 0) == [0, 10, 32, 54, 64] }

test "the steepest tangents still don't turn back" {
  expect falls(0, 192) == [0, 1, 8, 27, 64]
  expect falls(192, 0) == [0, 37, 56, 63, 64]
  expect falls(192, 192) == [0, 28, 32, 36, 64]
}

test "the largest numbers don't overflow" {
  most = one * one - 2
  cubic = Cubic { step: Step { width: most, fall: most }, near: 3 * most, far: 3 * most }
  expect cubic.fall_at(ticks.of(most / 2)) == most / 2
  expect cubic.fall_at(ticks.of(most)) == most
}
