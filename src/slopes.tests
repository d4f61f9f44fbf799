// The slopes of these steps are 900 and 300.
const steep = Step { width: 1, fall: 900 }
const gentle = Step { width: 2, fall: 600 }
const level = Step { width: 1, fall: 0 }

test "two readings alone are joined by a straight line" {
  expect cubic_across(gentle, none, none) == Cubic { step: gentle, near: 600, far: 600 }
}

test "an inner slope is the weighted harmonic mean, from either side" {
  // 9 / (5 / 900 + 4 / 300) is 476.47.
  expect cubic_across(steep, none, gentle).far == 476
  expect cubic_across(gentle, steep, none).near == 952
}

test "the slope is level next to a flat stretch" {
  expect cubic_across(steep, level, level) == Cubic { step: steep, near: 0, far: 0 }
  expect cubic_across(level, each(steep, level), none) == Cubic { step: level, near: 0, far: 0 }
}

test "an end slope comes from the parabola through three readings" {
  // (4 * 900 - 1 * 300) / 3 is 1100.
  expect cubic_across(steep, none, gentle).near == 1100
  expect cubic_across(steep, gentle, none).far == 1100
}

test "an end slope that would rise is level" {
  // (5 * 300 - 2 * 900) / 3 is -100.
  expect cubic_across(gentle, steep, none).far == 0
}

// Both sides round their tangents down, so each may be short by less than one unit.
test "neighboring cubics meet at the same slope" (first: Step, second: Step) {
  arriving = cubic_across(first, none, second).far
  leaving = cubic_across(second, first, none).near
  expect product([arriving, second.width, 1, 1]).compare(product([leaving + 1, first.width, 1, 1]))
    < 0
  expect product([leaving, first.width, 1, 1]).compare(product([arriving + 1, second.width, 1, 1]))
    < 0
}
