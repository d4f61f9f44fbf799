import ./number { one }

// Makes readings from whole distances and f-numbers, on lines 1, 2, 3 and so on.
fn readings_of(points: [(Int, Int)]) -> List<Reading> {
  List.filled_by(points.size, at => {
    (distance, aperture) = points[at]
    Reading { line: at + 1, distance: distance * one, aperture: aperture * one }
  })
}

fn fit(points: [(Int, Int)]) -> Curve { Curve.fit(readings_of(points)) }

// Returns the distance for an f-number, rounded down to a unit.
fn Curve.floor_for(self, aperture: Number, gain: Gain = as_metered) -> i128 {
  :spot(spot) = @crossing(aperture, gain) else panic("the f-number has no single distance")
  Tape.as_read.rounded_down(spot, 1)
}

test "readings are sorted by distance, and an exact repeat is kept once" {
  curve = fit([(4, 4), (1, 16), (2, 8), (1, 16), (3, 8)])
  expect curve.readings.map(reading => reading.line) == [2, 3, 5, 1]
}

test "a rise is rejected, with its pair" {
  expect fit([(3, 9), (1, 16), (4, 4), (2, 8)]) fails :contradiction(
    Reading { line: 4, .. },
    Reading { line: 1, .. },
  )
}

test "two f-numbers at one distance are rejected, whichever comes first" {
  expect fit([(1, 16), (2, 8), (2, each(7, 9))]) fails :contradiction(
    Reading { line: 2, .. },
    Reading { line: 3, .. },
  )
}

test "of several contradictions, the first on the way out from the flash is reported" {
  // Line 1 contradicts every other line, and line 2 contradicts line 4.
  expect fit([(4, 20), (3, 5), (1, 16), (2, 4)]) fails :contradiction(
    Reading { line: 4, .. },
    Reading { line: 2, .. },
  )
}

test "readings at one distance are met in the file's order" {
  expect fit([(1, 8), (2, 4), (2, 4), (2, 9), (2, 5)]) fails :contradiction(
    Reading { line: 2, .. },
    Reading { line: 4, .. },
  )
  expect fit([(1, 8), (2, 9), (2, 4)]) fails :contradiction(
    Reading { line: 1, .. },
    Reading { line: 2, .. },
  )
}

test "two f-numbers at the only distance are a contradiction, and not too few" {
  expect fit([(1, 8), (1, 4)]) fails :contradiction(_, _)
}

test "a curve needs two distances" {
  expect fit([]) fails :too_few_distances
  expect fit([(1, 8)]) fails :too_few_distances
  expect fit([(1, 8), (1, 8)]) fails :too_few_distances
}

test "the curve passes through every reading" {
  curve = fit([(1, 16), (2, 8), (3, 8), (7, 2)])
  for reading in curve.readings {
    expect curve.aperture_at(ticks.of(reading.distance)) == reading.aperture
  }
}

test "between readings, it follows the cubic" {
  expect fit([(1, 16), (3, 8)]).aperture_at(ticks.of(2 * one)) == 12 * one

  // The slopes at 1, 2 and 3 are -10, -16/3 and -2, and a midpoint is an eighth of the difference
  // between its two slopes below the straight line: 12 - 7/12, and 6 - 5/12.
  curve = fit([(1, 16), (2, 8), (3, 4)])
  expect curve.aperture_at(ticks.of(number.read("1.5"))) == number.read("11.416666666666666667")
  expect curve.aperture_at(ticks.of(number.read("2.5"))) == number.read("5.583333333333333334")
}

test "a flat stretch stays level" {
  curve = fit([(1, 16), (2, 8), (4, 8), (5, 2)])
  expect curve.aperture_at(ticks.of(each(2 * one + 1, 3 * one, 4 * one - 1))) == 8 * one
}

test "a distance outside the readings is refused, however close" {
  expect fit([(1, 16), (4, 4)])
    .aperture_at(ticks.of(each(one - 1, 4 * one + 1, 0, -2 * one))) fails :out_of_range
}

test "an f-number that was measured once gives its distance" {
  curve = fit([(1, 16), (2, 8), (3, 8), (4, 4), (7, 2)])
  expect curve.floor_for(16 * one) == one
  expect curve.floor_for(4 * one) == 4 * one
  expect curve.floor_for(2 * one) == 7 * one
}

test "an f-number between readings gives the distance where the curve has it" {
  expect fit([(1, 16), (3, 8)]).floor_for(12 * one) == 2 * one

  // At 1.5 the curve is between these two f-numbers, and a distance is rounded down to a unit.
  curve = fit([(1, 16), (2, 8), (3, 4)])
  expect curve.floor_for(number.read("11.416666666666666666")) == number.read("1.5")
  expect curve.floor_for(number.read("11.416666666666666667")) == number.read("1.5") - 1
}

test "a distance is found on the exact curve, however slowly the f-number falls" {
  curve = Curve.fit([
    Reading { line: 1, distance: one, aperture: 8 * one + 2 },
    Reading { line: 2, distance: 1000 * one, aperture: 8 * one },
  ])
  expect curve.floor_for(8 * one + 1) == number.read("500.5")
}

test "the curve is exact between two units of distance" {
  // The f-number falls by a unit for each tick.
  curve = Curve.fit([
    Reading { line: 1, distance: one, aperture: 20_000 },
    Reading { line: 2, distance: one + 1, aperture: 10_000 },
  ])
  extra = each(0, 1, 3048, 9999, 10_000)
  spot = ticks.of(one).add_int(extra)
  expect curve.aperture_at(spot) == 20_000 - extra
  expect curve.crossing(20_000 - extra) == :spot(spot)
  expect curve.aperture_at(ticks.of(one).add_int(each(-1, 10_001))) fails :out_of_range
}

test "a flat stretch is found from end to end" {
  curve = fit([(1, 16), (2, 16), (3, 8), (4, 8), (5, 8), (6, 2), (7, 2)])
  expect curve.crossing(16 * one) is :stretch(Reading { line: 1, .. }, Reading { line: 2, .. })
  expect curve.crossing(8 * one) is :stretch(Reading { line: 3, .. }, Reading { line: 5, .. })
  expect curve.crossing(2 * one) is :stretch(Reading { line: 6, .. }, Reading { line: 7, .. })
}

test "a repeated reading isn't a flat stretch" {
  expect fit([(1, 16), (2, 8), (2, 8), (4, 4)]).floor_for(8 * one) == 2 * one
}

test "an f-number just off a flat stretch is answered, on its own side" {
  curve = fit([(1, 16), (2, 8), (4, 8), (5, 2)])
  expect number.read("1.999999") < curve.floor_for(8 * one + 1) < 2 * one
  expect 4 * one < curve.floor_for(8 * one - 1) < number.read("4.000001")
}

test "an f-number outside the readings is nowhere on the curve, however close" {
  expect fit([(1, 16), (4, 4)]).crossing(each(16 * one + 1, 4 * one - 1, 0, -8 * one)) is :nowhere
  expect fit([(1, 8), (4, 8)]).crossing(each(8 * one + 1, 8 * one - 1)) is :nowhere
}

test "at new settings, a distance is found for the f-number at those settings" {
  curve = fit([(1, 16), (3, 8)])
  expect curve.floor_for(24 * one, Gain { top: 4, bottom: 1 }) == 2 * one
  expect curve.floor_for(4 * one, Gain { top: 1, bottom: 9 }) == 2 * one

  // This is 5 - 16 / (4√2), rounded down.
  expect curve.floor_for(16 * one, Gain { top: 2, bottom: 1 })
    == number.read("2.171572875253809902")
}

test "at new settings, the range is judged exactly" {
  // 16√2 is 22.627416997969520780…, and 8√2 is 11.313708498984760390…
  curve = fit([(1, 16), (3, 8)])
  double = Gain { top: 2, bottom: 1 }
  highest = number.read("22.627416997969520780")
  lowest = number.read("11.313708498984760391")
  expect curve.floor_for(highest, double) == one
  expect curve.floor_for(lowest, double) == 3 * one - 1
  expect curve.crossing(each(highest + 1, lowest - 1, 0, -16 * one), double) is :nowhere
}

test "at new settings, a flat stretch is judged exactly" {
  curve = fit([(1, 16), (2, 8), (4, 8), (5, 2)])
  expect curve.crossing(12 * one, Gain { top: 9, bottom: 4 })
    is :stretch(Reading { line: 2, .. }, Reading { line: 3, .. })

  // No decimal is 8 / 3, so the nearest ones are on either side of the stretch.
  ninth = Gain { top: 1, bottom: 9 }
  expect curve.floor_for(number.read("2.666666666666666667"), ninth) < 2 * one
  expect curve.floor_for(number.read("2.666666666666666666"), ninth) > 4 * one
}

// The proofs cover calls that return, so this looks for one that panics, with numbers of any size.
test "any readings that agree can be asked about" (points: List<Reading>) {
  distances = points.map(point => point.distance).sorted()
  apertures = points.map(point => point.aperture).sorted().reversed()
  var readings = List.filled_by(points.size, at => Reading {
    line: at + 1,
    distance: distances[at],
    aperture: apertures[at],
  })

  readings.dedup_by(reading => reading.distance)
  if readings.size < 2 { return }

  curve = Curve.fit(readings)
  for at in 1..readings.size {
    near = readings[at - 1]
    far = readings[at]
    expect near.aperture
      >= curve.aperture_at(ticks.of((near.distance + far.distance) / 2))
      >= far.aperture
    if near.aperture - far.aperture >= 2 {
      expect near.distance <= curve.floor_for((near.aperture + far.aperture) / 2) < far.distance
    }
  }
}
