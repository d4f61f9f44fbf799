import ./number { one }

// Makes readings from whole distances and f-numbers, on lines 1, 2, 3 and so on.
fn readings_of(points: [(Int, Int)]) -> List<Reading> {
  List.filled_by(points.size, at => {
    (distance, aperture) = points[at]
    Reading { line: at + 1, distance: distance * one, aperture: aperture * one }
  })
}

fn fit(points: [(Int, Int)]) -> Curve { Curve.fit(readings_of(points)) }

test "readings are sorted by distance, and an exact repeat is kept once" {
  curve = fit([(4, 4), (1, 16), (2, 8), (1, 16), (3, 8)])
  expect curve.readings.map(reading => reading.line) == [2, 3, 5, 1]
}

test "a rise is rejected, with its pair" {
  expect fit([(3, 9), (1, 16), (4, 4), (2, 8)]) fails :contradiction(
    Reading { line: 4, .. },
    Reading { line: 1, .. },
  )
}

test "two f-numbers at one distance are rejected, whichever comes first" {
  expect fit([(1, 16), (2, 8), (2, each(7, 9))]) fails :contradiction(
    Reading { line: 2, .. },
    Reading { line: 3, .. },
  )
}

test "a curve needs two distances" {
  expect fit([]) fails :too_few_distances
  expect fit([(1, 8)]) fails :too_few_distances
  expect fit([(1, 8), (1, 8)]) fails :too_few_distances
}
