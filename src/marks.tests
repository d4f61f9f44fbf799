import ./exposure { Factor, Gain }

fn position(metered: Str, stops: Stops, top: Factor = 1, bottom: Factor = 1) -> Position {
  position_of(Root.of(number.read(metered), Gain { top, bottom }), stops)
}

fn read_marks(text: Str) -> List<Number> { text.words().map(word => number.read(word)) }

test "the marks are a lens's" {
  full = read_marks("1 1.4 2 2.8 4 5.6 8 11 16 22 32 45 64")
  added =
    read_marks("1.1 1.2 1.6 1.8 2.2 2.5 3.2 3.5 4.5 5 6.3 7.1 9 10 13 14 18 20 25 29 36 40 51 57")
  expect Stops.full.marks().map(aperture_of) == full
  expect Stops.third.marks().map(aperture_of) == (full + added).sorted()
}

test "the nearest mark is by ratio, and not by difference" {
  expect position("9.38", :full) == :mark(80)
  expect position("9.39", :full) == :mark(110)
}

test "a tie between any two marks goes to the higher, and just below it to the lower" {
  stops = each(Stops.all)
  marks = stops.marks()
  for at in 1..marks.size {
    // This gain takes f/1 to the square root of the two marks' product.
    tie = marks[at - 1] * marks[at]
    expect position("1", stops, tie, 100) == :mark(marks[at])
    expect position("0.999999999999999999", stops, tie, 100) == :mark(marks[at - 1])
  }
}

test "an f-number below 1 or above 64 has no mark, however close" {
  stops = each(Stops.all)
  expect position("1", stops) == :mark(10)
  expect position("64", stops) == :mark(640)
  expect position("0.999999999999999999", stops) == :below
  expect position("64.000000000000000001", stops) == :above
  expect position("999999999999999999", stops, 1_024_000_000) == :above
}
