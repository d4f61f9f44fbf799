// Rules that compare two of the curve's answers.
part of curve

pub proof fn never_rises(curve: Curve, near: Ticks, far: Ticks) {
  require curve.is_in_range(near.value()),
    curve.is_in_range(far.value()),
    near.value() <= far.value()

  claim curve.aperture_at(near) >= curve.aperture_at(far)

  at = curve.step_holding(near)
  start = curve.readings[at].spot()
  if far.value() <= curve.readings[at + 1].spot() {
    cubic.never_turns_back(curve.cubic(at), near.value() - start, far.value() - start)
  }
}

// The metered f-number, with no rounding, at `offset` along a cubic that starts at `start`.
spec fn height(start: Int, piece: Cubic, offset: Int) -> Fraction {
  Fraction { top: start * piece.scale() - piece.hermite(offset), bottom: piece.scale() }
}

proof fn height_is_within_step(start: Int, piece: Cubic, offset: Int) {
  require 0 <= offset <= piece.span(), start >= piece.step.fall

  spec exact = height(start, piece, offset)
  spec rounded_up = start - piece.rounded_hermite(offset)
  claim exact.top >= 0 and exact.bottom > 0
  claim whole(start - piece.step.fall).is_at_most(exact) and exact.is_at_most(whole(start))
  claim whole(rounded_up - 1).is_at_most(exact) and exact.is_at_most(whole(rounded_up))

  cubic.never_turns_back(piece, offset, piece.span())
}

// Neither stepping back nor less light raises the exact f-number.
pub proof fn exact_never_rises(curve: Curve, near: Ticks, far: Ticks, more: Gain, less: Gain) {
  require curve.is_in_range(near.value()),
    curve.is_in_range(far.value()),
    near.value() <= far.value()
  require less.is_at_most(more)

  claim curve.exact_aperture_at(far, less)
    .square()
    .is_at_most(curve.exact_aperture_at(near, more).square())

  near_at = curve.step_holding(near)
  far_at = curve.step_holding(far)
  near_start = curve.readings[near_at]
  far_start = curve.readings[far_at]
  high = height(near_start.aperture, curve.cubic(near_at), near.value() - near_start.spot())
  low = height(far_start.aperture, curve.cubic(far_at), far.value() - far_start.spot())
  height_is_within_step(near_start.aperture, curve.cubic(near_at), near.value() - near_start.spot())
  height_is_within_step(far_start.aperture, curve.cubic(far_at), far.value() - far_start.spot())
  prove near_at <= far_at
  if near_at == far_at {
    cubic.never_turns_back(
      curve.cubic(near_at),
      near.value() - near_start.spot(),
      far.value() - near_start.spot(),
    )
    mul_monotonic(low.top, high.top, low.bottom)
  } else {
    between = whole(curve.readings[near_at + 1].aperture)
    fraction.order_is_transitive(low, whole(far_start.aperture), between)

    // So the reading that ends the near step lies between the two heights.
    fraction.order_is_transitive(low, between, high)
  }

  root.square_grows(low, high, less, more)
}

// Between two readings with one f-number, the curve has just that f-number.
pub proof fn stays_level(curve: Curve, near: Reading, far: Reading, spot: Ticks, gain: Gain) {
  require curve.readings.has(near), curve.readings.has(far), near.aperture == far.aperture
  require near.spot() <= spot.value() <= far.spot()

  spec level = root.square_of(near.aperture, 1, gain)
  claim curve.exact_aperture_at(spot, gain).square().is_at_most(level)
  claim level.is_at_most(curve.exact_aperture_at(spot, gain).square())

  at = curve.step_holding(spot)
  start = curve.readings[at]
  height_is_within_step(start.aperture, curve.cubic(at), spot.value() - start.spot())
  exact = height(start.aperture, curve.cubic(at), spot.value() - start.spot())

  // Either `spot` is on a reading at one end of its step, or the whole step is level.
  end = curve.readings[at + 1]
  if spot.value() == end.spot() {
    prove end.aperture == near.aperture
    prove exact.top == near.aperture * exact.bottom
  } else {
    prove spot.value() == start.spot() or start.aperture == near.aperture == end.aperture
    prove exact.top == near.aperture * exact.bottom
  }

  root.square_grows(exact, whole(near.aperture), gain, gain)
  root.square_grows(whole(near.aperture), exact, gain, gain)
}

// Less light gives no more than the metered f-number that was rounded up to a unit.
pub proof fn less_light_is_below_metered(curve: Curve, spot: Ticks, gain: Gain) {
  require curve.is_in_range(spot.value())
  require gain.top <= gain.bottom

  claim curve.exact_aperture_at(spot, gain)
    .square()
    .is_at_most(root.square_of(curve.aperture_at(spot), 1, as_metered))

  at = curve.step_holding(spot)
  start = curve.readings[at]
  height_is_within_step(start.aperture, curve.cubic(at), spot.value() - start.spot())
  exact = height(start.aperture, curve.cubic(at), spot.value() - start.spot())
  root.square_grows(exact, whole(curve.aperture_at(spot)), gain, as_metered)
}

// From f/0.00000001 up, even the least gain makes up for that rounding.
pub proof fn more_light_is_above_metered(curve: Curve, spot: Ticks, gain: Gain) {
  require curve.is_in_range(spot.value())
  require gain.top > gain.bottom, curve.aperture_at(spot) >= number.one / 100_000_000

  claim root.square_of(curve.aperture_at(spot), 1, as_metered)
    .is_at_most(curve.exact_aperture_at(spot, gain).square())

  at = curve.step_holding(spot)
  start = curve.readings[at]
  height_is_within_step(start.aperture, curve.cubic(at), spot.value() - start.spot())
  exact = height(start.aperture, curve.cubic(at), spot.value() - start.spot())
  metered = curve.aperture_at(spot)
  root.square_grows(whole(metered - 1), exact, gain, gain)
  least_gain_adds_a_unit(metered, gain)
  fraction.order_is_transitive(
    root.square_of(metered, 1, as_metered),
    root.square_of(metered - 1, 1, gain),
    root.square_of(exact.top, exact.bottom, gain),
  )
}

proof fn least_gain_adds_a_unit(metered: Int, gain: Gain) {
  require gain.top > gain.bottom, metered >= number.one / 100_000_000

  claim root.square_of(metered, 1, as_metered).is_at_most(root.square_of(metered - 1, 1, gain))
}

// An f-number that the curve has at one spot suits no other distance.
pub proof fn crosses_once(curve: Curve, aperture: Number, gain: Gain, answer: Int, spot: Int) {
  require curve.crossing(aperture, gain) is :spot(found) and found.value() == answer

  claim if spot < answer { curve.is_above(spot, aperture, gain) }
  claim if spot > answer { curve.is_below(spot, aperture, gain) }

  prove every at in 0..curve.readings.size - 1 {
    if curve.is_in_step(at, spot) and curve.cubic(at) returns piece {
      (if spot < answer { excess(curve.readings[at], piece, spot, aperture, gain) > 0 })
        and (if spot > answer { excess(curve.readings[at], piece, spot, aperture, gain) < 0 })
    }
  } by {
    if curve.is_in_step(at, spot) and curve.cubic(at) returns piece {
      near = curve.readings[at]
      crosses_once_in_step(near, curve.readings[at + 1], piece, aperture, gain, answer, spot)
    }
  }
}

proof fn crosses_once_in_step(
  near: Reading,
  far: Reading,
  piece: Cubic,
  aperture: Int,
  gain: Gain,
  answer: Int,
  spot: Int,
) {
  require piece.span() == far.spot() - near.spot()
  require piece.step.fall == near.aperture - far.aperture
  require near.spot() <= spot <= far.spot()

  // These are what `crossing` claims of its spot.
  require is_on_right_side(near, aperture, gain, answer),
    is_on_right_side(far, aperture, gain, answer)
  require if near.excess(aperture, gain) > 0 > far.excess(aperture, gain) {
    excess(near, piece, answer, aperture, gain) >= 0
      and excess(near, piece, answer + 1, aperture, gain) < 0
  }

  claim if spot < answer { excess(near, piece, spot, aperture, gain) > 0 }
  claim if spot > answer { excess(near, piece, spot, aperture, gain) < 0 }

  offset = spot - near.spot()
  cubic.ends_at_readings(piece, near.aperture, aperture, gain)
  if not near.excess(aperture, gain) > 0 > far.excess(aperture, gain) {
    cubic.falls_at_any_gain(piece, near.aperture, 0, offset, aperture, gain)
    cubic.falls_at_any_gain(piece, near.aperture, offset, piece.span(), aperture, gain)
  } else if spot < answer {
    cubic.falls_at_any_gain(piece, near.aperture, offset, answer - near.spot(), aperture, gain)
  } else if spot > answer {
    cubic.falls_at_any_gain(piece, near.aperture, answer + 1 - near.spot(), offset, aperture, gain)
  }
}

proof fn readings_keep_order(curve: Curve, aperture: Int, gain: Gain) {
  claim every i in 0..curve.readings.size {
    every j in i + 1..curve.readings.size {
      curve.readings[i].excess(aperture, gain) >= curve.readings[j].excess(aperture, gain)
    }
  }
}
