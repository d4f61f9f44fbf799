// What holds of the numbers that are printed, along the whole curve.
part of rounded

proof fn rounding_keeps_order(
  low: Int,
  high: Int,
  rounded_low: Int,
  rounded_high: Int,
  place: Int,
) {
  require low <= high, is_rounded(rounded_low, low, place), is_rounded(rounded_high, high, place)

  claim rounded_low <= rounded_high
}

pub proof fn never_rises(fitted: Curve, near: Ticks, far: Ticks) {
  require fitted.is_in_range(near.value()),
    fitted.is_in_range(far.value()),
    near.value() <= far.value()

  claim printed_metered_aperture(fitted, near) >= printed_metered_aperture(fitted, far)

  curve.never_rises(fitted, near, far)

  // Without this step, the search is long.
  rounding_keeps_order(
    fitted.aperture_at(far),
    fitted.aperture_at(near),
    printed_metered_aperture(fitted, far),
    printed_metered_aperture(fitted, near),
    printed_aperture_place(fitted),
  )
}

proof fn metered_is_nearest(fitted: Curve, spot: Ticks) {
  require fitted.is_in_range(spot.value())

  claim root.is_nearest(
    printed_metered_aperture(fitted, spot),
    root.square_of(fitted.aperture_at(spot), 1, as_metered),
    aperture_place(fitted),
  )

  root.whole_root_reaches(
    fitted.aperture_at(spot),
    2 * printed_metered_aperture(fitted, spot) - aperture_place(fitted),
  )
  root.whole_root_reaches(
    fitted.aperture_at(spot),
    2 * printed_metered_aperture(fitted, spot) + aperture_place(fitted),
  )
}

// How rounding once, at the new settings, compares with what's printed at the metered ones.
proof fn compares_with_metered(fitted: Curve, spot: Ticks, gain: Gain, once: Int) {
  require fitted.exact_aperture_at(spot, gain) returns _,
    printed_metered_aperture(fitted, spot) returns _
  require root.is_nearest(
    once,
    fitted.exact_aperture_at(spot, gain).square(),
    aperture_place(fitted),
  )

  spec printed = printed_metered_aperture(fitted, spot)
  claim if gain.top <= gain.bottom { once <= printed }
  claim if gain.top > gain.bottom and fitted.aperture_at(spot) >= one / 100_000_000 {
    once >= printed
  }

  exact = fitted.exact_aperture_at(spot, gain).square()
  metered = root.square_of(fitted.aperture_at(spot), 1, as_metered)
  metered_is_nearest(fitted, spot)
  if gain.top <= gain.bottom {
    curve.less_light_is_below_metered(fitted, spot, gain)
    root.nearest_keeps_order(exact, metered, once, printed, aperture_place(fitted))
  } else if fitted.aperture_at(spot) >= one / 100_000_000 {
    curve.more_light_is_above_metered(fitted, spot, gain)
    root.nearest_keeps_order(metered, exact, printed, once, aperture_place(fitted))
  }
}

// Unless it was metered below f/0.00000001, an f-number at other settings is rounded just once.
pub proof fn is_rounded_once(fitted: Curve, spot: Ticks, gain: Gain) {
  require gain.top != gain.bottom, printed_aperture(fitted, spot, gain) succeeds
  require fitted.aperture_at(spot) >= one / 100_000_000

  claim root.is_nearest(
    printed_aperture(fitted, spot, gain),
    fitted.exact_aperture_at(spot, gain).square(),
    printed_aperture_place(fitted),
  )

  once = fitted.exact_aperture_at(spot, gain).rounded(aperture_place(fitted))
  compares_with_metered(fitted, spot, gain, once.value())
}

// Neither stepping back nor less light raises the printed f-number.
pub proof fn never_rises_at_any_gain(
  fitted: Curve,
  near: Ticks,
  far: Ticks,
  more: Gain,
  less: Gain,
) {
  require near.value() <= far.value(), less.is_at_most(more)
  require printed_aperture(fitted, near, more) succeeds,
    printed_aperture(fitted, far, less) succeeds

  // These only suppose that the big-number library doesn't run out of stack.
  require fitted.exact_aperture_at(near, more) returns exact
    and exact.rounded(aperture_place(fitted)) returns _
  require fitted.exact_aperture_at(far, less) returns exact
    and exact.rounded(aperture_place(fitted)) returns _

  claim printed_aperture(fitted, near, more) >= printed_aperture(fitted, far, less)

  high = fitted.exact_aperture_at(near, more)
  low = fitted.exact_aperture_at(far, less)
  place = aperture_place(fitted)
  curve.exact_never_rises(fitted, near, far, more, less)
  rounded_low = low.rounded(place)
  rounded_high = high.rounded(place)
  root.nearest_keeps_order(
    low.square(),
    high.square(),
    rounded_low.value(),
    rounded_high.value(),
    place,
  )
  never_rises(fitted, near, far)
  compares_with_metered(fitted, far, less, rounded_low.value())
  gains_keep_order(less, more)
}

proof fn gains_keep_order(less: Gain, more: Gain) {
  require less.is_at_most(more)

  claim if less.top >= less.bottom { more.top >= more.bottom }
  claim if less.top > less.bottom { more.top > more.bottom }
}

// A flat stretch is matched by just the f-number that's given anywhere along it, if one is.
pub proof fn flat_stretch_prints_as_given(
  fitted: Curve,
  near: Reading,
  far: Reading,
  spot: Ticks,
  gain: Gain,
  aperture: Number,
) {
  require fitted.readings.has(near), fitted.readings.has(far), near.aperture == far.aperture
  require near.spot() <= spot.value() <= far.spot()

  // This only supposes that the big-number library doesn't run out of stack.
  require fitted.exact_aperture_at(spot, gain) returns exact
    and exact.rounded(aperture_place(fitted)) returns _

  claim stretches.prints_as(near, aperture, gain, aperture_place(fitted))
    == ((printed_aperture(fitted, spot, gain) succeeds)
      and printed_aperture(fitted, spot, gain) == aperture)

  place = aperture_place(fitted)
  level = root.square_of(near.aperture, 1, gain)
  here = fitted.exact_aperture_at(spot, gain)
  once = here.rounded(place).value()
  curve.stays_level(fitted, near, far, spot, gain)
  root.reaches_keeps_order(here.square(), level, 2 * once - place)

  // So rounding the curve here is the same as rounding the reading.
  prove root.is_nearest(once, level, place)
  if aperture % place == 0 { root.nearest_compares(level, once, aperture, place) }

  // With as much light as was metered or more, it's no lower than the reading.
  prove printed_metered_aperture(fitted, spot) == near.aperture and near.aperture % place == 0
  root.nearest_compares(level, once, near.aperture, place)
  root.gain_moves_a_whole_root(near.aperture, gain, place)
}

// The f-number that's given anywhere along a flat stretch never gets one distance.
pub proof fn flat_stretch_is_never_missed(
  fitted: Curve,
  near: Reading,
  far: Reading,
  spot: Ticks,
  gain: Gain,
  tape: Tape,
) {
  require fitted.readings.has(near), fitted.readings.has(far)
  require near.distance < far.distance, near.aperture == far.aperture
  require near.spot() <= spot.value() <= far.spot()
  require printed_aperture(fitted, spot, gain) succeeds

  // This only supposes that the big-number library doesn't run out of stack.
  require fitted.exact_aperture_at(spot, gain) returns exact
    and exact.rounded(aperture_place(fitted)) returns _

  spec given = printed_aperture(fitted, spot, gain)
  claim printed_distance(fitted, given, gain, tape) fails Refusal.flat_stretch(_, _)

  flat_stretch_prints_as_given(fitted, near, far, spot, gain, given)
  stretches.is_found(fitted, near, far, given, gain, aperture_place(fitted))
}

// The curve has the f-number within half of the last printed place, and nowhere else.
pub proof fn distance_is_within_half_a_place(
  fitted: Curve,
  aperture: Number,
  gain: Gain,
  spot: Int,
) {
  require printed_distance(fitted, aperture, gain) succeeds

  spec printed = printed_distance(fitted, aperture, gain)
  spec place = printed_distance_place(fitted)
  claim if spot < Tape.as_read.ticks(printed) - Tape.as_read.ticks(place) / 2 {
    fitted.is_above(spot, aperture, gain)
  }

  claim if spot >= Tape.as_read.ticks(printed + (place + 1) / 2) {
    fitted.is_below(spot, aperture, gain)
  }

  curve.crosses_once(fitted, aperture, gain, single_spot(fitted, aperture, gain).value(), spot)
}

// In feet, the curve has the f-number less than one place away. It's within half of a place, even
// the 18th, except toward an end of the range as a refusal shows it.
pub proof fn feet_are_within_one_place(fitted: Curve, aperture: Number, gain: Gain, spot: Int) {
  require printed_distance(fitted, aperture, gain, :feet) succeeds

  spec feet = printed_distance(fitted, aperture, gain, :feet)
  spec printed = Tape.feet.ticks(feet)
  spec place = Tape.feet.ticks(printed_distance_place(fitted))
  spec range = ranges.distance_range(fitted, :feet)
  claim if printed - spot >= place or (2 * (printed - spot) > place and feet != range.near) {
    fitted.is_above(spot, aperture, gain)
  }

  claim if spot - printed >= place or (2 * (spot - printed) >= place and feet != range.far) {
    fitted.is_below(spot, aperture, gain)
  }

  answer = single_spot(fitted, aperture, gain).value()
  last = printed_distance_place(fitted)
  prove fitted.is_in_range(answer)
  prove is_nearest_in_range(fitted, feet, answer, last)
  prove -place < printed - answer < place
  if feet != range.near {
    in_feet.a_place_apart(min(range.near, feet), max(range.near, feet), last)
  }

  if feet != range.far {
    in_feet.a_place_apart(min(range.far, feet), max(range.far, feet), last)
  }

  // Away from the ends, the next multiple is in range too, so this one is the nearest.
  prove feet == range.near or 2 * (printed - answer) <= place
  prove feet == range.far or 2 * (answer - printed) < place
  curve.crosses_once(fitted, aperture, gain, answer, spot)
}
