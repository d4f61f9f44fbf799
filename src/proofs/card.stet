// Why looking at a few multiples settles all the others.
part of card

// Neither stepping back nor less light raises the mark.
pub proof fn never_rises_at_any_gain(
  fitted: Curve,
  stops: Stops,
  near: Number,
  far: Number,
  more: Gain,
  less: Gain,
) {
  require is_in_range(fitted, near), is_in_range(fitted, far), near <= far, less.is_at_most(more)
  require position_at(fitted, more, stops, near) returns _,
    position_at(fitted, less, stops, far) returns _

  claim position_at(fitted, more, stops, near).rank()
    >= position_at(fitted, less, stops, far).rank()

  curve.exact_never_rises(fitted, ticks.of(near), ticks.of(far), more, less)
  marks.keeps_order(
    fitted.exact_aperture_at(ticks.of(far), less),
    fitted.exact_aperture_at(ticks.of(near), more),
    stops,
  )
}

proof fn run_is_level(fitted: Curve, gain: Gain, stops: Stops, first: Number, last: Number) {
  require is_in_range(fitted, first), is_in_range(fitted, last)
  require position_at(fitted, gain, stops, first) returns _,
    position_at(fitted, gain, stops, last) returns _
  require position_at(fitted, gain, stops, first) == position_at(fitted, gain, stops, last)

  claim every distance: Number {
    if first <= distance <= last and position_at(fitted, gain, stops, distance) returns position {
      position == position_at(fitted, gain, stops, first)
    }
  } by {
    if first <= distance <= last and position_at(fitted, gain, stops, distance) returns _ {
      never_rises_at_any_gain(fitted, stops, first, distance, gain, gain)
      never_rises_at_any_gain(fitted, stops, distance, last, gain, gain)
    }
  }
}

proof fn next_multiple(multiple: Int, step: Int) {
  require step > 0, multiple % step == 0

  claim (multiple + step) % step == 0
  claim every distance: Number {
    if distance % step == 0 and distance < multiple + step { distance <= multiple }
  }
}
