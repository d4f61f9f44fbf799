// Why looking at a few multiples settles all the others.
part of card

// Neither stepping back nor less light raises the mark.
pub proof fn never_rises_at_any_gain(
  fitted: Curve,
  stops: Stops,
  tape: Tape,
  near: Number,
  far: Number,
  more: Gain,
  less: Gain,
) {
  require fitted.is_in_range(tape.ticks(near)),
    fitted.is_in_range(tape.ticks(far)),
    near <= far,
    less.is_at_most(more)
  require position_at(fitted, more, stops, tape, near) returns _,
    position_at(fitted, less, stops, tape, far) returns _

  claim position_at(fitted, more, stops, tape, near).rank()
    >= position_at(fitted, less, stops, tape, far).rank()

  curve.exact_never_rises(fitted, ticks.of(near, tape), ticks.of(far, tape), more, less)
  marks.keeps_order(
    fitted.exact_aperture_at(ticks.of(far, tape), less),
    fitted.exact_aperture_at(ticks.of(near, tape), more),
    stops,
  )
}

proof fn run_is_level(
  fitted: Curve,
  gain: Gain,
  stops: Stops,
  tape: Tape,
  first: Number,
  last: Number,
) {
  require fitted.is_in_range(tape.ticks(first)), fitted.is_in_range(tape.ticks(last))
  require position_at(fitted, gain, stops, tape, first) returns _,
    position_at(fitted, gain, stops, tape, last) returns _
  require position_at(fitted, gain, stops, tape, first)
    == position_at(fitted, gain, stops, tape, last)

  claim every distance: Number {
    if first <= distance <= last
        and position_at(fitted, gain, stops, tape, distance) returns position {
      position == position_at(fitted, gain, stops, tape, first)
    }
  } by {
    if first <= distance <= last and position_at(fitted, gain, stops, tape, distance) returns _ {
      never_rises_at_any_gain(fitted, stops, tape, first, distance, gain, gain)
      never_rises_at_any_gain(fitted, stops, tape, distance, last, gain, gain)
    }
  }
}

proof fn next_multiple(multiple: Int, step: Int) {
  require step > 0, multiple % step == 0

  claim (multiple + step) % step == 0
  claim every distance: Number {
    if distance % step == 0 and distance < multiple + step { distance <= multiple }
  }
}
