// What holds of the command's answers, however they're asked for.
part of main

// A spot gets the same f-number and the same mark, in feet or in metres, or is refused in both.
pub proof fn feet_agree_with_metres(
  fitted: Curve,
  gain: Gain,
  stops: Stops,
  feet: Number,
  metres: Number,
) {
  require 3048 * feet == 10_000 * metres

  claim (aperture_text(fitted, gain, :feet, feet) succeeds)
    == (aperture_text(fitted, gain, :as_read, metres) succeeds)
  claim if aperture_text(fitted, gain, :feet, feet) returns text {
    text == aperture_text(fitted, gain, :as_read, metres)
  }

  claim if mark_text(fitted, gain, stops, :feet, feet) returns text {
    mark_text(fitted, gain, stops, :as_read, metres) returns other and other == text
  }

  claim if mark_text(fitted, gain, stops, :as_read, metres) returns text {
    mark_text(fitted, gain, stops, :feet, feet) returns other and other == text
  }

  ticks.of(feet, :feet).equals_by_value(ticks.of(metres))
  if fitted.exact_aperture_at(ticks.of(feet, :feet), gain) returns in_feet
      and fitted.exact_aperture_at(ticks.of(metres), gain) returns in_metres {
    prove in_feet.square() == in_metres.square()
    marks.keeps_order(in_feet, in_metres, stops)
    marks.keeps_order(in_metres, in_feet, stops)
  }
}
