// The words for each answer, mistake, rejection and refusal.
import ./card
import ./command_line { Mistake }
import ./curve { Curve, Reading, Rejection }
import ./exposure { Gain, Setting, Unmetered }
import ./marks { Mark }
import ./number { Number }
import ./places
import ./ranges
import ./readings_file { BadLine }
import ./root { Root }
import ./rounded { Unprintable }
import ./ticks { DistanceRange, Tape }

pub fn f_number(aperture: i128) -> Text { "f/{number.text(aperture)}" }

pub fn mark(tenths: Mark) -> Text { f_number(marks.aperture_of(tenths)) }

pub fn card_line(line: card.Line) -> Text {
  start = "{mark(line.mark)}: {number.text(line.first)}"
  if line.first == line.last { start } else { "{start} to {number.text(line.last)}" }
}

pub fn mistake(reason: Mistake) -> Text {
  match reason {
    :bad_distance(problem) => "the distance {problem.message}"
    :bad_aperture(problem) => "the f-number {problem.message}"
    :bad_step(problem) => "the step {problem.message}"
    :step_not_positive => "the step must be above 0"
    :stops_with_distance => "--stops can't be used with distance"
    :bad_setting(setting) => bad_setting(setting)
  }
}

fn bad_setting(setting: Setting) -> Text { "{setting.title} must be {setting.form}" }

pub fn bad_line(bad: BadLine) -> Text {
  reason = match bad.problem {
    :not_two_fields => "expected a distance and an f-number, as in: 1.5 f/8"
    :bad_distance(problem) => "the distance {problem.message}"
    :bad_aperture(problem) => "the f-number {problem.message}"
    :negative_distance => "the distance can't be negative"
    :aperture_not_positive => "the f-number must be above 0"
    :bad_setting(setting) => bad_setting(setting)
    :second_setting(setting) => "{setting.title} was already given"
  }

  "line {bad.line}: {reason}"
}

pub fn rejection(reason: Rejection) -> Text {
  match reason {
    :too_few_distances => "a curve needs readings at two or more distances"
    :contradiction(near, far) if near.distance == far.distance =>
      "{reading_text(near)} and {reading_text(far)} disagree about one distance"
    :contradiction(near, far) =>
      "the f-number rises with distance, from {reading_text(near)} to {reading_text(far)}"
  }
}

fn reading_text(reading: Reading) -> Text {
  "{f_number(reading.aperture)} at {number.text(reading.distance)} (line {reading.line})"
}

pub fn unmetered(missing: Unmetered) -> Text {
  missing.settings
    .map(setting => "--{setting.name} needs the readings to have a line such as: {setting.example}")
    .join("; ")
}

pub const too_far_for_feet =
  "--feet can't be used: in feet, the farthest reading has more than 18 digits before the point"

pub table unprintable(reason: Unprintable) -> Str {
  :rounds_to_zero => "at these settings, the f-number would print as 0"
  :too_large      => "at these settings, the f-number has more than 18 digits before the point"
}

// The f-number is rounded away from the marks, so that it never seems to be among them.
pub fn no_mark(fitted: Curve, aperture: Root) -> Text {
  place = places.aperture_place(fitted)
  shown = if aperture.compare(number.one) < 0 {
    aperture.rounded_down(place)
  } else {
    aperture.rounded_up(place)
  }

  "f/{number.wide_text(shown)} has no mark: it's outside f/1 to f/64"
}

pub fn distance_out_of_range(fitted: Curve, tape: Tape, distance: Number) -> Text {
  range = distances_text(ranges.distance_range(fitted, tape))
  "distance {number.text(distance)} is outside the measured range, {range}"
}

pub fn aperture_out_of_range(fitted: Curve, gain: Gain, aperture: Number) -> Text {
  ends = ranges.aperture_range(fitted, aperture, gain)
  range = "f/{number.wide_text(ends.low)} to f/{number.wide_text(ends.high)}"
  "{f_number(aperture)} is outside the measured range, {range}"
}

pub fn flat_stretch(
  fitted: Curve,
  tape: Tape,
  aperture: Number,
  near: Reading,
  far: Reading,
) -> Text {
  stretch = distances_text(ranges.stretch_ends(fitted, near, far, tape))
  "{f_number(aperture)} has no single distance: the curve is flat from {stretch}"
}

pub fn empty_card(fitted: Curve, tape: Tape, step: Number) -> Text {
  range = distances_text(ranges.distance_range(fitted, tape))
  multiple = "multiple of {number.text(step)} from {range}"
  "the card has no lines: no {multiple} has a mark from f/1 to f/64"
}

fn distances_text(ends: DistanceRange) -> Text {
  "{number.text(ends.near)} to {number.text(ends.far)}"
}
