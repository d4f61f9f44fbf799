// flashmeter FILE aperture DISTANCE [--iso ISO] [--power POWER] [--stops full|third] [--feet]
// flashmeter FILE distance F-NUMBER [--iso ISO] [--power POWER] [--feet]
// flashmeter FILE card STEP [--iso ISO] [--power POWER] [--stops full|third] [--feet]
part proofs/main

import cli
import io
import system
import ./card { Spacing }
import ./command_line { Options, Request }
import ./curve { Curve, Refusal }
import ./exposure { Gain, Settings }
import ./marks { Stops }
import ./messages
import ./number { Number }
import ./readings_file { BadLine }
import ./rounded { Unprintable }
import ./ticks { Tape }

table Trouble | exit_code: u8 {
  refused     | 1
  usage       | 2
  unreadable  | 2
  rejected    | 3
}

type Failure { trouble: Trouble, message: Text }

fn failure(trouble: Trouble, message: Str) -> Failure { Failure { trouble, message } }

// Returns the curve through the file's readings, and the settings that they were metered at.
fn load(file: cli.FileOrDash) -> (Curve, Settings) {
  var contents = readings_file.Contents {}, line = 0
  io.reader_or_stdin(file.path()).each_line(piece => {
    for source in readings_file.lines_in(piece) {
      line += 1
      contents.add_line(line, source)
    }
  }) catch e {
    match e {
      BadLine(bad) => fail failure(:rejected, messages.bad_line(bad))
      io.Error(error) => fail failure(:unreadable, "{error}")
    }
  }

  fitted = Curve.fit(contents.readings) catch e { fail failure(:rejected, messages.rejection(e)) }
  (fitted, contents.metered)
}

fn aperture_text(fitted: Curve, gain: Gain, tape: Tape, distance: Number) -> Text {
  aperture = rounded.printed_aperture(fitted, ticks.of(distance, tape), gain) catch e {
    match e {
      Refusal(_) => fail failure(:refused, messages.distance_out_of_range(fitted, tape, distance))
      Unprintable(reason) => fail failure(:refused, messages.unprintable(reason))
    }
  }

  messages.f_number(aperture)
}

fn mark_text(fitted: Curve, gain: Gain, stops: Stops, tape: Tape, distance: Number) -> Text {
  aperture = fitted.exact_aperture_at(ticks.of(distance, tape), gain) catch _ {
    fail failure(:refused, messages.distance_out_of_range(fitted, tape, distance))
  }

  :mark(mark) = marks.position_of(aperture, stops)
    else fail failure(:refused, messages.no_mark(fitted, aperture))
  messages.mark(mark)
}

fn distance_text(fitted: Curve, gain: Gain, tape: Tape, aperture: Number) -> Text {
  distance = rounded.printed_distance(fitted, aperture, gain, tape) catch e {
    message = match e {
      :out_of_range => messages.aperture_out_of_range(fitted, gain, aperture)
      :flat_stretch(near, far) => messages.flat_stretch(fitted, tape, aperture, near, far)
    }

    fail failure(:refused, message)
  }

  number.text(distance)
}

fn card_text(fitted: Curve, gain: Gain, stops: Stops, tape: Tape, step: Spacing) -> Text {
  proved require fitted.fits(tape)

  lines = card.lines(fitted, gain, stops, tape, step)
  if lines.is_empty() {
    fail failure(:refused, messages.empty_card(fitted, tape, step))
  }

  lines.map(messages.card_line).join("\n")
}

// Only the first problem is reported, and NOTES.md says which that is. So the order of these steps
// is a rule: the command line, the readings, the settings, feet, and then the question itself.
// command_tests/problem_order.tests checks it.
fn answer(options: Options) -> Text {
  Request { question, wanted, tape } = command_line.read_request(options) catch e {
    fail failure(:usage, messages.mistake(e))
  }

  (fitted, metered) = load(options.file)
  gain = exposure.gain(metered, wanted) catch e { fail failure(:refused, messages.unmetered(e)) }
  if not fitted.fits(tape) { fail failure(:refused, messages.too_far_for_feet) }

  match question {
    :aperture(distance) => aperture_text(fitted, gain, tape, distance)
    :mark(distance, stops) => mark_text(fitted, gain, stops, tape, distance)
    :distance(aperture) => distance_text(fitted, gain, tape, aperture)
    :card(step, stops) => card_text(fitted, gain, stops, tape, step)
  }
}

fn main() -> u8 {
  options = cli.read<Options>("flashmeter") catch e { return cli.report(e) }
  text = answer(options) catch e {
    return io.report(e.trouble.exit_code, "flashmeter: {system.unquoted_line(e.message)}")
  }

  Console.print(text)
  0
}
