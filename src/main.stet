// flashmeter FILE aperture DISTANCE [--iso ISO] [--power POWER] [--stops full|third] [--feet]
// flashmeter FILE distance F-NUMBER [--iso ISO] [--power POWER] [--feet]
// flashmeter FILE card STEP [--iso ISO] [--power POWER] [--stops full|third] [--feet]
part proofs/main

import cli
import io
import system
import ./card { Spacing }
import ./curve { Curve, Refusal }
import ./exposure { Gain, Settings }
import ./marks { Stops }
import ./messages
import ./number { Number }
import ./readings_file { BadLine }
import ./rounded { Unprintable }
import ./ticks { Tape }

// Converts between distance and aperture, along a curve through flash meter readings.
data Options {
  file: cli.FileOrDash,  // the readings, with a distance and an f-number on each line
  question: Question,
  iso: Text?,     // the ISO to shoot at, if it isn't the one that was metered
  power: Text?,   // the flash's power to shoot at, such as 1 or 1/8
  stops: Stops?,  // give a lens's nearest mark, in place of the f-number
  feet: Bool,     // give and get distances in feet, for readings that are in metres
}

type Question =
  | aperture(distance: Text)  // print the f-number that suits a distance
  | distance(f_number: Text)  // print the distance that suits an f-number, such as 5.6 or f/5.6
  | card(step: Text)  // print the multiples of STEP that get each mark, in full stops by default

Options is cli.Cli {
  file as "FILE",
  question as "COMMAND",
  iso as "--iso ISO",
  power as "--power POWER",
  stops as "--stops"
}

table Trouble | exit_code: u8 {
  refused     | 1
  usage       | 2
  unreadable  | 2
  rejected    | 3
}

type Failure { trouble: Trouble, message: Text }

fn failure(trouble: Trouble, message: Str) -> Failure { Failure { trouble, message } }

fn wanted_settings(options: Options) -> Settings {
  var wanted = Settings {}
  if options.iso is some(source) {
    iso = exposure.read_iso(source) else fail failure(:usage, messages.bad_setting(:iso))
    wanted.iso = iso
  }

  if options.power is some(source) {
    divisor = exposure.read_power(source) else fail failure(:usage, messages.bad_setting(:power))
    wanted.power_divisor = divisor
  }

  wanted
}

// Returns the metered curve, and the gain of the settings on the command line.
fn load(options: Options, tape: Tape) -> (Curve, Gain) {
  claim if succeeds { result.0.fits(tape) }

  wanted = wanted_settings(options)
  var contents = readings_file.Contents {}, line = 0
  io.reader_or_stdin(options.file.path()).each_line(piece => {
    for source in readings_file.lines_in(piece) {
      line += 1
      contents.add_line(line, source)
    }
  }) catch e {
    match e {
      BadLine(bad) => fail failure(:rejected, messages.bad_line(bad))
      io.Error(error) => fail failure(:unreadable, "{error}")
    }
  }

  fitted = Curve.fit(contents.readings) catch e { fail failure(:rejected, messages.rejection(e)) }
  gain = exposure.gain(contents.metered, wanted) catch e {
    fail failure(:refused, messages.unmetered(e))
  }

  if not fitted.fits(tape) { fail failure(:refused, messages.too_far_for_feet) }

  (fitted, gain)
}

fn aperture_text(fitted: Curve, gain: Gain, tape: Tape, distance: Number) -> Text {
  aperture = rounded.printed_aperture(fitted, ticks.of(distance, tape), gain) catch e {
    match e {
      Refusal(_) => fail failure(:refused, messages.distance_refusal(fitted, tape, distance))
      Unprintable(reason) => fail failure(:refused, messages.unprintable(reason))
    }
  }

  messages.f_number(aperture)
}

fn mark_text(fitted: Curve, gain: Gain, stops: Stops, tape: Tape, distance: Number) -> Text {
  aperture = fitted.exact_aperture_at(ticks.of(distance, tape), gain) catch _ {
    fail failure(:refused, messages.distance_refusal(fitted, tape, distance))
  }

  :mark(mark) = marks.position_of(aperture, stops)
    else fail failure(:refused, messages.no_mark(fitted, aperture))
  messages.mark(mark)
}

fn answer(options: Options) -> Text {
  tape: Tape = if options.feet { :feet } else { :as_read }
  match options.question {
    :aperture(source) => {
      distance = number.read(source) catch e { fail failure(:usage, "the distance {e.message}") }
      (fitted, gain) = load(options, tape)
      match options.stops {
        none => aperture_text(fitted, gain, tape, distance)
        some(stops) => mark_text(fitted, gain, stops, tape, distance)
      }
    }
    :distance(source) => {
      if options.stops is not none { fail failure(:usage, "--stops can't be used with distance") }

      aperture = readings_file.read_aperture(source) catch e {
        fail failure(:usage, "the f-number {e.message}")
      }

      (fitted, gain) = load(options, tape)
      distance = rounded.printed_distance(fitted, aperture, gain, tape) catch e {
        fail failure(:refused, messages.aperture_refusal(fitted, aperture, gain, tape, e))
      }

      number.text(distance)
    }
    :card(source) => {
      written = number.read(source) catch e { fail failure(:usage, "the step {e.message}") }
      step = Spacing.of(written) else fail failure(:usage, "the step must be above 0")
      (fitted, gain) = load(options, tape)
      lines = card.lines(fitted, gain, options.stops else :full, tape, step)
      if lines.is_empty() {
        fail failure(:refused, messages.empty_card(fitted, tape, step))
      }

      lines.map(messages.card_line).join("\n")
    }
  }
}

fn main() -> u8 {
  options = cli.read<Options>("flashmeter") catch e { return cli.report(e) }
  text = answer(options) catch e {
    return io.report(e.trouble.exit_code, "flashmeter: {system.unquoted_line(e.message)}")
  }

  Console.print(text)
  0
}
