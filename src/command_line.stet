// The command line, and what it asks for once its numbers and settings have been read.
import cli
import ./card { Spacing }
import ./exposure { Setting, Settings }
import ./marks { Stops }
import ./number { Number }
import ./ticks { Tape }

// Converts between distance and aperture, along a curve through flash meter readings.
pub data Options {
  file: cli.FileOrDash,  // the readings, with a distance and an f-number on each line
  command: Command,
  iso: Text?,     // the ISO to shoot at, if it isn't the one that was metered
  power: Text?,   // the flash's power to shoot at, such as 1 or 1/8
  stops: Stops?,  // give a lens's nearest mark, in place of the f-number
  feet: Bool,     // give and get distances in feet, for readings that are in metres
}

pub type Command =
  | aperture(distance: Text)  // print the f-number that suits a distance
  | distance(f_number: Text)  // print the distance that suits an f-number, such as 5.6 or f/5.6
  | card(step: Text)  // print the multiples of STEP that get each mark, in full stops by default

pub Options is cli.Cli {
  file as "FILE",
  command as "COMMAND",
  iso as "--iso ISO",
  power as "--power POWER",
  stops as "--stops"
}

pub type Question =
  | aperture(distance: Number)
  | mark(distance: Number, stops: Stops)
  | distance(aperture: Number)
  | card(step: Spacing, stops: Stops)

pub data Request { question: Question, wanted: Settings, tape: Tape }

pub type Mistake =
  | bad_distance(number.Problem)
  | bad_aperture(number.Problem)
  | bad_step(number.Problem)
  | step_not_positive
  | stops_with_distance
  | bad_setting(Setting)

// Fails with the first mistake: one in the question, then in the ISO, and then in the power.
pub fn read_request(options: Options) -> Request {
  question = read_question(options.command, options.stops)
  wanted = read_settings(options)
  Request { question, wanted, tape: if options.feet { :feet } else { :as_read } }
}

fn read_question(command: Command, stops: Stops?) -> Question {
  match command {
    :aperture(source) => {
      distance = number.read(source) catch e { fail Mistake.bad_distance(e) }
      if stops is some(scale) { :mark(distance, scale) } else { :aperture(distance) }
    }
    :distance(source) => {
      if stops is not none { fail Mistake.stops_with_distance }

      aperture = number.read_aperture(source) catch e { fail Mistake.bad_aperture(e) }
      :distance(aperture)
    }
    :card(source) => {
      written = number.read(source) catch e { fail Mistake.bad_step(e) }
      step = Spacing.of(written) else fail Mistake.step_not_positive
      :card(step, stops else :full)
    }
  }
}

fn read_settings(options: Options) -> Settings {
  var wanted = Settings {}
  if options.iso is some(source) {
    iso = exposure.read_iso(source) else fail Mistake.bad_setting(:iso)
    wanted.iso = iso
  }

  if options.power is some(source) {
    divisor = exposure.read_power(source) else fail Mistake.bad_setting(:power)
    wanted.power_divisor = divisor
  }

  wanted
}
