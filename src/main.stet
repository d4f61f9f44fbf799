// flashmeter FILE aperture DISTANCE
// flashmeter FILE distance F-NUMBER
import cli
import io
import system
import ./curve { Curve }
import ./messages
import ./number
import ./readings_file { BadLine }
import ./rounded

// Converts between distance and aperture, along a curve through flash meter readings.
data Options {
  file: cli.FileOrDash,  // the readings, with a distance and an f-number on each line
  question: Question,
}

type Question =
  | aperture(distance: Text)  // print the f-number that suits a distance
  | distance(f_number: Text)  // print the distance that suits an f-number, such as 5.6 or f/5.6

Options is cli.Cli { file as "FILE", question as "COMMAND" }

table Trouble | exit_code: u8 {
  refused     | 1
  usage       | 2
  unreadable  | 2
  rejected    | 3
}

type Failure { trouble: Trouble, message: Text }

fn failure(trouble: Trouble, message: Str) -> Failure { Failure { trouble, message } }

fn load_curve(file: cli.FileOrDash) -> Curve {
  var contents = readings_file.Contents {}, line = 0
  io.reader_or_stdin(file.path()).each_line(piece => {
    for source in readings_file.lines_in(piece) {
      line += 1
      contents.add_line(line, source)
    }
  }) catch e {
    match e {
      BadLine(bad) => fail failure(:rejected, messages.bad_line(bad))
      io.Error(error) => fail failure(:unreadable, "{error}")
    }
  }

  Curve.fit(contents.readings) catch e { fail failure(:rejected, messages.rejection(e)) }
}

fn answer(options: Options) -> Text {
  match options.question {
    :aperture(source) => {
      distance = number.read(source) catch e { fail failure(:usage, "the distance {e.message}") }
      fitted = load_curve(options.file)
      aperture = rounded.aperture_at(fitted, distance) catch _ {
        fail failure(:refused, messages.distance_refusal(fitted, distance))
      }

      messages.f_number(aperture)
    }
    :distance(source) => {
      aperture = readings_file.read_aperture(source) catch e {
        fail failure(:usage, "the f-number {e.message}")
      }

      fitted = load_curve(options.file)
      distance = rounded.distance_for(fitted, aperture) catch e {
        fail failure(:refused, messages.aperture_refusal(fitted, aperture, e))
      }

      number.text(distance)
    }
  }
}

fn main() -> u8 {
  options = cli.read<Options>("flashmeter") catch e { return cli.report(e) }
  text = answer(options) catch e {
    return io.report(e.trouble.exit_code, "flashmeter: {system.unquoted_line(e.message)}")
  }

  Console.print(text)
  0
}
