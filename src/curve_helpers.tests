import ./curve { Curve }
import ./readings_file

// Fits a curve to the lines of a file.
pub fn fit(lines: [Str]) -> Curve {
  var contents = readings_file.Contents {}
  for line in lines { contents.add_line(1, line) }
  Curve.fit(contents.readings)
}
