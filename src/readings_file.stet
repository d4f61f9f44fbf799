// The layout of a file of readings: a distance and an f-number on each line.
import ./curve { Aperture, Distance, Reading }
import ./number { Number }

pub type Problem =
  | not_two_fields
  | bad_distance(number.Problem)
  | bad_aperture(number.Problem)
  | negative_distance
  | aperture_not_positive

pub data BadLine { line: Int, problem: Problem }

// Reads "5.6" or "f/5.6".
pub fn read_aperture(source: Str) -> Number {
  number.read(source.strip_prefix("f/") else source.strip_prefix("F/") else source)
}

// Returns none for a line that's blank, or only a comment.
pub fn read_line(line: Int, source: [u8]) -> Reading? {
  claim never panics
  claim terminates

  (before_comment, _) = source.cut('#')
  content = before_comment.utf8_lossy()
  if content.is_blank() { return none }

  // Splitting at one kind of separator keeps a decimal comma, as in "1,5 8", from being misread.
  fields = if content.has(',') {
    content.split(',').map(field => field.trim())
  } else {
    content.words().list()
  }

  [first, second] = fields else fail BadLine { line, problem: :not_two_fields }

  distance = number.read(first) catch e { fail BadLine { line, problem: :bad_distance(e) } }
  aperture = read_aperture(second) catch e { fail BadLine { line, problem: :bad_aperture(e) } }
  Reading {
    line,
    distance: Distance.of(distance) else fail BadLine { line, problem: :negative_distance },
    aperture: Aperture.of(aperture) else fail BadLine { line, problem: :aperture_not_positive },
  }
}
