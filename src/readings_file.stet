// The layout of a file of readings: a distance and an f-number on each line, and maybe a line
// each for the ISO and the power that they were metered at.
import ./curve { Aperture, Distance, Reading }
import ./exposure { Iso, PowerDivisor, Setting, Settings }
import ./number

pub type Problem =
  | not_two_fields
  | bad_distance(number.Problem)
  | bad_aperture(number.Problem)
  | negative_distance
  | aperture_not_positive
  | bad_setting(Setting)
  | second_setting(Setting)

pub data BadLine { line: Int, problem: Problem }

pub type Entry = reading(Reading) | iso(Iso) | power(PowerDivisor)

// What the lines so far have held.
pub data Contents { readings: List<Reading> = [], metered: Settings = Settings {} }

pub fn Contents.add_line(edit self, line: Int, source: [u8]) {
  entry = read_line(line, source) else return
  match entry {
    :reading(reading) => @readings.push(reading)
    :iso(iso) => {
      if @metered.iso is not none { fail BadLine { line, problem: :second_setting(:iso) } }
      @metered.iso = iso
    }
    :power(divisor) => {
      if @metered.power_divisor is not none {
        fail BadLine { line, problem: :second_setting(:power) }
      }

      @metered.power_divisor = divisor
    }
  }
}

// io.Reader ends a line at LF or CR LF, but an editor can end one at these too. If one was missed,
// a comment would run on, and hide the readings after it.
const other_line_endings: List<Text> = ["\r", "\u{b}", "\u{c}", "\u{85}", "\u{2028}", "\u{2029}"]

// Splits what io.Reader takes for one line into the lines that it holds.
pub fn lines_in(source: [u8]) -> List<[u8]> {
  claim never panics
  claim terminates

  var lines: List<[u8]> = [source]
  for ending in other_line_endings {
    if source.contains(ending) { lines = lines.flat_map(line => line.split_bytes(ending)) }
  }

  lines
}

// Returns none for a line that's blank, or only a comment.
pub fn read_line(line: Int, source: [u8]) -> Entry? {
  claim never panics
  claim terminates

  (before_comment, _) = source.cut('#')
  content = before_comment.utf8_lossy()
  if content.is_blank() { return none }

  // Splitting at one kind of separator keeps a decimal comma, as in "1,5 8", from being misread.
  fields = if content.has(',') {
    content.split(',').map(field => field.trim())
  } else {
    content.words().list()
  }

  [first, second] = fields else fail BadLine { line, problem: :not_two_fields }

  if first.equals_no_case_ascii("iso") {
    return :iso(exposure.read_iso(second) else fail BadLine { line, problem: :bad_setting(:iso) })
  }

  if first.equals_no_case_ascii("power") {
    divisor = exposure.read_power(second) else fail BadLine { line, problem: :bad_setting(:power) }
    return :power(divisor)
  }

  distance = number.read(first) catch e { fail BadLine { line, problem: :bad_distance(e) } }
  aperture = number.read_aperture(second) catch e {
    fail BadLine { line, problem: :bad_aperture(e) }
  }

  :reading(Reading {
    line,
    distance: Distance.of(distance) else fail BadLine { line, problem: :negative_distance },
    aperture: Aperture.of(aperture) else fail BadLine { line, problem: :aperture_not_positive },
  })
}
