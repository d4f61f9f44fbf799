test "each way to write a reading" {
  source = each("1.5 8", " 1.5\t8 ", "1.5,8", "1.5 , f/8", "1.50 F/8.0", "1.5 8# softbox, left")
  expect read_line(7, source)
    == :reading(Reading { line: 7, distance: number.read("1.5"), aperture: number.read("8") })
}

test "each way to write what was metered" {
  expect read_line(1, each("iso 200", "ISO,200 # metered", " Iso\t200", "iso , 200")) == :iso(200)
  expect read_line(1, each("power 1/4", "POWER,1/4", "Power , 1/4# key light")) == :power(4)
}

test "blank lines and comments hold no reading" {
  expect read_line(1, each("", " \t", "# 1 8", "  # metres")) is none
}

test "a comment needn't be UTF-8" { expect read_line(1, ['#', 0xe8]) is none }

test "a line has just two fields" {
  expect read_line(3, each("1", "1 8 9", "1,,8", "1,8,", "1,5,5,6")) fails BadLine {
    line: 3,
    problem: :not_two_fields,
  }
}

test "a decimal comma is rejected, and not misread" {
  expect read_line(1, "1,5 8") fails BadLine { problem: :bad_aperture(:malformed), .. }
  expect read_line(1, "2 5,6") fails BadLine { problem: :bad_distance(:malformed), .. }
}

test "columns that are swapped are noticed if the f-number is marked" {
  expect read_line(1, "f/8 2") fails BadLine { problem: :bad_distance(:malformed), .. }
}

test "a distance is at least 0, and an f-number is above 0" {
  expect read_line(1, "0 8") is not none
  expect read_line(1, "-1 8") fails BadLine { problem: :negative_distance, .. }
  expect read_line(1, each("1 0", "1 -8")) fails BadLine { problem: :aperture_not_positive, .. }
}

test "any reading can be written and read back" (reading: Reading) {
  source = "{number.text(reading.distance)} f/{number.text(reading.aperture)}"
  expect read_line(reading.line, source) == :reading(reading)
}

test "a damaged line is read or rejected, and never panics" (position: u8, byte: u8) {
  var source = copy "12.5e-1, f/5.6 # note".bytes
  source[Int(position) % source.size] = byte
  _ = read_line(1, source) catch e { expect e.line == 1 }
}
