// These tests give the answer of one command to the other, as a photographer would.
import server/scenarios { run_command }
import ./helpers { flat, with_tool }

// Reading n is at distance n. Small falls make flat stretches that print alike in dim light.
type Fall = Int where 0 <= it <= 3
type Falls = List<Fall?> where 1 <= it.size <= 6

fn apertures(falls: [Fall?]) -> List<Int> {
  List.filled_by(falls.size + 1, at => 1 + falls[at..].sum(fall => fall else 0))
}

// The exposure is `times` / `over` of what was metered.
table Shoot   | options: Str           | times: Int | over: Int {
  metered     | "--iso 500000"         | 1          | 1
  stop_up     | "--iso 1000000"        | 2          | 1
  stop_down   | "--power 1/2"          | 1          | 2
  ninth       | "--power 1/9"          | 1          | 9
  dim         | "--iso 1 --power 1/8"  | 1          | 4_000_000
  dimmer      | "--iso 1 --power 1/32" | 1          | 16_000_000
  dim_inexact | "--iso 1 --power 1/21" | 1          | 10_500_000
}

data Stretch { near: Int, far: Int, aperture: Int }

fn stretches(column: [Int]) -> List<Stretch> {
  var found = List<Stretch>()
  for near, aperture in column {
    if column.find(aperture) == near and column.find_last(aperture) is some(far) and near < far {
      found.push(Stretch { near: near + 1, far: far + 1, aperture })
    }
  }

  found
}

fn Stretch.equals(self, thousandths: Int, shoot: Shoot) -> Bool {
  (1000 * @aperture).pow(2) * shoot.times == thousandths.pow(2) * shoot.over
}

fn decimal(thousandths: Int) -> Text {
  "{thousandths / 1000}.{(thousandths % 1000).zero_pad(3)}".without_trailing_zeros()
}

test "an f-number is refused as flat just if a stretch equals it or prints as it" (
  falls: Falls,
  shoot: Shoot,
) with scenarios {
  column = apertures(falls)
  readings = List.filled_by(column.size, at => "{at + 1} {column[at]}\n").join("")
  input = "iso 500000\npower 1\n{readings}"
  flats = stretches(column)
  with_tool(() => {
    var printed = List<Text>()
    for stretch in flats {
      printed.push(run_command("- aperture {stretch.near}.5 {shoot.options}", input: input).stdout)
    }

    // Ask for the two f-numbers that are on either side of each reading.
    for aperture in Set.of(column) {
      below = ((1000 * aperture).pow(2) * shoot.times / shoot.over).isqrt()
      for thousandths in [below, below + 1] {
        asked = decimal(thousandths)
        outcome = run_command("- distance f/{asked} {shoot.options}", input: input)
        if (flats.find_where(stretch => stretch.equals(thousandths, shoot))
              else printed.find("f/{asked}\n"))
            is some(at) {
          expect outcome == flat(asked, "{flats[at].near} to {flats[at].far}")
        } else {
          top = thousandths.pow(2) * shoot.over
          is_in_range = 1_000_000 * shoot.times <= top <= (1000 * column[0]).pow(2) * shoot.times
          expect (outcome.exit_code == 0) == is_in_range
          expect outcome.stderr.contains("outside the measured range") != is_in_range
        }
      }
    }
  })
}

// In centimetres.
type Gap = Int where 1 <= it <= 500

test "aperture takes every distance that any command gives" (
  start: Gap?,
  gap: Gap,
  falls: Falls,
  in_feet: Bool,
) with scenarios {
  column = apertures(falls)
  input =
    List.filled_by(column.size, at => "{(start else 0) + gap * at}e-2 {column[at]}\n").join("")
  unit = if in_feet { "--feet" } else { "" }
  with_tool(() => {
    for question in [
      "distance {column[0]}",
      "distance {column[0] - 1}.999999999",
      "distance 1.000000001",
      "distance 1",
      "aperture -1",
      "card 0.001",
    ] {
      outcome = run_command("- {question} {unit}", input: input)
      for word in (outcome.stdout + outcome.stderr).words() {
        if word.to_float() is none or word == "-1" { continue }

        expect run_command("- aperture {word} {unit}", input: input).exit_code == 0
      }
    }
  })
}
