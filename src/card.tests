// Compares a card with asking for the mark at each multiple, through the real main.
import server/scenarios { run_command }
import ./command_tests/helpers { with_tool }
import ./curve { Reading }
import ./exposure { as_metered }

// Distances are in tenths. The f-numbers go past both ends of the marks, at these settings.
type Small = Int where 1 <= it <= 8
type Quarters = Int where 1 <= it <= 300
data Point { gap: Small, aperture: Quarters }
type Points = List<Point> where 2 <= it.size <= 4

fn tenths(count: Int) -> Text { "{F64(count) / 10.0}" }

// It's metered at ISO 4 and a quarter of full power.
fn file_text(points: [Point]) -> Text {
  apertures = points.map(point => point.aperture).sorted().reversed()
  var text = "iso 4\npower 1/4\n", distance = -1
  for at, point in points {
    distance += point.gap
    text.add("{tenths(distance)} {F64(apertures[at]) / 4.0}\n")
  }

  text
}

test "a card has just the marks that `aperture --stops` gives" (
  points: Points,
  step: Small,
  stops: Stops,
  iso: Small,
  divisor: Small,
  in_feet: Bool,
) with scenarios {
  input = file_text(points)
  (flag, per_metre) = if in_feet { (" --feet", 4) } else { ("", 1) }
  options = "--stops {stops.name} --iso {iso} --power 1/{divisor}{flag}"
  with_tool(() => {
    var distances = Map<Text, List<Text>>()
    for multiple in 0..=per_metre * points.sum(point => point.gap) / step + 1 {
      distance = tenths(multiple * step)
      outcome = run_command("- aperture {distance} {options}", input: input)
      expect outcome.exit_code <= 1
      if outcome.exit_code == 0 {
        distances.get_or_insert(outcome.stdout.trim(), []).push(distance)
      }
    }

    var expected = ""
    for mark, found in distances {
      last = if found.size > 1 { " to {found[found.size - 1]}" } else { "" }
      expected.add("{mark}: {found[0]}{last}\n")
    }

    card = run_command("- card {tenths(step)} {options}", input: input)
    expect card.stdout == expected
    expect card.exit_code == if expected == "" { 1 } else { 0 }
  })
}

test "settings that cancel out change no answer or refusal" (
  points: Points,
  asked: Quarters,
  iso: Small,
  factor: Small,
) with scenarios {
  input = file_text(points)
  with_tool(() => {
    for question in [
      "aperture {tenths(asked % 20)}",
      "aperture {tenths(asked % 20)} --stops third",
      "distance {F64(asked) / 4.0}",
      "card 0.1",
    ] {
      power = "--power 1/{4 * factor}"
      expect run_command("- {question} --iso {4 * factor} {power}", input: input)
        == run_command("- {question}", input: input)
      expect run_command("- {question} --iso {iso * factor} {power}", input: input)
        == run_command("- {question} --iso {iso}", input: input)
    }
  })
}

test "a place gets the same f-number and mark, in feet or in metres" (
  points: Points,
  asked: Quarters,
  stops: Stops,
  iso: Small,
) with scenarios {
  input = file_text(points)
  with_tool(() => {
    for options in ["--iso 4", "--iso {iso}", "--iso {iso} --stops {stops.name}"] {
      feet = run_command("- aperture {asked}e-2 --feet {options}", input: input)
      metres = run_command("- aperture {asked * 3048}e-6 {options}", input: input)
      expect feet.stdout == metres.stdout and feet.exit_code == metres.exit_code
    }
  })
}

fn level_curve(near: Str, far: Str) -> Curve {
  Curve.fit([
    Reading { line: 1, distance: number.read(near), aperture: 8 * one },
    Reading { line: 2, distance: number.read(far), aperture: 8 * one },
  ])
}

test "a card in feet has just the multiples in the measured range" {
  expect lines(level_curve("0.9144", "1.524"), as_metered, :full, :feet, one)
    == [Line { mark: 80, first: 3 * one, last: 5 * one }]

  narrower = level_curve("0.914400000000000001", "1.523999999999999999")
  expect lines(narrower, as_metered, :full, :feet, one)
    == [Line { mark: 80, first: 4 * one, last: 4 * one }]
  expect lines(narrower, as_metered, :full, :feet, 1)
    == [Line { mark: 80, first: 3 * one + 4, last: 5 * one - 4 }]
}

test "readings fit in feet up to 18 digits before the point" {
  expect not level_curve("0", "304800000000000000").fits(:feet)

  longest = level_curve("0", "304799999999999999.999999999999999999")
  expect longest.fits(:feet)
  expect lines(longest, as_metered, :full, :feet, 1)
    == [Line { mark: 80, first: 0, last: one * one - 4 }]
}
