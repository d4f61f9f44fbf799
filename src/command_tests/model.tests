// Compares the program with PCHIP as textbooks give it, in floats, and with a plain search for
// contradictions. The models share no code with the program, and the first allows for data that
// rises, as the general method does.
import server/scenarios { run_command }
import ./helpers { answered, stopped, with_tool }
import ../curve { Curve, Reading }
import ../exposure { Iso, PowerDivisor }
import ../number
import ../ticks

fn sign(value: F64) -> Int {
  if value > 0.0 { 1 } else if value < 0.0 { -1 } else { 0 }
}

fn end_slope(h0: F64, h1: F64, secant0: F64, secant1: F64) -> F64 {
  slope = ((2.0 * h0 + h1) * secant0 - h0 * secant1) / (h0 + h1)
  if sign(slope) != sign(secant0) { return 0.0 }
  if sign(secant0) != sign(secant1) and slope.abs() > 3.0 * secant0.abs() { return 3.0 * secant0 }
  slope
}

fn slope_at(xs: [F64], ys: [F64], k: Int) -> F64 {
  h = List.filled_by(xs.size - 1, i => xs[i + 1] - xs[i])
  secants = List.filled_by(h.size, i => (ys[i + 1] - ys[i]) / h[i])
  if h.size == 1 { return secants[0] }
  if k == 0 { return end_slope(h[0], h[1], secants[0], secants[1]) }
  if k == h.size {
    return end_slope(h[k - 1], h[k - 2], secants[k - 1], secants[k - 2])
  }

  if secants[k - 1] * secants[k] <= 0.0 { return 0.0 }

  w1 = 2.0 * h[k] + h[k - 1]
  w2 = h[k] + 2.0 * h[k - 1]
  (w1 + w2) / (w1 / secants[k - 1] + w2 / secants[k])
}

fn pchip(xs: [F64], ys: [F64], x: F64) -> F64 {
  var k = 0
  while k + 2 < xs.size and xs[k + 1] < x { k += 1 }
  h = xs[k + 1] - xs[k]
  t = (x - xs[k]) / h
  (2.0 * t.powi(3) - 3.0 * t.powi(2) + 1.0) * ys[k]
    + (t.powi(3) - 2.0 * t.powi(2) + t) * h * slope_at(xs, ys, k)
    + (3.0 * t.powi(2) - 2.0 * t.powi(3)) * ys[k + 1]
    + (t.powi(3) - t.powi(2)) * h * slope_at(xs, ys, k + 1)
}

// How a reading differs from the one before it. A gap with no fall makes a flat stretch.
data Gap { width: u8, fall: u8? }

// Quarters, and the questions' 256ths of them, are exact as floats and as decimals.
fn points(first: Gap, rest: [Gap]) -> (List<F64>, List<F64>) {
  gaps = [first] + rest
  var xs: List<F64> = [0.5]
  var ys: List<F64> = [1.0 + F64(gaps.sum(gap => Int(gap.fall else 0))) / 4.0]
  for at, gap in gaps {
    xs.push(xs[at] + (F64(gap.width) + 1.0) / 4.0)
    ys.push(ys[at] - F64(gap.fall else 0) / 4.0)
  }

  (xs, ys)
}

// Returns a value in one of the column's intervals.
fn pick(column: [F64], interval: u8, share: u8) -> F64 {
  at = Int(interval) % (column.size - 1)
  column[at] + (column[at + 1] - column[at]) * F64(share) / 256.0
}

// The readings are written farthest first, so that the program has to sort them.
fn file_text(xs: [F64], ys: [F64]) -> Text {
  List.filled_by(xs.size, at => "{xs[at]} {ys[at]}").reversed().join("\n")
}

fn float(text: Str) -> F64 { text.trim().to_float() else panic("not a number: {text}") }

test "the curve is PCHIP's, before rounding" (
  first: Gap,
  rest: List<Gap>,
  interval: u8,
  share: u8,
) {
  (xs, ys) = points(first, rest)
  fitted = Curve.fit(List.filled_by(xs.size, at => Reading {
    line: at + 1,
    distance: number.read("{xs[at]}"),
    aperture: number.read("{ys[at]}"),
  }))

  x = pick(xs, interval, share)
  expect (
    float(number.text(fitted.aperture_at(ticks.of(number.read("{x}"))))) - pchip(xs, ys, x)
  ).abs() < 1e-10
}

// Half of the coarsest place that's printed, and a little for the model's own rounding.
const printing_error = 0.0005 + 1e-10

test "the command prints the model's f-number" (
  first: Gap,
  rest: List<Gap>,
  interval: u8,
  share: u8,
) with scenarios {
  (xs, ys) = points(first, rest)
  x = pick(xs, interval, share)
  with_tool(() => {
    outcome = run_command("- aperture {x}", input: file_text(xs, ys))
    expect outcome.exit_code == 0
    expect (float(outcome.stdout.trim_prefix("f/")) - pchip(xs, ys, x)).abs() <= printing_error
  })
}

test "the command prints the model's distance, or its flat stretch" (
  first: Gap,
  rest: List<Gap>,
  interval: u8,
  share: u8,
) with scenarios {
  (xs, ys) = points(first, rest)
  y = pick(ys, interval, share)
  with_tool(() => {
    outcome = run_command("- distance {y}", input: file_text(xs, ys))
    if ys.find(y) is some(near) and ys.find_last(y) is some(far) and near < far {
      expect outcome.exit_code == 1 and outcome.stdout == ""
      expect outcome.stderr.ends_with("flat from {xs[near]} to {xs[far]}\n")
    } else {
      expect outcome.exit_code == 0
      x = float(outcome.stdout)
      expect pchip(xs, ys, max(x - printing_error, xs[0])) >= y
      expect pchip(xs, ys, min(x + printing_error, xs[xs.size - 1])) <= y
    }
  })
}

const foot = 0.3048

test "in feet, the command prints the model's f-number" (
  first: Gap,
  rest: List<Gap>,
  interval: u8,
  share: u8,
) with scenarios {
  (xs, ys) = points(first, rest)

  // Floats can't say which side of a reading a distance is on, so this one is well inside its step.
  at = Int(interval) % (xs.size - 1)
  x = xs[at] + (xs[at + 1] - xs[at]) * (F64(share) + 0.5) / 256.0
  with_tool(() => {
    outcome = run_command("- aperture {(x / foot).to_fixed(18)} --feet", input: file_text(xs, ys))
    expect outcome.exit_code == 0
    expect (float(outcome.stdout.trim_prefix("f/")) - pchip(xs, ys, x)).abs() <= printing_error
  })
}

test "in feet, the command prints the model's distance, or its flat stretch" (
  first: Gap,
  rest: List<Gap>,
  interval: u8,
  share: u8,
) with scenarios {
  (xs, ys) = points(first, rest)
  y = pick(ys, interval, share)
  with_tool(() => {
    outcome = run_command("- distance {y} --feet", input: file_text(xs, ys))
    if ys.find(y) is some(near) and ys.find_last(y) is some(far) and near < far {
      expect outcome.exit_code == 1 and outcome.stdout == ""
      [.., from, _, to] = outcome.stderr.words().list() else panic("no stretch is named")
      expect (float(from) - xs[near] / foot).abs() <= printing_error
      expect (float(to) - xs[far] / foot).abs() <= printing_error
    } else {
      expect outcome.exit_code == 0
      feet = float(outcome.stdout)
      expect pchip(xs, ys, max((feet - printing_error) * foot, xs[0])) >= y
      expect pchip(xs, ys, min((feet + printing_error) * foot, xs[xs.size - 1])) <= y
    }
  })
}

// The ISO and the N of the power, as they were metered and as they'll be shot.
data Shoot { metered_iso: Iso, metered_divisor: PowerDivisor, iso: Iso, divisor: PowerDivisor }

fn Shoot.lines(self) -> Text { "\niso {@metered_iso}\npower 1/{@metered_divisor}" }

fn Shoot.options(self) -> Text { "--iso {@iso} --power 1/{@divisor}" }

fn Shoot.factor(self) -> F64 {
  power = 1.0 / F64(@divisor)
  metered_power = 1.0 / F64(@metered_divisor)
  (F64(@iso) / F64(@metered_iso) * (power / metered_power)).sqrt()
}

test "at new settings, the command prints the model's f-number, unless that's 0" (
  first: Gap,
  rest: List<Gap>,
  interval: u8,
  share: u8,
  shoot: Shoot,
) with scenarios {
  (xs, ys) = points(first, rest)
  x = pick(xs, interval, share)
  with_tool(() => {
    outcome =
      run_command("- aperture {x} {shoot.options()}", input: file_text(xs, ys) + shoot.lines())
    is_refused = outcome.exit_code == 1 and outcome.stderr.contains("would print as 0")
    printed = if is_refused { 0.0 } else { float(outcome.stdout.trim_prefix("f/")) }
    expect is_refused or printed > 0.0

    // The model's own rounding grows with the factor.
    expect (printed - shoot.factor() * pchip(xs, ys, x)).abs() <= 0.0005 + 1e-10 * shoot.factor()
  })
}

test "at new settings, the command prints the model's distance, or its flat stretch" (
  first: Gap,
  rest: List<Gap>,
  interval: u8,
  share: u8,
  shoot: Shoot,
) with scenarios {
  (xs, ys) = points(first, rest)
  y = pick(ys, interval, share)

  // Floats can't say which side of a reading this would be. curve.tests has those cases.
  if ys.has(y) { return }

  asked = (y * shoot.factor()).to_fixed(18)
  input = file_text(xs, ys) + shoot.lines()
  with_tool(() => {
    outcome = run_command("- distance {asked} {shoot.options()}", input: input)

    // In dim light, it can be just what's printed along a flat stretch that's close by.
    var stretch = ""
    for near, level in ys {
      far = ys.find_last(level) else panic("it's one of them")
      if near == far or (level - y).abs() * shoot.factor() > printing_error { continue }

      printed = run_command("- aperture {xs[near]} {shoot.options()}", input: input)
      if printed.stdout == "f/{asked.without_trailing_zeros()}\n" {
        stretch = "flat from {xs[near]} to {xs[far]}\n"
        break
      }
    }

    expect outcome.exit_code == if stretch == "" { 0 } else { 1 }
    expect outcome.stderr.ends_with(stretch)
    if stretch != "" { return }

    x = float(outcome.stdout)
    expect pchip(xs, ys, max(x - printing_error, xs[0])) >= y
    expect pchip(xs, ys, min(x + printing_error, xs[xs.size - 1])) <= y
  })
}

// With so few values, a file often has repeats, flat stretches and several contradictions.
type Small = Int where 1 <= it <= 4
data Point { distance: Small, aperture: Small }
type SmallFile = List<Point> where it.size <= 6

fn point_text(file: [Point], at: Int) -> Text {
  "f/{file[at].aperture} at {file[at].distance} (line {at + 1})"
}

// Walks out from the flash, and compares each reading with all those that it has passed.
fn rejection(file: [Point]) -> Text? {
  var passed = List<Int>()
  for distance in 1..=4 {
    for at, point in file {
      if point.distance != distance or passed.any(other => file[other] == point) { continue }

      far = point_text(file, at)
      if passed.first_where(other => file[other].distance == distance) is some(near) {
        return "{point_text(file, near)} and {far} disagree about one distance"
      }

      if passed.last_where(other => file[other].aperture < point.aperture) is some(near) {
        return "the f-number rises with distance, from {point_text(file, near)} to {far}"
      }

      passed.push(at)
    }
  }

  if passed.size < 2 { "a curve needs readings at two or more distances" } else { none }
}

test "the command rejects the files that the model does, and names the same lines" (file: SmallFile)
    with scenarios {
  input = file.map(point => "{point.distance} {point.aperture}\n").join("")
  with_tool(() => {
    if rejection(file) is some(message) {
      expect run_command("- aperture 1", input: input) == stopped(3, message)
    } else {
      for point in file {
        expect run_command("- aperture {point.distance}", input: input)
          == answered("f/{point.aperture}")
      }
    }
  })
}
