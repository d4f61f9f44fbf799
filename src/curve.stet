// The curve through a set of readings, and the questions that it answers.
part proofs/curve

import ./cubic { Cubic, Step }
import ./exposure { Gain, as_metered }
import ./fraction { Fraction, whole }
import ./number { Number, one }
import ./pchip
import ./root { Root }
import ./slopes
import ./ticks { Tape, Ticks }

pub type Distance = Number where it >= 0
pub type Aperture = Number where it > 0

// `line` says where the reading was written, so that a message can name it.
pub data Reading { line: Int, distance: Distance, aperture: Aperture }

// The reading's distance, in ticks.
pub spec fn Reading.spot(self) -> Int { Tape.as_read.ticks(@distance) }

pub type Curve { pub readonly readings: List<Reading> }
  claim @readings.size >= 2
  claim is_ordered(@readings)

// Distances grow, and f-numbers fall or stay level.
pub spec fn is_ordered(readings: [Reading]) -> Bool {
  every i in 0..readings.size {
    every j in i + 1..readings.size {
      readings[i].distance < readings[j].distance and readings[i].aperture >= readings[j].aperture
    }
  }
}

// No curve that never rises can pass through both of these readings.
pub spec fn contradict(a: Reading, b: Reading) -> Bool {
  (a.distance <= b.distance and a.aperture < b.aperture)
    or (b.distance <= a.distance and b.aperture < a.aperture)
}

// No two of the readings that are nearer than `distance` contradict each other.
pub spec fn agree_before(readings: [Reading], distance: Int) -> Bool {
  every a in readings {
    every b in readings {
      if a.distance < distance and b.distance < distance { not contradict(a, b) }
    }
  }
}

pub spec fn has_point(readings: [Reading], point: Reading) -> Bool {
  any reading in readings {
    reading.distance == point.distance and reading.aperture == point.aperture
  }
}

pub type Rejection = contradiction(near: Reading, far: Reading) | too_few_distances

// The readings may come in any order. One that repeats another exactly is only kept once.
pub fn Curve.fit(readings: [Reading]) -> Curve {
  claim never panics
  claim terminates

  claim if succeeds {
    every reading in readings { has_point(result.readings, reading) }
  }

  claim if succeeds {
    every reading in result.readings { readings.has(reading) }
  }

  claim if succeeds {
    every a in readings {
      every b in readings { not contradict(a, b) }
    }
  }

  claim if fails Rejection.contradiction(near, far) {
    readings.has(near) and readings.has(far) and contradict(near, far)
  }

  // The pair is the first that's met on the way out from the flash: they're neighbors, in order,
  // and all the readings before the far one agree.
  claim if fails Rejection.contradiction(near, far) {
    near.distance <= far.distance
      and not readings.any(reading => near.distance < reading.distance < far.distance)
      and agree_before(readings, far.distance)
  }

  claim if fails Rejection.too_few_distances {
    every a in readings {
      every b in readings { a.distance == b.distance and not contradict(a, b) }
    }
  }

  sorted = readings.sorted_by(reading => reading.distance)
  var kept = List<Reading>()
  for at, far in sorted {
    invariant is_ordered(kept)
    invariant every reading in kept { sorted[..at].has(reading) }
    invariant every reading in sorted[..at] { has_point(kept, reading) }

    if kept.last() is some(near) {
      is_repeat = far.distance == near.distance
      if is_repeat and far.aperture == near.aperture { continue }
      if is_repeat or far.aperture > near.aperture { fail Rejection.contradiction(near, far) }
    }

    kept.push(far)
  }

  if kept.size < 2 { fail Rejection.too_few_distances }
  Curve { readings: kept }
}

pub type Refusal = out_of_range | flat_stretch(near: Reading, far: Reading)

// This has the sign of the reading's f-number at the new settings, less `aperture`.
pub spec fn Reading.excess(self, aperture: Int, gain: Gain) -> Int {
  root.excess(root.square_of(@aperture, 1, gain), aperture)
}

fn Reading.compare(self, aperture: Number, gain: Gain) -> Int {
  claim result == @excess(aperture, gain).sign()

  Root.of(@aperture, gain).compare(aperture)
}

pub spec fn Curve.is_beyond_readings(self, aperture: Int, gain: Gain) -> Bool {
  @readings.all(reading => reading.excess(aperture, gain) < 0)
    or @readings.all(reading => reading.excess(aperture, gain) > 0)
}

// The readings give the f-number at both of these distances, and at none outside them.
pub spec fn Curve.is_whole_stretch(
  self,
  aperture: Int,
  gain: Gain,
  near: Reading,
  far: Reading,
) -> Bool {
  @readings.has(near)
    and @readings.has(far)
    and near.distance < far.distance
    and near.excess(aperture, gain) == 0
    and far.excess(aperture, gain) == 0
    and every reading in @readings {
      if reading.excess(aperture, gain) == 0 { near.distance <= reading.distance <= far.distance }
    }
}

// A refusal gives these two readings as the ends of the measured range.
pub fn Curve.nearest(self) -> Reading {
  claim @readings.has(result)
  claim every reading in @readings {
    result.distance <= reading.distance and result.aperture >= reading.aperture
  }

  @readings[0]
}

pub fn Curve.farthest(self) -> Reading {
  claim @readings.has(result)
  claim every reading in @readings {
    result.distance >= reading.distance and result.aperture <= reading.aperture
  }

  @readings[@readings.size - 1]
}

// On this tape, no distance in the measured range has over 18 digits before the point.
pub fn Curve.fits(self, tape: Tape) -> Bool {
  claim result == (@farthest().spot() < tape.ticks(one * one))
  claim if tape is :as_read { result }

  tape.rounded_down(ticks.of(@farthest().distance), 1) < one * one
}

pub spec fn Curve.is_in_range(self, spot: Int) -> Bool {
  @nearest().spot() <= spot <= @farthest().spot()
}

fn Curve.holds(self, spot: Ticks) -> Bool {
  claim result == @is_in_range(spot.value())

  ticks.of(@nearest().distance).compare(spot) <= 0
    and ticks.of(@farthest().distance).compare(spot) >= 0
}

// Returns the step from the reading at index `at` to the next one.
fn Curve.step(self, at: Int) -> Step {
  require 0 <= at < @readings.size - 1

  near = @readings[at]
  far = @readings[at + 1]
  Step { width: far.distance - near.distance, fall: near.aperture - far.aperture }
}

// A question only needs one cubic, so they're worked out on demand.
fn Curve.cubic(self, at: Int) -> Cubic {
  require 0 <= at < @readings.size - 1

  claim never panics except ["deep recursion"]
  claim terminates
  claim result.step.width == @readings[at + 1].distance - @readings[at].distance
  claim result.step.fall == @readings[at].aperture - @readings[at + 1].aperture

  // Its tangents are PCHIP's slopes at its two readings, to within a unit across the whole step.
  claim pchip.slope_at(@readings, at).times(result.step.width).rounds_down_to(result.near)
  claim pchip.slope_at(@readings, at + 1).times(result.step.width).rounds_down_to(result.far)

  before: Step? = if at > 0 { @step(at - 1) } else { none }
  after: Step? = if at + 2 < @readings.size { @step(at + 1) } else { none }
  slopes.cubic_across(@step(at), before, after)
}

// How far a cubic that starts at `near` is above `aperture` at `spot`, at the new settings and
// with no rounding. It compares their squares, with no division, so only its sign means much.
spec fn excess(near: Reading, piece: Cubic, spot: Int, aperture: Int, gain: Gain) -> Int {
  root.excess(piece.square_at(near.aperture, spot - near.spot(), gain), aperture)
}

spec fn Curve.is_in_step(self, at: Int, spot: Int) -> Bool {
  0 <= at < @readings.size - 1 and @readings[at].spot() <= spot <= @readings[at + 1].spot()
}

// These compare the exact curve with an f-number, at a distance in the measured range.
pub spec fn Curve.is_above(self, spot: Int, aperture: Int, gain: Gain) -> Bool {
  every at in 0..@readings.size - 1 {
    if @is_in_step(at, spot) and @cubic(at) returns piece {
      excess(@readings[at], piece, spot, aperture, gain) > 0
    }
  }
}

pub spec fn Curve.is_below(self, spot: Int, aperture: Int, gain: Gain) -> Bool {
  every at in 0..@readings.size - 1 {
    if @is_in_step(at, spot) and @cubic(at) returns piece {
      excess(@readings[at], piece, spot, aperture, gain) < 0
    }
  }
}

pub fn Curve.aperture_at(self, spot: Ticks) -> Aperture {
  // It answers just when there's a reading on each side, or at that very distance.
  claim succeeds
    == (@readings.any(reading => reading.spot() <= spot.value())
      and @readings.any(reading => reading.spot() >= spot.value()))
  claim if fails { fails Refusal.out_of_range }

  // The curve passes through every reading, and overshoots none.
  claim if succeeds {
    every reading in @readings {
      (if reading.spot() <= spot.value() { result <= reading.aperture })
        and (if reading.spot() >= spot.value() { result >= reading.aperture })
    }
  }

  // Between two readings, it follows their cubic.
  claim if succeeds {
    every at in 0..@readings.size - 1 {
      if @readings[at].spot() <= spot.value() <= @readings[at + 1].spot() {
        result
          == @readings[at].aperture
            - @cubic(at).rounded_hermite(spot.value() - @readings[at].spot())
      }
    }
  }

  if not @holds(spot) { fail Refusal.out_of_range }

  at = @step_holding(spot)
  near = @readings[at]

  // Only the next step can hold the spot too, at its very start. Without this, the search is long.
  prove every other in 0..@readings.size - 1 {
    if other != at and @is_in_step(other, spot.value()) {
      other == at + 1 and spot.value() == @readings[other].spot()
    }
  }

  near.aperture - @cubic(at).fall_at(spot.sub(ticks.of(near.distance)))
}

// Returns the f-number at the new settings, with no rounding.
pub fn Curve.exact_aperture_at(self, spot: Ticks, gain: Gain) -> Root {
  claim succeeds == @is_in_range(spot.value())
  claim if fails { fails Refusal.out_of_range }
  claim if succeeds {
    step = @step_holding(spot)
    start = @readings[step]
    result.square() == @cubic(step).square_at(start.aperture, spot.value() - start.spot(), gain)
  }

  if not @holds(spot) { fail Refusal.out_of_range }

  at = @step_holding(spot)
  near = @readings[at]
  @cubic(at).exact_at(near.aperture, spot.sub(ticks.of(near.distance)), gain)
}

fn Curve.step_holding(self, spot: Ticks) -> Int {
  proved require @is_in_range(spot.value())

  claim 0 <= result < @readings.size - 1
  claim @readings[result].spot() <= spot.value() <= @readings[result + 1].spot()
  claim result == 0 or @readings[result].spot() < spot.value()

  distance = Tape.as_read.rounded_up(spot, 1)
  @readings[1..].partition_point(reading => reading.distance < distance)
}

// As far as this reading shows, `spot` could be the one distance that suits `aperture`.
spec fn is_on_right_side(reading: Reading, aperture: Int, gain: Gain, spot: Int) -> Bool {
  (if reading.excess(aperture, gain) == 0 { spot == reading.spot() })
    and (if reading.excess(aperture, gain) > 0 { spot >= reading.spot() })
    and (if reading.excess(aperture, gain) < 0 { spot < reading.spot() })
}

// Where the exact curve has an f-number. A spot is rounded down to a tick.
pub type Crossing = nowhere | spot(Ticks) | stretch(near: Reading, far: Reading)

// `aperture` is an f-number at the new settings. `stretches.single_spot` decides what's refused.
pub fn Curve.crossing(self, aperture: Number, gain: Gain = as_metered) -> Crossing {
  claim (result is :nowhere) == @is_beyond_readings(aperture, gain)
  claim if result is :stretch(near, far) { @is_whole_stretch(aperture, gain, near, far) }

  // A spot is never one of two distances at which this f-number was measured.
  claim if result is :spot(spot) {
    every reading in @readings { is_on_right_side(reading, aperture, gain, spot.value()) }
  }

  // Between two readings, the exact curve has the f-number at the spot, or passes it before the
  // next tick.
  claim if result is :spot(spot) {
    every at in 0..@readings.size - 1 {
      if @readings[at].excess(aperture, gain) > 0 > @readings[at + 1].excess(aperture, gain) {
        excess(@readings[at], @cubic(at), spot.value(), aperture, gain) >= 0
          and excess(@readings[at], @cubic(at), spot.value() + 1, aperture, gain) < 0
      }
    }
  }

  proof readings_keep_order(self, aperture, gain)
  if @nearest().compare(aperture, gain) < 0 or @farthest().compare(aperture, gain) > 0 {
    return :nowhere
  }

  // The readings from `start` up to `end` have just this f-number.
  start = @count_reaching(aperture, gain, 1)
  end = @count_reaching(aperture, gain, 0)
  match end - start {
    0 => {
      near = @readings[start - 1]
      proof cubic.ends_at_readings(@cubic(start - 1), near.aperture, aperture, gain)
      offset = @cubic(start - 1).offset_for(near.aperture, aperture, gain)
      :spot(ticks.of(near.distance).add(offset))
    }
    1 => :spot(ticks.of(@readings[start].distance))
    else => :stretch(@readings[start], @readings[end - 1])
  }
}

// Counts the readings whose comparison with `aperture` is at least `least`, which all come first.
// It searches the indexes, since with a list's own `partition_point`, a proof can't tell that a
// closure with big numbers returns.
fn Curve.count_reaching(self, aperture: Number, gain: Gain, least: Int) -> Int {
  require 0 <= least <= 1

  claim 0 <= result <= @readings.size
  claim every at in 0..@readings.size {
    (at < result) == (@readings[at].excess(aperture, gain) >= least)
  }

  proof readings_keep_order(self, aperture, gain)
  @readings.size.partition_point(at => @readings[at].compare(aperture, gain) >= least)
}
