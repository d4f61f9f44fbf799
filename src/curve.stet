// The curve through a set of readings, and the questions that it answers.
import ./number { Number }

pub type Distance = Number where it >= 0
pub type Aperture = Number where it > 0

// `line` says where the reading was written, so that a message can name it.
pub data Reading { line: Int, distance: Distance, aperture: Aperture }

pub type Curve { pub readonly readings: List<Reading> }
  claim @readings.size >= 2
  claim is_ordered(@readings)

// Distances grow, and f-numbers fall or stay level.
pub spec fn is_ordered(readings: [Reading]) -> Bool {
  every i in 0..readings.size {
    every j in i + 1..readings.size {
      readings[i].distance < readings[j].distance and readings[i].aperture >= readings[j].aperture
    }
  }
}

// No curve that never rises can pass through both of these readings.
pub spec fn contradict(a: Reading, b: Reading) -> Bool {
  (a.distance <= b.distance and a.aperture < b.aperture)
    or (b.distance <= a.distance and b.aperture < a.aperture)
}

pub spec fn has_point(readings: [Reading], point: Reading) -> Bool {
  any reading in readings {
    reading.distance == point.distance and reading.aperture == point.aperture
  }
}

pub type Rejection = contradiction(near: Reading, far: Reading) | too_few_distances

// The readings may come in any order. One that repeats another exactly is only kept once.
pub fn Curve.fit(readings: [Reading]) -> Curve {
  claim if succeeds {
    every reading in readings { has_point(result.readings, reading) }
  }

  claim if succeeds {
    every reading in result.readings { readings.has(reading) }
  }

  claim if succeeds {
    every a in readings {
      every b in readings { not contradict(a, b) }
    }
  }

  claim if fails Rejection.contradiction(near, far) {
    readings.has(near) and readings.has(far) and contradict(near, far)
  }

  claim if fails Rejection.too_few_distances {
    every a in readings {
      every b in readings { a.distance == b.distance }
    }
  }

  sorted = readings.sorted_by(reading => reading.distance)
  var kept = List<Reading>()
  for at, far in sorted {
    invariant is_ordered(kept)
    invariant every reading in kept { sorted[..at].has(reading) }
    invariant every reading in sorted[..at] { has_point(kept, reading) }

    if kept.last() is some(near) {
      is_repeat = far.distance == near.distance
      if is_repeat and far.aperture == near.aperture { continue }
      if is_repeat or far.aperture > near.aperture { fail Rejection.contradiction(near, far) }
    }

    kept.push(far)
  }

  if kept.size < 2 { fail Rejection.too_few_distances }
  Curve { readings: kept }
}
