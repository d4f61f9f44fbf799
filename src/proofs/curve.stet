// Rules that compare two of the curve's answers.
part of curve

pub proof fn never_rises(curve: Curve, near: Number, far: Number) {
  require curve.nearest().distance <= near <= far <= curve.farthest().distance

  claim curve.aperture_at(near) >= curve.aperture_at(far)

  at = curve.step_holding(near)
  start = curve.readings[at].distance
  if far <= curve.readings[at + 1].distance {
    cubic.never_turns_back(curve.cubic(at), near - start, far - start)
  }
}

// An f-number that's answered suits no other distance.
pub proof fn crosses_once(curve: Curve, aperture: Number, gain: Gain, distance: Number) {
  require curve.distance_for(aperture, gain) succeeds

  claim if distance < curve.distance_for(aperture, gain) {
    curve.is_above(distance, aperture, gain)
  }

  claim if distance > curve.distance_for(aperture, gain) {
    curve.is_below(distance, aperture, gain)
  }

  answer = curve.distance_for(aperture, gain)
  prove every at in 0..curve.readings.size - 1 {
    if curve.is_in_step(at, distance) and curve.cubic(at) returns piece {
      (if distance < answer {
        excess(curve.readings[at], piece, distance, aperture, gain) > 0
      })
        and (if distance > answer {
          excess(curve.readings[at], piece, distance, aperture, gain) < 0
        })
    }
  } by {
    if curve.is_in_step(at, distance) and curve.cubic(at) returns piece {
      near = curve.readings[at]
      crosses_once_in_step(near, curve.readings[at + 1], piece, aperture, gain, answer, distance)
    }
  }
}

proof fn crosses_once_in_step(
  near: Reading,
  far: Reading,
  piece: Cubic,
  aperture: Int,
  gain: Gain,
  answer: Int,
  distance: Int,
) {
  require piece.step.width == far.distance - near.distance
  require piece.step.fall == near.aperture - far.aperture
  require near.distance <= distance <= far.distance

  // These are what `distance_for` claims of its answer.
  require is_on_right_side(near, aperture, gain, answer),
    is_on_right_side(far, aperture, gain, answer)
  require if near.excess(aperture, gain) > 0 > far.excess(aperture, gain) {
    excess(near, piece, answer, aperture, gain) >= 0
      and excess(near, piece, answer + 1, aperture, gain) < 0
  }

  claim if distance < answer { excess(near, piece, distance, aperture, gain) > 0 }
  claim if distance > answer { excess(near, piece, distance, aperture, gain) < 0 }

  offset = distance - near.distance
  cubic.ends_at_readings(piece, near.aperture, aperture, gain)
  if not near.excess(aperture, gain) > 0 > far.excess(aperture, gain) {
    cubic.falls_at_any_gain(piece, near.aperture, 0, offset, aperture, gain)
    cubic.falls_at_any_gain(piece, near.aperture, offset, piece.step.width, aperture, gain)
  } else if distance < answer {
    cubic.falls_at_any_gain(piece, near.aperture, offset, answer - near.distance, aperture, gain)
  } else if distance > answer {
    cubic.falls_at_any_gain(
      piece,
      near.aperture,
      answer + 1 - near.distance,
      offset,
      aperture,
      gain,
    )
  }
}

proof fn readings_keep_order(curve: Curve, aperture: Int, gain: Gain) {
  claim every i in 0..curve.readings.size {
    every j in i + 1..curve.readings.size {
      curve.readings[i].excess(aperture, gain) >= curve.readings[j].excess(aperture, gain)
    }
  } by {
    root.excess_grows(curve.readings[j].aperture, curve.readings[i].aperture, 1, gain, aperture)
  }
}
