// Rules that compare two of the curve's answers.
part of curve

pub proof fn never_rises(curve: Curve, near: Number, far: Number) {
  require curve.nearest().distance <= near <= far <= curve.farthest().distance

  claim curve.aperture_at(near) >= curve.aperture_at(far)

  at = curve.step_holding(near)
  start = curve.readings[at].distance
  if far <= curve.readings[at + 1].distance {
    cubic.never_turns_back(curve.cubic(at), near - start, far - start)
  }
}
