import ./curve_helpers { fit }

fn range(near: Str, far: Str) -> DistanceRange {
  DistanceRange { near: number.read(near), far: number.read(far) }
}

test "in feet, the measured range is rounded inward, and a flat stretch stays within it" {
  // These are 3.280839… and 16.404199… feet.
  level = fit(["1 8", "1.5 8", "5 8"])
  expect distance_range(level, :feet) == range("3.2809", "16.4041")
  expect stretch_ends(level, level.nearest(), level.farthest(), :feet) == range("3.2809", "16.4041")
  expect distance_range(fit(["0 8", "0.9144 4"]), :feet) == range("0", "3")
  expect distance_range(fit(["1e-18 8", "2e-18 4"]), :feet) == range("4e-18", "6e-18")
}
