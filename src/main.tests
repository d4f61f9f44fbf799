// These tests run the real main on a simulated machine.
import server/scenarios { run_command }
import ./command_tests/helpers { answered, aperture_outside, distance_outside, flat, with_tool }

test "both questions are answered" with scenarios {
  with_tool([:no_settings], () => {
    expect run_command("no_settings aperture 1") == answered("f/16")
    expect run_command("no_settings aperture 1.5") == answered("f/10.5")
    expect run_command("no_settings aperture 3.7") == answered("f/8")
    expect run_command("no_settings distance 10.5") == answered("1.5")
    expect run_command("no_settings distance f/4") == answered("6")
  })
}

test "a flat stretch is refused, and is the reason" with scenarios {
  with_tool([:no_settings], () => {
    expect run_command("no_settings distance 8.0") == flat("8", "2 to 4")
  })
}

test "a question outside the measured range is refused, however close" with scenarios {
  with_tool([:no_settings], () => {
    for distance in ["0.999999999999999999", "6.000000000000000001", "0", "-2"] {
      expect run_command("no_settings aperture {distance}") == distance_outside(distance, "1 to 6")
    }

    for aperture in ["3.999999999999999999", "16.000000000000000001", "0"] {
      expect run_command("no_settings distance {aperture}")
        == aperture_outside(aperture, "f/4 to f/16")
    }
  })
}
