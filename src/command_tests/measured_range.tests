// Which questions are outside the measured range, and how a refusal shows that range.
import server/scenarios { run_command }
import ./helpers { answered, aperture_outside, distance_outside, with_tool }

test "a question outside the measured range is refused, however close" with scenarios {
  with_tool([:studio, :no_settings], () => {
    expect run_command("studio aperture 5.000000000000000001")
      == distance_outside("5.000000000000000001", "1 to 5")

    for distance in ["0.999999999999999999", "6.000000000000000001", "0", "-2"] {
      expect run_command("no_settings aperture {distance}") == distance_outside(distance, "1 to 6")
    }

    for aperture in ["3.999999999999999999", "16.000000000000000001", "0"] {
      expect run_command("no_settings distance {aperture}")
        == aperture_outside(aperture, "f/4 to f/16")
    }
  })
}

test "the range that's shown is at the new settings, and leaves out what was asked" with scenarios {
  with_tool([:studio], () => {
    // The range is 7.91959… to 31.11269…
    for aperture in ["31.1127", "7.91959", "0", "-22"] {
      expect run_command("studio distance {aperture} --iso 200")
        == aperture_outside(aperture, "f/7.9196 to f/31.1126")
    }

    expect run_command("- distance 1 --iso 1000000", input: "iso 1\n1 9e17\n2 2e17")
      == aperture_outside("1", "f/200000000000000000000 to f/900000000000000000000")
  })
}

test "a range that's too narrow for an answer's places gets more" with scenarios {
  with_tool(() => {
    expect run_command("- distance 1 --iso 1", input: "iso 1000000\npower 1\n1 2\n2 1")
      == aperture_outside("1", "f/0.001 to f/0.002")
    expect run_command("- distance 1 --iso 1 --power 1/16", input: "iso 1000000\npower 1\n1 2\n2 1")
      == aperture_outside("1", "f/0.00025 to f/0.0005")

    // A level curve is at √2, between these two.
    (below, above) = ("1.414213562373095048", "1.414213562373095049")
    level = "iso 1\n1 1\n2 1"
    expect run_command("- distance {below} --iso 2", input: level)
      == aperture_outside(below, "f/{above} to f/{above}")
    expect run_command("- distance {above} --iso 2", input: level)
      == aperture_outside(above, "f/{below} to f/{below}")
  })
}

test "the range in feet is judged exactly, and is shown without what was asked" with scenarios {
  with_tool([:studio, :hall], () => {
    for distance in ["3.2808", "3.280839895013123359", "16.404199475065616798", "16.4042"] {
      expect run_command("studio aperture {distance} --feet")
        == distance_outside(distance, "3.2809 to 16.4041")
    }

    expect run_command("studio aperture 3.28083989501312336 --feet") == answered("f/22")
    expect run_command("studio aperture 16.404199475065616797 --feet") == answered("f/5.6")
    for distance in ["2.999999999999999999", "20.000000000000000001"] {
      expect run_command("hall aperture {distance} --feet") == distance_outside(distance, "3 to 20")
    }
  })
}
