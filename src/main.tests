// These tests run the real main on a simulated machine.
import server/scenarios { run_command }
import ./command_tests/helpers {
  answered, aperture_outside, distance_outside, flat, stopped, with_tool,
}

test "both questions are answered" with scenarios {
  with_tool([:no_settings], () => {
    expect run_command("no_settings aperture 1") == answered("f/16")
    expect run_command("no_settings aperture 1.5") == answered("f/10.5")
    expect run_command("no_settings aperture 3.7") == answered("f/8")
    expect run_command("no_settings distance 10.5") == answered("1.5")
    expect run_command("no_settings distance f/4") == answered("6")
  })
}

test "readings can come from standard input, as a spreadsheet saves them" with scenarios {
  with_tool(() => {
    expect run_command("- aperture 2", input: "\u{feff}3,8\r\n1,16\r\n") == answered("f/12")
  })
}

test "a comment ends at a carriage return, and hides no reading after it" with scenarios {
  with_tool(() => {
    expect run_command("- aperture 2", input: "1 22 # near\r2 11\n4 5.6\n") == answered("f/11")
    expect run_command("- aperture 2", input: "# metres\r1,22\r2,11\r") == answered("f/11")
    expect run_command("- distance 8", input: "1 22\n2 8 # wall\r3 8\n4 5.6\n")
      == flat("8", "2 to 3")
    expect run_command("- aperture 3", input: "1 22\n2 8 # wall\r3 16\n4 5.6\n") == stopped(
      3,
      "the f-number rises with distance, from f/8 at 2 (line 2) to f/16 at 3 (line 3)",
    )
  })
}

test "a vertical tab or a form feed ends a line, and its comment" with scenarios {
  with_tool(() => {
    expect run_command("- aperture 2", input: "1 22\n# near\u{b}2 11\n4 5.6") == answered("f/11")
    expect run_command("- aperture 2", input: "1 22\n# near\u{b}2 11\n# far\u{c}4 5.6\n")
      == answered("f/11")
    expect run_command("- aperture 2", input: "1 22 # near\u{c}2.75 25\n4 5.6\n") == stopped(
      3,
      "the f-number rises with distance, from f/22 at 1 (line 1) to f/25 at 2.75 (line 2)",
    )

    // They do so outside a comment too, so neither can stand between two fields.
    for ending in ["\u{b}", "\u{c}"] {
      expect run_command("- aperture 2", input: "1 22{ending}2 11") == answered("f/11")
      expect run_command("- aperture 2", input: "1 22\n{ending}\n2{ending}11")
        == stopped(3, "line 4: expected a distance and an f-number, as in: 1.5 f/8")
    }
  })
}

test "a flat stretch is refused, and is the reason" with scenarios {
  with_tool([:no_settings], () => {
    expect run_command("no_settings distance 8.0") == flat("8", "2 to 4")
  })
}

test "a question outside the measured range is refused, however close" with scenarios {
  with_tool([:no_settings], () => {
    for distance in ["0.999999999999999999", "6.000000000000000001", "0", "-2"] {
      expect run_command("no_settings aperture {distance}") == distance_outside(distance, "1 to 6")
    }

    for aperture in ["3.999999999999999999", "16.000000000000000001", "0"] {
      expect run_command("no_settings distance {aperture}")
        == aperture_outside(aperture, "f/4 to f/16")
    }
  })
}

test "readings that contradict each other are rejected, even far from the question" with scenarios {
  with_tool(() => {
    expect run_command("- aperture 1", input: "1 16\n# note\n9 5.6\n2 8\n8 4\n") == stopped(
      3,
      "the f-number rises with distance, from f/4 at 8 (line 5) to f/5.6 at 9 (line 3)",
    )
    expect run_command("- distance 16", input: "1 16\n2 8\n2.0 7.1\n")
      == stopped(3, "f/8 at 2 (line 2) and f/7.1 at 2 (line 3) disagree about one distance")
  })
}

test "a file that doesn't make a curve is rejected" with scenarios {
  with_tool(() => {
    for (input, message) in [
      ("", "a curve needs readings at two or more distances"),
      ("1 8\n1 8\n", "a curve needs readings at two or more distances"),
      ("1 16\n\n2\n", "line 3: expected a distance and an f-number, as in: 1.5 f/8"),
      ("1m 16\n", "line 1: the distance isn't a number"),
      ("1 1e18\n", "line 1: the f-number has more than 18 digits before the point"),
      ("-1 16\n", "line 1: the distance can't be negative"),
      ("1 0\n", "line 1: the f-number must be above 0"),
    ] {
      expect run_command("- aperture 1", input: input) == stopped(3, message)
    }
  })
}

test "the metered settings can be anywhere, and change no answer" with scenarios {
  with_tool(() => {
    expect run_command("- aperture 2", input: "power 1/4\n1 16\nISO,200\n3 8\n") == answered("f/12")
  })
}

test "a wrong or second line for a setting is a bad line" with scenarios {
  with_tool(() => {
    for (lines, message) in [
      ("iso 0", "line 3: the ISO must be a whole number from 1 to 1000000"),
      ("power 0.5", "line 3: the power must be 1, or 1/N with a whole N from 1 to 1024"),
      ("iso 100 200", "line 3: expected a distance and an f-number, as in: 1.5 f/8"),
      ("iso 100\npower 1\nISO 100", "line 5: the ISO was already given"),
      ("power 1\npower 1/2\n4 x", "line 4: the power was already given"),
    ] {
      expect run_command("- aperture 1", input: "1 16\n3 8\n{lines}") == stopped(3, message)
    }
  })
}

test "the first bad line is reported, ahead of any contradiction" with scenarios {
  with_tool(() => {
    expect run_command("- aperture 1", input: "1 8\n2 16\n3 x\ny 2\n")
      == stopped(3, "line 3: the f-number isn't a number")
  })
}

test "mistakes on the command line" with scenarios {
  with_tool([:no_settings], () => {
    expect run_command("no_settings aperture f/8") == stopped(2, "the distance isn't a number")
    expect run_command("no_settings distance nan") == stopped(2, "the f-number isn't a number")
    expect run_command("no_settings aperture 6.0000000000000000001")
      == stopped(2, "the distance has more than 18 decimal places")
    expect run_command("missing aperture 1") == stopped(2, "\"missing\": no such file or folder")
    for arguments in [
      "",
      "no_settings",
      "no_settings aperture",
      "no_settings iso 100",
      "no_settings aperture 1 2",
    ] {
      expect run_command(arguments).exit_code == 2
    }

    expect run_command("--help").stdout.contains("usage")
  })
}
