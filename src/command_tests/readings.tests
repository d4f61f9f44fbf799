// Which files of readings are accepted, and what a rejection says.
import server/scenarios { run_command }
import ./helpers { answered, stopped, with_tool }

test "readings can come from standard input, as a spreadsheet saves them" with scenarios {
  with_tool(() => {
    expect run_command("- aperture 2", input: "\u{feff}3,8\r\n1,16\r\n") == answered("f/12")
  })
}

test "the metered settings can be anywhere, and change no answer" with scenarios {
  with_tool(() => {
    expect run_command("- aperture 2", input: "power 1/4\n1 16\nISO,200\n3 8\n") == answered("f/12")
  })
}

test "readings that contradict each other are rejected, even far from the question" with scenarios {
  with_tool(() => {
    expect run_command("- aperture 1", input: "1 16\n# note\n9 5.6\n2 8\n8 4\n") == stopped(
      3,
      "the f-number rises with distance, from f/4 at 8 (line 5) to f/5.6 at 9 (line 3)",
    )
    expect run_command("- distance 16", input: "1 16\n2 8\n2.0 7.1\n")
      == stopped(3, "f/8 at 2 (line 2) and f/7.1 at 2 (line 3) disagree about one distance")
  })
}

test "a file that doesn't make a curve is rejected" with scenarios {
  with_tool(() => {
    for (input, message) in [
      ("", "a curve needs readings at two or more distances"),
      ("1 8\n1 8\n", "a curve needs readings at two or more distances"),
      ("1 16\n\n2\n", "line 3: expected a distance and an f-number, as in: 1.5 f/8"),
      ("1m 16\n", "line 1: the distance isn't a number"),
      ("1 1e18\n", "line 1: the f-number has more than 18 digits before the point"),
      ("-1 16\n", "line 1: the distance can't be negative"),
      ("1 0\n", "line 1: the f-number must be above 0"),
    ] {
      expect run_command("- aperture 1", input: input) == stopped(3, message)
    }
  })
}

test "a wrong or second line for a setting is a bad line" with scenarios {
  with_tool(() => {
    for (lines, message) in [
      ("iso 0", "line 3: the ISO must be a whole number from 1 to 1000000"),
      ("power 0.5", "line 3: the power must be 1, or 1/N with a whole N from 1 to 1024"),
      ("iso 100 200", "line 3: expected a distance and an f-number, as in: 1.5 f/8"),
      ("iso 100\npower 1\nISO 100", "line 5: the ISO was already given"),
      ("power 1\npower 1/2\n4 x", "line 4: the power was already given"),
    ] {
      expect run_command("- aperture 1", input: "1 16\n3 8\n{lines}") == stopped(3, message)
    }
  })
}

test "rejected readings are still quoted in metres" with scenarios {
  with_tool(() => {
    expect run_command("- aperture 4 --feet", input: "1 22\n1.75 16\n2.25 18\n") == stopped(
      3,
      "the f-number rises with distance, from f/16 at 1.75 (line 2) to f/18 at 2.25 (line 3)",
    )
  })
}

test "readings can be in any order, repeated, and each in a layout of its own" with scenarios {
  input = "4, f/5.6\r\n1 22\r\n\r\n2.0 11 # bounce\r\n1 22\r\n"
  with_tool(() => {
    expect run_command("- aperture 1.5", input: input) == answered("f/15.3603")
  })
}
