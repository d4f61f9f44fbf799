// These tests run the real main, with camera settings.
import server/scenarios { run_command }
import ./command_tests/helpers { answered, distance_outside, stopped, with_tool }

test "both questions are answered at the new settings" with scenarios {
  with_tool([:studio, :iso_only], () => {
    expect run_command("studio aperture 2.5 --iso 400 --power 1/8") == answered("f/12.5672")
    expect run_command("studio aperture 1 --power 1") == answered("f/44")
    expect run_command("iso_only aperture 1 --iso 50") == answered("f/4")
    expect run_command("studio distance f/11 --power 1/8") == answered("1.5398")
    expect run_command("studio distance 44 --iso 400") == answered("1")
  })
}

test "an f-number that can't be printed is refused" with scenarios {
  with_tool(() => {
    expect run_command("- aperture 2 --iso 1 --power 1/16", input: "iso 1000000\npower 1\n1 2\n2 1")
      == stopped(1, "at these settings, the f-number would print as 0")
    expect run_command("- aperture 1 --iso 4", input: "iso 1\n1 5e17\n2 1")
      == stopped(1, "at these settings, the f-number has more than 18 digits before the point")
  })
}

test "a setting that wasn't metered is refused, and named" with scenarios {
  iso = "--iso needs the readings to have a line such as: iso 100"
  power = "--power needs the readings to have a line such as: power 1/4"
  with_tool([:iso_only], () => {
    expect run_command("iso_only aperture 2.5 --power 1/2") == stopped(1, power)
    expect run_command("iso_only distance 99 --iso 400 --power 1") == stopped(1, power)
    expect run_command("- aperture 1 --iso 100", input: "power 1\n1 8\n2 4") == stopped(1, iso)
    expect run_command("- aperture 1 --iso 100 --power 1", input: "1 8\n2 4")
      == stopped(1, "{iso}; {power}")
    expect run_command("- aperture 1 --iso 100", input: "1 8\n2 9").exit_code == 3
  })
}

test "--stops gives a lens's mark" with scenarios {
  with_tool([:studio, :iso_only], () => {
    expect run_command("studio aperture 2.5 --stops third") == answered("f/9")
    expect run_command("studio aperture 2.5 --stops full") == answered("f/8")
    expect run_command("studio aperture 5 --stops full") == answered("f/5.6")
    expect run_command("iso_only aperture 2.5 --iso 400 --stops third") == answered("f/9")
    expect run_command("studio aperture 5.1 --stops full") == distance_outside("5.1", "1 to 5")
  })
}

test "a mark is chosen from the unrounded f-number" with scenarios {
  with_tool(() => {
    // f/9.3808 is just below √88, but prints as f/9.381, which is above it.
    expect run_command("- aperture 1.6192 --stops full", input: "1 10\n2 9") == answered("f/8")

    // The curve has 64 / 3 here, and rounding that up at any place would put it above f/64.
    expect run_command("- aperture 2 --iso 900 --stops full", input: "iso 100\n0 22\n3 21")
      == answered("f/64")
  })
}

test "an f-number with no mark is refused, and never shown as if it had one" with scenarios {
  with_tool([:studio], () => {
    expect run_command("studio aperture 1 --iso 1600 --stops full")
      == stopped(1, "f/88 has no mark: it's outside f/1 to f/64")
    expect run_command("- aperture 0.999999 --stops third", input: "0 65\n1 64")
      == stopped(1, "f/64.001 has no mark: it's outside f/1 to f/64")
    expect run_command("- aperture 0.000001 --stops third", input: "0 1\n1 0.5")
      == stopped(1, "f/0.9999 has no mark: it's outside f/1 to f/64")
  })
}

test "a card has a line for each mark, in full stops by default" with scenarios {
  with_tool([:studio], () => {
    expect run_command("studio card 0.1") == answered("""
      f/22: 1 to 1.2
      f/16: 1.3 to 1.7
      f/11: 1.8 to 2.3
      f/8: 2.4 to 4.5
      f/5.6: 4.6 to 5
      """)
  })
}

test "a card takes all three options, and leaves out distances with no mark" with scenarios {
  with_tool([:studio], () => {
    expect run_command("studio card 0.5 --iso 400 --power 1 --stops third") == answered("""
      f/64: 1.5
      f/45: 2
      f/36: 2.5
      f/32: 3 to 4
      f/29: 4.5
      f/22: 5
      """)
    expect run_command("- card 1", input: "0 1.5\n4 0.5") == answered("f/1.4: 0 to 1\nf/1: 2")
  })
}

test "a card has the multiples of its step, and not steps from the first reading" with scenarios {
  with_tool(() => {
    expect run_command("- card 0.40", input: "0.9 8\n2.3 8") == answered("f/8: 1.2 to 2")
    expect run_command("- card 9", input: "0 8\n2 8") == answered("f/8: 0")
  })
}

test "the tiniest step gives each mark's exact ends" with scenarios {
  with_tool(() => {
    // The f-number is 11 less the distance, and 11 - √88 is 1.619168480353140890868…
    expect run_command("- card 1e-18", input: "0 11\n3 8")
      == answered("f/11: 0 to 1.61916848035314089\nf/8: 1.619168480353140891 to 3")

    most = "999999999999999999.999999999999999999"
    expect run_command("- card 1e-18", input: "0 8\n{most} 8") == answered("f/8: 0 to {most}")
  })
}

test "a card with no lines is refused" with scenarios {
  with_tool([:studio], () => {
    expect run_command("studio card 6") == stopped(
      1,
      "the card has no lines: no multiple of 6 from 1 to 5 has a mark from f/1 to f/64",
    )
    expect run_command("studio card 1 --iso 1000000") == stopped(
      1,
      "the card has no lines: no multiple of 1 from 1 to 5 has a mark from f/1 to f/64",
    )
  })
}
