// Which of a lens's marks `aperture --stops` gives.
import server/scenarios { run_command }
import ./helpers { answered, distance_outside, stopped, with_tool }

test "--stops gives a lens's mark" with scenarios {
  with_tool([:studio, :iso_only], () => {
    expect run_command("studio aperture 2.5 --stops third") == answered("f/9")
    expect run_command("studio aperture 2.5 --stops full") == answered("f/8")
    expect run_command("studio aperture 5 --stops full") == answered("f/5.6")
    expect run_command("iso_only aperture 2.5 --iso 400 --stops third") == answered("f/9")
    expect run_command("studio aperture 5.1 --stops full") == distance_outside("5.1", "1 to 5")
  })
}

test "a mark is chosen from the unrounded f-number" with scenarios {
  with_tool(() => {
    // f/9.3808 is just below √88, but prints as f/9.381, which is above it.
    expect run_command("- aperture 1.6192 --stops full", input: "1 10\n2 9") == answered("f/8")

    // The curve has 64 / 3 here, and rounding that up at any place would put it above f/64.
    expect run_command("- aperture 2 --iso 900 --stops full", input: "iso 100\n0 22\n3 21")
      == answered("f/64")
  })
}

test "an f-number with no mark is refused, and never shown as if it had one" with scenarios {
  with_tool([:studio], () => {
    expect run_command("studio aperture 1 --iso 1600 --stops full")
      == stopped(1, "f/88 has no mark: it's outside f/1 to f/64")
    expect run_command("- aperture 0.999999 --stops third", input: "0 65\n1 64")
      == stopped(1, "f/64.001 has no mark: it's outside f/1 to f/64")
    expect run_command("- aperture 0.000001 --stops third", input: "0 1\n1 0.5")
      == stopped(1, "f/0.9999 has no mark: it's outside f/1 to f/64")
  })
}
