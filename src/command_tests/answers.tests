// What `aperture` and `distance` answer, with no options.
import server/scenarios { run_command }
import ./helpers { answered, with_tool }

test "both questions are answered" with scenarios {
  with_tool([:no_settings], () => {
    expect run_command("no_settings aperture 1") == answered("f/16")
    expect run_command("no_settings aperture 1.5") == answered("f/10.5")
    expect run_command("no_settings aperture 3.7") == answered("f/8")
    expect run_command("no_settings distance 10.5") == answered("1.5")
    expect run_command("no_settings distance f/4") == answered("6")
  })
}

test "at 18 places, a distance is rounded down" with scenarios {
  input = "0 8\n1 5\n1.000000000000001 4.999999999999997\n"
  with_tool(() => {
    expect run_command("- distance 6", input: input) == answered("0.666666666666666666")
  })
}

test "the first questions in README.md get the answers that it shows" with scenarios {
  with_tool([:studio], () => {
    expect run_command("studio aperture 2.5") == answered("f/8.8864")
    expect run_command("studio distance f/13") == answered("1.7614")
  })
}
