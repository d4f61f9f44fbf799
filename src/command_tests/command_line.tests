// What the command line may hold, and what a mistake on it says.
import server/scenarios { run_command }
import ./helpers { answered, stopped, with_tool }

test "mistakes on the command line" with scenarios {
  with_tool([:no_settings], () => {
    expect run_command("no_settings aperture f/8") == stopped(2, "the distance isn't a number")
    expect run_command("no_settings distance nan") == stopped(2, "the f-number isn't a number")
    expect run_command("no_settings aperture 6.0000000000000000001")
      == stopped(2, "the distance has more than 18 decimal places")
    expect run_command("missing aperture 1") == stopped(2, "\"missing\": no such file or folder")
    for arguments in [
      "",
      "no_settings",
      "no_settings aperture",
      "no_settings iso 100",
      "no_settings aperture 1 2",
    ] {
      expect run_command(arguments).exit_code == 2
    }

    expect run_command("--help").stdout.contains("usage")
  })
}

test "a bad setting is a mistake on the command line, whatever the file holds" with scenarios {
  with_tool([:studio, :iso_only], () => {
    for iso in ["0", "-100", "1000001", "100.5", "auto"] {
      expect run_command("- aperture 2 --iso {iso}", input: "x")
        == stopped(2, "the ISO must be a whole number from 1 to 1000000")
    }

    for power in ["0", "0.5", "2", "1/0", "1/1025"] {
      expect run_command("iso_only distance 7 --power {power}")
        == stopped(2, "the power must be 1, or 1/N with a whole N from 1 to 1024")
    }

    expect run_command("studio aperture 2 --iso").exit_code == 2
  })
}

test "--stops has to be full or third, and isn't for distance" with scenarios {
  with_tool([:studio], () => {
    expect run_command("studio aperture 2 --stops half").exit_code == 2
    expect run_command("studio distance 11 --stops full")
      == stopped(2, "--stops can't be used with distance")
  })
}

test "a card's step has to be a number above 0" with scenarios {
  with_tool([:studio], () => {
    for step in ["0", "-0.5"] {
      expect run_command("studio card {step}") == stopped(2, "the step must be above 0")
    }

    expect run_command("studio card 1m") == stopped(2, "the step isn't a number")
    expect run_command("studio card 1e-19")
      == stopped(2, "the step has more than 18 decimal places")
  })
}

test "--feet takes no value" with scenarios {
  with_tool([:studio], () => {
    for option in ["--feet 1", "--feet=1", "--feet=true"] {
      expect run_command("studio aperture 8 {option}").exit_code == 2
    }

    expect run_command("studio aperture 8 --feet --feet") == answered("f/9.097")
  })
}

test "if an option is given twice, the last one counts" with scenarios {
  with_tool([:studio], () => {
    expect run_command("studio aperture 1 --iso 25 --iso 400") == answered("f/44")
  })
}
