// Which f-numbers are refused for matching a flat stretch, and which stretch is named.
import server/scenarios { run_command }
import ./helpers { answered, aperture_outside, flat, with_tool }

test "a flat stretch is refused, and is the reason" with scenarios {
  with_tool([:no_settings], () => {
    expect run_command("no_settings distance 8.0") == flat("8", "2 to 4")
  })
}

test "a flat stretch is refused at its new f-number" with scenarios {
  with_tool([:studio], () => {
    expect run_command("studio distance 16 --iso 400") == flat("16", "3 to 3.5")
    expect run_command("studio distance 8 --iso 25").exit_code == 0
  })
}

test "the f-number that's printed along a flat stretch is refused, and no other is" with scenarios {
  with_tool([:studio], () => {
    expect run_command("studio aperture 3.25 --iso 200") == answered("f/11.3137")
    expect run_command("studio distance 11.3137 --iso 200") == flat("11.3137", "3 to 3.5")
    expect run_command("studio distance 5.6569 --power 1/8") == flat("5.6569", "3 to 3.5")
    expect run_command("studio distance 11.3137 --iso 200 --feet")
      == flat("11.3137", "9.8425 to 11.4829")

    // The stretch is at f/11.313708…, and its mark is f/11.
    expect run_command("studio distance 11.3138 --iso 200") == answered("2.996")
    expect run_command("studio distance 11.313708 --iso 200") == answered("3.5005")
    expect run_command("studio distance 11 --iso 200").exit_code == 0
  })
}

test "a flat stretch is the reason, even if it's printed outside the range" with scenarios {
  with_tool(() => {
    expect run_command("- distance f/11.3137 --iso 200", input: "iso 100\n1 16\n2 9.5\n3 8\n4.25 8")
      == flat("11.3137", "3 to 4.25")
    expect run_command("- distance 31.1127 --iso 200", input: "iso 100\n1 22\n2 22\n3 22\n4 5.6")
      == flat("31.1127", "1 to 3")
  })
}

test "of several flat stretches, the exact one is named, or else the nearest" with scenarios {
  with_tool(() => {
    dim = "iso 1000000\npower 1\n0.5 16\n1 8.4\n1.25 8.4\n3 8.2\n3.75 8.2\n5 4\n"
    expect run_command("- distance 0.0003 --iso 1 --power 1/1024", input: dim)
      == flat("0.0003", "1 to 1.25")

    // These settings divide by 10000, so f/5 to f/14 all print as f/0.001, which f/10 is exactly.
    question = "- distance 0.001 --iso 1 --power 1/100"
    for (readings, ends) in [
      ("1 14\n2 14\n3 10\n4 10", "3 to 4"),
      ("1 14\n2 14\n3.25 10\n4.75 10\n", "3.25 to 4.75"),
      ("1 14\n2 10\n3 5\n4 5", "3 to 4"),
      ("1 15\n2 15\n3 12\n4 12\n5 9\n6 9", "3 to 4"),
    ] {
      expect run_command(question, input: "iso 1000000\npower 1\n{readings}") == flat("0.001", ends)
    }
  })
}

test "f/0 doesn't match a flat stretch that's too dim to print" with scenarios {
  with_tool(() => {
    dim = "iso 1000000\npower 1\n1 2\n2 1\n3 1"
    expect run_command("- distance 0 --iso 1 --power 1/16", input: dim)
      == aperture_outside("0", "f/0.00025 to f/0.0005")
  })
}

test "a flat stretch's ends in feet stay inside the measured range too" with scenarios {
  with_tool(() => {
    ends = "1 8\n1.5 8\n3 4\n5 4"
    expect run_command("- distance 8 --feet", input: ends) == flat("8", "3.2809 to 4.9213")
    expect run_command("- distance 4 --feet", input: ends) == flat("4", "9.8425 to 16.4041")
  })
}
