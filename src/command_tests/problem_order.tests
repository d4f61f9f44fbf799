// Which problem is reported, when there are several.
import server/scenarios { run_command }
import ./helpers { distance_outside, stopped, with_tool }

test "the first bad line is reported, ahead of any contradiction" with scenarios {
  with_tool(() => {
    expect run_command("- aperture 1", input: "1 8\n2 16\n3 x\ny 2\n")
      == stopped(3, "line 3: the f-number isn't a number")
  })
}

test "a mistake on the command line, then the readings, a setting, feet, and the question"
    with scenarios {
  twice = "1 16\n2 8\n2.0 7.1\n"
  too_far = "0 8\n304800000000000000 4\n"
  with_tool(() => {
    expect run_command("missing card 0") == stopped(2, "the step must be above 0")
    expect run_command("- card 0", input: twice) == stopped(2, "the step must be above 0")
    expect run_command("- aperture 1 --iso 200", input: twice)
      == stopped(3, "f/8 at 2 (line 2) and f/7.1 at 2 (line 3) disagree about one distance")
    expect run_command("- aperture -1 --feet --power 1/2", input: too_far)
      == stopped(1, "--power needs the readings to have a line such as: power 1/4")
    expect run_command("- aperture -1 --feet", input: too_far) == stopped(
      1,
      "--feet can't be used: in feet, the farthest reading has more than 18 digits before the point",
    )
    expect run_command("- aperture -1", input: too_far)
      == distance_outside("-1", "0 to 304800000000000000")
  })
}

test "on the command line, --stops comes first, then the question, --iso and --power"
    with scenarios {
  with_tool(() => {
    for (question, message) in [
      ("distance x --stops full", "--stops can't be used with distance"),
      ("distance x", "the f-number isn't a number"),
      ("aperture x", "the distance isn't a number"),
      ("card 0", "the step must be above 0"),
      ("card 1", "the ISO must be a whole number from 1 to 1000000"),
    ] {
      expect run_command("- {question} --power 0 --iso 0") == stopped(2, message)
    }
  })
}
