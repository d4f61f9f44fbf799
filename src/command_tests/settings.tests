// What --iso and --power do to an answer, and when they're refused.
import server/scenarios { run_command }
import ./helpers { answered, stopped, with_tool }
import ./generated { Points, Quarters, Small, file_text, tenths }

test "both questions are answered at the new settings" with scenarios {
  with_tool([:studio, :iso_only], () => {
    expect run_command("studio aperture 2.5 --iso 400 --power 1/8") == answered("f/12.5672")
    expect run_command("studio aperture 1 --power 1") == answered("f/44")
    expect run_command("iso_only aperture 1 --iso 50") == answered("f/4")
    expect run_command("studio distance f/11 --power 1/8") == answered("1.5398")
    expect run_command("studio distance 44 --iso 400") == answered("1")
  })
}

test "an f-number that can't be printed is refused" with scenarios {
  with_tool(() => {
    expect run_command("- aperture 2 --iso 1 --power 1/16", input: "iso 1000000\npower 1\n1 2\n2 1")
      == stopped(1, "at these settings, the f-number would print as 0")
    expect run_command("- aperture 1 --iso 4", input: "iso 1\n1 5e17\n2 1")
      == stopped(1, "at these settings, the f-number has more than 18 digits before the point")
  })
}

test "a setting that wasn't metered is refused, and named" with scenarios {
  iso = "--iso needs the readings to have a line such as: iso 100"
  power = "--power needs the readings to have a line such as: power 1/4"
  with_tool([:iso_only], () => {
    expect run_command("iso_only aperture 2.5 --power 1/2") == stopped(1, power)
    expect run_command("iso_only distance 99 --iso 400 --power 1") == stopped(1, power)
    expect run_command("- aperture 1 --iso 100", input: "power 1\n1 8\n2 4") == stopped(1, iso)
    expect run_command("- aperture 1 --iso 100 --power 1", input: "1 8\n2 4")
      == stopped(1, "{iso}; {power}")
    expect run_command("- aperture 1 --iso 100", input: "1 8\n2 9").exit_code == 3
  })
}

test "settings that cancel out change no answer or refusal" (
  points: Points,
  asked: Quarters,
  iso: Small,
  factor: Small,
) with scenarios {
  input = file_text(points)
  with_tool(() => {
    for question in [
      "aperture {tenths(asked % 20)}",
      "aperture {tenths(asked % 20)} --stops third",
      "distance {F64(asked) / 4.0}",
      "card 0.1",
    ] {
      power = "--power 1/{4 * factor}"
      expect run_command("- {question} --iso {4 * factor} {power}", input: input)
        == run_command("- {question}", input: input)
      expect run_command("- {question} --iso {iso * factor} {power}", input: input)
        == run_command("- {question} --iso {iso}", input: input)
    }
  })
}
