// Which problem is reported, when there are several.
import server/scenarios { run_command }
import ./helpers { stopped, with_tool }

test "the first bad line is reported, ahead of any contradiction" with scenarios {
  with_tool(() => {
    expect run_command("- aperture 1", input: "1 8\n2 16\n3 x\ny 2\n")
      == stopped(3, "line 3: the f-number isn't a number")
  })
}
