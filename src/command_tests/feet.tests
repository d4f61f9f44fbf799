// How --feet converts distances, and when it's refused. A card, a flat stretch and the measured
// range have their tests in feet beside their others.
import server/scenarios { run_command }
import ./helpers { answered, distance_outside, flat, stopped, with_tool }
import ../marks { Stops }
import ./generated { Points, Quarters, Small, file_text }

test "aperture takes feet, with any other options" with scenarios {
  with_tool([:studio, :hall], () => {
    expect run_command("studio aperture 8 --feet") == answered("f/9.097")
    expect run_command("studio aperture 6 --iso 200 --feet --stops third") == answered("f/18")
    expect run_command("hall aperture 3 --feet") == answered("f/16")
    expect run_command("hall aperture --feet 20") == answered("f/4")
  })
}

test "a distance in feet isn't rounded on its way to metres" with scenarios {
  with_tool(() => {
    // The f-number falls by 1 for each 22nd place of a metre.
    steep = "0 20000\n1e-18 10000"
    expect run_command("- aperture 1e-18 --feet", input: steep) == answered("f/16952")
    expect run_command("- aperture 2e-18 --feet --iso 4", input: "iso 1\n{steep}")
      == answered("f/27808")
    expect run_command("- distance 16952 --feet", input: steep) == answered("0.000000000000000001")
  })
}

test "distance answers in feet" with scenarios {
  with_tool([:studio, :hall], () => {
    expect run_command("studio distance f/13 --feet") == answered("5.7788")
    expect run_command("hall distance 2 --feet --power 1/8") == answered("20")
  })
}

test "a distance in feet is the nearest, unless that's outside the measured range" with scenarios {
  with_tool([:studio], () => {
    // The readings run from 3.280839… to 16.404199… feet.
    expect run_command("studio distance 22 --feet") == answered("3.2809")
    expect run_command("studio distance 21.99999 --feet") == answered("3.2809")
    expect run_command("studio distance 5.6 --feet") == answered("16.4041")
    expect run_command("studio distance 16 --feet") == answered("4.9213")
    expect run_command("studio distance 11 --feet") == answered("6.5617")

    // These run from 6.56167… to 9.84251… feet, whose nearest are 6.562 and 9.843.
    expect run_command("- distance 8 --feet", input: "2 8\n3 4") == answered("6.562")
    expect run_command("- distance 4 --feet", input: "2 8\n3 4") == answered("9.842")
  })
}

test "refusals give their distances in feet" with scenarios {
  with_tool([:studio, :hall], () => {
    expect run_command("hall aperture 2 --feet") == distance_outside("2", "3 to 20")
    expect run_command("hall aperture -4 --feet --stops full") == distance_outside("-4", "3 to 20")
    expect run_command("hall distance 8 --feet") == flat("8", "5 to 10")
    expect run_command("studio distance 8 --feet") == flat("8", "9.8425 to 11.4829")
    expect run_command("studio card 16.4042 --feet") == stopped(
      1,
      "the card has no lines: no multiple of 16.4042 from 3.2809 to 16.4041 has a mark from f/1 to f/64",
    )
  })
}

test "--feet is refused if the farthest reading has 19 digits in feet" with scenarios {
  too_far = "0 8\n304800000000000000 4\n"
  with_tool(() => {
    for question in ["aperture 0", "aperture -1", "distance 8", "card 1"] {
      expect run_command("- {question} --feet", input: too_far) == stopped(
        1,
        "--feet can't be used: in feet, the farthest reading has more than 18 digits before the point",
      )
    }

    expect run_command("- aperture 0", input: too_far) == answered("f/8")
    expect run_command("- aperture 0 --feet", input: "{too_far}1 9").exit_code == 3
    expect run_command("- aperture 0 --feet --iso 1", input: too_far)
      == stopped(1, "--iso needs the readings to have a line such as: iso 100")

    // This reading is at 999999999999999999.9999999999999999967… feet.
    expect run_command("- distance 4 --feet", input: "0 8\n304799999999999999.999999999999999999 4")
      == answered("999999999999999999.999999999999999996")
  })
}

test "a spot gets the same f-number and mark, in feet or in metres" (
  points: Points,
  asked: Quarters,
  stops: Stops,
  iso: Small,
) with scenarios {
  input = file_text(points)
  with_tool(() => {
    for options in ["--iso 4", "--iso {iso}", "--iso {iso} --stops {stops.name}"] {
      feet = run_command("- aperture {asked}e-2 --feet {options}", input: input)
      metres = run_command("- aperture {asked * 3048}e-6 {options}", input: input)
      expect feet.stdout == metres.stdout and feet.exit_code == metres.exit_code
    }
  })
}
