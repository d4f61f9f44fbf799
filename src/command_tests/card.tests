// What `card` prints, and that it agrees with `aperture --stops`.
import server/scenarios { run_command }
import ./helpers { answered, stopped, with_tool }
import ../marks { Stops }
import ./generated { Points, Small, file_text, tenths }

test "a card has a line for each mark, in full stops by default" with scenarios {
  with_tool([:studio], () => {
    expect run_command("studio card 0.1") == answered("""
      f/22: 1 to 1.2
      f/16: 1.3 to 1.7
      f/11: 1.8 to 2.3
      f/8: 2.4 to 4.5
      f/5.6: 4.6 to 5
      """)
  })
}

test "a card takes all three options, and leaves out distances with no mark" with scenarios {
  with_tool([:studio], () => {
    expect run_command("studio card 0.5 --iso 400 --power 1 --stops third") == answered("""
      f/64: 1.5
      f/45: 2
      f/36: 2.5
      f/32: 3 to 4
      f/29: 4.5
      f/22: 5
      """)
    expect run_command("- card 1", input: "0 1.5\n4 0.5") == answered("f/1.4: 0 to 1\nf/1: 2")
  })
}

test "a card has the multiples of its step, and not steps from the first reading" with scenarios {
  with_tool(() => {
    expect run_command("- card 0.40", input: "0.9 8\n2.3 8") == answered("f/8: 1.2 to 2")
    expect run_command("- card 9", input: "0 8\n2 8") == answered("f/8: 0")
  })
}

test "the tiniest step gives each mark's exact ends" with scenarios {
  with_tool(() => {
    // The f-number is 11 less the distance, and 11 - √88 is 1.619168480353140890868…
    expect run_command("- card 1e-18", input: "0 11\n3 8")
      == answered("f/11: 0 to 1.61916848035314089\nf/8: 1.619168480353140891 to 3")

    most = "999999999999999999.999999999999999999"
    expect run_command("- card 1e-18", input: "0 8\n{most} 8") == answered("f/8: 0 to {most}")
  })
}

test "a card is in feet" with scenarios {
  with_tool([:studio, :hall], () => {
    expect run_command("studio card 1 --feet")
      == answered("f/22: 4\nf/16: 5\nf/11: 6 to 7\nf/8: 8 to 14\nf/5.6: 15 to 16")
    expect run_command("hall card 2.5 --feet --power 1/8 --stops third")
      == answered("f/4: 5 to 12.5\nf/3.5: 15\nf/2.8: 17.5\nf/2: 20")
    expect run_command("- card 1e-18 --feet", input: "1 8\n5 8")
      == answered("f/8: 3.28083989501312336 to 16.404199475065616797")
  })
}

test "a card with no lines is refused" with scenarios {
  with_tool([:studio], () => {
    expect run_command("studio card 6") == stopped(
      1,
      "the card has no lines: no multiple of 6 from 1 to 5 has a mark from f/1 to f/64",
    )
    expect run_command("studio card 1 --iso 1000000") == stopped(
      1,
      "the card has no lines: no multiple of 1 from 1 to 5 has a mark from f/1 to f/64",
    )
  })
}

test "a card has just the marks that `aperture --stops` gives" (
  points: Points,
  step: Small,
  stops: Stops,
  iso: Small,
  divisor: Small,
  in_feet: Bool,
) with scenarios {
  input = file_text(points)
  (flag, per_metre) = if in_feet { (" --feet", 4) } else { ("", 1) }
  options = "--stops {stops.name} --iso {iso} --power 1/{divisor}{flag}"
  with_tool(() => {
    var distances = Map<Text, List<Text>>()
    for multiple in 0..=per_metre * points.sum(point => point.gap) / step + 1 {
      distance = tenths(multiple * step)
      outcome = run_command("- aperture {distance} {options}", input: input)
      expect outcome.exit_code <= 1
      if outcome.exit_code == 0 {
        distances.get_or_insert(outcome.stdout.trim(), []).push(distance)
      }
    }

    var expected = ""
    for mark, found in distances {
      last = if found.size > 1 { " to {found[found.size - 1]}" } else { "" }
      expected.add("{mark}: {found[0]}{last}\n")
    }

    card = run_command("- card {tenths(step)} {options}", input: input)
    expect card.stdout == expected
    expect card.exit_code == if expected == "" { 1 } else { 0 }
  })
}
