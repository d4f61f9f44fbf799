// However a file's lines are ended and commented, the command reads the lines that an editor shows.
import unicode
import server/scenarios { run_command }
import ./helpers { answered, flat, stopped, with_tool }

test "a comment ends at a carriage return, and hides no reading after it" with scenarios {
  with_tool(() => {
    expect run_command("- aperture 2", input: "1 22 # near\r2 11\n4 5.6\n") == answered("f/11")
    expect run_command("- aperture 2", input: "# metres\r1,22\r2,11\r") == answered("f/11")
    expect run_command("- distance 8", input: "1 22\n2 8 # wall\r3 8\n4 5.6\n")
      == flat("8", "2 to 3")
    expect run_command("- aperture 3", input: "1 22\n2 8 # wall\r3 16\n4 5.6\n") == stopped(
      3,
      "the f-number rises with distance, from f/8 at 2 (line 2) to f/16 at 3 (line 3)",
    )
  })
}

test "a vertical tab or a form feed ends a line, and its comment" with scenarios {
  with_tool(() => {
    expect run_command("- aperture 2", input: "1 22\n# near\u{b}2 11\n4 5.6") == answered("f/11")
    expect run_command("- aperture 2", input: "1 22\n# near\u{b}2 11\n# far\u{c}4 5.6\n")
      == answered("f/11")
    expect run_command("- aperture 2", input: "1 22 # near\u{c}2.75 25\n4 5.6\n") == stopped(
      3,
      "the f-number rises with distance, from f/22 at 1 (line 1) to f/25 at 2.75 (line 2)",
    )

    // They do so outside a comment too, so neither can stand between two fields.
    for ending in ["\u{b}", "\u{c}"] {
      expect run_command("- aperture 2", input: "1 22{ending}2 11") == answered("f/11")
      expect run_command("- aperture 2", input: "1 22\n{ending}\n2{ending}11")
        == stopped(3, "line 4: expected a distance and an f-number, as in: 1.5 f/8")
    }
  })
}

table Ending          | characters: Str {
  lf                  | "\n"
  cr_lf               | "\r\n"
  cr                  | "\r"
  vertical_tab        | "\u{b}"
  form_feed           | "\u{c}"
  next_line           | "\u{85}"
  line_separator      | "\u{2028}"
  paragraph_separator | "\u{2029}"
}

// A list that's written by hand can miss one, so this asks Unicode's tables about every character.
test "the endings here are all of Unicode's white space that isn't a space or a tab" {
  var endings = List<Text>()
  for code in 0..=0x10ffff {
    character = Char.of(u32(code)) else continue
    if character.is_space() and character != '\t' and unicode.category(character).label != "Zs" {
      endings.push("{character}")
    }
  }

  expect Set.of(endings + ["\r\n"]) == Set.of(Ending.all.map(ending => "{ending.characters}"))
}

type Comment = words(Text) | old_reading

data Line { has_reading: Bool, comment: Comment?, ending: Ending }
type Lines = List<Line> where it.size <= 6

// The f-number halves at each line, so the curve misses any reading that's dropped.
fn aperture_on(line_number: Int) -> Int { 256 / Int(2).pow(line_number) }

fn comment_text(comment: Comment) -> Text {
  match comment {
    :words(words) => {
      var text = "# {words}"
      for ending in Ending.all { text = text.replace(ending.characters, " ") }
      text
    }
    :old_reading => "#1 999"  // This would contradict the others if it were read.
  }
}

// A reading's distance is the number of its line.
fn file_text(lines: [Line]) -> Text {
  var text = ""
  for at, line in lines {
    if line.has_reading { text.add("{at + 1} {aperture_on(at + 1)}") }
    if line.comment is some(comment) { text.add(comment_text(comment)) }

    // An empty line between a CR and an LF can't be written, since those two are one ending.
    if text.ends_with("\r") and line.ending == :lf { text.push(' ') }
    text.add(line.ending.characters)
  }

  text
}

test "every reading counts, and no comment does" (lines: Lines) with scenarios {
  input = file_text(lines) + "7 2\n8 1"
  with_tool(() => {
    for at, line in lines {
      outcome = run_command("- aperture {at + 1}", input: input)
      measured = answered("f/{aperture_on(at + 1)}")
      expect (outcome == measured) == line.has_reading
    }
  })
}

test "a message counts lines as an editor does" (lines: Lines) with scenarios {
  with_tool(() => {
    expect run_command("- aperture 1", input: file_text(lines) + "7 x")
      == stopped(3, "line {lines.size + 1}: the f-number isn't a number")
  })
}
