import ./helpers { Sketch, lesson_of, section_of }

const head = "# Shell\ninstructor: Maya\n"

fn bad_lines(text: Str) -> List<Int> {
  _ = read(text) catch unreadable { return unreadable.problems.map(problem => Int(problem.line)) }
  []
}

test "a version is read with all of its details" {
  text =
    "\u{feff}# Shell\r\nInstructor:  Maya \r\n\r\n## Count (fast) (15min, Exercise, essential)\r\n"
      + "Needs: Pipes\n* needs: survey/, pipes\n- makes: `counts.txt`\n> Work\n> in pairs."
  var counting = section_of(
    "Count (fast)",
    15,
    gives: "counts.txt",
    needs: "Pipes, survey/, pipes",
    is_exercise: true,
    is_essential: true,
  )
  counting.notes = "Work in pairs."
  expect counting.provides == ["counts.txt"] and counting.needs == ["pipes", "survey/"]
  expect counting.needs_as_typed() == ["Pipes", "survey/", "pipes"]
  expect read(text) == Version { title: "Shell", instructor: "Maya", sections: [counting] }
}

test "a misspelled field is refused, and not taken for a note" {
  expect bad_lines("{head}## Drill (5 min)\nneed: loops") == [4]
}

test "each bad heading is reported once, on its own line" {
  heading = each(
    "## A",
    "## (5 min)",
    "## A (0 min)",
    "## A (1441 min)",
    "## A (1.5 min)",
    "## A (2 h)",
    "## A (5 min, fun)",
  )
  expect bad_lines("{head}{heading}\nneeds: loops\n{heading}") == [3, 5]
}

test "a version needs a title, an instructor and a section" {
  expect bad_lines(each("", head, "# Shell\n## A (5 min)", "instructor: Maya\n## A (5 min)")) == [1]
}

test "what's written reads back the same" (
  first: Sketch,
  rest: List<Sketch>,
  words: Text,
  is_marked: Bool,
) {
  var sections = lesson_of([first] + rest)
  sections[0].title = single_spaced("A {words}")
  sections[0].notes = single_spaced(words)
  sections[0].is_exercise = is_marked
  sections[0].is_essential = not is_marked
  version = Version { title: "Shell", instructor: "Maya", sections }
  expect read(version.text(preface: [verdict(is_marked), "## Not a section"])) == version
}

test "no text makes the reader panic" (text: Text) {
  _ = bad_lines("{head}## {text}")
  _ = bad_lines(text)
}

test "each word for a field puts its names on the right side" {
  (field, is_need) =
    each(("needs", true), ("teaches", false), ("introduces", false), ("makes", false))
  [listed] = read("{head}## A (5 min)\n- {field}: a, b\n- {field}: c").sections
    else panic("expected one section")
  names: List<Text> = ["a", "b", "c"]
  expect (if is_need { listed.needs } else { listed.provides }) == names
  expect listed.needs.size + listed.provides.size == 3
}

test "a need is refused if it has no section, or if it's written in some other way" {
  expect bad_lines("{head}needs: loops\n## A (5 min)") == [3]
  line = each("needs loops", "- requires: loops", "### needs: loops", "##B (5 min)", "# Part two")
  expect bad_lines("{head}## A (5 min)\n{line}") == [4]
}

test "a need isn't taken into a note because its line ends in an unusual way" {
  ending = each("\r", "\u{2028}")
  expect read("{head}## A (5 min)\n> In pairs.{ending}needs: loops").sections[0].needs == ["loops"]
}

test "a line above the first section is refused if it wouldn't be kept" {
  line = each("> Bring a laptop.", "# Day one", "instructor: Tomás")
  expect bad_lines("{head}{line}\n## A (5 min)") == [3]
}

type Kind = title | instructor | heading | needs | teaches | note

table Ending          | characters: Str {
  line_feed           | "\n"
  windows             | "\r\n"
  carriage_return     | "\r"
  vertical_tab        | "\u{b}"
  form_feed           | "\u{c}"
  next_line           | "\u{85}"
  line_separator      | "\u{2028}"
  paragraph_separator | "\u{2029}"
}

test "text is either refused, or has each of its lines kept as what it is" (
  lines: List<(Kind, Ending)>,
) {
  typed = lines.first_items(4)
  var text = Text(head)
  for at, (kind, ending) in typed {
    text.add(match kind {
      :title => "# w{at}"
      :instructor => "instructor: w{at}"
      :heading => "## w{at} (5 min)"
      :needs => "needs: w{at}"
      :teaches => "teaches: w{at}"
      :note => "> w{at}"
    })

    text.add(ending.characters)
  }

  kept = read("{text}## Last (5 min)") catch _ {
    // Only a line that's out of place is a reason to refuse it.
    expect typed[0].0 != :heading or typed.any(line => line.0 is :title | :instructor)
    return
  }

  expect kept.title == "Shell" and kept.instructor == "Maya"
  for at, (kind, _) in typed {
    expect kept.sections.any(listed => match kind {
      :title | :instructor => false
      :heading => listed.title == "w{at}"
      :needs => listed.needs.has("w{at}")
      :teaches => listed.provides.has("w{at}")
      :note => listed.notes.contains("w{at}")
    })
  }
}
