// One instructor's version of the lesson, and the Markdown that it's written in:
//
//     # The Unix Shell
//     instructor: Maya
//
//     ## Count the owls (15 min, exercise)
//     - needs: pipes, survey/
//     - makes: counts.txt
//     > Work in pairs.
//
// A line that isn't understood is refused. If a misspelled "needs" were taken for a note, the
// lesson could be called ready when it isn't. A line that wouldn't be kept is refused too, since
// Apply writes over what was typed.
import unicode
import ./section { Minutes, Section, is_file, key_of, names_in, single_spaced }

pub data Version { title: Text, instructor: Text, sections: List<Section> }

// Lines count from 1.
pub data Problem { line: Size, message: Text }
pub data Unreadable { problems: List<Problem> }

type BadLine { message: Text }

pub fn read(text: Str) -> Version {
  var version = Version { title: "", instructor: "", sections: [] }
  var problems = List<Problem>(), is_handout = false
  for index, line in (text.strip_prefix("\u{feff}") else text).lines() {
    {
      for piece in unicode.split_where(line, is_line_break) {
        version.read_line(unicode.trim(piece), edit is_handout)
      }
    } catch bad {
      problems.push(Problem { line: index + 1, message: bad.message })
    }
  }

  if problems.is_empty() and version.lack() is some(message) {
    problems.push(Problem { line: 1, message })
  }

  if not problems.is_empty() { fail Unreadable { problems } }
  version
}

// Word processors end lines with these, as well as with a line feed.
fn is_line_break(c: Char) -> Bool {
  c is '\r' | '\u{b}' | '\u{c}' | '\u{85}' | '\u{2028}' | '\u{2029}'
}

fn Version.lack(self) -> Text? {
  if @title.is_empty() {
    return "Begin with the lesson’s title, as in “# The Unix Shell”."
  }

  if @instructor.is_empty() {
    return "Say whose version this is, as in “instructor: Maya”."
  }

  if @sections.is_empty() { return "Add a section, as in “## Loops (30 min)”." }
  none
}

fn Version.read_line(edit self, line: Str, edit is_handout: Bool) {
  if line.is_empty() { return }

  if line.strip_prefix("## ") is some(heading) {
    // The section is opened first, so that a bad heading doesn't spoil the lines below it too.
    @sections.push(Section("", 1))
    @sections[@sections.size - 1] = read_heading(heading)
  } else if line.strip_prefix("# ") is some(title) and @sections.is_empty() {
    if not @title.is_empty() { fail BadLine { message: "The lesson already has a title." } }
    @title = single_spaced(title)
  } else if edit @sections.last() is some(last) {
    read_detail(edit last, line)
  } else if field_in(line) is some(("instructor", name)) {
    if not @instructor.is_empty() { fail BadLine { message: "Put the instructors on one line." } }
    @instructor = single_spaced(name)
  } else if line.strip_prefix(">") is some(note) {
    // A handout's times and cuts are worked out afresh, so they're passed over.
    if note.trim() == verdict(true) or note.trim() == verdict(false) { is_handout = true }
    if not is_handout {
      fail BadLine { message: "Move this note below a section’s heading." }
    }
  } else {
    fail BadLine { message: "Expected “# Title”, “instructor: Name” or “## Section (20 min)”." }
  }
}

fn read_heading(heading: Str) -> Section {
  (title, bracket) = heading.cut_last('(')
  details = bracket?.strip_suffix(")")
    else fail BadLine { message: "End the heading with its minutes, as in “## Loops (30 min)”." }
  if single_spaced(title).is_empty() { fail BadLine { message: "Give the section a title." } }

  (length, marks) = details.cut(',')
  var made = Section(single_spaced(title), read_minutes(length))
  for mark in names_in(marks else "").map(name => key_of(name)) {
    match mark {
      "exercise" => made.is_exercise = true
      "essential" => made.is_essential = true
      else => fail BadLine { message: "“{mark}” should be “exercise” or “essential”." }
    }
  }

  made
}

fn read_minutes(length: Str) -> Minutes {
  (digits, unit) = unicode.split_prefix_where(length.trim(), c => c.is_digit())
  if unit.trim() is "min" | "mins" | "minute" | "minutes" | "m"
      and digits.to_int() is some(number) {
    if Minutes.of(number) is some(minutes) { return minutes }
  }

  fail BadLine { message: "Give from 1 to 1440 whole minutes, as in “(30 min)”." }
}

fn read_detail(edit current: Section, line: Str) {
  if line.strip_prefix(">") is some(note) {
    current.notes = single_spaced("{current.notes} {note}")
    return
  }

  match field_in(line) {
    some(("teaches" | "introduces" | "makes", list)) => current.add_provides(names_in(list))
    some(("needs", list)) => current.add_needs(names_in(list))
    else => fail BadLine {
      message: "Begin with “teaches:”, “makes:” or “needs:”, or “>” for a note.",
    }
  }
}

// Splits a line such as "- Needs: loops" into "needs" and the rest.
fn field_in(line: Str) -> (Text, Text)? {
  (name, rest) = (line.strip_prefix("- ") else line.strip_prefix("* ") else line).cut(':')
  (unicode.lower(name.trim()), Text(try rest))
}

// The first line of a handout's preface, by which `read` knows one.
pub fn verdict(is_ready: Bool) -> Text {
  if is_ready { "Ready to teach." } else { "DRAFT: not ready to teach." }
}

// `preface` is written as notes above the first section.
pub fn Version.text(self, preface: [Text] = []) -> Text {
  var text = "# {@title}\ninstructor: {@instructor}\n"
  if not preface.is_empty() { text.add("\n") }
  for line in preface { text.add("> {line}\n") }
  for listed in @sections { text.add("\n{section_text(listed)}") }

  text
}

fn section_text(listed: Section) -> Text {
  var text = "## {listed.title} ({listed.minutes} min"
  if listed.is_exercise { text.add(", exercise") }
  if listed.is_essential { text.add(", essential") }
  text.add(")\n")
  provided = listed.provides_as_typed()
  text.add(field_text("needs", listed.needs_as_typed()))
  text.add(field_text("teaches", provided.filter(name => not is_file(name))))
  text.add(field_text("makes", provided.filter(name => is_file(name))))
  if not listed.notes.is_empty() { text.add("> {listed.notes}\n") }

  text
}

fn field_text(field: Str, names: [Text]) -> Text {
  if names.is_empty() { "" } else { "- {field}: {names.join(", ")}\n" }
}
