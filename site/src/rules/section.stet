// A section of a lesson, and the ideas and files that tie sections together.
import json { Json }
import unicode

pub const minutes_in_a_day = 24 * 60

pub type Minutes = Int where 1 <= it <= minutes_in_a_day, "Give from 1 to 1440 minutes."

pub data Section {
  title: Text,
  minutes: Minutes,
  // The ideas that it introduces and the files that it makes, each spelled by `tidy_name`.
  provides: List<Text> = [],
  needs: List<Text> = [],
  is_exercise: Bool = false,
  // An essential section is never suggested as a cut.
  is_essential: Bool = false,
  notes: Text = "",
}

pub Section is Json

// The order in which ideas and files are listed makes no difference.
pub fn Section.is_same_as(self, other: Section) -> Bool {
  if @title != other.title { return false }

  Section { ..self, provides: @provides.sorted(), needs: @needs.sorted() }
    == Section { ..other, provides: other.provides.sorted(), needs: other.needs.sorted() }
}

// Two sections that are taken for the same need no settling, so no other difference may be missed.
pub proof fn only_the_order_of_names_is_ignored(one: Section, other: Section) {
  claim one.is_same_as(other)
    == (Section { ..one, provides: other.provides, needs: other.needs } == other
      and is_permutation(one.provides, other.provides)
      and is_permutation(one.needs, other.needs))

  prove if is_permutation(one.needs, other.needs) { one.needs.sorted() == other.needs.sorted() }
  prove if is_permutation(one.provides, other.provides) {
    one.provides.sorted() == other.provides.sorted()
  }
}

// A name such as counts.txt or survey/ is a file's, and any other is an idea's.
pub fn is_file(name: Str) -> Bool { not name.has(' ') and (name.has('.') or name.has('/')) }

// Returns the one spelling under which a name is compared. "For  Loops" and "for loops" are the
// same idea, but a file keeps its capitals, since a learner's computer may well tell them apart.
pub fn tidy_name(typed: Str) -> Text {
  name = single_spaced(unicode.nfc(typed.replace("`", "")))
  if is_file(name) { name } else { unicode.lower(name) }
}

// Reads names that are separated by commas, and leaves out blanks and repeats.
pub fn names_in(list: Str) -> List<Text> {
  var names = List<Text>()
  for typed in list.split(',') {
    name = tidy_name(typed)
    if not name.is_empty() { names.push_unique(name) }
  }

  names
}

pub fn single_spaced(text: Str) -> Text { unicode.words(text).map(word => Text(word)).join(" ") }

expect names_in(" For  Loops, `Data.csv`,, for loops ") == ["for loops", "Data.csv"]
expect tidy_name("Cafe\u{301}") == "caf\u{e9}"
expect is_file("survey/") and is_file("a.txt") and not is_file("input / output")
