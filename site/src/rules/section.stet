// A section of a lesson, and the ideas and files that tie sections together.
import json { Json }
import unicode

pub const minutes_in_a_day = 24 * 60

pub type Minutes = Int where 1 <= it <= minutes_in_a_day, "Give from 1 to 1440 minutes."

pub data Section {
  title: Text,
  minutes: Minutes,
  // The ideas that it introduces and the files that it makes, each spelled by `key_of`. These are
  // for matching. To show them, use `written_provides` and `written_needs`.
  provides: List<Text> = [],
  needs: List<Text> = [],
  // The same two lists as they were typed. Each is empty if that's no different.
  typed_provides: List<Text> = [],
  typed_needs: List<Text> = [],
  is_exercise: Bool = false,
  // An essential section is never suggested as a cut.
  is_essential: Bool = false,
  notes: Text = "",
}

pub Section is Json

pub fn Section.written_provides(self) -> List<Text> { written(@provides, @typed_provides) }

pub fn Section.written_needs(self) -> List<Text> { written(@needs, @typed_needs) }

// How the section spells these of its needs.
pub fn Section.needs_called(self, keys: [Text]) -> List<Text> {
  spellings_of(keys, @written_needs())
}

pub fn Section.set_provides(edit self, names: [Text]) {
  claim @provides == keys_of(names) and @written_provides() == names

  @provides = keys_of(names)
  @typed_provides = if @provides == names { [] } else { copy names }
}

pub fn Section.set_needs(edit self, names: [Text]) {
  claim @needs == keys_of(names) and @written_needs() == names

  @needs = keys_of(names)
  @typed_needs = if @needs == names { [] } else { copy names }
}

// What's shown is never other than what's matched, even in a file that was edited by hand.
fn written(keys: [Text], typed: [Text]) -> List<Text> {
  if keys_of(typed) == keys { copy typed } else { copy keys }
}

// The order in which ideas and files are listed makes no difference, but their capitals do.
pub fn Section.is_same_as(self, other: Section) -> Bool {
  @title == other.title and @with_names_sorted() == other.with_names_sorted()
}

fn Section.with_names_sorted(self) -> Section {
  Section {
    ..self,
    provides: @provides.sorted(),
    needs: @needs.sorted(),
    typed_provides: @typed_provides.sorted(),
    typed_needs: @typed_needs.sorted(),
  }
}

// Two sections that are taken for the same need no settling, so no other difference may be missed.
pub proof fn only_the_order_of_names_is_ignored(one: Section, other: Section) {
  claim one.is_same_as(other)
    == (Section {
      ..one,
      provides: other.provides,
      needs: other.needs,
      typed_provides: other.typed_provides,
      typed_needs: other.typed_needs,
    } == other
      and is_permutation(one.provides, other.provides)
      and is_permutation(one.needs, other.needs)
      and is_permutation(one.typed_provides, other.typed_provides)
      and is_permutation(one.typed_needs, other.typed_needs))

  // The same goes for each of the four lists.
  same_names_sort_alike(one.provides, other.provides)
  same_names_sort_alike(one.needs, other.needs)
  same_names_sort_alike(one.typed_provides, other.typed_provides)
  same_names_sort_alike(one.typed_needs, other.typed_needs)
}

proof fn same_names_sort_alike(ones: [Text], others: [Text]) {
  claim is_permutation(ones, others) == (ones.sorted() == others.sorted())
}

// A name such as counts.txt or survey/ is a file's, and any other is an idea's.
pub fn is_file(name: Str) -> Bool { not name.has(' ') and (name.has('.') or name.has('/')) }

pub fn tidy_name(typed: Str) -> Text { single_spaced(unicode.nfc(typed.replace("`", ""))) }

// Returns the one spelling under which a name is matched. "For Loops" and "for loops" are the same
// idea, but a file keeps its capitals, since a learner's computer may well tell them apart.
pub fn key_of(name: Str) -> Text {
  if is_file(name) { name } else { unicode.lower(name) }
}

fn keys_of(names: [Text]) -> List<Text> { Set.of(names.map(name => key_of(name))).into_list() }

// Those of the names that have one of these keys, without repeats.
pub fn spellings_of(keys: [Text], names: [Text]) -> List<Text> {
  Set.of(names.filter(name => keys.has(key_of(name)))).into_list()
}

// Reads names that are separated by commas, and leaves out blanks and repeats.
pub fn names_in(list: Str) -> List<Text> {
  var names = List<Text>()
  for typed in list.split(',') {
    name = tidy_name(typed)
    if not name.is_empty() { names.push_unique(name) }
  }

  names
}

pub fn single_spaced(text: Str) -> Text { unicode.words(text).map(word => Text(word)).join(" ") }

expect names_in(" For  Loops, `Data.csv`,, For Loops ") == ["For Loops", "Data.csv"]
expect keys_of(["For Loops", "Data.csv", "for loops"]) == ["for loops", "Data.csv"]
expect tidy_name("Cafe\u{301}") == "Caf\u{e9}"
expect is_file("survey/") and is_file("a.txt") and not is_file("input / output")
