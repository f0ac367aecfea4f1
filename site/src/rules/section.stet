// A section of a lesson, and the ideas and files that tie sections together.
//
// A name is shown as it was typed, and is matched by its key, which ignores an idea's capitals.
// Only the rules can read a section's keys, and only this file can change its names.
import json { Json }
import unicode

pub const minutes_in_a_day = 24 * 60

pub type Minutes = Int where 1 <= it <= minutes_in_a_day, "Give from 1 to 1440 minutes."

pub type Section {
  pub title: Text,
  pub minutes: Minutes,
  // The keys of the ideas that it introduces and the files that it makes, and of those it needs.
  internal readonly provides: List<Text> = [],
  internal readonly needs: List<Text> = [],
  // The same two lists as they were typed. Each is saved empty if that's no different.
  typed_provides: List<Text> = [],
  typed_needs: List<Text> = [],
  pub is_exercise: Bool = false,
  // An essential section is never suggested as a cut.
  pub is_essential: Bool = false,
  pub notes: Text = "",
}

pub Section is Json

pub fn Section.new(title: Str, minutes: Minutes) -> Section { Section { title, minutes } }

pub fn Section.provides_as_typed(self) -> List<Text> { typed_or_keys(@provides, @typed_provides) }

pub fn Section.needs_as_typed(self) -> List<Text> { typed_or_keys(@needs, @typed_needs) }

// Those of its needs that have these keys.
internal fn Section.some_needs_as_typed(self, keys: [Text]) -> List<Text> {
  as_typed(keys, @needs_as_typed())
}

pub fn Section.set_provides(edit self, names: [Text]) {
  claim @provides == keys_of(names) and @provides_as_typed() == names

  @provides = keys_of(names)
  @typed_provides = if @provides == names { [] } else { copy names }
}

pub fn Section.set_needs(edit self, names: [Text]) {
  claim @needs == keys_of(names) and @needs_as_typed() == names

  @needs = keys_of(names)
  @typed_needs = if @needs == names { [] } else { copy names }
}

// These two leave out any name that the section has already.
pub fn Section.add_provides(edit self, names: [Text]) {
  @set_provides(Set.of(@provides_as_typed() + names).into_list())
}

pub fn Section.add_needs(edit self, names: [Text]) {
  @set_needs(Set.of(@needs_as_typed() + names).into_list())
}

// A stand-in that needs all that these sections do. It's for matching, and is never shown or saved.
internal fn Section.needing_all(sections: [Section]) -> Section {
  proved require not sections.is_empty()
  claim result.needs == sections.flat_map(section => section.needs)

  Section { ..sections[0], needs: sections.flat_map(section => section.needs) }
}

// What's shown is never other than what's matched, even in a file that was edited by hand.
fn typed_or_keys(keys: [Text], typed: [Text]) -> List<Text> {
  if keys_of(typed) == keys { copy typed } else { copy keys }
}

// The order in which ideas and files are listed makes no difference, but their capitals do.
pub fn Section.is_same_as(self, other: Section) -> Bool {
  @title == other.title and @with_names_sorted() == other.with_names_sorted()
}

fn Section.with_names_sorted(self) -> Section {
  Section {
    ..self,
    provides: @provides.sorted(),
    needs: @needs.sorted(),
    typed_provides: @typed_provides.sorted(),
    typed_needs: @typed_needs.sorted(),
  }
}

// Two sections that are taken for the same need no settling, so no other difference may be missed.
pub proof fn only_the_order_of_names_is_ignored(one: Section, other: Section) {
  claim one.is_same_as(other)
    == (Section {
      ..one,
      provides: other.provides,
      needs: other.needs,
      typed_provides: other.typed_provides,
      typed_needs: other.typed_needs,
    } == other
      and is_permutation(one.provides, other.provides)
      and is_permutation(one.needs, other.needs)
      and is_permutation(one.typed_provides, other.typed_provides)
      and is_permutation(one.typed_needs, other.typed_needs))

  // The same goes for each of the four lists.
  same_names_sort_alike(one.provides, other.provides)
  same_names_sort_alike(one.needs, other.needs)
  same_names_sort_alike(one.typed_provides, other.typed_provides)
  same_names_sort_alike(one.typed_needs, other.typed_needs)
}

proof fn same_names_sort_alike(ones: [Text], others: [Text]) {
  claim is_permutation(ones, others) == (ones.sorted() == others.sorted())
}

// A name such as counts.txt or survey/ is a file's, and any other is an idea's.
pub fn is_file(name: Str) -> Bool { not name.has(' ') and (name.has('.') or name.has('/')) }

pub fn tidy_name(typed: Str) -> Text { single_spaced(unicode.nfc(typed.replace("`", ""))) }

// Returns the key by which a name is matched. "For Loops" and "for loops" are the same
// idea, but a file keeps its capitals, since a learner's computer may well tell them apart.
pub fn key_of(name: Str) -> Text {
  if is_file(name) { name } else { unicode.lower(name) }
}

fn keys_of(names: [Text]) -> List<Text> { Set.of(names.map(name => key_of(name))).into_list() }

// Those of the typed names that have one of these keys, without repeats.
internal fn as_typed(keys: [Text], typed: [Text]) -> List<Text> {
  Set.of(typed.filter(name => keys.has(key_of(name)))).into_list()
}

// Reads names that are separated by commas, and leaves out blanks and repeats.
pub fn names_in(list: Str) -> List<Text> {
  var names = List<Text>()
  for typed in list.split(',') {
    name = tidy_name(typed)
    if not name.is_empty() { names.push_unique(name) }
  }

  names
}

pub fn single_spaced(text: Str) -> Text { unicode.words(text).map(word => Text(word)).join(" ") }

expect names_in(" For  Loops, `Data.csv`,, For Loops ") == ["For Loops", "Data.csv"]
expect keys_of(["For Loops", "Data.csv", "for loops"]) == ["for loops", "Data.csv"]
expect tidy_name("Cafe\u{301}") == "Caf\u{e9}"
expect is_file("survey/") and is_file("a.txt") and not is_file("input / output")
