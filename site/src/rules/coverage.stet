// Follows each idea and file through both versions into the lesson, to show what the merge loses.
import fields
import ./day { clock_text }
import ./merge { Merge }
import ./needs { first_provider }
import ./pair { Side, sections_of }
import ./review { Review }
import ./section { key_of }

// A text is empty if there's no such section. `is_unmet` means that some section goes without it.
pub data Coverage {
  name: Text,
  left: Text,
  right: Text,
  taught_at: Text,
  needed_by: Text,
  is_unmet: Bool,
}

pub Coverage is fields.Fields

pub fn coverage(merge: Merge) -> List<Coverage> {
  checked = merge.review()

  // An idea has one row, under its name as it was first typed.
  var names = Map<Text, Text>()
  for name in merge.names() { _ = names.get_or_insert(key_of(name), name) }

  names.map((key, name) => Coverage {
    name,
    left: provider_in(merge, :left, key),
    right: provider_in(merge, :right, key),
    taught_at: taught_at(checked, key),
    needed_by: checked.lesson
      .filter(listed => listed.needs.has(key))
      .map(listed => listed.title)
      .join(", "),
    is_unmet: checked.gaps.any(gap => gap.name == key),
  })
}

fn provider_in(merge: Merge, side: Side, name: Text) -> Text {
  sections = sections_of(merge.entries(side))
  sections[first_provider(sections, name) else return ""].title
}

fn taught_at(checked: Review, name: Text) -> Text {
  position = first_provider(checked.lesson, name) else return ""
  clock_text(checked.timetable.slots[position].start)
}
