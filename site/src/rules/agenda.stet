// The merged lesson as it's listed, with all that a row shows gathered in one place.
import ./merge { Merge }
import ./pair { Entry }
import ./review { Review }
import ./timetable { Slot }

pub data Item {
  key id: Int,
  entry: Entry,
  slot: Slot,
  is_shared: Bool,
  // Whose section it is, in words.
  source: Text,
  unmet: List<Text>,
  runs_over: Bool,
}

pub fn items(merge: Merge) -> List<Item> {
  (lesson, checked) = (merge.lesson(), merge.review())
  List.filled_by(lesson.size, position => item(merge, checked, lesson[position], position))
}

fn item(merge: Merge, checked: Review, entry: Entry, position: Int) -> Item {
  slot = checked.timetable.slots[position]
  is_shared = merge.pair_with(entry.id)?.is_shared() else false
  Item {
    id: entry.id,
    entry,
    slot,
    is_shared,
    source: if is_shared { "Both" } else { merge.name(entry.side) },
    unmet: checked.gaps.filter(gap => gap.position == position).map(gap => gap.name),
    runs_over: slot.end() > checked.day.end,
  }
}
