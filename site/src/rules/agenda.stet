// The merged lesson as it's listed, with all that a row shows gathered in one place.
import ./cuts
import ./day { Day }
import ./merge { Merge, sections_of }
import ./pair { Entry }
import ./review { Review }
import ./timetable { Slot }

pub data Item {
  key id: Int,
  entry: Entry,
  slot: Slot,
  is_shared: Bool,
  // Whose section it is, in words.
  source: Text,
  unmet: List<Text>,
  runs_over: Bool,
}

pub fn items(merge: Merge) -> List<Item> {
  (lesson, checked) = (merge.lesson(), merge.review())
  List.filled_by(lesson.size, position => item(merge, checked, lesson[position], position))
}

fn item(merge: Merge, checked: Review, entry: Entry, position: Int) -> Item {
  slot = checked.timetable.slots[position]
  is_shared = merge.is_shared(entry.id)
  Item {
    id: entry.id,
    entry,
    slot,
    is_shared,
    source: if is_shared { "Both" } else { merge.name(entry.side) },
    unmet: checked.gaps.filter(gap => gap.position == position).map(gap => gap.name),
    runs_over: slot.end() > checked.day.end,
  }
}

// Sections to cut, and when the lesson would then end, with its breaks laid out afresh.
pub data Cut { entries: List<Entry>, ends_at: Int }

// Each of these has one section.
pub fn safe_cuts(merge: Merge) -> List<Cut> {
  lesson = merge.lesson()
  cuts.safe_cuts(sections_of(lesson)).map(position => cut_of(lesson, [position], merge.day))
}

pub fn cut_to_fit(merge: Merge) -> Cut? {
  lesson = merge.lesson()
  cut_of(lesson, try cuts.cuts_to_fit(sections_of(lesson), merge.day), merge.day)
}

fn cut_of(lesson: [Entry], positions: [Int], day: Day) -> Cut {
  Cut {
    entries: positions.map(position => lesson[position]),
    ends_at: timetable.plan(cuts.without(sections_of(lesson), positions), day).end(),
  }
}
