// The merged lesson as it's listed, with all that a row shows gathered in one place.
import ../words { and_list }
import ./cuts
import ./day { clock_text }
import ./merge { Merge, lacks }
import ./needs { is_gap, is_in_teaching_order }
import ./pair { Entry, sections_of }
import ./plans { Aim }
import ./review { Review }
import ./section { Section, is_file, as_typed }
import ./skips
import ./timetable { Slot }
import ./topics

part agenda_offers
part proofs/agenda

pub type Item {
  pub key id: Int,
  pub entry: Entry,
  pub slot: Slot,
  pub is_shared: Bool,
  // Whose section it is, in words.
  pub source: Text,
  unmet_keys: List<Text>,
  pub runs_over: Bool,
}

pub fn Item.has_unmet_needs(self) -> Bool { not @unmet_keys.is_empty() }

pub fn Item.unmet_needs(self) -> List<Text> { @entry.section.some_needs_as_typed(@unmet_keys) }

pub fn items(merge: Merge) -> List<Item> {
  // The rows are the lesson that's judged, at the times that it's judged by.
  claim result.map(row => row.entry) == merge.lesson()
  claim result.map(row => row.slot) == merge.review().timetable.slots
  claim every at, row in result {
    row.id == row.entry.id
      and row.slot.minutes == row.entry.section.minutes
      and row.runs_over == (row.slot.start + row.slot.minutes > merge.day.end)
      and every name: Text {
        row.unmet_keys.has(name) == is_gap(sections_of(merge.lesson()), at, name)
      }
  }

  // The brief's first and third rules, of the very rows that the page lists.
  claim if merge.review().is_ready() {
    every at, row in result {
      not row.runs_over and every name in row.entry.section.needs {
        any earlier in 0..at { result[earlier].entry.section.provides.has(name) }
      }
    }
  }

  claim merge.review().timetable.length
    == result.sum(row => row.slot.minutes) + result.sum(row => row.slot.pause_minutes())

  (lesson, checked) = (merge.lesson(), merge.review())
  List.filled_by(lesson.size, position => item(merge, checked, lesson[position], position))
}

fn item(merge: Merge, checked: Review, entry: Entry, position: Size) -> Item {
  claim every name: Text {
    result.unmet_keys.has(name) == is_gap(checked.lesson, position, name)
  }

  slot = checked.timetable.slots[position]
  is_shared = merge.is_shared(entry.id)
  Item {
    id: entry.id,
    entry,
    slot,
    is_shared,
    source: if is_shared { "Both" } else { merge.name(entry.side) },
    unmet_keys: checked.gaps.filter(gap => gap.position == position).map(gap => gap.name),
    runs_over: slot.end() > checked.day.end,
  }
}

// A section that a cut takes, and the time that it now starts.
pub data CutRow { entry: Entry, start: Int }

// Sections to cut, and when the lesson would then end, with its breaks laid out afresh.
pub data Cut { rows: List<CutRow>, ends_at: Int }

// Two sections can have one title, and only one of them be safe to cut, so each is given its time.
pub fn Cut.label(self) -> Text {
  names = @rows.map(row => "“{row.entry.section.title}” at {clock_text(row.start)}")
  if names.size == 1 { names[0] } else { "{names[0]} with {and_list(names[1..])}" }
}

// Less teaching can take longer, since the breaks are laid out afresh.
pub fn Cut.ending_text(self, present_end: Int) -> Text {
  later = @ends_at - present_end
  warning = if later > 0 { ", which is {later} min later, as the breaks move" } else { "" }
  "to end at {clock_text(@ends_at)}{warning}"
}

// The section that the cut is known by.
pub fn Cut.first(self) -> read CutRow { @rows[0] }

pub spec fn Cut.entries(self) -> [Entry] { @rows.map(row => row.entry) }

pub fn Cut.minutes(self) -> Int {
  claim result == @entries().sum(entry => entry.section.minutes)

  @rows.sum(row => row.entry.section.minutes)
}

pub fn Cut.ids(self) -> List<Int> {
  claim result == @entries().map(entry => entry.id)

  @rows.map(row => row.entry.id)
}

// Whether making the cut takes just its sections out of the lesson, which then ends when it says.
spec fn Cut.does_what_it_says(self, merge: Merge) -> Bool {
  after = merge.without(@ids())
  (every entry in @entries() { merge.lesson().has(entry) })
    and after.lesson() == merge.lesson().filter(entry => not @entries().has(entry))
    and after.ends_at() == @ends_at
}

// Each of these has one section.
pub fn safe_cuts(merge: Merge) -> List<Cut> {
  spec positions = cuts.safe_cuts(sections_of(merge.lesson()))
  claim result.size == positions.size
  claim every at, cut in result {
    cut.entries() == [merge.lesson()[positions[at]]] and cut.does_what_it_says(merge)
  }

  lesson = merge.lesson()
  cuts.safe_cuts(sections_of(lesson)).map(position => cut_of(merge, lesson, [position]))
}

spec fn is_suggested(merge: Merge, id: Int) -> Bool {
  any position in cuts.safe_cuts(sections_of(merge.lesson())) { merge.lesson()[position].id == id }
}

// The brief's second rule, of the merge itself: whichever of the suggestions are taken, no section
// is left lacking anything that it had.
pub proof fn suggested_cuts_strand_nothing(merge: Merge, ids: [Int]) {
  require every id in ids { is_suggested(merge, id) }
  claim every need in merge.without(ids).unmet_needs() { merge.unmet_needs().has(need) }

  prove every need in merge.without(ids).unmet_needs() {
    lacks(merge.lesson(), need.0, need.1)
  } by {
    nothing_new_is_lacked(
      merge.lesson(),
      cuts.safe_cuts(sections_of(merge.lesson())),
      ids,
      need.0,
      need.1,
    )
  }
}

// The handout's list for running late. The sheet and the download both take it from here.
pub fn skips_when_late(merge: Merge) -> List<Cut> {
  spec found = skips.when_late(sections_of(merge.lesson()))
  claim result.size == found.size
  claim every at, cut in result {
    cut.entries() == found[at].map(position => merge.lesson()[position])
  }

  // Each item has its sections and their times from the very rows that the handout lists.
  claim if items(merge) returns rows {
    every at, cut in result {
      cut.entries() == found[at].map(position => rows[position].entry)
        and cut.rows.map(row => row.start) == found[at].map(position => rows[position].slot.start)
        and cut.minutes() == cut.entries().sum(entry => entry.section.minutes)
    }
  }

  lesson = merge.lesson()
  skips.when_late(sections_of(lesson)).map(positions => cut_of(merge, lesson, positions))
}

// The brief's second rule, of the handout: whichever of its items are skipped, each of them whole,
// no section is left lacking anything that it had.
pub proof fn skipping_strands_nothing(merge: Merge, skipped: [Cut], ids: [Int]) {
  require every cut in skipped { skips_when_late(merge).has(cut) }
  require every id: Int {
    ids.has(id) == any cut in skipped { cut.ids().has(id) }
  }

  claim every need in merge.without(ids).unmet_needs() { merge.unmet_needs().has(need) }

  spec lesson = merge.lesson()
  spec found = skips.when_late(sections_of(lesson))
  spec listed = skips_when_late(merge)
  prove every index, cut in listed {
    every at, entry in lesson { cut.ids().has(entry.id) == found[index].has(at) }
  } by {
    ids_match_positions(lesson, found[index], cut)
  }

  prove every at, entry in lesson {
    if ids.has(entry.id) {
      any index, cut in listed { skipped.has(cut) and found[index].has(at) }
    }
  }

  prove every need in merge.without(ids).unmet_needs() {
    lacks(merge.lesson(), need.0, need.1)
  } by {
    whole_items_leave_no_lack(merge.lesson(), found, ids, need.0, need.1)
  }
}

fn cut_of(merge: Merge, lesson: [Entry], positions: [Int]) -> Cut {
  proved require lesson == merge.lesson()
    and every position in positions { 0 <= position < lesson.size }
  claim result.entries() == positions.map(position => lesson[position])
    and result.does_what_it_says(merge)
  claim if timetable.plan(sections_of(lesson), merge.day) returns planned {
    result.rows.map(row => row.start) == positions.map(position => planned.slots[position].start)
  }

  claim result.ends_at
    == timetable.plan(cuts.without(sections_of(lesson), positions), merge.day).end()

  slots = timetable.plan(sections_of(lesson), merge.day).slots
  cut = Cut {
    rows: positions.map(position => CutRow {
      entry: lesson[position],
      start: slots[position].start,
    }),
    ends_at: timetable.plan(cuts.without(sections_of(lesson), positions), merge.day).end(),
  }

  proof cutting_does_what_it_says(merge, lesson, positions, cut)
  cut
}
