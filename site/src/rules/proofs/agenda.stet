// The lemmas behind the claims in agenda.stet, which carry those about positions over to ids.
part of agenda

proof fn cutting_does_what_it_says(merge: Merge, lesson: [Entry], positions: [Int], cut: Cut) {
  require lesson == merge.lesson() and every position in positions { 0 <= position < lesson.size }
  require cut.entries() == positions.map(position => lesson[position])
  claim merge.without(cut.ids()).lesson() == lesson.filter(entry => not cut.entries().has(entry))
  claim sections_of(merge.without(cut.ids()).lesson())
    == cuts.without(sections_of(lesson), positions)

  prove every at, entry in lesson {
    positions.has(at) == cut.ids().has(entry.id) and positions.has(at) == cut.entries().has(entry)
  }

  cutting_by_id(lesson, positions, cut.ids())
}

proof fn cutting_by_id(lesson: [Entry], positions: [Int], ids: [Int]) {
  require every at, entry in lesson { positions.has(at) == ids.has(entry.id) }
  claim lesson.filter(entry => not ids.has(entry.id)).map(entry => entry.section)
    == range_list(0, lesson.size).filter(at => not positions.has(at)).map(at => lesson[at].section)

  prove every size in 0..lesson.size + 1 {
    lesson[..size].filter(entry => not ids.has(entry.id)).map(entry => entry.section)
      == range_list(0, size).filter(at => not positions.has(at)).map(at => lesson[at].section)
  }
}

// If a section lacks something once others are left out, any provider ahead of it was among them.
proof fn providers_stay_ahead(lesson: [Entry], ids: [Int], id: Int, name: Text) {
  require lacks(lesson.filter(entry => not ids.has(entry.id)), id, name)
  claim any at in 0..lesson.size {
    lesson[at].id == id and lesson[at].section.needs.has(name) and every earlier in 0..at {
      ids.has(lesson[earlier].id) or not lesson[earlier].section.provides.has(name)
    }
  }

  shorter = lesson[..lesson.size - 1]
  if lacks(shorter.filter(entry => not ids.has(entry.id)), id, name) {
    providers_stay_ahead(shorter, ids, id, name)
  }
}

proof fn nothing_new_is_lacked(lesson: [Entry], positions: [Int], ids: [Int], id: Int, name: Text) {
  require cuts.strands_nothing(lesson.map(entry => entry.section), positions)
  require every at, entry in lesson {
    if ids.has(entry.id) { positions.has(at) }
  }

  require lacks(lesson.filter(entry => not ids.has(entry.id)), id, name)
  claim lacks(lesson, id, name)

  providers_stay_ahead(lesson, ids, id, name)
}

proof fn no_exercise_is_wasted(
  lesson: [Entry],
  sections: [Section],
  positions: [Int],
  gone: [Entry],
) {
  require sections.size == lesson.size and is_in_teaching_order(sections)
  require every at, entry in lesson {
    sections[at] == entry.section and gone.has(entry) == positions.has(at)
  }

  require every at in 0..lesson.size {
    if positions.has(at) and sections[at].is_exercise {
      topics.is_left_short(sections, positions, at)
    }
  }

  claim not wastes_an_exercise(lesson, gone)
}

proof fn whole_items_leave_no_lack(
  lesson: [Entry],
  listed: [List<Int>],
  ids: [Int],
  id: Int,
  name: Text,
) {
  require skips.are_safe_together(lesson.map(entry => entry.section), listed)
  require every at, entry in lesson {
    if ids.has(entry.id) {
      any item in listed {
        item.has(at) and every other, along in lesson {
          if item.has(other) { ids.has(along.id) }
        }
      }
    }
  }

  require lacks(lesson.filter(entry => not ids.has(entry.id)), id, name)
  claim lacks(lesson, id, name)

  prove not ids.has(id)

  providers_stay_ahead(lesson, ids, id, name)
}

proof fn ids_match_positions(lesson: [Entry], positions: [Int], cut: Cut) {
  require lesson.all_distinct(entry => entry.id)
  require every position in positions { 0 <= position < lesson.size }
  require cut.entries() == positions.map(position => lesson[position])
  claim every at, entry in lesson { cut.ids().has(entry.id) == positions.has(at) }
}
