// The lemmas behind the claims about a merge.
part of merge

proof fn same_ids_same_entries(after: Merge, before: Merge, ones: [Entry], others: [Entry]) {
  require after.has_versions_of(before)
  require (every entry in ones { after.holds(entry) })
    and every entry in others { before.holds(entry) }
  require ones.map(entry => entry.id) == others.map(entry => entry.id)
  claim ones == others
}

proof fn filtering_by_id(entries: [Entry], order: [Int], ids: [Int]) {
  require entries.map(entry => entry.id) == order
  claim entries.filter(entry => not ids.has(entry.id)).map(entry => entry.id)
    == order.filter(id => not ids.has(id))

  if entries.size > 0 {
    filtering_by_id(entries[..entries.size - 1], order[..order.size - 1], ids)
  }
}

proof fn teaching_order_arranges(before: [Entry], positions: [Int], after: [Entry]) {
  spec sections = before.map(entry => entry.section)

  require after.size == positions.size and after.all_distinct(entry => entry.id)
  require every at, position in positions {
    0 <= position < before.size and after[at] == before[position]
  }

  require every at in 0..positions.size {
    every name in sections[positions[at]].needs {
      if can_teach(sections, name) {
        any earlier in 0..at { sections[positions[earlier]].provides.has(name) }
      }
    }
  }

  claim is_arranged(after)

  prove every section in after.map(entry => entry.section) { sections.has(section) }
}

proof fn more_entries_prepare_more(fewer: [Entry], more: [Entry], wanted: Entry) {
  require every entry in fewer { entry == wanted or more.has(entry) }
  claim if can_follow(wanted, fewer) { can_follow(wanted, more) }
}

// What's brought is enough for the entry and for itself, and none of it is needless.
spec fn are_companions(brought: [Entry], wanted: Entry, lesson: [Entry]) -> Bool {
  can_follow(wanted, lesson) and every entry in brought {
    can_follow(entry, lesson) and not can_follow(wanted, lesson.filter(other => other != entry))
  }
}

// Neither the order of the lesson matters to that, nor whether the entry itself is in it.
proof fn companions_carry_over(brought: [Entry], wanted: Entry, before: [Entry], after: [Entry]) {
  require every entry in before { after.has(entry) }
  require every entry in after { entry == wanted or before.has(entry) }
  claim if are_companions(brought, wanted, before) { are_companions(brought, wanted, after) }

  prove every entry in brought {
    (if can_follow(entry, before) { can_follow(entry, after) })
      and if can_follow(wanted, after.filter(other => other != entry)) {
        can_follow(wanted, before.filter(other => other != entry))
      }
  } by {
    more_entries_prepare_more(
      after.filter(other => other != entry),
      before.filter(other => other != entry),
      wanted,
    )
  }
}

proof fn companions_by_position(
  wanted: Entry,
  others: [Entry],
  reserves: [Entry],
  taken: [Int],
  brought: [Entry],
) {
  spec lesson = others.map(entry => entry.section)
  spec reserved = reserves.map(entry => entry.section)

  require every position in taken { 0 <= position < reserves.size }
  require brought == taken.map(position => reserves[position])
  require can_prepare_for(with_reserves(lesson, reserved, taken), wanted.section)
  require every position in taken {
    can_prepare_for(with_reserves(lesson, reserved, taken), reserved[position])
      and not can_prepare_for(
        with_reserves(lesson, reserved, taken.filter(other => other != position)),
        wanted.section,
      )
  }

  claim are_companions(brought, wanted, others + brought)

  prove with_reserves(lesson, reserved, taken) == (others + brought).map(entry => entry.section)
  prove every position in taken {
    not can_follow(wanted, (others + brought).filter(other => other != reserves[position]))
  } by {
    rest = (others + brought).filter(other => other != reserves[position])
    fewer = taken.filter(other => other != position)
    prove every entry in rest { with_reserves(lesson, reserved, fewer).has(entry.section) }
    if can_follow(wanted, rest) {
      ordering.more_sections_prepare_more(
        rest.map(entry => entry.section),
        with_reserves(lesson, reserved, fewer),
        wanted.section,
      )
    }
  }
}

proof fn same_versions_same_entries(after: Merge, before: Merge) {
  require after.has_versions_of(before)
  claim every entry: Entry {
    after.holds(entry) == before.holds(entry)
      and after.has_option(entry) == before.has_option(entry)
  }
}

proof fn same_versions_same_options(after: Merge, before: Merge) {
  require after.has_versions_of(before)
  claim every wanted: Entry {
    if can_follow(wanted, before.options()) { can_follow(wanted, after.options()) }
  }

  prove every wanted: Entry {
    if can_follow(wanted, before.options()) { can_follow(wanted, after.options()) }
  } by {
    more_entries_prepare_more(before.options(), after.options(), wanted)
  }
}

proof fn following_jointly(kept: [Entry], joint: Entry, entries: [Entry]) {
  require joint.section.needs == kept.flat_map(entry => entry.section.needs)
  claim can_follow(joint, entries) == every wanted in kept { can_follow(wanted, entries) }
}

proof fn companions_serve_each(kept: [Entry], joint: Entry, brought: [Entry], lesson: [Entry]) {
  require joint.section.needs == kept.flat_map(entry => entry.section.needs)
  claim if are_companions(brought, joint, lesson) {
    (every wanted in kept { can_follow(wanted, lesson) }) and every entry in brought {
      any wanted in kept {
        not can_follow(wanted, lesson.filter(other => other != entry))
      }
    }
  }

  prove every entry in brought {
    can_follow(joint, lesson.filter(other => other != entry)) or any wanted in kept {
      not can_follow(wanted, lesson.filter(other => other != entry))
    }
  }
}

proof fn settling_then_growing(
  last: Merge,
  settled: Merge,
  first: Merge,
  row: Pair,
  kept: [Entry],
) {
  require first.pairs.has(row) and every entry in kept { row.has_option(entry) }
  require settled.has_versions_of(first) and last.has_grown_for(kept, settled)
  require every id: Int {
    settled.order.has(id)
      == if row.has(id) { kept.any(entry => entry.id == id) } else { first.order.has(id) }
  }

  claim last.has_supplied(row, kept, first)

  same_versions_same_options(settled, first)

  prove every entry in last.lesson() {
    if not kept.is_empty() and can_follow(entry, last.lesson()) {
      lacks_nothing(last.lesson(), entry)
    }
  }
}
