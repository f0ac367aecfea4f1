// The lemmas behind the claims about a merge.
part of merge

proof fn same_ids_same_entries(after: Merge, before: Merge, ones: [Entry], others: [Entry]) {
  require after.has_versions_of(before)
  require (every entry in ones { after.holds(entry) })
    and every entry in others { before.holds(entry) }
  require ones.map(entry => entry.id) == others.map(entry => entry.id)
  claim ones == others
}

proof fn filtering_by_id(entries: [Entry], order: [Int], ids: [Int]) {
  require entries.map(entry => entry.id) == order
  claim entries.filter(entry => not ids.has(entry.id)).map(entry => entry.id)
    == order.filter(id => not ids.has(id))

  if entries.size > 0 {
    filtering_by_id(entries[..entries.size - 1], order[..order.size - 1], ids)
  }
}

proof fn teaching_order_arranges(before: [Entry], positions: [Int], after: [Entry]) {
  spec sections = before.map(entry => entry.section)

  require after.size == positions.size and after.all_distinct(entry => entry.id)
  require every at, position in positions {
    0 <= position < before.size and after[at] == before[position]
  }

  require every at in 0..positions.size {
    every name in sections[positions[at]].needs {
      if can_teach(sections, name) {
        any earlier in 0..at { sections[positions[earlier]].provides.has(name) }
      }
    }
  }

  claim is_arranged(after)

  prove every section in after.map(entry => entry.section) { sections.has(section) }
}

proof fn more_entries_prepare_more(fewer: [Entry], more: [Entry], wanted: Entry) {
  require every entry in fewer { entry == wanted or more.has(entry) }
  claim if can_follow(wanted, fewer) { can_follow(wanted, more) }
}

// What's brought is enough for the entry and for itself, and none of it is needless.
spec fn are_companions(brought: [Entry], wanted: Entry, lesson: [Entry]) -> Bool {
  can_follow(wanted, lesson) and every entry in brought {
    can_follow(entry, lesson) and not can_follow(wanted, lesson.filter(other => other != entry))
  }
}

// Neither the order of the lesson matters to that, nor whether the entry itself is in it.
proof fn companions_carry_over(brought: [Entry], wanted: Entry, before: [Entry], after: [Entry]) {
  require every entry in before { after.has(entry) }
  require every entry in after { entry == wanted or before.has(entry) }
  claim if are_companions(brought, wanted, before) { are_companions(brought, wanted, after) }

  prove every entry in brought {
    (if can_follow(entry, before) { can_follow(entry, after) })
      and if can_follow(wanted, after.filter(other => other != entry)) {
        can_follow(wanted, before.filter(other => other != entry))
      }
  } by {
    more_entries_prepare_more(
      after.filter(other => other != entry),
      before.filter(other => other != entry),
      wanted,
    )
  }
}

proof fn companions_by_position(
  wanted: Entry,
  others: [Entry],
  offers: [Entry],
  taken: [Int],
  brought: [Entry],
) {
  spec lesson = others.map(entry => entry.section)
  spec offered = offers.map(entry => entry.section)

  require every position in taken { 0 <= position < offers.size }
  require brought == taken.map(position => offers[position])
  require can_prepare_for(with_offers(lesson, offered, taken), wanted.section)
  require every position in taken {
    can_prepare_for(with_offers(lesson, offered, taken), offered[position])
      and not can_prepare_for(
        with_offers(lesson, offered, taken.filter(other => other != position)),
        wanted.section,
      )
  }

  claim are_companions(brought, wanted, others + brought)

  prove with_offers(lesson, offered, taken) == (others + brought).map(entry => entry.section)
  prove every position in taken {
    not can_follow(wanted, (others + brought).filter(other => other != offers[position]))
  } by {
    rest = (others + brought).filter(other => other != offers[position])
    fewer = taken.filter(other => other != position)
    prove every entry in rest { with_offers(lesson, offered, fewer).has(entry.section) }
    if can_follow(wanted, rest) {
      ordering.more_sections_prepare_more(
        rest.map(entry => entry.section),
        with_offers(lesson, offered, fewer),
        wanted.section,
      )
    }
  }
}

proof fn same_versions_same_entries(after: Merge, before: Merge) {
  require after.has_versions_of(before)
  claim every entry: Entry {
    after.holds(entry) == before.holds(entry) and after.offers(entry) == before.offers(entry)
  }
}

proof fn same_versions_same_options(after: Merge, before: Merge) {
  require after.has_versions_of(before)
  claim every wanted: Entry {
    if can_follow(wanted, before.on_offer()) { can_follow(wanted, after.on_offer()) }
  }

  prove every wanted: Entry {
    if can_follow(wanted, before.on_offer()) { can_follow(wanted, after.on_offer()) }
  } by {
    more_entries_prepare_more(before.on_offer(), after.on_offer(), wanted)
  }
}

proof fn following_jointly(kept: [Entry], joint: Entry, entries: [Entry]) {
  require joint.section.needs == kept.flat_map(entry => entry.section.needs)
  claim can_follow(joint, entries) == every wanted in kept { can_follow(wanted, entries) }
}

proof fn companions_serve_each(kept: [Entry], joint: Entry, brought: [Entry], lesson: [Entry]) {
  require joint.section.needs == kept.flat_map(entry => entry.section.needs)
  claim if are_companions(brought, joint, lesson) {
    (every wanted in kept { can_follow(wanted, lesson) }) and every entry in brought {
      any wanted in kept {
        not can_follow(wanted, lesson.filter(other => other != entry))
      }
    }
  }

  prove every entry in brought {
    can_follow(joint, lesson.filter(other => other != entry)) or any wanted in kept {
      not can_follow(wanted, lesson.filter(other => other != entry))
    }
  }
}

proof fn settling_then_growing(
  last: Merge,
  settled: Merge,
  first: Merge,
  row: Pair,
  kept: [Entry],
) {
  require first.pairs.has(row) and every entry in kept { row.has_option(entry) }
  require settled.has_versions_of(first) and last.has_grown_for(kept, settled)
  require every id: Int {
    settled.order.has(id)
      == if row.has(id) { kept.any(entry => entry.id == id) } else { first.order.has(id) }
  }

  claim last.has_supplied(row, kept, first)

  same_versions_same_options(settled, first)

  prove every entry in last.lesson() {
    if not kept.is_empty() and can_follow(entry, last.lesson()) {
      lacks_nothing(last.lesson(), entry)
    }
  }
}

spec fn is_in(pairs: [Pair], entry: Entry) -> Bool {
  any row in pairs { row.holds(entry) }
}

spec fn is_loose(pairs: [Pair], entry: Entry) -> Bool {
  is_in(pairs, entry) and not is_shared_in(pairs, entry.id)
}

spec fn are_not_loose_copies(pairs: [Pair], left: Entry, right: Entry) -> Bool {
  if left.section.is_same_as(right.section) {
    is_shared_in(pairs, left.id) or is_shared_in(pairs, right.id)
  }
}

// Whether the same entries have been paired in some other way, with no shared pair broken up.
spec fn is_regrouping(after: [Pair], before: [Pair], next_id: Int) -> Bool {
  are_well_formed(after, next_id)
    and (every entry: Entry { is_in(after, entry) == is_in(before, entry) })
    and every row in before {
      if row.is_shared() { after.has(row) }
    }
}

proof fn what_is_shared_stays_so(after: [Pair], before: [Pair], next_id: Int) {
  require is_regrouping(after, before, next_id)
  claim every id: Int {
    if is_shared_in(before, id) { is_shared_in(after, id) }
  }
}

// The rule about copies, in terms that don't depend on which pairs the entries are in.
spec fn has_no_loose_copies(pairs: [Pair]) -> Bool {
  every left: Entry {
    every right: Entry {
      if is_in(pairs, left)
          and is_in(pairs, right)
          and left.side == :left
          and right.side == :right {
        are_not_loose_copies(pairs, left, right)
      }
    }
  }
}

proof fn loose_copies_are_unpaired_ones(pairs: [Pair], next_id: Int) {
  require are_well_formed(pairs, next_id)
  claim are_copies_paired(pairs) == has_no_loose_copies(pairs)
}

// Once the copies are paired, no other way of pairing the rest makes another shared pair.
proof fn regrouping_shares_nothing_new(after: [Pair], before: [Pair], next_id: Int) {
  require are_well_formed(before, next_id) and are_copies_paired(before)
  require is_regrouping(after, before, next_id)
  claim are_copies_paired(after)
  claim every entry: Entry { is_loose(after, entry) == is_loose(before, entry) }

  loose_copies_are_unpaired_ones(before, next_id)
  loose_copies_are_unpaired_ones(after, next_id)
  what_is_shared_stays_so(after, before, next_id)
  prove every row in after {
    if row.is_shared() { before.has(row) }
  }
}

proof fn singles_are_loose(pairs: [Pair], singles: [Entry], side: Side, next_id: Int) {
  require are_well_formed(pairs, next_id)
  require every entry in singles {
    any row in pairs { row.is_single() and row.on(side) == entry }
  }

  claim every entry in singles { is_loose(pairs, entry) and entry.side == side }
}

proof fn every_copy_was_tried(
  after: [Pair],
  before: [Pair],
  left: [Entry],
  right: [Entry],
  tried: [(Int, Int)],
  next_id: Int,
) {
  require are_well_formed(before, next_id) and is_regrouping(after, before, next_id)
  require every entry: Entry {
    left.has(entry) == any row in before { row.on(:left) == entry }
  }

  require every entry: Entry {
    right.has(entry) == any row in before { row.on(:right) == entry }
  }

  require every i, one in left {
    every j, other in right {
      if one.section.title == other.section.title { tried.has((i, j)) }
    }
  }

  require every (i, j) in tried {
    0 <= i < left.size and 0 <= j < right.size and are_not_loose_copies(after, left[i], right[j])
  }

  claim are_copies_paired(after)

  prove every one in left {
    every other in right { are_not_loose_copies(after, one, other) }
  }

  prove has_no_loose_copies(after)
}
