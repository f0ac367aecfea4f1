// The lemmas behind the claims in ordering.stet.
part of ordering

proof fn has_a_provider(sections: [Section], name: Text) {
  require can_teach(sections, name)
  claim any section in sections { section.provides.has(name) }

  prove is_complete(SpecSet.of(sections.flat_map(section => section.provides)), sections)
}

proof fn more_reserves_teach_more(
  assumed: Set<Text>,
  lesson: [Section],
  reserves: [Section],
  fewer: [Int],
  more: [Int],
  goals: [Text],
) {
  require every position in more { 0 <= position < reserves.size }
  require every position in fewer { more.has(position) }
  require can_teach_all(assumed, with_reserves(lesson, reserves, fewer), goals)
  claim can_teach_all(assumed, with_reserves(lesson, reserves, more), goals)

  prove every section in with_reserves(lesson, reserves, fewer) {
    with_reserves(lesson, reserves, more).has(section)
  }
}

// Sections that provide nothing that's sought make no difference to the goals.
proof fn groundwork_is_enough(
  assumed: Set<Text>,
  everything: [Section],
  some_of_it: [Section],
  taught: Set<Text>,
  sought: Set<Text>,
  goals: [Text],
) {
  require can_teach_all(assumed, everything, goals) and is_traced(sought, taught, everything)
  require every name in goals { sought.has(name) or taught.has(name) }
  require every name in taught { can_teach_from(assumed, some_of_it, name) }
  require every section in everything {
    if any name in section.provides { sought.has(name) } { some_of_it.has(section) }
  }

  claim can_teach_all(assumed, some_of_it, goals)

  prove every known: SpecSet<Text> {
    if is_complete(known, some_of_it) and (every given in assumed { known.has(given) }) {
      every name in goals { known.has(name) }
    }
  } by {
    unsought = SpecSet.of(everything.flat_map(section => section.provides))
      .filter(name => not sought.has(name))
    prove every name in taught { known.has(name) }
    prove is_complete(known.union(unsought), everything)
  }
}

// A section that can't be taught gives nothing, so it wouldn't be missed.
proof fn what_is_missed_can_be_taught(
  rest: [Section],
  missed: Section,
  all: [Section],
  wanted: Section,
) {
  require every section in all { section == missed or rest.has(section) }
  require every section in rest { all.has(section) }
  require can_prepare_for(all, wanted) and not can_prepare_for(rest, wanted)
  claim can_prepare_for(all, missed)

  prove every known: SpecSet<Text> {
    every other: SpecSet<Text> {
      if is_complete(known, all)
          and is_complete(other, rest)
          and (any need in missed.needs { not known.has(need) }) {
        is_complete(known.intersection(other), all)
      }
    }
  }
}

proof fn is_assumed_or_provided(assumed: Set<Text>, sections: [Section], name: Text) {
  require can_teach_from(assumed, sections, name)
  claim assumed.has(name) or any section in sections { section.provides.has(name) }

  prove is_complete(
    SpecSet.of(assumed.keys() + sections.flat_map(section => section.provides)),
    sections,
  )
}

proof fn what_is_reachable_comes(
  lesson: [Section],
  missing: Set<Text>,
  reachable: Set<Text>,
  awaited: [List<Text>],
) {
  require awaited.size == lesson.size
  require every name in reachable {
    can_teach_from(missing, lesson, name) and not missing.has(name)
  }

  require every at in 0..lesson.size {
    every name in awaited[at] { reachable.has(name) and lesson[at].needs.has(name) }
  }

  claim never_deadlocks(lesson, awaited)

  prove every known: SpecSet<Text> {
    if every at in 0..lesson.size {
      if every need in awaited[at] { known.has(need) } {
        every name in lesson[at].provides { known.has(name) }
      }
    } {
      every name in reachable { known.has(name) }
    }
  } by {
    prove is_complete(known.union(SpecSet.of(missing.keys())), lesson)
  }
}

proof fn some_section_is_free(
  lesson: [Section],
  awaited: [List<Text>],
  waiting: [Int],
  taught: Set<Text>,
) {
  require awaited.size == lesson.size and never_deadlocks(lesson, awaited)
  require waiting.size > 0 and every at in waiting { 0 <= at < lesson.size }
  require every at in 0..lesson.size {
    waiting.has(at) or every name in lesson[at].provides { taught.has(name) }
  }

  claim any at in waiting {
    every name in awaited[at] { taught.has(name) }
  }

  known = SpecSet.of(taught.keys())
  prove every name: Text { known.has(name) == taught.has(name) }
}

// More sections never teach less, and a section is no help in preparing for itself.
pub proof fn more_sections_prepare_more(fewer: [Section], more: [Section], wanted: Section) {
  require every section in fewer { section == wanted or more.has(section) }
  require can_prepare_for(fewer, wanted)
  claim can_prepare_for(more, wanted)

  // Someone who lacks one of its needs can't follow the section, and so learns nothing from it.
  prove every known: SpecSet<Text> {
    if is_complete(known, more) and (any need in wanted.needs { not known.has(need) }) {
      is_complete(known, fewer)
    }
  }
}

proof fn what_was_missed_still_is(
  taken: [Int],
  fewer: [Int],
  goals: [Text],
  assumed: Set<Text>,
  lesson: [Section],
  reserves: [Section],
) {
  require every position in taken { 0 <= position < reserves.size }
  require every position in fewer { taken.has(position) }
  claim every spared in fewer {
    if would_be_missed(spared, taken, goals, assumed, lesson, reserves) {
      would_be_missed(spared, fewer, goals, assumed, lesson, reserves)
    }
  } by {
    (ones, others) = (fewer.filter(at => at != spared), taken.filter(at => at != spared))
    if can_teach_all(assumed, with_reserves(lesson, reserves, ones), goals) {
      more_reserves_teach_more(assumed, lesson, reserves, ones, others, goals)
    }
  }
}

proof fn each_goal_has_a_provider(
  assumed: Set<Text>,
  everything: [Section],
  lesson: [Section],
  goals: [Text],
) {
  require can_teach_all(assumed, lesson, goals)
  require every name in assumed { not everything.any(section => section.provides.has(name)) }
  claim every name in goals {
    if can_teach(everything, name) {
      any section in lesson { section.provides.has(name) }
    }
  } by {
    has_a_provider(everything, name)
    is_assumed_or_provided(assumed, lesson, name)
  }
}

proof fn each_companion_can_be_taught(
  wanted: Section,
  lesson: [Section],
  reserves: [Section],
  taken: [Int],
) {
  require every position in taken { 0 <= position < reserves.size }

  spec all = with_reserves(lesson, reserves, taken)
  claim every spared in taken {
    if can_prepare_for(all, wanted)
        and not can_prepare_for(
          with_reserves(lesson, reserves, taken.filter(at => at != spared)),
          wanted,
        ) {
      can_prepare_for(all, reserves[spared])
    }
  } by {
    rest = with_reserves(lesson, reserves, taken.filter(at => at != spared))
    what_is_missed_can_be_taught(rest, reserves[spared], all, wanted)
  }
}

// Sections that provide nothing that's needed make no difference to any need.
pub proof fn only_what_is_needed_counts(all: [Section], rest: [Section], needed: [Text]) {
  require every section in all {
    (every name in section.needs { needed.has(name) })
      and (rest.has(section) or every name in section.provides { not needed.has(name) })
  }

  claim every name in needed {
    if can_teach(all, name) { can_teach(rest, name) }
  }

  prove every known: SpecSet<Text> {
    if is_complete(known, rest) {
      every name in needed {
        if can_teach(all, name) { known.has(name) }
      }
    }
  } by {
    unneeded =
      SpecSet.of(all.flat_map(section => section.provides)).filter(name => not needed.has(name))
    prove is_complete(known.union(unneeded), all)
  }
}
