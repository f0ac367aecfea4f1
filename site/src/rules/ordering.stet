// Puts sections in an order that can be taught, and works out what must come along with one.
import ./needs { is_in_teaching_order }
import ./section { Section }

part proofs/ordering

// Someone who knows these things has nothing to learn from any section that they could follow.
spec fn is_complete(known: SpecSet<Text>, sections: [Section]) -> Bool {
  every section in sections {
    if every need in section.needs { known.has(need) } {
      every name in section.provides { known.has(name) }
    }
  }
}

// Learners who come with nothing can't help learning `name`, if they go on taking whichever of the
// sections they can follow. So sections that only wait for each other teach nothing.
pub spec fn can_teach(sections: [Section], name: Text) -> Bool {
  every known: SpecSet<Text> {
    if is_complete(known, sections) { known.has(name) }
  }
}

// That covers all that could be taught by any choice of the sections, in any good order.
pub proof fn any_good_order_counts(sections: [Section], course: [Section]) {
  require is_in_teaching_order(course)
  require every section in course { sections.has(section) }
  claim every section in course {
    every name in section.needs + section.provides { can_teach(sections, name) }
  }

  prove every at in 0..course.size + 1 {
    every earlier in 0..at {
      every name in course[earlier].provides { can_teach(sections, name) }
    }
  }
}

// The same, for learners who come with what's `assumed`.
spec fn can_teach_from(assumed: Set<Text>, sections: [Section], name: Text) -> Bool {
  every known: SpecSet<Text> {
    if is_complete(known, sections) and (every given in assumed { known.has(given) }) {
      known.has(name)
    }
  }
}

// Returns the sections' positions in a new order. Each stays where it is unless it has to wait for
// something that it needs, so a lesson that can already be taught doesn't change.
pub fn teaching_order(lesson: [Section]) -> List<Int> {
  claim is_permutation(result, range_list(0, lesson.size))

  // Each need that some order could meet is met by this one.
  claim every at in 0..result.size {
    every name in lesson[result[at]].needs {
      if can_teach(lesson, name) {
        any earlier in 0..at { lesson[result[earlier]].provides.has(name) }
      }
    }
  }

  claim if is_in_teaching_order(lesson) { result == range_list(0, lesson.size) }

  var waiting = List.filled_by(lesson.size, position => position)
  var order = List<Int>(), taught = Set<Text>()
  awaited = awaited_needs(lesson)
  while not waiting.is_empty() {
    invariant is_permutation(order + waiting, range_list(0, lesson.size))
    invariant every name in taught {
      any done in order { lesson[done].provides.has(name) }
    }

    invariant every done in order {
      every name in lesson[done].provides { taught.has(name) }
    }

    invariant every at in 0..order.size {
      every name in awaited[order[at]] {
        any earlier in 0..at { lesson[order[earlier]].provides.has(name) }
      }
    }

    invariant if is_in_teaching_order(lesson) {
      order == range_list(0, order.size) and waiting == range_list(order.size, lesson.size)
    }

    prove if is_in_teaching_order(lesson) {
      waiting[0] == order.size and every name in lesson[order.size].needs { taught.has(name) }
    }

    // So the panic can't happen.
    proof some_section_is_free(lesson, awaited, waiting, taught)

    next = waiting.find_where(position => awaited[position].all(name => taught.has(name)))
      else panic("every section is waiting")
    prove if is_in_teaching_order(lesson) { next == 0 }
    position = waiting.remove(next)
    taught.extend(lesson[position].provides)
    order.push(position)
  }

  order
}

// Going on with whichever sections are free brings all that any of them is waiting for.
spec fn never_deadlocks(lesson: [Section], awaited: [List<Text>]) -> Bool {
  require awaited.size == lesson.size

  every known: SpecSet<Text> {
    if every at in 0..lesson.size {
      if every need in awaited[at] { known.has(need) } {
        every name in lesson[at].provides { known.has(name) }
      }
    } {
      every at in 0..lesson.size {
        every need in awaited[at] { known.has(need) }
      }
    }
  }
}

// What each section waits for. It's no use waiting for what no order could give.
fn awaited_needs(lesson: [Section]) -> List<List<Text>> {
  claim result.size == lesson.size and never_deadlocks(lesson, result)
  claim every at in 0..lesson.size {
    (every name in result[at] { lesson[at].needs.has(name) }) and every name in lesson[at].needs {
      if can_teach(lesson, name) { result[at].has(name) }
    }
  }

  missing = unprovided(lesson)
  reachable = within_reach(lesson, missing).difference(missing)
  awaited = lesson.map(section => section.needs.filter(name => reachable.has(name)))
  prove every name: Text {
    if can_teach(lesson, name) { reachable.has(name) }
  } by {
    has_a_provider(lesson, name)
  }

  proof what_is_reachable_comes(lesson, missing, reachable, awaited)
  awaited
}

// The needs that none of these sections provides.
fn unprovided(sections: [Section]) -> Set<Text> {
  claim every name: Text {
    result.has(name)
      == (sections.any(section => section.needs.has(name))
        and not sections.any(section => section.provides.has(name)))
  }

  Set.of(sections.flat_map(section => section.needs))
    .difference(Set.of(sections.flat_map(section => section.provides)))
}

// Everything that learners could have by the end of these sections, in the best order for them,
// if they came with what's `assumed`. A section whose own needs can't be met gives nothing.
fn within_reach(sections: [Section], assumed: Set<Text>) -> Set<Text> {
  claim every name: Text { result.has(name) == can_teach_from(assumed, sections, name) }

  var taught = copy assumed
  loop {
    invariant every name in assumed { taught.has(name) }
    invariant every name in taught { can_teach_from(assumed, sections, name) }

    spec before = taught
    known = taught.size
    for at, section in sections {
      invariant taught.size >= known and taught.keys()[..known] == before.keys()
      invariant every name in taught { can_teach_from(assumed, sections, name) }
      invariant if taught.size == known { is_complete(SpecSet.of(before.keys()), sections[..at]) }

      if section.needs.all(name => taught.has(name)) { taught.extend(section.provides) }
    }

    if taught.size == known { return taught }
  }
}

// Everything that some order of these sections could teach.
pub fn teachable(sections: [Section]) -> Set<Text> {
  claim every name: Text { result.has(name) == can_teach(sections, name) }

  within_reach(sections, Set())
}

// The reserves are the sections that aren't in the lesson, and could be brought into it. This is
// the lesson with those that are at these positions.
pub spec fn with_reserves(lesson: [Section], reserves: [Section], taken: [Int]) -> [Section] {
  require every position in taken { 0 <= position < reserves.size }

  lesson + taken.map(position => reserves[position])
}

pub spec fn can_prepare_for(sections: [Section], wanted: Section) -> Bool {
  every name in wanted.needs { can_teach(sections, name) }
}

// Returns the positions of the `reserves` that have to join `lesson` before `wanted` can be taught.
// None of them could be done without, and where there's a choice, earlier reserves are preferred.
// A need that no reserve can meet is left for the review to report.
pub fn companions(wanted: Section, lesson: [Section], reserves: [Section]) -> List<Int> {
  claim every position in result { 0 <= position < reserves.size }

  // They're enough for the section, and for each other.
  claim if can_prepare_for(lesson + reserves, wanted) {
    can_prepare_for(with_reserves(lesson, reserves, result), wanted) and every position in result {
      can_prepare_for(with_reserves(lesson, reserves, result), reserves[position])
    }
  }

  // A need that can't be met doesn't leave another without a provider.
  claim every name in wanted.needs {
    if can_teach(lesson + reserves, name) {
      any section in with_reserves(lesson, reserves, result) { section.provides.has(name) }
    }
  }

  // None is brought needlessly.
  claim if can_prepare_for(lesson + reserves, wanted) {
    every spared in result {
      not can_prepare_for(
        with_reserves(lesson, reserves, result.filter(position => position != spared)),
        wanted,
      )
    }
  }

  everything = lesson + reserves

  // One need that nobody provides, such as a misspelled one, mustn't hide all that's built on it.
  soundly = within_reach(everything, Set())
  is_sound = wanted.needs.all(name => soundly.has(name))
  assumed = if is_sound { Set<Text>() } else { unprovided(everything) }
  reachable = within_reach(everything, assumed)
  goals = wanted.needs.filter(name => reachable.has(name))
  taken = fewest_reserves(goals, assumed, lesson, reserves)
  proof each_goal_has_a_provider(assumed, everything, with_reserves(lesson, reserves, taken), goals)
  proof each_companion_can_be_taught(wanted, lesson, reserves, taken)
  taken
}

spec fn can_teach_all(assumed: Set<Text>, sections: [Section], goals: [Text]) -> Bool {
  every name in goals { can_teach_from(assumed, sections, name) }
}

// Whether the goals would be out of reach without the reserve at `spared`.
spec fn would_be_missed(
  spared: Int,
  taken: [Int],
  goals: [Text],
  assumed: Set<Text>,
  lesson: [Section],
  reserves: [Section],
) -> Bool {
  require every position in taken { 0 <= position < reserves.size }

  fewer = taken.filter(position => position != spared)
  not can_teach_all(assumed, with_reserves(lesson, reserves, fewer), goals)
}

// Begins with every reserve that might help, and drops each that it can, from the last to the
// first.
fn fewest_reserves(
  goals: [Text],
  assumed: Set<Text>,
  lesson: [Section],
  reserves: [Section],
) -> List<Int> {
  proved require can_teach_all(assumed, lesson + reserves, goals)
  claim every position in result { 0 <= position < reserves.size }
  claim can_teach_all(assumed, with_reserves(lesson, reserves, result), goals)
  claim every spared in result {
    would_be_missed(spared, result, goals, assumed, lesson, reserves)
  }

  var taken = related_reserves(goals, assumed, lesson, reserves)
  doubts = taken.reversed()
  for turn, doubtful in doubts {
    invariant every position in taken { 0 <= position < reserves.size and doubts.has(position) }
    invariant can_teach_all(assumed, with_reserves(lesson, reserves, taken), goals)
    invariant every spared in doubts[..turn] {
      if taken.has(spared) {
        would_be_missed(spared, taken, goals, assumed, lesson, reserves)
      }
    }

    fewer = taken.filter(position => position != doubtful)
    proof what_was_missed_still_is(taken, fewer, goals, assumed, lesson, reserves)
    taught = within_reach(lesson + fewer.map(position => reserves[position]), assumed)
    if goals.all(name => taught.has(name)) { taken = fewer }
  }

  taken
}

// The reserves that could help toward the goals, however indirectly. This only saves time.
fn related_reserves(
  goals: [Text],
  assumed: Set<Text>,
  lesson: [Section],
  reserves: [Section],
) -> List<Int> {
  proved require can_teach_all(assumed, lesson + reserves, goals)
  claim every position in result { 0 <= position < reserves.size }
  claim can_teach_all(assumed, with_reserves(lesson, reserves, result), goals)

  taught = within_reach(lesson, assumed)
  sought = groundwork(goals, taught, lesson + reserves)
  related = List
    .filled_by(reserves.size, position => position)
    .filter(position => reserves[position].provides.any(name => sought.has(name)))

  prove every at in 0..reserves.size {
    if any name in reserves[at].provides { sought.has(name) } {
      related.has(at) and with_reserves(lesson, reserves, related).has(reserves[at])
    }
  }

  proof groundwork_is_enough(
    assumed,
    lesson + reserves,
    with_reserves(lesson, reserves, related),
    taught,
    sought,
    goals,
  )
  related
}

// Whatever a section needs is taught or sought, if it provides something that's sought.
spec fn is_traced(sought: Set<Text>, taught: Set<Text>, sections: [Section]) -> Bool {
  every section in sections {
    if any name in section.provides { sought.has(name) } {
      every need in section.needs { sought.has(need) or taught.has(need) }
    }
  }
}

// The goals that aren't taught yet, and all else that they might rest on.
fn groundwork(goals: [Text], taught: Set<Text>, sections: [Section]) -> Set<Text> {
  claim every name in goals { result.has(name) or taught.has(name) }
  claim is_traced(result, taught, sections)

  var sought = Set.of(goals.filter(name => not taught.has(name)))
  loop {
    invariant every name in goals { sought.has(name) or taught.has(name) }

    spec before = sought
    known = sought.size
    for at, section in sections {
      invariant sought.size >= known and sought.keys()[..known] == before.keys()
      invariant if sought.size == known { is_traced(before, taught, sections[..at]) }

      if section.provides.any(name => sought.has(name)) {
        sought.extend(section.needs.filter(name => not taught.has(name)))
      }
    }

    if sought.size == known { return sought }
  }
}
