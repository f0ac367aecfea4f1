// Puts sections in an order that can be taught, and works out what must come along with one.
import ./section { Section }

// Returns the sections' positions in a new order. Each stays where it is unless it has to wait for
// something that it needs, so a lesson that can already be taught doesn't change.
pub fn teaching_order(lesson: [Section]) -> List<Int> {
  claim is_permutation(result, range_list(0, lesson.size))

  var waiting = List.filled_by(lesson.size, position => position)
  var order = List<Int>(), taught = Set<Text>()

  // It's no use waiting for what no order could give, so some section is always free to go next.
  missing = unprovided(lesson)
  reachable = within_reach(lesson, missing).difference(missing)
  awaited = lesson.map(section => section.needs.filter(name => reachable.has(name)))
  while not waiting.is_empty() {
    invariant is_permutation(order + waiting, range_list(0, lesson.size))

    next = waiting.find_where(position => awaited[position].all(name => taught.has(name)))
      else panic("every section is waiting")
    position = waiting.remove(next)
    taught.extend(lesson[position].provides)
    order.push(position)
  }

  order
}

// The needs that none of these sections provides.
fn unprovided(sections: [Section]) -> Set<Text> {
  Set.of(sections.flat_map(section => section.needs))
    .difference(Set.of(sections.flat_map(section => section.provides)))
}

// Everything that learners could have by the end of these sections, in the best order for them,
// if they came with what's `assumed`. A section whose own needs can't be met gives nothing.
fn within_reach(sections: [Section], assumed: Set<Text>) -> Set<Text> {
  var taught = copy assumed
  loop {
    known = taught.size
    for section in sections {
      if section.needs.all(name => taught.has(name)) { taught.extend(section.provides) }
    }

    if taught.size == known { return taught }
  }
}

// Returns the positions of the `offers` that have to join `lesson` before `wanted` can be taught.
// None of them could be done without, and where there's a choice, earlier offers are preferred.
// A need that no offer can meet is left for the review to report.
pub fn companions(wanted: Section, lesson: [Section], offers: [Section]) -> List<Int> {
  everything = lesson + offers

  // One need that nobody provides, such as a misspelled one, mustn't hide all that's built on it.
  soundly = within_reach(everything, Set())
  is_sound = wanted.needs.all(name => soundly.has(name))
  assumed = if is_sound { Set<Text>() } else { unprovided(everything) }
  on_offer = within_reach(everything, assumed)
  goals = wanted.needs.filter(name => on_offer.has(name))

  var taken = related_offers(goals, within_reach(lesson, assumed), lesson, offers)
  for doubtful in taken.reversed() {
    fewer = taken.filter(position => position != doubtful)
    taught = within_reach(lesson + fewer.map(position => offers[position]), assumed)
    if goals.all(name => taught.has(name)) { taken = fewer }
  }

  taken
}

// The offers that could help toward the goals, however indirectly. This only saves time.
fn related_offers(
  goals: [Text],
  taught: Set<Text>,
  lesson: [Section],
  offers: [Section],
) -> List<Int> {
  everything = lesson + offers
  var sought = Set.of(goals.filter(name => not taught.has(name)))
  loop {
    known = sought.size
    for section in everything {
      if section.provides.any(name => sought.has(name)) {
        sought.extend(section.needs.filter(name => not taught.has(name)))
      }
    }

    if sought.size == known { break }
  }

  List
    .filled_by(offers.size, position => position)
    .filter(position => offers[position].provides.any(name => sought.has(name)))
}
