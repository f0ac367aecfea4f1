// The second rule: a suggested cut never strands a later exercise, or any other section.
//
// Cuts are positions in the lesson. Someone who's running late will skip several without checking
// again, so the list is safe in any combination, and not only one at a time.
import ./day { Day }
import ./needs { is_in_teaching_order, is_provided_before }
import ./section { Section }
import ./timetable

spec fn is_still_provided_before(
  lesson: [Section],
  cuts: [Int],
  position: Int,
  name: Text,
) -> Bool {
  any earlier in 0..lesson.size {
    earlier < position and not cuts.has(earlier) and lesson[earlier].provides.has(name)
  }
}

// Whatever need was met before the cuts is still met, by a section that isn't among them.
pub spec fn strands_nothing(lesson: [Section], cuts: [Int]) -> Bool {
  every position in 0..lesson.size {
    every name in lesson[position].needs {
      if is_provided_before(lesson, position, name) {
        is_still_provided_before(lesson, cuts, position, name)
      }
    }
  }
}

pub fn safe_cuts(lesson: [Section]) -> List<Int> {
  claim strands_nothing(lesson, result)
  claim every cut in result { 0 <= cut < lesson.size and not lesson[cut].is_essential }

  // Of two sections that provide the same thing only one can go, and it's the later one.
  var cuts = List<Int>()
  for position in reverse 0..lesson.size {
    if lesson[position].is_essential { continue }
    more = [position] + cuts
    if can_spare(lesson, more) { cuts = more }
  }

  cuts
}

fn can_spare(lesson: [Section], cuts: [Int]) -> Bool {
  claim if result { strands_nothing(lesson, cuts) }

  for position, section in lesson {
    for name in section.needs {
      if loses(lesson, cuts, name, position) { return false }

      // A section that's merely out of order can still be moved after its provider, so that stays.
      if loses(lesson, cuts, name, lesson.size) { return false }
    }
  }

  true
}

// Whether the cuts take away every section before `end` that provides `name`.
fn loses(lesson: [Section], cuts: [Int], name: Text, end: Size) -> Bool {
  require end <= lesson.size
  claim result
    == (is_provided_before(lesson, end, name)
      and not is_still_provided_before(lesson, cuts, end, name))

  var is_provided = false
  for position in 0..end {
    if lesson[position].provides.has(name) {
      if not cuts.has(position) { return false }
      is_provided = true
    }
  }

  is_provided
}

// The lesson as it's taught once the cuts have been made.
pub fn without(lesson: [Section], cuts: [Int]) -> List<Section> {
  claim result == range_list(0, lesson.size).filter(at => not cuts.has(at)).map(at => lesson[at])
  claim if is_in_teaching_order(lesson) and strands_nothing(lesson, cuts) {
    is_in_teaching_order(result)
  }

  var kept = List<Section>()
  for position, section in lesson {
    invariant every earlier in 0..position { cuts.has(earlier) or kept.has(lesson[earlier]) }

    // Each kept section still finds its providers, since those that weren't cut are ahead of it.
    invariant if is_in_teaching_order(lesson) and strands_nothing(lesson, cuts) {
      is_in_teaching_order(kept)
    }

    if not cuts.has(position) { kept.push(section) }
  }

  kept
}

// The harm that must never happen: whichever of the suggestions are taken, a lesson that could be
// taught still can be.
pub proof fn any_suggestions_can_be_taken(lesson: [Section], taken: [Int]) {
  require is_in_teaching_order(lesson)
  require every cut in taken { safe_cuts(lesson).has(cut) }
  claim is_in_teaching_order(without(lesson, taken))
}

// Picks safe cuts that bring the lesson within the day. It's none if all of them aren't enough.
pub fn cuts_to_fit(lesson: [Section], day: Day) -> List<Int>? {
  claim if result is some(cuts) {
    every cut in cuts { safe_cuts(lesson).has(cut) }
  }

  claim if result is some(cuts) {
    strands_nothing(lesson, cuts) and fits_without(lesson, cuts, day)
  }

  var cuts = safe_cuts(lesson)
  if not fits_without(lesson, cuts, day) { return none }

  // Sections are put back while there's room: teaching before exercises, and long before short.
  for spared in cuts.sorted_by(cut => (lesson[cut].is_exercise, -lesson[cut].minutes)) {
    fewer = cuts.filter(cut => cut != spared)
    if fits_without(lesson, fewer, day) { cuts = fewer }
  }

  if cuts.size < lesson.size { cuts } else { none }
}

fn fits_without(lesson: [Section], cuts: [Int], day: Day) -> Bool {
  timetable.plan(without(lesson, cuts), day).end() <= day.end
}
