// The second rule: a suggested cut never strands a later exercise, or any other section.
//
// Cuts are positions in the lesson. Someone who's running late will skip several without checking
// again, so the list is safe in any combination, and not only one at a time.
import ./day { Day }
import ./needs { is_in_teaching_order, is_provided_before }
import ./ordering { can_teach }
import ./section { Section }
import ./timetable { Pace, pace_after }

part cuts_fitting
part proofs/cuts

pub spec fn is_still_provided_before(
  lesson: [Section],
  cuts: [Int],
  position: Int,
  name: Text,
) -> Bool {
  any earlier in 0..lesson.size {
    earlier < position and not cuts.has(earlier) and lesson[earlier].provides.has(name)
  }
}

// Whatever need was met before the cuts is still met, by a section that isn't among them.
pub spec fn strands_nothing(lesson: [Section], cuts: [Int]) -> Bool {
  every position in 0..lesson.size {
    every name in lesson[position].needs {
      if is_provided_before(lesson, position, name) {
        is_still_provided_before(lesson, cuts, position, name)
      }
    }
  }
}

// Nor does a need lose its last provider, even one that comes too late and has yet to be moved.
spec fn keeps_a_provider(lesson: [Section], cuts: [Int]) -> Bool {
  every section in lesson {
    every name in section.needs {
      if is_provided_before(lesson, lesson.size, name) {
        is_still_provided_before(lesson, cuts, lesson.size, name)
      }
    }
  }
}

pub spec fn uncut(lesson: [Section], cuts: [Int]) -> [Section] {
  range_list(0, lesson.size).filter(at => not cuts.has(at)).map(at => lesson[at])
}

// Nor is a need left to a provider that no order would let anyone follow.
spec fn keeps_in_reach(lesson: [Section], cuts: [Int]) -> Bool {
  opaque

  every section in lesson {
    every name in section.needs {
      if can_teach(lesson, name) { can_teach(uncut(lesson, cuts), name) }
    }
  }
}

pub spec fn are_safe(lesson: [Section], cuts: [Int]) -> Bool {
  strands_nothing(lesson, cuts) and keeps_a_provider(lesson, cuts) and keeps_in_reach(lesson, cuts)
}

pub spec fn is_needed(lesson: [Section], position: Int) -> Bool {
  require 0 <= position < lesson.size

  any section in lesson {
    any name in section.needs { lesson[position].provides.has(name) }
  }
}

pub fn safe_cuts(lesson: [Section]) -> List<Int> {
  claim are_safe(lesson, result)
  claim every cut in result { 0 <= cut < lesson.size and not lesson[cut].is_essential }
  claim result.size <= lesson.size and result.all_distinct(cut => cut)

  // The list is as long as it can be: one more section would be essential or unsafe.
  claim every position in 0..lesson.size {
    result.has(position)
      or lesson[position].is_essential
      or not are_safe(lesson, [position] + result)
  }

  claim every position in 0..lesson.size {
    result.has(position) or lesson[position].is_essential or is_needed(lesson, position)
  }

  // Of two sections that provide the same thing only one can go, and it's the later one.
  var cuts = List<Int>()
  proof no_cuts_keep_all_in_reach(lesson, cuts)
  for position in reverse 0..lesson.size {
    invariant every cut in cuts { position <= cut }

    if lesson[position].is_essential { continue }
    more = [position] + cuts
    proof one_more_cut(lesson, cuts, position)
    if can_spare(lesson, more) { cuts = more }
  }

  cuts
}

fn can_spare(lesson: [Section], cuts: [Int]) -> Bool {
  claim result == are_safe(lesson, cuts)

  for position, section in lesson {
    for name in section.needs {
      if loses(lesson, cuts, name, position) { return false }

      // A section that's merely out of order can still be moved after its provider, so that stays.
      if loses(lesson, cuts, name, lesson.size) { return false }
    }
  }

  leaves_in_reach(lesson, cuts)
}

fn leaves_in_reach(lesson: [Section], cuts: [Int]) -> Bool {
  claim result == keeps_in_reach(lesson, cuts)

  (before, after) = (ordering.teachable(lesson), ordering.teachable(without(lesson, cuts)))
  lesson.all(section => section.needs.all(name => after.has(name) or not before.has(name)))
}

// Whether the cuts take away every section before `end` that provides `name`.
pub fn loses(lesson: [Section], cuts: [Int], name: Text, end: Size) -> Bool {
  require end <= lesson.size
  claim result
    == (is_provided_before(lesson, end, name)
      and not is_still_provided_before(lesson, cuts, end, name))

  var is_provided = false
  for position in 0..end {
    if lesson[position].provides.has(name) {
      if not cuts.has(position) { return false }
      is_provided = true
    }
  }

  is_provided
}

// The lesson as it's taught once the cuts have been made.
pub fn without(lesson: [Section], cuts: [Int]) -> List<Section> {
  claim result == uncut(lesson, cuts)
  claim if is_in_teaching_order(lesson) and strands_nothing(lesson, cuts) {
    is_in_teaching_order(result)
  }

  var kept = List<Section>()
  for position, section in lesson {
    invariant every earlier in 0..position { cuts.has(earlier) or kept.has(lesson[earlier]) }

    // Each kept section still finds its providers, since those that weren't cut are ahead of it.
    invariant if is_in_teaching_order(lesson) and strands_nothing(lesson, cuts) {
      is_in_teaching_order(kept)
    }

    if not cuts.has(position) { kept.push(section) }
  }

  kept
}

// The harm that must never happen: whichever of the suggestions are taken, a lesson that could be
// taught still can be.
pub proof fn any_suggestions_can_be_taken(lesson: [Section], taken: [Int]) {
  require is_in_teaching_order(lesson)
  require every cut in taken { safe_cuts(lesson).has(cut) }
  claim is_in_teaching_order(without(lesson, taken))
}

// Nor is a lesson that's out of order made worse: each need that some order could meet, some order
// still can. A section that nobody could follow is no stand-in for one that's cut.
pub proof fn no_suggestion_puts_a_need_out_of_reach(lesson: [Section], taken: [Int]) {
  require every cut in taken { safe_cuts(lesson).has(cut) }
  claim every section in lesson {
    every name in section.needs {
      if can_teach(lesson, name) { can_teach(without(lesson, taken), name) }
    }
  }

  fewer_cuts_keep_more_in_reach(lesson, taken, safe_cuts(lesson))
}
