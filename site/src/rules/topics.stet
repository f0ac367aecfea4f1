// Cutting a section with all that rests on it, and what learners lose by that.
import ./cuts { is_still_provided_before, loses, without }
import ./needs { is_in_teaching_order, is_provided_before }
import ./section { Section, is_file }

part proofs/topics

// Whether the cuts leave the section at `position` without something that it needs.
pub spec fn is_left_short(lesson: [Section], taken: [Int], position: Int) -> Bool {
  require 0 <= position < lesson.size

  any name in lesson[position].needs {
    is_provided_before(lesson, position, name)
      and not is_still_provided_before(lesson, taken, position, name)
  }
}

pub fn leaves_short(lesson: [Section], taken: [Int], position: Size) -> Bool {
  require position < lesson.size
  claim result == is_left_short(lesson, taken, position)

  lesson[position].needs.any(name => loses(lesson, taken, name, position))
}

// What every topic cut and plan has to keep to.
pub spec fn may_go(lesson: [Section], taken: [Int]) -> Bool {
  (every at in taken { 0 <= at < lesson.size and not lesson[at].is_essential })
    and taken.all_distinct(at => at)
    and every at in 0..lesson.size { taken.has(at) or not is_left_short(lesson, taken, at) }
}

// The section at `start`, then each that this leaves short, and so on.
pub fn topic_at(lesson: [Section], start: Int) -> List<Int> {
  require 0 <= start < lesson.size
  claim result.first() == start and result.all_distinct(at => at)
  claim every at in result { start <= at < lesson.size }
  claim every at in 0..lesson.size {
    result.has(at) == (at == start or is_left_short(lesson, result, at))
  }

  var taken: List<Int> = [start]
  for at in start + 1..lesson.size {
    if leaves_short(lesson, taken, at) { taken.push(at) }
  }

  taken
}

pub fn topic_cuts(lesson: [Section]) -> List<List<Int>> {
  claim result == range_list(0, lesson.size).map(start => topic_at(lesson, start)).filter(topic => {
    not (topic.size == 1 or topic.size == lesson.size or topic.any(at => lesson[at].is_essential))
  })

  claim every topic in result { may_go(lesson, topic) }
  claim every later, topic in result {
    topic.size > 1 and every earlier in 0..later { result[earlier][0] < topic[0] }
  }

  var listed = List<List<Int>>()
  for start in 0..lesson.size {
    topic = topic_at(lesson, start)
    if topic.size == 1 or topic.size == lesson.size { continue }
    if topic.all(at => not lesson[at].is_essential) { listed.push(topic) }
  }

  listed
}

// Each idea once, in the order that they're first taught.
pub fn ideas_in(lesson: [Section]) -> List<Text> {
  claim result.all_distinct(name => name)
  claim every name: Text {
    result.has(name) == (not is_file(name) and is_provided_before(lesson, lesson.size, name))
  }

  Set.of(lesson.flat_map(listed => listed.provides)).into_list().filter(name => not is_file(name))
}

pub fn lost_ideas(lesson: [Section], taken: [Int]) -> List<Text> {
  claim result == ideas_in(lesson)
    .filter(name => not is_still_provided_before(lesson, taken, lesson.size, name))
  claim every name: Text {
    result.has(name)
      == (not is_file(name)
        and is_provided_before(lesson, lesson.size, name)
        and not is_still_provided_before(lesson, taken, lesson.size, name))
  }

  still_taught = Set.of(without(lesson, taken).flat_map(kept => kept.provides))
  proof what_is_still_taught(lesson, taken)
  prove every name: Text {
    still_taught.has(name) == is_still_provided_before(lesson, taken, lesson.size, name)
  }

  ideas_in(lesson).filter(name => not still_taught.has(name))
}
