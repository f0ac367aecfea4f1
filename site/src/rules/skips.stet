// What the handout says to skip when the day runs late. Each item is some positions in the lesson.
//
// Paper can't work the list out again after a cut, so its items have to be safe in any combination.
// A topic cut is only safe by itself: it may count on a section that another item takes.
import ./cuts
import ./needs { is_in_teaching_order, is_provided_before }
import ./section { Section }
import ./topics

part proofs/skips

// The instructors are never later than this.
const most_topic_minutes = 120

spec fn is_within_the_limit(lesson: [Section], topic: [Int]) -> Bool {
  (every at in topic { 0 <= at < lesson.size }) and topic.sum(at => lesson[at].minutes) <= 120
}

// Whether an earlier section provides `name`, and is in no item that would leave this one behind.
spec fn is_sure_of(lesson: [Section], items: [List<Int>], position: Int, name: Text) -> Bool {
  any earlier in 0..lesson.size {
    earlier < position and lesson[earlier].provides.has(name) and every item in items {
      if item.has(earlier) { item.has(position) }
    }
  }
}

pub spec fn are_safe_together(lesson: [Section], items: [List<Int>]) -> Bool {
  every at in 0..lesson.size {
    every name in lesson[at].needs {
      if is_provided_before(lesson, at, name) { is_sure_of(lesson, items, at, name) }
    }
  }
}

// That asks no more than it must: otherwise, some combination really does strand a section.
pub proof fn a_clash_strands_a_section(lesson: [Section], items: [List<Int>]) {
  require not are_safe_together(lesson, items)
  claim any at in 0..lesson.size {
    topics.is_left_short(lesson, items.filter(item => not item.has(at)).flat_map(item => item), at)
  }
}

// The safe cuts, and then the topic cuts that are short enough and can join them.
pub fn when_late(lesson: [Section]) -> List<List<Int>> {
  spec safe = cuts.safe_cuts(lesson)
  spec offered = topics.topic_cuts(lesson)
  claim result.size >= safe.size and every at, position in safe { result[at] == [position] }
  claim every at in safe.size..result.size {
    is_in_teaching_order(lesson)
      and offered.has(result[at])
      and is_within_the_limit(lesson, result[at])
  }

  claim every at in safe.size + 1..result.size { result[at - 1][0] < result[at][0] }
  claim are_safe_together(lesson, result)
  claim every item in result {
    every at in item { 0 <= at < lesson.size and not lesson[at].is_essential }
  }

  // No short topic is left off unless it clashes with what's listed.
  claim every topic in offered {
    if is_in_teaching_order(lesson) and is_within_the_limit(lesson, topic) {
      result.has(topic) or not are_safe_together(lesson, result + [topic])
    }
  }

  spares: List<List<Int>> = cuts.safe_cuts(lesson).map(at => [at])
  if not needs.gaps(lesson).is_empty() { return spares }
  spares + topics_beside(lesson, spares)
}

// Of two topics that clash, the later one is listed, since it's of use for more of the day.
fn topics_beside(lesson: [Section], spares: [List<Int>]) -> List<List<Int>> {
  proved require is_in_teaching_order(lesson) and are_safe_together(lesson, spares)
  claim are_safe_together(lesson, spares + result)
  claim every topic in result {
    topics.topic_cuts(lesson).has(topic) and is_within_the_limit(lesson, topic)
  }

  claim every at in 1..result.size { result[at - 1][0] < result[at][0] }
  claim every topic in topics.topic_cuts(lesson) {
    if is_within_the_limit(lesson, topic) {
      result.has(topic) or not are_safe_together(lesson, spares + result + [topic])
    }
  }

  offered = topics.topic_cuts(lesson)
  var listed = List<List<Int>>()
  for index, topic in reverse offered {
    invariant every kept in listed {
      is_within_the_limit(lesson, kept)
        and any later in index..offered.size { offered[later] == kept }
    }

    invariant every later in index..offered.size {
      if is_within_the_limit(lesson, offered[later]) {
        listed.has(offered[later])
          or not are_safe_together(lesson, spares + listed + [offered[later]])
      }
    }

    if topic.sum(at => lesson[at].minutes) > most_topic_minutes { continue }
    more = [topic] + listed
    proof one_more_topic(lesson, spares, listed, topic)
    if can_combine(lesson, spares + more) { listed = more }
  }

  listed
}

// The worst that can happen to a section is that every item is skipped but those that it's in. So
// each of its needs must have a provider that only ever goes along with it.
fn can_combine(lesson: [Section], items: [List<Int>]) -> Bool {
  proved require is_in_teaching_order(lesson)
  claim result == are_safe_together(lesson, items)

  for at, section in lesson {
    for name in section.needs {
      if not has_sure_provider(lesson, items, at, name) { return false }
    }
  }

  true
}

fn has_sure_provider(lesson: [Section], items: [List<Int>], position: Size, name: Text) -> Bool {
  require position < lesson.size
  claim result == is_sure_of(lesson, items, position, name)

  for earlier in 0..position {
    if not lesson[earlier].provides.has(name) { continue }
    if items.all(item => not item.has(earlier) or item.has(position)) { return true }
  }

  false
}
