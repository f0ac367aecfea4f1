// The lemmas behind the claims in topics.stet.
part of topics

pub proof fn what_is_still_taught(lesson: [Section], taken: [Int]) {
  claim every name: Text {
    is_still_provided_before(lesson, taken, lesson.size, name)
      == any kept in cuts.uncut(lesson, taken) { kept.provides.has(name) }
  }
}

pub proof fn the_rest_can_be_taught(lesson: [Section], taken: [Int], end: Int) {
  require 0 <= end <= lesson.size and is_in_teaching_order(lesson) and may_go(lesson, taken)

  spec kept = range_list(0, end).filter(at => not taken.has(at)).map(at => lesson[at])
  claim every at in 0..end { taken.has(at) or kept.has(lesson[at]) }
  claim is_in_teaching_order(kept)

  if end > 0 { the_rest_can_be_taught(lesson, taken, end - 1) }
}
