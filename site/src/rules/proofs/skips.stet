// The lemmas behind the claims in skips.stet.
part of skips

// A topic that clashes now will still clash once another has been listed.
proof fn one_more_topic(
  lesson: [Section],
  spares: [List<Int>],
  listed: [List<Int>],
  topic: List<Int>,
) {
  claim if are_safe_together(lesson, spares + listed + [topic]) {
    are_safe_together(lesson, spares + ([topic] + listed))
  }

  claim every other: List<Int> {
    if are_safe_together(lesson, spares + ([topic] + listed) + [other]) {
      are_safe_together(lesson, spares + listed + [other])
    }
  }
}
