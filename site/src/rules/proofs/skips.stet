// The lemmas behind the claims in skips.stet.
part of skips

proof fn safe_cuts_are_safe_together(lesson: [Section], safe: [Int], items: [List<Int>]) {
  require cuts.strands_nothing(lesson, safe) and items.size == safe.size
  require every at, position in safe { items[at] == [position] }
  claim are_safe_together(lesson, items)
}

proof fn fewer_items_are_safer(lesson: [Section], fewer: [List<Int>], more: [List<Int>]) {
  require every item in fewer { more.has(item) }
  claim if are_safe_together(lesson, more) { are_safe_together(lesson, fewer) }
}

// A topic that clashes now will still clash once another has been listed.
proof fn one_more_topic(
  lesson: [Section],
  spares: [List<Int>],
  listed: [List<Int>],
  topic: List<Int>,
) {
  claim if are_safe_together(lesson, spares + listed + [topic]) {
    are_safe_together(lesson, spares + ([topic] + listed))
  } by {
    fewer_items_are_safer(lesson, spares + ([topic] + listed), spares + listed + [topic])
  }

  claim every other: List<Int> {
    if are_safe_together(lesson, spares + ([topic] + listed) + [other]) {
      are_safe_together(lesson, spares + listed + [other])
    }
  } by {
    fewer_items_are_safer(lesson, spares + listed + [other], spares + ([topic] + listed) + [other])
  }
}
