// The lemmas behind the claims in cuts.stet.
part of cuts

proof fn what_is_kept(lesson: [Section], cuts: [Int]) {
  claim every at in 0..lesson.size { cuts.has(at) or uncut(lesson, cuts).has(lesson[at]) }
  claim every section in uncut(lesson, cuts) {
    any at in 0..lesson.size { not cuts.has(at) and lesson[at] == section }
  }
}

proof fn no_cuts_keep_all_in_reach(lesson: [Section], cuts: [Int]) {
  require cuts.is_empty()
  claim keeps_in_reach(lesson, cuts)
}

proof fn fewer_cuts_keep_more_in_reach(lesson: [Section], fewer: [Int], more: [Int]) {
  require every cut in fewer { more.has(cut) }
  claim if keeps_in_reach(lesson, more) { keeps_in_reach(lesson, fewer) }

  what_is_kept(lesson, fewer)
  what_is_kept(lesson, more)
  prove every section in uncut(lesson, more) { uncut(lesson, fewer).has(section) }
}

// A section that nobody needs can always go, and one that can't go now can't after another has.
proof fn one_more_cut(lesson: [Section], cuts: [Int], position: Int) {
  require 0 <= position < lesson.size
  claim if keeps_in_reach(lesson, cuts) and not is_needed(lesson, position) {
    keeps_in_reach(lesson, [position] + cuts)
  }

  claim every other in 0..lesson.size {
    if keeps_in_reach(lesson, [other] + ([position] + cuts)) {
      keeps_in_reach(lesson, [other] + cuts)
    }
  } by {
    fewer_cuts_keep_more_in_reach(lesson, [other] + cuts, [other] + ([position] + cuts))
  }

  if not is_needed(lesson, position) {
    what_is_kept(lesson, cuts)
    what_is_kept(lesson, [position] + cuts)
    ordering.only_what_is_needed_counts(
      uncut(lesson, cuts),
      uncut(lesson, [position] + cuts),
      lesson.flat_map(section => section.needs),
    )
  }
}

pub proof fn same_pace(lesson: [Section], cuts: [Int], end: Int, day: Day) {
  require 0 <= end <= lesson.size
  claim pace_without(lesson, cuts, end, day)
    == pace_after(range_list(0, end).filter(at => not cuts.has(at)).map(at => lesson[at]), day)

  if end > 0 { same_pace(lesson, cuts, end - 1, day) }
}

proof fn later_cuts_change_nothing(lesson: [Section], cuts: [Int], later: Int, end: Int, day: Day) {
  require 0 <= end <= later and end <= lesson.size
  claim pace_without(lesson, cuts + [later], end, day) == pace_without(lesson, cuts, end, day)

  if end > 0 { later_cuts_change_nothing(lesson, cuts, later, end - 1, day) }
}

proof fn fixed_minutes_are_still_to_come(lesson: [Section], offered: [Int], start: Int, day: Day) {
  require 0 <= start <= lesson.size
  claim every taken: List<Int> {
    if every cut in taken { offered.has(cut) } {
      pace_without(lesson, taken, start, day).now + fixed_minutes(lesson, offered, start)
        <= pace_without(lesson, taken, lesson.size, day).now
    }
  }

  if start < lesson.size {
    fixed_minutes_are_still_to_come(lesson, offered, start + 1, day)
  }
}
