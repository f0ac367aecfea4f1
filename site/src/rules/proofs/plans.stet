// The lemmas behind the claims in plans.stet.
part of plans

spec fn is_one_more(more: [Int], fewer: [Int], at: Int) -> Bool {
  every other: Int { more.has(other) == (other == at or fewer.has(other)) }
}

spec fn essential_minutes(lesson: [Section], start: Int) -> Int {
  require 0 <= start <= lesson.size

  lesson[start..].sum(later => if later.is_essential { Int(later.minutes) } else { 0 })
}

spec fn lost_with(lesson: [Section], taken: [Int], at: Int) -> Int {
  require 0 <= at < lesson.size

  ideas_in(lesson)
    .filter(name => lesson[at].provides.has(name))
    .count(name => not is_still_provided_before(lesson, taken, lesson.size, name))
}

proof fn no_cuts_cost_nothing(lesson: [Section], taken: [Int]) {
  require every at in 0..lesson.size { not taken.has(at) }
  claim cost_of(lesson, taken) == (0, 0, 0)
}

proof fn cost_of_one_more(lesson: [Section], fewer: [Int], more: [Int], at: Int) {
  require 0 <= at < lesson.size and not fewer.has(at) and is_one_more(more, fewer, at)
  claim cost_of(lesson, more).0 == cost_of(lesson, fewer).0 + lost_with(lesson, more, at)
  claim cost_of(lesson, more).1 == cost_of(lesson, fewer).1 + practice_minutes(lesson[at])
  claim cost_of(lesson, more).2 == cost_of(lesson, fewer).2 + lesson[at].minutes

  minutes_of_one_more(lesson, fewer, more, at, lesson.size)
}

proof fn minutes_of_one_more(lesson: [Section], fewer: [Int], more: [Int], cut: Int, end: Int) {
  require 0 <= cut < lesson.size and not fewer.has(cut) and is_one_more(more, fewer, cut)
  require 0 <= end <= lesson.size
  claim range_list(0, end).sum(at => if more.has(at) { Int(lesson[at].minutes) } else { 0 })
    == range_list(0, end).sum(at => if fewer.has(at) { Int(lesson[at].minutes) } else { 0 })
      + if cut < end { Int(lesson[cut].minutes) } else { 0 }

  if end > 0 { minutes_of_one_more(lesson, fewer, more, cut, end - 1) }
}

proof fn what_is_gone(lesson: [Section], selection: Selection, end: Int) {
  require 0 <= end <= lesson.size and selection.is_cut.size == lesson.size
  claim every name: Text {
    is_gone(providing(lesson, name, end), selection.is_cut)
      == not is_still_provided_before(lesson, selection.cuts(), end, name)
  }
}

proof fn providers_are_checked(lesson: [Section], ties: Ties, selection: Selection, at: Int) {
  require 0 <= at < lesson.size and ties.are_for(lesson, at)
  require is_in_teaching_order(lesson) and selection.is_of(lesson)
  claim ties.providers.any(group => is_gone(group, selection.is_cut))
    == is_left_short(lesson, selection.cuts(), at)

  what_is_gone(lesson, selection, at)
}

proof fn teachers_are_counted(lesson: [Section], ties: Ties, selection: Selection, at: Int) {
  require 0 <= at < lesson.size
    and ties.are_for(lesson, at)
    and selection.is_cut.size == lesson.size
  claim ties.teachers.count(group => is_gone(group, selection.is_cut))
    == lost_with(lesson, selection.cuts(), at)

  what_is_gone(lesson, selection, lesson.size)
}

proof fn more_cuts_cost_no_less(lesson: [Section], fewer: [Int], more: [Int]) {
  require every at in fewer { more.has(at) }
  claim cost_of(lesson, fewer).0 <= cost_of(lesson, more).0
  claim cost_of(lesson, fewer).1 <= cost_of(lesson, more).1
  claim cost_of(lesson, fewer).2 <= cost_of(lesson, more).2
}

proof fn essentials_are_still_to_come(lesson: [Section], taken: [Int], start: Int, day: Day) {
  require 0 <= start <= lesson.size <= Size.max_items() and may_go(lesson, taken)
  claim pace_without(lesson, taken, start, day).now + essential_minutes(lesson, start)
    <= pace_without(lesson, taken, lesson.size, day).now

  if start < lesson.size { essentials_are_still_to_come(lesson, taken, start + 1, day) }
}

// What's known of any plan that begins with these cuts, and so lets the search pass over some.
proof fn what_follows_from(lesson: [Section], taken: [Int], at: Int, day: Day, aim: Aim) {
  require 0 <= at <= lesson.size <= Size.max_items() and every cut in taken { 0 <= cut < at }
  claim every other: List<Int> {
    if is_plan(lesson, other, day, aim) and agree_before(other, taken, at) {
      cost_of(lesson, taken) <= cost_of(lesson, other)
        and pace_without(lesson, other, at, day) == pace_without(lesson, taken, at, day)
        and pace_without(lesson, taken, at, day).now + essential_minutes(lesson, at) <= day.end
        and if at < lesson.size {
          is_fair_to(lesson, other, at, aim)
            and is_left_short(lesson, other, at) == is_left_short(lesson, taken, at)
        }
    }
  } by {
    more_cuts_cost_no_less(lesson, taken, other)
    essentials_are_still_to_come(lesson, other, at, day)
  }
}

proof fn a_cut_changes_nothing_before_it(
  lesson: [Section],
  fewer: [Int],
  more: [Int],
  at: Int,
  day: Day,
  aim: Aim,
) {
  require 0 <= at < lesson.size <= Size.max_items() and is_one_more(more, fewer, at)
  claim pace_without(lesson, more, at, day) == pace_without(lesson, fewer, at, day)
  claim every earlier in 0..=at {
    is_left_short(lesson, more, earlier) == is_left_short(lesson, fewer, earlier)
  }

  claim every earlier in 0..at {
    is_fair_to(lesson, more, earlier, aim) == is_fair_to(lesson, fewer, earlier, aim)
  }
}

proof fn the_best_is_lean(lesson: [Section], found: List<Int>?, day: Day, aim: Aim) {
  require lesson.size <= Size.max_items() and is_unbeaten(lesson, found, day, aim)
  require if found is some(taken) { is_plan(lesson, taken, day, aim) }
  claim if found is some(taken) { is_lean_plan(lesson, taken, day, aim) }

  if found is some(taken) {
    prove every spared in taken { is_better(lesson, taken.filter(at => at != spared), taken) } by {
      cost_of_one_more(lesson, taken.filter(at => at != spared), taken, spared)
    }
  }
}

proof fn safe_cuts_make_a_plan(lesson: [Section], taken: [Int], day: Day) {
  require lesson.size <= Size.max_items() and taken.all_distinct(at => at)
  require every at in taken { 0 <= at < lesson.size and not lesson[at].is_essential }
  require cuts.strands_nothing(lesson, taken) and taken.size < lesson.size
  require timetable.pace_after(cuts.uncut(lesson, taken), day).now <= day.end
  claim is_plan(lesson, taken, day, :topics)

  cuts.same_pace(lesson, taken, lesson.size, day)
  something_is_left(taken, lesson.size)
}

proof fn something_is_left(taken: [Int], size: Int) {
  require taken.size < size
  claim any at in 0..size { not taken.has(at) }

  if taken.has(size - 1) {
    something_is_left(taken.filter(at => at != size - 1), size - 1)
  }
}

// If there's no plan at all, then no safe cuts would fit either.
proof fn safe_cuts_were_tried(lesson: [Section], safe: [Int], day: Day) {
  require lesson.size <= Size.max_items() and is_unbeaten(lesson, none, day, :topics)
  require every at in safe { 0 <= at < lesson.size and not lesson[at].is_essential }
  require cuts.strands_nothing(lesson, safe)
  claim cuts.cannot_fit(lesson, safe, day)

  prove every taken: List<Int> {
    if every at in taken { safe.has(at) } { not would_fit(lesson, taken, day) }
  } by {
    prove may_go(lesson, once_each(taken, lesson.size))
  }
}

spec fn once_each(taken: [Int], size: Int) -> [Int] {
  require 0 <= size
  claim result.all_distinct(at => at) and result.size <= size
  claim every at: Int { result.has(at) == (0 <= at < size and taken.has(at)) }

  range_list(0, size).filter(at => taken.has(at))
}
