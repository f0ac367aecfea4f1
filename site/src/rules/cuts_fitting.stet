// Choosing among the safe cuts, so that the lesson ends within the day. A plan falls back on
// these if it can't try everything, and finds nothing else.
part of cuts

// Picks safe cuts that bring the lesson within the day, and leave something to teach.
pub fn cuts_to_fit(lesson: [Section], day: Day) -> List<Int>? {
  spec offered = safe_cuts(lesson)
  claim if result is some(cuts) {
    every cut in cuts { offered.has(cut) }
  }

  claim if result is some(cuts) {
    strands_nothing(lesson, cuts) and fits_without(lesson, cuts, day) and cuts.size < lesson.size
  }

  claim if result is some(cuts) { cuts.all_distinct(cut => cut) }

  // It gives up only if no combination of the suggestions would do.
  claim if result is none { cannot_fit(lesson, offered, day) }

  suggested = safe_cuts(lesson)
  if suggested.size < lesson.size and fits_without(lesson, suggested, day) { return suggested }

  // A cut can move lunch and so cost a break, so fewer cuts may fit where all of them don't.
  search(lesson, suggested, day)
}

// Whether making just the `taken` cuts leaves something to teach, and that ends within the day.
pub spec fn would_fit(lesson: [Section], taken: [Int], day: Day) -> Bool {
  pace = pace_without(lesson, taken, lesson.size, day)
  pace.stretch > 0 and pace.now <= day.end
}

pub spec fn cannot_fit(lesson: [Section], offered: [Int], day: Day) -> Bool {
  every taken: List<Int> {
    if every cut in taken { offered.has(cut) } { not would_fit(lesson, taken, day) }
  }
}

// The pace after the sections before `end`, apart from those that are cut.
pub spec fn pace_without(lesson: [Section], cuts: [Int], end: Int, day: Day) -> Pace {
  require 0 <= end <= lesson.size <= Size.max_items()
  claim result.is_within(end)

  if end == 0 { return Pace(day) }
  pace = pace_without(lesson, cuts, end - 1, day)
  if cuts.has(end - 1) { pace } else { pace.after(lesson[end - 1].minutes, day) }
}

// Tries every combination of the offered cuts. Two that leave the learners at the same pace have
// the same future, so only one is kept, and their number is bounded by the minutes in the day.
fn search(lesson: [Section], offered: [Int], day: Day) -> List<Int>? {
  claim if result is some(cuts) {
    fits_without(lesson, cuts, day)
      and cuts.size < lesson.size
      and cuts.all_distinct(cut => cut)
      and every cut in cuts { offered.has(cut) }
  } else {
    cannot_fit(lesson, offered, day)
  }

  var ways = Map<Pace, List<Int>>()
  ways[Pace(day)] = []
  for at in 0..lesson.size {
    invariant every pace, cuts in ways { leads_to(pace, cuts, lesson, offered, at, day) }
    invariant every taken: List<Int> {
      if (every cut in taken { offered.has(cut) }) and would_fit(lesson, taken, day) {
        ways.has(pace_without(lesson, taken, at, day))
      }
    }

    proof fixed_minutes_are_still_to_come(lesson, offered, at + 1, day)
    ways = ways_past(ways, lesson, offered, at, day)
  }

  for pace, cuts in ways {
    if pace.fits(day) { return cuts }
  }

  none
}

spec fn leads_to(
  pace: Pace,
  cuts: [Int],
  lesson: [Section],
  offered: [Int],
  end: Int,
  day: Day,
) -> Bool {
  require 0 <= end <= lesson.size

  pace == pace_without(lesson, cuts, end, day)
    and cuts.size + min(pace.stretch, 1) <= end
    and cuts.all_distinct(cut => cut)
    and every cut in cuts { offered.has(cut) and cut < end }
}

spec fn is_carried(
  pace: Pace,
  ways: Map<Pace, List<Int>>,
  lesson: [Section],
  offered: [Int],
  at: Int,
  day: Day,
) -> Bool {
  require 0 <= at < lesson.size

  taught = pace.after(lesson[at].minutes, day)
  (ways.has(pace) or not offered.has(at))
    and (ways.has(taught) or taught.now > day.end - fixed_minutes(lesson, offered, at + 1))
}

// Carries each way past the section at `at`, with it and without it. It drops those that have left
// no time for the sections that can't be cut.
fn ways_past(
  ways: Map<Pace, List<Int>>,
  lesson: [Section],
  offered: [Int],
  at: Int,
  day: Day,
) -> Map<Pace, List<Int>> {
  proved require 0 <= at < lesson.size
  proved require every pace, cuts in ways { leads_to(pace, cuts, lesson, offered, at, day) }
  claim every pace, cuts in result { leads_to(pace, cuts, lesson, offered, at + 1, day) }
  claim every pace, _ in ways { is_carried(pace, result, lesson, offered, at, day) }

  latest = day.end - fixed_minutes(lesson, offered, at + 1)
  var next = Map<Pace, List<Int>>()
  for pace, cuts in ways {
    invariant every done, _ in ways {
      if not _rest.has(done) { is_carried(done, next, lesson, offered, at, day) }
    }

    proof later_cuts_change_nothing(lesson, cuts, at, at, day)
    if offered.has(at) { next[pace] = cuts + [at] }
    taught = pace.after(lesson[at].minutes, day)
    if taught.now <= latest { next[taught] = copy cuts }
  }

  next
}

// The minutes of the sections that can't be cut, from `start` on.
fn fixed_minutes(lesson: [Section], offered: [Int], start: Int) -> Int {
  proved require 0 <= start <= lesson.size
  claim result == range_list(start, lesson.size)
    .sum(at => if offered.has(at) { 0 } else { Int(lesson[at].minutes) })

  var minutes = 0
  for at in start..lesson.size {
    if not offered.has(at) { minutes += lesson[at].minutes }
  }

  minutes
}

// It never gives up on a day that some of the suggestions would fit.
pub proof fn a_fit_is_never_missed(lesson: [Section], day: Day, taken: [Int]) {
  require every cut in taken { safe_cuts(lesson).has(cut) }
  require not without(lesson, taken).is_empty() and fits_without(lesson, taken, day)
  claim cuts_to_fit(lesson, day) is not none
}

pub fn fits_without(lesson: [Section], cuts: [Int], day: Day) -> Bool {
  claim result == would_fit(lesson, cuts, day)
  claim result
    == (not without(lesson, cuts).is_empty()
      and timetable.plan(without(lesson, cuts), day).length <= day.end - day.start)

  proof same_pace(lesson, cuts, lesson.size, day)
  pace_skipping(lesson, day, at => cuts.has(at)).fits(day)
}

// The pace at the end of the lesson, apart from the sections at the positions that are cut.
pub fn pace_skipping(lesson: [Section], day: Day, is_cut: fn(Int) -> Bool) -> Pace {
  claim result == pace_after(
    range_list(0, lesson.size).filter(at => not is_cut(at)).map(at => lesson[at]),
    day,
  )

  var pace = Pace(day)
  for at, section in lesson {
    invariant pace == pace_after(
      range_list(0, at).filter(done => not is_cut(done)).map(done => lesson[done]),
      day,
    )

    if not is_cut(at) { pace = pace.after(section.minutes, day) }
  }

  pace
}
