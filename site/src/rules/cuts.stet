// The second rule: a suggested cut never strands a later exercise, or any other section.
//
// Cuts are positions in the lesson. Someone who's running late will skip several without checking
// again, so the list is safe in any combination, and not only one at a time.
import ./day { Day }
import ./needs { is_in_teaching_order, is_provided_before }
import ./ordering { can_teach }
import ./section { Section }
import ./timetable { Pace, pace_after }

part proofs/cuts

spec fn is_still_provided_before(
  lesson: [Section],
  cuts: [Int],
  position: Int,
  name: Text,
) -> Bool {
  any earlier in 0..lesson.size {
    earlier < position and not cuts.has(earlier) and lesson[earlier].provides.has(name)
  }
}

// Whatever need was met before the cuts is still met, by a section that isn't among them.
pub spec fn strands_nothing(lesson: [Section], cuts: [Int]) -> Bool {
  every position in 0..lesson.size {
    every name in lesson[position].needs {
      if is_provided_before(lesson, position, name) {
        is_still_provided_before(lesson, cuts, position, name)
      }
    }
  }
}

// Nor does a need lose its last provider, even one that comes too late and has yet to be moved.
spec fn keeps_a_provider(lesson: [Section], cuts: [Int]) -> Bool {
  every section in lesson {
    every name in section.needs {
      if is_provided_before(lesson, lesson.size, name) {
        is_still_provided_before(lesson, cuts, lesson.size, name)
      }
    }
  }
}

spec fn uncut(lesson: [Section], cuts: [Int]) -> [Section] {
  range_list(0, lesson.size).filter(at => not cuts.has(at)).map(at => lesson[at])
}

// Nor is a need left to a provider that no order would let anyone follow.
spec fn keeps_in_reach(lesson: [Section], cuts: [Int]) -> Bool {
  opaque

  every section in lesson {
    every name in section.needs {
      if can_teach(lesson, name) { can_teach(uncut(lesson, cuts), name) }
    }
  }
}

pub spec fn are_safe(lesson: [Section], cuts: [Int]) -> Bool {
  strands_nothing(lesson, cuts) and keeps_a_provider(lesson, cuts) and keeps_in_reach(lesson, cuts)
}

pub spec fn is_needed(lesson: [Section], position: Int) -> Bool {
  require 0 <= position < lesson.size

  any section in lesson {
    any name in section.needs { lesson[position].provides.has(name) }
  }
}

pub fn safe_cuts(lesson: [Section]) -> List<Int> {
  claim are_safe(lesson, result)
  claim every cut in result { 0 <= cut < lesson.size and not lesson[cut].is_essential }
  claim result.size <= lesson.size and result.all_distinct(cut => cut)

  // The list is as long as it can be: one more section would be essential or unsafe.
  claim every position in 0..lesson.size {
    result.has(position)
      or lesson[position].is_essential
      or not are_safe(lesson, [position] + result)
  }

  claim every position in 0..lesson.size {
    result.has(position) or lesson[position].is_essential or is_needed(lesson, position)
  }

  // Of two sections that provide the same thing only one can go, and it's the later one.
  var cuts = List<Int>()
  proof no_cuts_keep_all_in_reach(lesson, cuts)
  for position in reverse 0..lesson.size {
    invariant every cut in cuts { position <= cut }

    if lesson[position].is_essential { continue }
    more = [position] + cuts
    proof one_more_cut(lesson, cuts, position)
    if can_spare(lesson, more) { cuts = more }
  }

  cuts
}

fn can_spare(lesson: [Section], cuts: [Int]) -> Bool {
  claim result == are_safe(lesson, cuts)

  for position, section in lesson {
    for name in section.needs {
      if loses(lesson, cuts, name, position) { return false }

      // A section that's merely out of order can still be moved after its provider, so that stays.
      if loses(lesson, cuts, name, lesson.size) { return false }
    }
  }

  leaves_in_reach(lesson, cuts)
}

fn leaves_in_reach(lesson: [Section], cuts: [Int]) -> Bool {
  claim result == keeps_in_reach(lesson, cuts)

  (before, after) = (ordering.teachable(lesson), ordering.teachable(without(lesson, cuts)))
  lesson.all(section => section.needs.all(name => after.has(name) or not before.has(name)))
}

// Whether the cuts take away every section before `end` that provides `name`.
fn loses(lesson: [Section], cuts: [Int], name: Text, end: Size) -> Bool {
  require end <= lesson.size
  claim result
    == (is_provided_before(lesson, end, name)
      and not is_still_provided_before(lesson, cuts, end, name))

  var is_provided = false
  for position in 0..end {
    if lesson[position].provides.has(name) {
      if not cuts.has(position) { return false }
      is_provided = true
    }
  }

  is_provided
}

// The lesson as it's taught once the cuts have been made.
pub fn without(lesson: [Section], cuts: [Int]) -> List<Section> {
  claim result == uncut(lesson, cuts)
  claim if is_in_teaching_order(lesson) and strands_nothing(lesson, cuts) {
    is_in_teaching_order(result)
  }

  var kept = List<Section>()
  for position, section in lesson {
    invariant every earlier in 0..position { cuts.has(earlier) or kept.has(lesson[earlier]) }

    // Each kept section still finds its providers, since those that weren't cut are ahead of it.
    invariant if is_in_teaching_order(lesson) and strands_nothing(lesson, cuts) {
      is_in_teaching_order(kept)
    }

    if not cuts.has(position) { kept.push(section) }
  }

  kept
}

// The harm that must never happen: whichever of the suggestions are taken, a lesson that could be
// taught still can be.
pub proof fn any_suggestions_can_be_taken(lesson: [Section], taken: [Int]) {
  require is_in_teaching_order(lesson)
  require every cut in taken { safe_cuts(lesson).has(cut) }
  claim is_in_teaching_order(without(lesson, taken))
}

// Nor is a lesson that's out of order made worse: each need that some order could meet, some order
// still can. A section that nobody could follow is no stand-in for one that's cut.
pub proof fn no_suggestion_puts_a_need_out_of_reach(lesson: [Section], taken: [Int]) {
  require every cut in taken { safe_cuts(lesson).has(cut) }
  claim every section in lesson {
    every name in section.needs {
      if can_teach(lesson, name) { can_teach(without(lesson, taken), name) }
    }
  }

  fewer_cuts_keep_more_in_reach(lesson, taken, safe_cuts(lesson))
}

// Picks safe cuts that bring the lesson within the day, and leave something to teach.
pub fn cuts_to_fit(lesson: [Section], day: Day) -> List<Int>? {
  spec offered = safe_cuts(lesson)
  claim if result is some(cuts) {
    every cut in cuts { offered.has(cut) }
  }

  claim if result is some(cuts) {
    strands_nothing(lesson, cuts) and fits_without(lesson, cuts, day) and cuts.size < lesson.size
  }

  claim if result is some(cuts) {
    cuts.all_distinct(cut => cut) and not can_put_one_back(lesson, cuts, day)
  }

  // It gives up only if no combination of the suggestions would do.
  claim if result is none { cannot_fit(lesson, offered, day) }

  suggested = safe_cuts(lesson)
  cuts = put_back(lesson, suggested, day)
  if cuts.size < lesson.size and fits_without(lesson, cuts, day) { return cuts }

  // A cut can move lunch and so cost a break, so fewer cuts may fit where all of them don't.
  put_back(lesson, try search(lesson, suggested, day), day)
}

// Puts sections back while there's room: teaching before exercises, and long before short. One
// that's put back can save a break, and so make room for a section that has been tried already.
fn put_back(lesson: [Section], made: [Int], day: Day) -> List<Int> {
  proved require made.all_distinct(cut => cut) and every cut in made { 0 <= cut < lesson.size }
  claim result.size <= made.size and every cut in result { made.has(cut) }
  claim result.all_distinct(cut => cut) and not can_put_one_back(lesson, result, day)
  claim result == made or fits_without(lesson, result, day)

  var cuts: List<Int> = copy made
  loop {
    invariant cuts == made or fits_without(lesson, cuts, day)

    spec before = cuts
    count = cuts.size
    turns = cuts.sorted_by(cut => (lesson[cut].is_exercise, -lesson[cut].minutes))
    for turn, spared in turns {
      invariant cuts.all_distinct(cut => cut)
      invariant cuts == before or (cuts.size < count and fits_without(lesson, cuts, day))
      invariant if cuts.size == count {
        every tried in turns[..turn] {
          not fits_without(lesson, before.filter(cut => cut != tried), day)
        }
      }

      fewer = cuts.filter(cut => cut != spared)
      if fits_without(lesson, fewer, day) { cuts = fewer }
    }

    if cuts.size == count { return cuts }
  }
}

// Whether making just the `taken` cuts leaves something to teach, and that ends within the day.
spec fn would_fit(lesson: [Section], taken: [Int], day: Day) -> Bool {
  pace = pace_without(lesson, taken, lesson.size, day)
  pace.stretch > 0 and pace.now <= day.end
}

spec fn cannot_fit(lesson: [Section], offered: [Int], day: Day) -> Bool {
  every taken: List<Int> {
    if every cut in taken { offered.has(cut) } { not would_fit(lesson, taken, day) }
  }
}

// The pace after the sections before `end`, apart from those that are cut.
spec fn pace_without(lesson: [Section], cuts: [Int], end: Int, day: Day) -> Pace {
  require 0 <= end <= lesson.size <= Size.max_items()
  claim result.is_within(end)

  if end == 0 { return Pace(day) }
  pace = pace_without(lesson, cuts, end - 1, day)
  if cuts.has(end - 1) { pace } else { pace.after(lesson[end - 1].minutes, day) }
}

// Tries every combination of the offered cuts. Two that leave the learners at the same pace have
// the same future, so only one is kept, and their number is bounded by the minutes in the day.
fn search(lesson: [Section], offered: [Int], day: Day) -> List<Int>? {
  claim if result is some(cuts) {
    fits_without(lesson, cuts, day)
      and cuts.size < lesson.size
      and cuts.all_distinct(cut => cut)
      and every cut in cuts { offered.has(cut) }
  } else {
    cannot_fit(lesson, offered, day)
  }

  var ways = Map<Pace, List<Int>>()
  ways[Pace(day)] = []
  for at in 0..lesson.size {
    invariant every pace, cuts in ways { leads_to(pace, cuts, lesson, offered, at, day) }
    invariant every taken: List<Int> {
      if (every cut in taken { offered.has(cut) }) and would_fit(lesson, taken, day) {
        ways.has(pace_without(lesson, taken, at, day))
      }
    }

    proof fixed_minutes_are_still_to_come(lesson, offered, at + 1, day)
    ways = ways_past(ways, lesson, offered, at, day)
  }

  for pace, cuts in ways {
    proof same_pace(lesson, cuts, lesson.size, day)
    if pace.stretch > 0 and pace.now <= day.end { return cuts }
  }

  none
}

spec fn leads_to(
  pace: Pace,
  cuts: [Int],
  lesson: [Section],
  offered: [Int],
  end: Int,
  day: Day,
) -> Bool {
  require 0 <= end <= lesson.size

  pace == pace_without(lesson, cuts, end, day)
    and cuts.size + min(pace.stretch, 1) <= end
    and cuts.all_distinct(cut => cut)
    and every cut in cuts { offered.has(cut) and cut < end }
}

spec fn is_carried(
  pace: Pace,
  ways: Map<Pace, List<Int>>,
  lesson: [Section],
  offered: [Int],
  at: Int,
  day: Day,
) -> Bool {
  require 0 <= at < lesson.size

  taught = pace.after(lesson[at].minutes, day)
  (ways.has(pace) or not offered.has(at))
    and (ways.has(taught) or taught.now > day.end - fixed_minutes(lesson, offered, at + 1))
}

// Carries each way past the section at `at`, with it and without it. It drops those that have left
// no time for the sections that can't be cut.
fn ways_past(
  ways: Map<Pace, List<Int>>,
  lesson: [Section],
  offered: [Int],
  at: Int,
  day: Day,
) -> Map<Pace, List<Int>> {
  proved require 0 <= at < lesson.size
  proved require every pace, cuts in ways { leads_to(pace, cuts, lesson, offered, at, day) }
  claim every pace, cuts in result { leads_to(pace, cuts, lesson, offered, at + 1, day) }
  claim every pace, _ in ways { is_carried(pace, result, lesson, offered, at, day) }

  latest = day.end - fixed_minutes(lesson, offered, at + 1)
  var next = Map<Pace, List<Int>>()
  for pace, cuts in ways {
    invariant every done, _ in ways {
      if not _rest.has(done) { is_carried(done, next, lesson, offered, at, day) }
    }

    proof later_cuts_change_nothing(lesson, cuts, at, at, day)
    if offered.has(at) { next[pace] = cuts + [at] }
    taught = pace.after(lesson[at].minutes, day)
    if taught.now <= latest { next[taught] = copy cuts }
  }

  next
}

// The minutes of the sections that can't be cut, from `start` on.
fn fixed_minutes(lesson: [Section], offered: [Int], start: Int) -> Int {
  proved require 0 <= start <= lesson.size
  claim result == range_list(start, lesson.size)
    .sum(at => if offered.has(at) { 0 } else { Int(lesson[at].minutes) })

  var minutes = 0
  for at in start..lesson.size {
    if not offered.has(at) { minutes += lesson[at].minutes }
  }

  minutes
}

// It never gives up on a day that some of the suggestions would fit.
pub proof fn a_fit_is_never_missed(lesson: [Section], day: Day, taken: [Int]) {
  require every cut in taken { safe_cuts(lesson).has(cut) }
  require not without(lesson, taken).is_empty() and fits_without(lesson, taken, day)
  claim cuts_to_fit(lesson, day) is not none

  same_pace(lesson, taken, lesson.size, day)
}

spec fn can_put_one_back(lesson: [Section], cuts: [Int], day: Day) -> Bool {
  any spared in cuts { fits_without(lesson, cuts.filter(cut => cut != spared), day) }
}

fn fits_without(lesson: [Section], cuts: [Int], day: Day) -> Bool {
  claim result == (timetable.plan(without(lesson, cuts), day).length <= day.end - day.start)

  timetable.plan(without(lesson, cuts), day).end() <= day.end
}
