// Choosing which sections to cut, so that a lesson that runs over ends within the day.
import ./cuts { is_still_provided_before, pace_without, would_fit }
import ./day { Day }
import ./needs { is_in_teaching_order }
import ./section { Section }
import ./timetable { Pace }
import ./topics { ideas_in, is_left_short, may_go }

part plans_piling
part plans_search
part proofs/plans

// Everything is tried if no more than this many sections aren't essential.
pub const most_to_try = 18

pub table Aim | label: Str {
  topics      | "Keep the topics"
  practice    | "Keep the practice"
}

pub spec fn is_plan(lesson: [Section], taken: [Int], day: Day, aim: Aim) -> Bool {
  may_go(lesson, taken)
    and would_fit(lesson, taken, day)
    and if aim == :practice {
      every at in taken {
        not lesson[at].is_exercise or is_left_short(lesson, taken, at)
      }
    }
}

// The ideas lost, the minutes of exercises cut, and all the minutes cut, which count in that order.
spec fn cost_of(lesson: [Section], taken: [Int]) -> (Int, Int, Int) {
  opaque

  positions = range_list(0, lesson.size)
  (
    ideas_in(lesson).count(name => not is_still_provided_before(lesson, taken, lesson.size, name)),
    positions.sum(at => if taken.has(at) { practice_minutes(lesson[at]) } else { 0 }),
    positions.sum(at => if taken.has(at) { Int(lesson[at].minutes) } else { 0 }),
  )
}

fn practice_minutes(section: Section) -> Int {
  if section.is_exercise { section.minutes } else { 0 }
}

pub spec fn is_better(lesson: [Section], one: [Int], other: [Int]) -> Bool {
  if cost_of(lesson, one) != cost_of(lesson, other) {
    return cost_of(lesson, one) < cost_of(lesson, other)
  }

  any at in 0..lesson.size {
    agree_before(one, other, at) and other.has(at) and not one.has(at)
  }
}

spec fn agree_before(one: [Int], other: [Int], end: Int) -> Bool {
  every at in 0..end { one.has(at) == other.has(at) }
}

// Whether there's no better plan than the one that was found, or no plan at all if none was.
pub spec fn is_unbeaten(lesson: [Section], found: List<Int>?, day: Day, aim: Aim) -> Bool {
  every other: List<Int> {
    if is_plan(lesson, other, day, aim) {
      found is some(taken) and not is_better(lesson, other, taken)
    }
  }
}

// Whether it's a plan, and no longer would be with any one of its sections put back.
pub spec fn is_lean_plan(lesson: [Section], taken: [Int], day: Day, aim: Aim) -> Bool {
  is_plan(lesson, taken, day, aim) and every spared in taken {
    not is_plan(lesson, taken.filter(at => at != spared), day, aim)
  }
}

pub fn tries_everything(lesson: [Section]) -> Bool {
  claim result == (lesson.count(section => not section.is_essential) <= 18)

  lesson.count(section => not section.is_essential) <= most_to_try
}

// The positions that each plan takes.
pub data Plans { topics: List<Int>?, practice: List<Int>? }

pub fn Plans.keeping(self, aim: Aim) -> List<Int>? {
  if aim == :topics { @topics } else { @practice }
}

pub fn find(lesson: [Section], day: Day) -> Plans {
  require needs.gaps(lesson).is_empty()
  claim every aim: Aim {
    if result.keeping(aim) is some(taken) { is_lean_plan(lesson, taken, day, aim) }
  }

  claim if tries_everything(lesson) {
    every aim: Aim { is_unbeaten(lesson, result.keeping(aim), day, aim) }
  }

  claim if result.topics is none { cuts.cannot_fit(lesson, cuts.safe_cuts(lesson), day) }
  claim if result.topics is none { result.practice is none }

  if not tries_everything(lesson) { return good_plans(lesson, day) }
  found = Plans {
    topics: best_plan(lesson, day, :topics),
    practice: best_plan(lesson, day, :practice),
  }

  // Neither has a section to put back, since that would make a better plan.
  proof the_best_is_lean(lesson, found.practice, day, :practice)
  proof the_best_is_lean(lesson, found.topics, day, :topics)
  prove if found.topics is none { cuts.cannot_fit(lesson, cuts.safe_cuts(lesson), day) } by {
    safe_cuts_were_tried(lesson, cuts.safe_cuts(lesson), day)
  }

  found
}

fn optional_sections(lesson: [Section]) -> List<Int> {
  positions_before(lesson.size).filter(at => not lesson[at].is_essential)
}

fn positions_before(end: Size) -> List<Int> {
  claim result == range_list(0, end)

  List.filled_by(end, at => Int(at))
}
