// README.md's rules for plans, as slowly and plainly as they can be put, and lessons to try.
import random
import ./day { Day, Lunch }
import ./plans { Aim }
import ./section { Section }
import ./timetable

fn left_by(lesson: [Section], taken: [Int]) -> List<Section> {
  var left = List<Section>()
  for at, listed in lesson {
    if not taken.has(at) { left.push(listed) }
  }

  left
}

pub fn is_allowed(lesson: [Section], taken: [Int], day: Day, aim: Aim) -> Bool {
  var known = List<Text>()
  for at, listed in lesson {
    can_be_done = listed.needs.all(name => known.has(name))
    if not taken.has(at) {
      if not can_be_done { return false }
      known.extend(listed.provides)
    } else if listed.is_essential or (aim == :practice and listed.is_exercise and can_be_done) {
      return false
    }
  }

  left = left_by(lesson, taken)
  not left.is_empty() and timetable.plan(left, day).end() <= day.end
}

fn idea_count(lesson: [Section]) -> Int {
  Set.of(lesson.flat_map(listed => listed.provides).filter(name => not name.has('.'))).size
}

// The best plan has the lowest rank.
pub fn rank(lesson: [Section], taken: [Int]) -> List<Int> {
  [
    idea_count(lesson) - idea_count(left_by(lesson, taken)),
    taken.filter(at => lesson[at].is_exercise).sum(at => lesson[at].minutes),
    taken.sum(at => lesson[at].minutes),
  ] + List.filled_by(lesson.size, at => if taken.has(at) { 1 } else { 0 })
}

pub fn best_of_all(lesson: [Section], day: Day, aim: Aim) -> List<Int>? {
  var subsets: List<List<Int>> = [[]]
  for at in 0..lesson.size { subsets += subsets.map(taken => taken + [at]) }
  subsets.filter(taken => is_allowed(lesson, taken, day, aim)).min_by(taken => rank(lesson, taken))
}

// Makes a lesson with every need met, and a day that's likely to be too short for it. Names are
// often taught twice and lengths are often equal, so there are stand-ins and ties.
pub fn made_up(seed: u64, size: Size) -> (List<Section>, Day) {
  var dice = random.new(seed), lesson = List<Section>(), known = List<Text>()
  for at in 0..size {
    var next = Section("Part {at}", 5 + 5 * dice.below(5))
    next.is_exercise = dice.below(3) == 0
    next.is_essential = dice.below(8) == 0

    for _ in 0..min(known.size, dice.below(3)) { next.add_needs([known[dice.below(known.size)]]) }

    for _ in 0..dice.below(3) {
      next.add_provides(["n{dice.below(size)}{if dice.below(4) == 0 { ".txt" } else { "" }}"])
    }

    known.extend(next.provides)
    lesson.push(next)
  }

  length = 1 + dice.below(min(lesson.sum(listed => listed.minutes) + 20, 1400))
  lunch = Lunch { around: dice.below(2 * length).clamp(0, length), minutes: 5 + dice.below(40) }
  (lesson, Day { start: 0, end: length, longest_stretch: 20 + dice.below(80), lunch })
}
