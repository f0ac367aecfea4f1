import ./helpers { section_of }
import ./plans_model { best_of_all, is_allowed, made_up, rank }
import ./section { Minutes }

const welcome = section_of("Welcome", 10, is_essential: true)

fn day_of(minutes: Int) -> Day { Day { end: 9 * 60 + minutes, lunch: none } }

test "a plan may take the earlier of two sections that teach the same thing" (aim: Aim) {
  lesson = [
    welcome,
    section_of("Paths, slowly", 30, gives: "paths"),
    section_of("Paths, briskly", 15, gives: "paths"),
    section_of("Hunt", 15, needs: "paths", is_exercise: true),
  ]
  expect find(lesson, day_of(45)).keeping(aim) == some([1])
  expect find(lesson, day_of(5)).keeping(aim) is none
}

test "of two plans that tie, the one that keeps the earlier section wins" (aim: Aim) {
  lesson = [welcome, section_of("Grep", 20, gives: "grep"), section_of("Find", 20, gives: "find")]
  expect find(lesson, day_of(30)).keeping(aim) == some([2])
}

test "cutting the whole lesson isn't a plan" (aim: Aim) {
  expect find(List.filled(each(1, 19), section_of("Loops", 30)), day_of(20)).keeping(aim) is none
}

test "each plan is the one that trying every set of sections gives" (seed: u64, aim: Aim) {
  (lesson, hours) = made_up(seed, each(3, 6, 9))
  expect find(lesson, hours).keeping(aim) == best_of_all(lesson, hours, aim)
}

test "in a long lesson, each plan is sound and has no section to put back" (seed: u64) {
  (lesson, hours) = made_up(seed, 30)
  found = find(lesson, hours)
  for aim in Aim.all {
    taken = found.keeping(aim) else continue
    expect is_allowed(lesson, taken, hours, aim) and taken == taken.sorted()
    for spared in taken {
      expect not is_allowed(lesson, taken.filter(at => at != spared), hours, aim)
    }
  }

  if found.practice is some(practice) {
    expect found.topics is some(best) and rank(lesson, best) <= rank(lesson, practice)
  }
}

test "everything is tried up to 18 sections that aren't essential, however many others there are" {
  lesson = List.filled(42, welcome) + List.filled(18, section_of("Aside", 5))
  expect tries_everything(lesson) and not tries_everything(lesson + [section_of("Aside", 5)])
}

test "the quicker search seldom falls short of the best" {
  var misses = 0
  for seed in 0..100 {
    (lesson, hours) = made_up(u64(seed), 12)
    if good_plans(lesson, hours) != find(lesson, hours) { misses += 1 }
  }

  expect misses <= 5
}

// Nothing here needs anything, so the safe cuts are just the `optional` positions. It's tried as
// it is, and with 18 more sections that have to go, which leaves it to the quicker search.
fn cut_from(lengths: [Minutes], optional: [Int], hours: Day) -> List<Int>? {
  lesson = List.filled_by(lengths.size, at => {
    section_of("Part {at}", lengths[at], is_essential: not optional.has(at))
  })

  padding = List.filled(each(0, 18), section_of("Far too long", 1000))
  (try find(lesson + padding, hours).topics).filter(at => at < lesson.size)
}

test "the day is fitted even where one cut too many would cost a break" {
  // With the 10 minutes at position 1, lunch is also the only rest that the morning needs.
  expect cut_from([60, 10, 60, 45, 20, 40, 15, 10], [0, 1, 4], Day { end: 13 * 60 }) == some([0, 4])
}

test "a cut is taken back if putting back another has made room for it" {
  hours = Day { end: 13 * 60 + 30 }
  expect cut_from([40, 40, 45, 40, 10, 60, 15], [0, 3, 4, 5], hours) == some([3])
}

test "the day is fitted even where two of the cuts have to be left unmade" {
  // Together, the two short sections let lunch be the second rest, and neither does alone.
  expect cut_from([60, 5, 60, 5, 60, 20, 10], [1, 3, 6], Day { end: 13 * 60 + 30 }) == some([6])
}

test "safe cuts that fit are found, even where piling up topic cuts misses them" {
  hours = Day { end: 13 * 60 + 20 }
  expect cut_from([5, 60, 50, 10, 20, 40, 5, 20], [0, 3, 6], hours) == some([0, 6])
}
