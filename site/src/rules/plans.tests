import ./helpers { section_of }
import ./plans_model { best_of_all, made_up }

const welcome = Section { title: "Welcome", minutes: 10, is_essential: true }

fn day_of(minutes: Int) -> Day { Day { end: 9 * 60 + minutes, lunch: none } }

test "a plan may take the earlier of two sections that teach the same thing" (aim: Aim) {
  lesson = [
    welcome,
    section_of("Paths, slowly", 30, gives: "paths"),
    section_of("Paths, briskly", 15, gives: "paths"),
    Section { title: "Hunt", minutes: 15, needs: ["paths"], is_exercise: true },
  ]
  expect best_plan(lesson, day_of(45), aim) == some([1])
  expect best_plan(lesson, day_of(5), aim) is none
}

test "of two plans that tie, the one that keeps the earlier section wins" (aim: Aim) {
  lesson = [welcome, section_of("Grep", 20, gives: "grep"), section_of("Find", 20, gives: "find")]
  expect best_plan(lesson, day_of(30), aim) == some([2])
}

test "cutting the whole lesson isn't a plan" (aim: Aim) {
  expect best_plan([section_of("Loops", 30)], day_of(20), aim) is none
}

test "each plan is the one that trying every set of sections gives" (seed: u64, aim: Aim) {
  (lesson, hours) = made_up(seed, each(3, 6, 9))
  expect best_plan(lesson, hours, aim) == best_of_all(lesson, hours, aim)
}
