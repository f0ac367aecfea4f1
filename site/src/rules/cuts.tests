import ./helpers { Sketch, lesson_of, section_of }
import ./needs
import ./section { Minutes }

test "a section that a later one depends on isn't offered" {
  lesson = [
    section_of("Loops", 30, gives: "loops"),
    section_of("Drill", 10, gives: "out.txt", needs: "loops"),
    section_of("Second drill", 10, needs: "out.txt"),
    section_of("Aside", 5, gives: "history"),
  ]
  expect safe_cuts(lesson) == [2, 3]
}

test "of two sections that teach the same thing, only one is offered" {
  lesson = [
    section_of("Loops", 30, gives: "loops"),
    section_of("Loops again", 30, gives: "loops"),
    section_of("Drill", 10, needs: "loops"),
  ]
  expect safe_cuts(lesson) == [1, 2]
}

test "an essential section isn't offered, and nor is one that's only in the wrong place" {
  expect safe_cuts([Section { title: "Wrap-up", minutes: 5, is_essential: true }]).is_empty()
  expect safe_cuts([
    section_of("Drill", 10, needs: "loops"),
    section_of("Loops", 30, gives: "loops"),
  ]) == [0]
}

test "a section isn't offered if its stand-in can't be followed without it" {
  more = section_of("More loops", 10, gives: "loops", needs: "loops")
  loops = section_of("Loops", 30, gives: "loops")
  drill = section_of("Drill", 10, needs: "loops")
  expect safe_cuts([more, loops, drill]) == [0, 2]
  expect safe_cuts([drill, more, loops]) == [0, 1]
}

test "a section that provides nothing that's needed is always offered" (sketches: List<Sketch>) {
  lesson = lesson_of(sketches)
  cuts = safe_cuts(lesson)
  for position, section in lesson {
    is_needed = lesson.any(other => other.needs.any(name => section.provides.has(name)))
    expect is_needed or cuts.has(position)
  }

  expect needs.gaps(without(lesson, cuts)).size <= needs.gaps(lesson).size
}

test "fitting the day gives up an exercise before teaching, and no more than it has to" {
  lesson = [
    section_of("Loops", 30, gives: "loops"),
    Section { title: "Long drill", minutes: 20, needs: ["loops"], is_exercise: true },
    Section { title: "Short drill", minutes: 10, needs: ["loops"], is_exercise: true },
    section_of("Aside", 10),
  ]
  expect cuts_to_fit(lesson, Day { start: 0, end: 70 }) == some([])
  expect cuts_to_fit(lesson, Day { start: 0, end: 60 }) == some([2])
  expect cuts_to_fit(lesson, Day { start: 0, end: 59 }) == some([1])
  expect cuts_to_fit(lesson, Day { start: 0, end: 30 }) == some([1, 2, 3])
  expect cuts_to_fit(lesson, Day { start: 0, end: 29 }) is none
}

test "cutting the whole lesson isn't a way to fit the day" {
  expect cuts_to_fit([section_of("Loops", 30)], Day { start: 0, end: 20 }) is none
}

// Nothing here needs anything, so the safe cuts are just the `optional` positions.
fn lesson_with(lengths: [Minutes], optional: [Int]) -> List<Section> {
  List.filled_by(lengths.size, at => {
    Section { title: "Part {at}", minutes: lengths[at], is_essential: not optional.has(at) }
  })
}

test "the day is fitted even where one cut too many would cost a break" {
  // With the 10 minutes at position 1, lunch is also the only rest that the morning needs.
  lesson = lesson_with([60, 10, 60, 45, 20, 40, 15, 10], [0, 1, 4])
  day = Day { end: 13 * 60 }
  expect not fits_without(lesson, [0, 1, 4], day)
  expect cuts_to_fit(lesson, day) == some([0, 4])
}

test "a cut is taken back if putting back another has made room for it" {
  lesson = lesson_with([40, 40, 45, 40, 10, 60, 15], [0, 3, 4, 5])
  day = Day { end: 13 * 60 + 30 }
  expect cuts_to_fit(lesson, day) == some([3])
}

test "the day is fitted even where two of the cuts have to be left unmade" {
  // Together, the two short sections let lunch be the second rest, and neither does alone.
  lesson = lesson_with([60, 5, 60, 5, 60, 20, 10], [1, 3, 6])
  expect cuts_to_fit(lesson, Day { end: 13 * 60 + 30 }) == some([6])
}
