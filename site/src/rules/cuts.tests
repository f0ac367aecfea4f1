import ./helpers { Sketch, lesson_of, section_of }
import ./needs

test "a section that a later one depends on isn't offered" {
  lesson = [
    section_of("Loops", 30, gives: "loops"),
    section_of("Drill", 10, gives: "out.txt", needs: "loops"),
    section_of("Second drill", 10, needs: "out.txt"),
    section_of("Aside", 5, gives: "history"),
  ]
  expect safe_cuts(lesson) == [2, 3]
}

test "of two sections that teach the same thing, only one is offered" {
  lesson = [
    section_of("Loops", 30, gives: "loops"),
    section_of("Loops again", 30, gives: "loops"),
    section_of("Drill", 10, needs: "loops"),
  ]
  expect safe_cuts(lesson) == [1, 2]
}

test "an essential section isn't offered, and nor is one that's only in the wrong place" {
  expect safe_cuts([section_of("Wrap-up", 5, is_essential: true)]).is_empty()
  expect safe_cuts([
    section_of("Drill", 10, needs: "loops"),
    section_of("Loops", 30, gives: "loops"),
  ]) == [0]
}

test "a section isn't offered if its stand-in can't be followed without it" {
  more = section_of("More loops", 10, gives: "loops", needs: "loops")
  loops = section_of("Loops", 30, gives: "loops")
  drill = section_of("Drill", 10, needs: "loops")
  expect safe_cuts([more, loops, drill]) == [0, 2]
  expect safe_cuts([drill, more, loops]) == [0, 1]
}

test "a section that provides nothing that's needed is always offered" (sketches: List<Sketch>) {
  lesson = lesson_of(sketches)
  cuts = safe_cuts(lesson)
  for position, section in lesson {
    is_needed = lesson.any(other => other.needs.any(name => section.provides.has(name)))
    expect is_needed or cuts.has(position)
  }

  expect needs.gaps(without(lesson, cuts)).size <= needs.gaps(lesson).size
}
