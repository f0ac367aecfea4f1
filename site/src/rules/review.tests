import ./helpers { section_of }

test "a lesson is ready only when it's settled, in order and within the day" {
  loops = section_of("Loops", 30, gives: "loops")
  drill = section_of("Drill", 10, needs: "loops")
  day = Day { start: 0, end: 40 }
  expect Review([loops, drill], day, 0).is_ready()
  expect not Review([loops, drill], day, 1).is_ready()
  expect not Review([drill, loops], day, 0).is_ready()
  expect not Review([loops, drill], Day { start: 0, end: 39 }, 0).is_ready()
  expect not Review([], day, 0).is_ready()
}

test "breaks count against the day" {
  lesson = [section_of("One", 60), section_of("Two", 60)]
  expect Review(lesson, Day { start: 0, end: 120 }, 0).spare_minutes() == -15
}
