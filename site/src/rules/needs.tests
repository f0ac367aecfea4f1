import ./helpers { section_of }

test "a need is met only by an earlier section" {
  loops = section_of("Loops", 30, gives: "loops")
  drill = section_of("Drill", 10, needs: "loops")
  expect gaps([loops, drill]).is_empty()
  expect gaps([drill, loops]) == [Gap { position: 0, name: "loops" }]
  expect gaps([drill]) == [Gap { position: 0, name: "loops" }]
}

test "a section can't meet its own need" {
  lesson = [section_of("Loops", 30, gives: "loops", needs: "loops")]
  expect gaps(lesson) == [Gap { position: 0, name: "loops" }]
}

test "files that differ in their capitals are different files" {
  lesson = [
    section_of("Setup", 5, gives: "Data.csv, Paths"),
    section_of("Use", 5, needs: "data.csv, paths"),
  ]
  expect gaps(lesson) == [Gap { position: 1, name: "data.csv" }]
}
