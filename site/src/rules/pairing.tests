import ../example/example { maya, tomas }
import ./helpers { section_of }

test "the example's sections are paired as a person would pair them" {
  titles = related(maya.sections, tomas.sections)
    .sorted()
    .map(((i, j)) => { "{maya.sections[i].title} = {tomas.sections[j].title}" })
  expect titles == [
    "Welcome and setup = Welcome and setup",
    "Finding your way around = Navigating the file system",
    "Making and moving files = Making and moving files",
    "Pipes and filters = Building pipelines",
    "The busiest site = The busiest site for owls",
    "Loops = Loops inside scripts",
    "Shell scripts = Writing scripts",
    "Wrap-up = Wrap-up",
  ]
}

test "the closest match wins, wherever it stands" {
  loops = section_of("Loops", 30, gives: "loops")
  expect related([section_of("More loops", 10, gives: "loops, while"), loops], [loops]) == [(1, 0)]
}

test "sections that only share a filler word, or say nothing, stay apart" {
  expect related([section_of("The shell", 5)], [section_of("The end", 5)]).is_empty()
}

test "an exercise pairs with a talk only if they have the same title" {
  talk = section_of("Loops", 30, gives: "loops")
  expect related([talk], [Section { ..talk, is_exercise: true }]) == [(0, 0)]
  expect related([talk], [Section { ..talk, title: "Loop drill", is_exercise: true }]).is_empty()
}
