import ../example/example { maya, tomas }
import ./helpers { section_of }

fn paired(left: [Section], right: [Section]) -> List<(Int, Int)> {
  related(left, right, (_, _) => true)
}

test "the example's sections are paired as a person would pair them" {
  titles = paired(maya.sections, tomas.sections)
    .sorted()
    .map(((i, j)) => { "{maya.sections[i].title} = {tomas.sections[j].title}" })
  expect titles == [
    "Welcome and setup = Welcome and setup",
    "Finding your way around = Navigating the file system",
    "Making and moving files = Making and moving files",
    "Pipes and filters = Building pipelines",
    "The busiest site = The busiest site for owls",
    "Loops = Loops inside scripts",
    "Shell scripts = Writing scripts",
    "Wrap-up = Wrap-up",
  ]
}

test "the closest match wins, wherever it stands" {
  loops = section_of("Loops", 30, gives: "loops")
  expect paired([section_of("More loops", 10, gives: "loops, while"), loops], [loops]) == [(1, 0)]
}

test "sections that only share a filler word, or say nothing, stay apart" {
  expect paired([section_of("The shell", 5)], [section_of("The end", 5)]).is_empty()
}

test "an exercise pairs with a talk only if they have the same title" {
  talk = section_of("Loops", 30, gives: "loops")
  expect paired([talk], [section_of("Loops", 30, gives: "loops", is_exercise: true)]) == [(0, 0)]
  drill = section_of("Loop drill", 30, gives: "loops", is_exercise: true)
  expect paired([talk], [drill]).is_empty()
}

// Each letter is a section, and a capital is a longer take on it.
fn lettered(letters: Str) -> List<Section> {
  letters.split(' ').list().map(letter => {
    section_of("Part{letter.lower_ascii()}", if letter == letter.lower_ascii() { 5 } else { 10 })
  })
}

fn origins(before: Str, revised: Str) -> Text {
  originals(lettered(before), lettered(revised))
    .map(at => if at is some(was) { "{was}" } else { "new" })
    .join(" ")
}

test origins {
  // Places tell the copies apart, even when they change or the others repeat too.
  "l q p q", "l p Q"       => "0 2 3"
  "l q p q", "l Q p q"     => "0 1 2 3"
  "q p q p", "p q p"       => "1 2 3"
  "l q p q r", "l p q r q" => "0 2 3 4 1"
  // They can't here, so the first goes with the first, or else the earliest is taken.
  "q q", "q"               => "0"
  "q", "q q"               => "0 new"
  "l q p q", "p q l q"     => "2 1 0 3"
  "q p q q", "p r q"       => "1 new 2"
  // A section that has only moved isn't taken for a change to another.
  "q p Q", "Q p q"         => "2 1 0"
}

test "a take on a repeated section is paired with the copy in its place" {
  expect paired(lettered("l q p q"), lettered("l p Q")).sorted() == [(0, 0), (2, 1), (3, 2)]
}
