import ./helpers { Sketch, lesson_of, section_of }
import ./needs

const paths = section_of("Paths", 20, gives: "paths")
const loops = section_of("Loops", 30, gives: "loops", needs: "paths")
const drill = section_of("Drill", 10, needs: "loops")
const aside = section_of("Aside", 5)

test "a section waits for what it needs, and the others keep their order" {
  expect teaching_order([drill, paths, aside, loops]) == [1, 2, 3, 0]
  expect teaching_order([loops, paths, drill, aside]) == [1, 0, 2, 3]
}

test "a section whose need is missing altogether stays where it is" {
  expect teaching_order([drill, aside]) == [0, 1]
}

test "sections that need each other stay where they are" {
  circular = section_of("Paths", 20, gives: "paths", needs: "loops")
  expect teaching_order([circular, loops, aside]) == [0, 1, 2]
}

// The slow, plain way: try every order.
fn has_good_order(done: [Section], rest: [Section]) -> Bool {
  if not needs.gaps(done).is_empty() { return false }
  for at, section in rest {
    if has_good_order(done + [section], rest[..at] + rest[at + 1..]) { return true }
  }

  rest.is_empty()
}

test "a good order is found whenever there is one" (sketches: List<Sketch>) {
  lesson = lesson_of(sketches.first_items(6))
  arranged = teaching_order(lesson).map(position => lesson[position])
  expect needs.gaps(arranged).is_empty() == has_good_order([], lesson)
  if needs.gaps(lesson).is_empty() { expect arranged == lesson }
}

test "companions bring their own companions, and nothing else" {
  expect companions(drill, [], [aside, loops, paths]) == [1, 2]
  expect companions(drill, [paths], [aside, loops, paths]) == [1]
  expect companions(drill, [paths, loops], [aside, loops, paths]).is_empty()
}

test "a provider that's in the lesson but stranded gets what it needs too" {
  expect companions(drill, [loops], [paths]) == [0]
}

test "a need that nobody provides doesn't hide the sections that are built on it" {
  misspelled = section_of("Paths", 20, gives: "paths", needs: "the promtp")
  expect companions(drill, [], [loops, misspelled]) == [0, 1]
  expect companions(drill, [], [loops, misspelled, paths]) == [0, 2]
  expect teaching_order([drill, loops, misspelled]) == [2, 1, 0]
}

test "the earlier of two reserves is preferred" {
  expect companions(loops, [], [section_of("Other paths", 60, gives: "paths"), paths]) == [0]
}

// The slow, plain way: try every selection of the sections, in every order.
fn can_reach(wanted: Section, done: [Section], rest: [Section]) -> Bool {
  if not needs.gaps(done).is_empty() { return false }
  for at, section in rest {
    if can_reach(wanted, done + [section], rest[..at] + rest[at + 1..]) { return true }
  }

  needs.gaps(done + [wanted]).is_empty()
}

test "companions are enough, and each is necessary" (
  one: Sketch,
  had: List<Sketch>,
  more: List<Sketch>,
) {
  wanted = lesson_of([one])[0]
  (lesson, reserves) = (lesson_of(had.first_items(2)), lesson_of(more.first_items(4)))
  if not can_reach(wanted, [], lesson + reserves) { return }

  brought = companions(wanted, lesson, reserves).map(position => reserves[position])
  expect can_reach(wanted, [], lesson + brought)
  for spared in brought {
    expect not can_reach(wanted, [], lesson + brought.filter(other => other != spared))
  }
}

// No claim covers a section that can't be taught, which here is one that also needs a misspelled
// idea.
test "with a need that nobody provides, companions are still enough for the rest" (
  one: Sketch,
  had: List<Sketch>,
  more: List<Sketch>,
) {
  wanted = lesson_of([one])[0]
  (lesson, reserves) = (lesson_of(had.first_items(2)), lesson_of(more.first_items(4)))
  var misspelled = copy wanted
  misspelled.add_needs(["the promtp"])

  // What none of them provides is taken as given, so that it hides nothing that's built on it.
  lacking = (lesson + reserves).flat_map(section => section.needs).filter(name => {
    not (lesson + reserves).any(section => section.provides.has(name))
  })

  given = section_of("Given", 1, gives: lacking.join(","))
  if not can_reach(wanted, [given], lesson + reserves) { return }

  brought = companions(misspelled, lesson, reserves).map(position => reserves[position])
  expect can_reach(wanted, [given], lesson + brought)
  for spared in brought {
    expect not can_reach(wanted, [given], lesson + brought.filter(other => other != spared))
  }
}
