// A merge as a whole. The files beside this one test choosing, revising, pairing and the last
// section.
import ../example/example { maya, tomas }
import ./helpers { Step, StepOnSameText, example_merge, in_both, take_step, titles_of }

test "a new merge holds what both versions share, and leaves the rest open" {
  merge = example_merge()
  expect titles_of(merge.lesson()) == in_both
  expect merge.review().open_differences == 13
  expect merge.version(:left) == maya and merge.version(:right) == tomas
  expect merge.is_intact()
}

test "the other version's extras are listed after what they follow there" {
  expect titles_of(example_merge().pairs[..6].map(row => row.first())) == [
    "Welcome and setup",
    "Finding your way around",
    "Treasure hunt",
    "Searching with grep",
    "Spot the owls",
    "Making and moving files",
  ]
}

test "two instructors with the same name can be told apart" {
  merge = Merge(maya, maya)
  expect (merge.name(:left), merge.name(:right)) == ("Maya 1", "Maya 2")
  expect sections_of(merge.lesson()) == maya.sections
}

test "the lesson has the title of the version on the left" {
  expect Merge(maya, Version { ..tomas, title: "Bash" }).title() == maya.title
}

test "no steps leave a merge in pieces, and it's saved whole" (steps: List<Step>) {
  var merge = example_merge()
  for step in steps.first_items(12) {
    take_step(edit merge, step)
    expect merge.is_intact()
  }

  expect json.try_decode<Merge>(json.encode(merge)) == merge
}

test "only a revision or an edit changes what either instructor wrote" (
  steps: List<StepOnSameText>,
) {
  var merge = example_merge()
  for step in steps.first_items(12) { take_step(edit merge, step) }

  expect merge.version(:left) == maya and merge.version(:right) == tomas
}
