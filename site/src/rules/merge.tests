import ../example/example { maya, tomas }
import ./helpers { example_merge, id_of, titles_of }

const shared: List<Text> = ["Welcome and setup", "Making and moving files", "Wrap-up"]

test "a new merge holds what both versions share, and leaves the rest open" {
  merge = example_merge()
  expect titles_of(merge.lesson()) == shared
  expect merge.review().open_differences == 13
  expect merge.version(:left) == maya and merge.version(:right) == tomas
  expect merge.is_intact()
}

test "the other version's extras are listed after what they follow there" {
  expect titles_of(example_merge().pairs[..6].map(row => row.first())) == [
    "Welcome and setup",
    "Finding your way around",
    "Treasure hunt",
    "Searching with grep",
    "Spot the owls",
    "Making and moving files",
  ]
}

test "changing a shared section in one version makes it a difference" {
  var merge = example_merge(), longer = tomas
  longer.sections[0].minutes = 20
  merge.revise(:right, longer)
  expect titles_of(merge.lesson()) == shared[1..]
  expect merge.review().open_differences == 14

  merge.revise(:right, tomas)
  expect merge == example_merge()
}

test "a pair that's split stays apart through a revision, and can be joined again" {
  var merge = example_merge()
  (loops, other) = (id_of(merge, "Loops"), id_of(merge, "Loops inside scripts"))
  merge.split(loops)
  merge.revise(:left, maya)
  expect merge.review().open_differences == 14

  merge.join(other, loops)
  expect merge == example_merge()
}

test "only singles from opposite sides can be joined" {
  var merge = example_merge()
  merge.join(id_of(merge, "Wildcards"), id_of(merge, "Treasure hunt"))
  merge.join(id_of(merge, "Loops"), id_of(merge, "Finding files"))
  expect merge == example_merge()
}

test "two instructors with the same name can be told apart" {
  merge = Merge(maya, maya)
  expect (merge.name(:left), merge.name(:right)) == ("Maya 1", "Maya 2")
  expect sections_of(merge.lesson()) == maya.sections
}
