// Settling the differences, what comes along, and the lesson's order.
import ../example/example { tomas }
import ./agenda
import ./helpers {
  Id, Step, StepOnSameText, example_merge, id_of, in_both, merge_of, section_of, take_step,
  titles_of,
}

test "a pair reports the choice that was made in it" {
  var merge = example_merge()
  id = id_of(merge, "Finding your way around")
  choice = each(Choice.only(:left), Choice.only(:right), Choice.both, Choice.neither)
  merge.choose(id, choice)
  expect merge.choice_in(merge.pair_with(id) else panic("it's there")) == choice
}

test "a section brings its own instructor's groundwork, in an order that can be taught" {
  var merge = example_merge()
  id = id_of(merge, "The busiest site")
  groundwork: List<Text> = ["Finding your way around", "Wildcards", "Pipes and filters"]
  expect titles_of(merge.effects_of(id, :only(:left)).brings) == groundwork

  merge.choose(id, :only(:left))
  expect titles_of(merge.lesson()) == [
    "Welcome and setup",
    "Finding your way around",
    "Making and moving files",
    "Wildcards",
    "Pipes and filters",
    "The busiest site",
    "Wrap-up",
  ]
  expect merge.review().open_differences == 9
}

test "with both takes kept, one's groundwork isn't brought if the other's covers it" {
  var merge = example_merge()
  merge.choose(id_of(merge, "The busiest site"), :both)

  // Only Tomás's way in teaches tab completion, and it teaches all that Maya's does.
  expect titles_of(merge.lesson()) == [
    "Welcome and setup",
    "Navigating the file system",
    "Searching with grep",
    "Spot the owls",
    "Making and moving files",
    "Wildcards",
    "Pipes and filters",
    "The busiest site",
    "The busiest site for owls",
    "Wrap-up",
  ]
}

test "with both takes kept, each still brings its own instructor's groundwork" {
  var merge = merge_of(
    [
      section_of("Paths", 5, gives: "ls"),
      section_of("Editors", 5, gives: "nano"),
      section_of("Drill", 5, needs: "ls"),
    ],
    [
      section_of("Listing", 5, gives: "ls"),
      section_of("Nano", 5, gives: "nano"),
      section_of("Drill", 5, needs: "nano"),
    ],
  )
  merge.choose(id_of(merge, "Drill"), :both)
  expect titles_of(merge.lesson()) == ["Paths", "Nano", "Drill", "Drill"]
}

test "nothing comes along that the other instructor's section already covers" {
  var merge = example_merge()
  merge.choose(id_of(merge, "Navigating the file system"), :only(:right))
  expect merge.effects_of(id_of(merge, "Treasure hunt"), :only(:left)).brings.is_empty()
}

test "a section that was turned down isn't brought back while another would do" {
  var merge = example_merge()
  hers = id_of(merge, "Finding your way around")
  merge.unpair_by_hand(hers)
  merge.choose(hers, :neither)
  brought = merge.effects_of(id_of(merge, "Treasure hunt"), :only(:left)).brings
  expect titles_of(brought) == ["Navigating the file system"]
}

test "two sections that would each wait for the other bring a way in" {
  var merge = example_merge()
  merge.settle_rest(:left)
  id = id_of(merge, "Loops inside scripts")
  expect titles_of(merge.effects_of(id, :only(:right)).brings) == ["Writing scripts"]
}

test "switching sides says what it would strand, and supplying that keeps both" {
  var merge = example_merge()
  (owls, paths) = (id_of(merge, "Spot the owls"), id_of(merge, "Finding your way around"))
  merge.choose(owls, :only(:right))
  expect titles_of(merge.effects_of(paths, :only(:left)).strands) == ["Spot the owls"]

  merge.choose(paths, :only(:left))
  expect merge.review().gaps.map(gap => gap.name) == ["tab completion"]
  merge.supply(owls)
  expect merge.review().gaps.is_empty()
  expect merge.choice_in(merge.pair_with(paths) else panic("it's there")) == :both
}

test "a section that's just been chosen has all that it needs" (
  steps: List<StepOnSameText>,
  id: Id,
) {
  var merge = example_merge()
  for step in steps.first_items(8) { take_step(edit merge, step) }

  entry = merge.entry(id) else return
  merge.choose(id, :only(entry.side))
  at = sections_of(merge.lesson()).find(entry.section) else panic("it wasn't added")
  expect not merge.review().gaps.any(gap => gap.position == at)
}

test "settling everything one instructor's way gives back their lesson" {
  var merge = example_merge()
  side = each(Side.left, Side.right)
  merge.settle_rest(side)
  merge.follow(side)
  expect sections_of(merge.lesson()) == merge.version(side).sections
  expect merge.review().is_ready()
}

test "settling the rest one way keeps that instructor's take, even if its rival has to come too" {
  var merge = merge_of(
    [
      section_of("Paths", 5, gives: "cd"),
      section_of("Drill", 5, needs: "cd"),
      section_of("Loops", 5, gives: "for"),
    ],
    [section_of("Loops", 5, gives: "while, cd")],
  )
  merge.choose(id_of(merge, "Paths"), :neither)
  merge.settle_rest(:left)
  expect merge.is_chosen(id_of(merge, "Loops"))
}

test "whichever of the listed cuts are made, no section loses what it had" (
  steps: List<Step>,
  picks: List<Bool>,
) {
  var merge = example_merge()
  merge.settle_rest(:right)
  for step in steps.first_items(8) { take_step(edit merge, step) }

  var taken = List<Int>()
  for at, cut in agenda.safe_cuts(merge) {
    if picks.get(at) else true { taken.push(cut.first().entry.id) }
  }

  (before, size) = (merge.unmet_needs(), merge.lesson().size)
  merge.leave_out(taken)
  expect merge.lesson().size == size - taken.size
  expect merge.unmet_needs().all(need => before.has(need))
}

test "a section that's moved goes just ahead of the one named, or else to the end" {
  var merge = example_merge()
  (welcome, wrap_up) = (id_of(merge, in_both[0]), id_of(merge, in_both[2]))
  merge.move(welcome, wrap_up)
  expect titles_of(merge.lesson()) == [in_both[1], in_both[0], in_both[2]]
  merge.move(welcome, none)
  expect titles_of(merge.lesson()) == [in_both[1], in_both[2], in_both[0]]
}

test "a section takes its rival's place, even one that was moved by hand" {
  var merge = example_merge()
  hers = id_of(merge, "Finding your way around")
  merge.choose(hers, :only(:left))
  merge.leave_out([id_of(merge, in_both[1])])
  merge.move(hers, none)
  merge.choose(hers, :only(:right))
  expect titles_of(merge.lesson()) == [in_both[0], in_both[2], "Navigating the file system"]
}

test "the pairs stay in the order that was followed, through later changes to them" {
  var merge = example_merge()
  merge.follow(:right)
  merge.unpair_by_hand(id_of(merge, "Loops"))
  expect sections_of(merge.pairs.filter_map(row => row.right)) == tomas.sections
}
